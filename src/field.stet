// A field of one line, like `ui.text_input`, except that its caller can see where the cursor is.
import extra/term_ui as ui
import extra/tui { Editor, Style }

pub fn show(edit editor: Editor, placeholder: Str) {
  ui.on_event(event => handle(edit editor, event))
  muted = ui.theme().muted
  ui.canvas((edit frame) => {
    cursor = tui.display_width(editor.before_cursor)
    scrolled = max(cursor + 1 - frame.columns, 0)
    if editor.text().is_empty() { frame.put(0, 0, placeholder, muted) }
    frame.put(-scrolled, 0, editor.text(), Style {})
    frame.cursor = (cursor - scrolled, 0)
  })
}

// Returns false, and changes nothing, if the event isn't for the field.
fn handle(edit editor: Editor, event: tui.Event) -> Bool {
  var edited = copy editor  // Even a key that an editor passes on would end its undo step.
  is_taken = match event {
    // An editor would use these to add a line, or to go to another.
    :key(:enter | :up | :down, _) | :key(:char('j' | 'n' | 'p'), :ctrl) => false
    :paste(text) => edited.handle_event(:paste(on_one_line(text)))
    else => edited.handle_event(event)
  }

  if is_taken { editor = edited }
  is_taken
}

fn on_one_line(pasted: Str) -> Text {
  pasted.replace("\r\n", "\n").replace("\r", "\n").trim_end_chars("\n").replace("\n", " ")
}
