// Runs the view with no terminal.
import extra/term_ui as ui
import ../app { App }
import ../view

// The program, as the group sees it.
pub data Sitting { state: App, session: ui.Session }

pub fn Sitting.after(keys: Str) -> Sitting {
  var sitting = Sitting { state: App.new(), session: ui.Session.new((80, 24)) }
  _ = sitting.press(keys)
  sitting
}

// Returns the text on the screen after these keys.
pub fn Sitting.press(edit self, keys: Str) -> Text {
  @session.send_keys(keys, uses_alt: false)
  edit state = @state
  @session.render((edit provider) => with ui.View = edit provider { view.show(edit state) }).text()
}

pub fn screen_after(keys: Str) -> Text {
  var sitting = Sitting.after(keys)
  sitting.press("")
}

// Whether a line of the screen says this, however its words are spaced.
pub fn shows(screen: Str, words: Str) -> Bool {
  screen.lines().any(line => line.words().list().join(" ").contains(words))
}
