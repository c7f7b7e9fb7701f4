// Runs the view with no terminal.
import extra/term_ui as ui
import ../app { App }
import ../report
import ../view

// The program, as the group sees it.
pub data Sitting { state: App, session: ui.Session }

pub fn Sitting.after(keys: Str) -> Sitting {
  var sitting = Sitting { state: App.new(), session: ui.Session.new((80, 24)) }
  _ = sitting.press(keys)
  sitting
}

// Returns the text on the screen after these keys.
pub fn Sitting.press(edit self, keys: Str) -> Text {
  @session.send_keys(keys, uses_alt: false)
  edit state = @state
  @session.render((edit provider) => with ui.View = edit provider { view.show(edit state) }).text()
}

pub fn Sitting.printout(self) -> Text { report.write(@state.current) }

pub fn Sitting.explanation(self, name: Str) -> Text {
  text = @printout()
  text.split_text("\n\n").first_where(section => section.starts_with("For {name}\n"))
    else panic("it's missing")
}

pub fn Sitting.steps_to_undo(self) -> Size {
  var state = copy @state, steps = 0
  while not state.is_untouched() {
    state.undo()
    steps += 1
  }

  steps
}

pub fn Sitting.expect_refused(edit self, keys: Str, notice: Str) {
  (home, steps) = (@state.current.home, @steps_to_undo())
  expect_lines(@press(keys), [notice])
  expect @state.current.home == home and @steps_to_undo() == steps
}

pub fn screen_after(keys: Str) -> Text {
  var sitting = Sitting.after(keys)
  sitting.press("")
}

pub fn screen_of_size(size: (Int, Int), keys: Str) -> Text {
  var sitting = Sitting.after(keys)
  sitting.session.resize(size)
  sitting.press("")
}

// Whether a line of the screen says this, however its words are spaced.
pub fn shows(screen: Str, words: Str) -> Bool {
  screen.lines().any(line => line.words().list().join(" ").contains(words))
}

pub fn expect_lines(text: Str, lines: [Str]) {
  for line in lines { expect (line, shows(text, line)) == (line, true) }
}
