// What the screen shows, and what each key does.
import extra/term_ui as ui
import ./app { App }
import ./money

// This runs again after every key, so change the state only inside a handler, such as
// `if ui.is_pressed(…)`.
pub fn show(edit app: App) {
  if app.rent is some(rent) {
    ui.label("Rent {money.format(rent)}")
  } else {
    ui.label("What's the rent for the whole house?")
    if ui.text_input("rent", edit app.typed) { app.enter_rent() }
    ui.label(app.problem)
  }

  if ui.is_pressed(:char('q'), help: "quit") { ui.quit() }
  ui.key_help()
}
