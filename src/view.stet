// What the screen shows, and what each key does.
import extra/term_ui as ui
import extra/tui { Style }
import ./app { App }
import ./board { Board }
import ./cursor { Cell, Cursor }
import ./field
import ./grid
import ./money
import ./panels

// What the panels keep when there are too many guests to show at once.
const panel_rows = 8

// What a question leaves for the answer: a gap, the largest amount and the cursor.
const answer_columns = money.format(money.max_cents).size + 2

// A longer list of guests to trade with scrolls.
const partner_rows = 6

// This runs again after every key, so change the state only inside a handler, such as
// `if ui.is_pressed(…)`.
pub fn show(edit state: App) {
  ui.intercept_keys(_ => {
    state.clear_notice()
    false
  })

  match state.mode {
    :browsing => {
      table_and_panels(state)
      browse(edit state)
      footer(state)
    }
    :typing => {
      table_and_panels(state)
      prompt(edit state)
    }
    :trading(guest, room) => {
      table_and_panels(state)
      choose_partner(edit state, guest, room)
    }
    :previewing(printout) => {
      printout_panel(printout)
      confirm_leaving(edit state)
    }
  }
}

fn table_and_panels(state: App) {
  ui.with_size((columns, rows) => {
    if rows < grid.least_rows or columns < grid.least_columns(state.current) {
      ui.text("Enlarge the window to see the board.")
      return
    }

    plan = table_rows(state.current, columns, rows)
    height = plan.height()
    ui.canvas(height: :fixed(height), (edit frame) => {
      grid.draw(edit frame, state.current, state.at, plan)
    })

    if rows > height { panels.show(state, columns, rows - height) }
  })
}

// What the table gets of the space that it shares with the panels.
fn table_rows(current: Board, columns: Size, rows: Size) -> grid.Rows {
  spare_rows = rows - grid.fixed_rows - 1  // There's always one line of names.

  // The panels give way on a short screen, so that a few guests can still be seen.
  guests = min(current.home.guest_count(), max(spare_rows - panel_rows, min(spare_rows, 3)))

  // Roommates' names give way to the verdict, and the rule above them to the deals as well.
  lower_rows = spare_rows - guests
  verdict_rows = panels.verdict_rows(current, columns)
  roommates = (lower_rows - verdict_rows).clamp(0, grid.sleeper_rows(current.home) - 1)
  has_rule = lower_rows - roommates > max(verdict_rows, panel_rows)
  grid.Rows { guests, sleepers: 1 + roommates, has_rule }
}

fn browse(edit state: App) {
  if ui.is_pressed(:up) { state.move_cursor(-1, 0) }
  if ui.is_pressed(:down) { state.move_cursor(1, 0) }
  if ui.is_pressed(:left) { state.move_cursor(0, -1) }
  if ui.is_pressed(:right) or ui.is_pressed(:tab) { state.move_cursor(0, 1) }
  if ui.is_pressed(:enter) { state.start_typing("") }
  move_help = if state.at.cell() is :value(_, _) { "move in" } else { "" }
  if is_command(state, ' ', move_help) { state.move_guest() }
  if is_command(state, 'p', pin_help(state)) { state.toggle_pin() }
  swap_help = if state.current.suggestion is none or state.current.is_blocked() {
    ""
  } else {
    "swap"
  }

  if is_command(state, 's', swap_help) { state.take_suggestion() }
  if is_command(state, '+', add_help(state.at.cell())) { state.add() }
  if state.at.is_on_name() and is_command(state, '-', "remove") { state.remove() }
  if is_command(state, 'u', if state.is_untouched() { "" } else { "undo" }) { state.undo() }

  // The example is offered only while it can't replace anything that the group has entered.
  if state.is_untouched() and is_command(state, 'x', "example") { state.load_example() }
  if is_command(state, 'q', "finish") {
    if state.is_untouched() { ui.quit() } else { state.preview() }
  }

  // As in a spreadsheet, typing on a cell starts to replace it.
  ui.on_event(event => {
    :key(:char(char), :plain) = event else return false
    if not can_start(state.at, char) { return false }
    state.start_typing("{char}")
    true
  })
}

// A notice is never cut short. A long one takes the row of the keys before any of the verdict's.
fn footer(state: App) {
  ui.with_size(height: :fit, (columns, _) => {
    if state.notice is some(notice) and tui.display_width(notice) > columns {
      ui.text(notice)
    } else {
      ui.label(state.notice else hint(state))
      ui.key_help()
    }
  })
}

fn pin_help(state: App) -> Str {
  :value(guest, _) = state.at.cell() else return ""
  if state.current.home.guests[guest].is_pinned { "unpin" } else { "pin" }
}

table add_help(cell: Cell) -> Str {
  :room_name(_)  => "add room"
  :guest_name(_) => "add guest"
  else           => "add room and guest"
}

// A key is a command only where it can't be the start of an entry.
fn is_command(state: App, char: Char, help: Str) -> Bool {
  not can_start(state.at, char) and ui.is_pressed(:char(char), help: help)
}

// Even a character that no number has starts an entry, so that ,50 is refused and isn't read as 50.
fn can_start(at: Cursor, char: Char) -> Bool {
  if at.is_on_name() {
    char is not ' ' | '+' | '-'
  } else {
    char is not ' ' | '+' | 'p' | 's' | 'u' | 'x' | 'q'
  }
}

fn hint(state: App) -> Text {
  home = state.current.home
  match state.at.cell() {
    :rent => "Type the rent for the whole stay. Arrows move, and - on a name removes it."
    :room_name(_) | :guest_name(_) => "Type a name, or move to an amount to swap, undo or finish."
    :value(guest, room) => {
      ask = "Type what {home.rooms[room]} is worth to {home.guests[guest].name}"
      if home.placement.room_of[guest] == room {
        "{ask}."
      } else {
        "{ask}, or press Space to move in."
      }
    }
    :places_label => "Move right to say how many guests each room can hold."
    :places(room) => "Type how many places {home.rooms[room]} has. A couple takes one."
  }
}

fn prompt(edit state: App) {
  (question, old_answer) = question_and_answer(state)

  // These come before the field, which would take every Right.
  if ui.is_pressed(:enter) or ui.is_pressed(:tab) { state.finish_typing() }
  if ui.is_pressed(:up) { state.finish_typing(:up) }
  if ui.is_pressed(:down) { state.finish_typing(:down) }
  if state.entry.after_cursor.is_empty() and ui.is_pressed(:right) { state.finish_typing(:right) }

  ui.with_size(height: :fixed(1), (columns, _) => ui.row(gap: 1, () => {
    ui.label(
      question,
      style: Style { bold: true },
      width: :at_most(max(columns - answer_columns, 0)),
    )
    field.show(edit state.entry, old_answer)
  }))

  if ui.is_pressed(:escape) { state.back_to_board() }
  if state.notice is some(problem) {
    ui.label(problem, style: ui.theme().error)
  } else {
    ui.label("Enter accepts and goes on, and Esc goes back to the board.", style: ui.theme().muted)
  }
}

fn question_and_answer(state: App) -> (Text, Text) {
  home = state.current.home
  match state.at.cell() {
    :rent => ("Rent for the whole stay:", as_typed(home.rent))
    :room_name(room) => ("Name of the room:", home.rooms[room])
    :guest_name(guest) => ("Name of the person or couple:", home.guests[guest].name)
    :value(guest, room) => (
      "Worth of {home.rooms[room]} to {home.guests[guest].name}:",
      as_typed(home.guests[guest].values[room]),
    )
    :places(room) => ("Places in {home.rooms[room]}:", "{home.placement.places[room]}")
    :places_label => panic("the label takes no entry")
  }
}

fn as_typed(amount: money.Cents?) -> Text { amount.map(cents => money.format(cents)) else "" }

fn choose_partner(edit state: App, guest: Size, room: Size) {
  home = state.current.home
  partners = home.placement.guests_in(room)
  ui.text(
    "{home.rooms[room]} is full. With whom does {home.guests[guest].name} trade?",
    style: Style { bold: true },
  )
  height: ui.Length = :fixed(min(partners.size, partner_rows))
  state.choice = ui.list("partners", partners.size, state.choice, height: height, at => {
    ui.label(home.guests[partners[at]].name)
  })

  if ui.is_pressed(:enter, help: "trade") { state.trade(guest, partners[state.choice]) }
  if ui.is_pressed(:escape, help: "cancel") { state.back_to_board() }
  ui.key_help()
}

fn printout_panel(printout: [Text]) {
  ui.panel("Printout", height: :fill, padding: (1, 0), () => {
    ui.scroll_list("printout", printout.size, at => ui.text(printout[at]))
  })
}

// The board isn't saved, so the group sees what they'll be left with before it closes.
fn confirm_leaving(edit state: App) {
  if ui.is_pressed(:enter, help: "print and leave") { ui.quit() }
  if ui.is_pressed(:escape, help: "back to the board") { state.back_to_board() }
  ui.key_help()
}
