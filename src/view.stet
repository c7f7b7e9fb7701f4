// What the screen shows, and what each key does.
import extra/term_ui as ui
import extra/tui { Style }
import ./app { App }
import ./board { Board }
import ./cursor { Cell }
import ./field
import ./grid
import ./house { House }
import ./money
import ./panels

// What the panels keep when there are too many guests to show at once.
const panel_rows = 8

// What a question leaves for the answer: a gap, the largest amount and the cursor.
const answer_columns = money.format(money.max_cents).size + 2

// A longer list of guests to trade with scrolls.
const partner_rows = 6

// The board's keys, in the order of the help, and whether each is a command on a name and on the
// other cells. Where it isn't one, it starts an entry.
table Command | key: Char | on_name: Bool | elsewhere: Bool {
  move_in     | ' '       | true          | true
  pin         | 'p'       | false         | true
  swap        | 's'       | false         | true
  add         | '+'       | true          | true
  remove      | '-'       | true          | false
  undo        | 'u'       | false         | true
  example     | 'x'       | false         | true
  finish      | 'q'       | false         | true
}

// This runs again after every key, so change the state only inside a handler, such as
// `if ui.is_pressed(…)`.
pub fn show(edit state: App) {
  ui.intercept_keys(_ => {
    state.clear_notice()
    false
  })

  match state.mode {
    :browsing => {
      table_and_panels(state)
      browse(edit state)
      footer(state)
    }
    :typing(cell) => {
      table_and_panels(state)
      prompt(edit state, cell)
    }
    :trading(guest, room) => {
      table_and_panels(state)
      choose_partner(edit state, guest, room)
    }
    :previewing(printout) => {
      printout_panel(printout)
      confirm_leaving(edit state)
    }
  }
}

fn table_and_panels(state: App) {
  ui.with_size((columns, rows) => {
    if rows < grid.least_rows or columns < grid.least_columns(state.current) {
      ui.text("Enlarge the window to see the board.")
      return
    }

    plan = table_rows(state.current, columns, rows)
    height = plan.height()
    ui.canvas(height: :fixed(height), (edit frame) => {
      grid.draw(edit frame, state.current, state.at, plan)
    })

    if rows > height { panels.show(state, columns, rows - height) }
  })
}

// What the table gets of the space that it shares with the panels.
fn table_rows(current: Board, columns: Size, rows: Size) -> grid.Rows {
  spare_rows = rows - grid.fixed_rows - 1  // There's always one line of names.

  // The panels give way on a short screen, so that a few guests can still be seen.
  guests = min(current.home.guest_count(), max(spare_rows - panel_rows, min(spare_rows, 3)))

  // Roommates' names give way to the verdict, and the rule above them to the deals as well.
  lower_rows = spare_rows - guests
  verdict_rows = panels.verdict_rows(current, columns)
  roommates = (lower_rows - verdict_rows).clamp(0, grid.sleeper_rows(current.home) - 1)
  has_rule = lower_rows - roommates > max(verdict_rows, panel_rows)
  grid.Rows { guests, sleepers: 1 + roommates, has_rule }
}

fn browse(edit state: App) {
  if ui.is_pressed(:up) { state.step(:up) }
  if ui.is_pressed(:down) { state.step(:down) }
  if ui.is_pressed(:left) { state.step(:left) }
  if ui.is_pressed(:right) or ui.is_pressed(:tab) { state.step(:right) }
  if ui.is_pressed(:enter) { state.start_typing("") }
  for command in Command.all {
    applies = if state.at.is_on_name() { command.on_name } else { command.elsewhere }
    if applies and ui.is_pressed(:char(command.key), help: help_for(state, command)) {
      carry_out(edit state, command)
    }
  }

  // As in a spreadsheet, any other character starts to replace the cell. Even one that no number
  // has does, so that ,50 is refused and isn't read as 50.
  ui.on_event(event => {
    :key(:char(char), :plain) = event else return false
    state.start_typing("{char}")
    true
  })
}

fn carry_out(edit state: App, command: Command) {
  match command {
    :move_in => state.move_guest()
    :pin => state.toggle_pin()
    :swap => state.take_suggestion()
    :add => state.add()
    :remove => state.remove()
    :undo => state.undo()
    :example => if state.is_untouched() { state.load_example() }  // It never replaces an entry.
    :finish => if state.is_untouched() { ui.quit() } else { state.preview() }
  }
}

// An empty text leaves the key out of the help.
fn help_for(state: App, command: Command) -> Str {
  current = state.current
  match command {
    :move_in => if state.at.cell() is :value(_, _) { "move in" } else { "" }
    :pin => pin_help(state)
    :swap => if current.suggestion is none or current.is_blocked() { "" } else { "swap" }
    :add => add_help(state.at.cell())
    :remove => "remove"
    :undo => if state.is_untouched() { "" } else { "undo" }
    :example => if state.is_untouched() { "example" } else { "" }
    :finish => "finish"
  }
}

fn pin_help(state: App) -> Str {
  :value(guest, _) = state.at.cell() else return ""
  if state.current.home.guests[guest].is_pinned { "unpin" } else { "pin" }
}

table add_help(cell: Cell?) -> Str {
  :room_name(_)  => "add room"
  :guest_name(_) => "add guest"
  else           => "add room and guest"
}

// A notice is never cut short. A long one takes the row of the keys before any of the verdict's.
fn footer(state: App) {
  ui.with_size(height: :fit, (columns, _) => {
    if state.notice is some(notice) and tui.display_width(notice) > columns {
      ui.text(notice)
    } else {
      ui.label(state.notice else hint(state))
      ui.key_help()
    }
  })
}

fn hint(state: App) -> Text {
  home = state.current.home
  match state.at.cell() {
    :rent => "Type the rent for the whole stay. Arrows move, and - on a name removes it."
    :room_name(_) | :guest_name(_) => "Type a name, or move to an amount to swap, undo or finish."
    :value(guest, room) => {
      ask = "Type what {home.rooms[room]} is worth to {home.guests[guest].name}"
      if home.placement.room_of[guest] == room {
        "{ask}."
      } else {
        "{ask}, or press Space to move in."
      }
    }
    none => "Move right to say how many guests each room can hold."
    :places(room) => "Type how many places {home.rooms[room]} has. A couple takes one."
  }
}

fn prompt(edit state: App, cell: Cell) {
  (question, old_answer) = question_and_answer(state.current.home, cell)

  // These come before the field, which would take every Right.
  if ui.is_pressed(:enter) or ui.is_pressed(:tab) { state.finish_typing() }
  if ui.is_pressed(:up) { state.finish_typing(:up) }
  if ui.is_pressed(:down) { state.finish_typing(:down) }
  if state.entry.after_cursor.is_empty() and ui.is_pressed(:right) { state.finish_typing(:right) }

  ui.with_size(height: :fixed(1), (columns, _) => ui.row(gap: 1, () => {
    ui.label(
      question,
      style: Style { bold: true },
      width: :at_most(max(columns - answer_columns, 0)),
    )
    field.show(edit state.entry, old_answer)
  }))

  if ui.is_pressed(:escape) { state.back_to_board() }
  if state.notice is some(problem) {
    ui.label(problem, style: ui.theme().error)
  } else {
    ui.label("Enter accepts and goes on, and Esc goes back to the board.", style: ui.theme().muted)
  }
}

fn question_and_answer(home: House, cell: Cell) -> (Text, Text) {
  match cell {
    :rent => ("Rent for the whole stay:", as_typed(home.rent))
    :room_name(room) => ("Name of the room:", home.rooms[room])
    :guest_name(guest) => ("Name of the person or couple:", home.guests[guest].name)
    :value(guest, room) => (
      "Worth of {home.rooms[room]} to {home.guests[guest].name}:",
      as_typed(home.guests[guest].values[room]),
    )
    :places(room) => ("Places in {home.rooms[room]}:", "{home.placement.places[room]}")
  }
}

fn as_typed(amount: money.Cents?) -> Text { amount.map(cents => money.format(cents)) else "" }

fn choose_partner(edit state: App, guest: Size, room: Size) {
  home = state.current.home
  partners = home.placement.guests_in(room)
  ui.text(
    "{home.rooms[room]} is full. With whom does {home.guests[guest].name} trade?",
    style: Style { bold: true },
  )
  height: ui.Length = :fixed(min(partners.size, partner_rows))
  state.choice = ui.list("partners", partners.size, state.choice, height: height, at => {
    ui.label(home.guests[partners[at]].name)
  })

  if ui.is_pressed(:enter, help: "trade") { state.trade(guest, partners[state.choice]) }
  if ui.is_pressed(:escape, help: "cancel") { state.back_to_board() }
  ui.key_help()
}

fn printout_panel(printout: [Text]) {
  ui.panel("Printout", height: :fill, padding: (1, 0), () => {
    ui.scroll_list("printout", printout.size, at => ui.text(printout[at]))
  })
}

// The board isn't saved, so the group sees what they'll be left with before it closes.
fn confirm_leaving(edit state: App) {
  if ui.is_pressed(:enter, help: "print and leave") { ui.quit() }
  if ui.is_pressed(:escape, help: "back to the board") { state.back_to_board() }
  ui.key_help()
}
