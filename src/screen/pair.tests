// Gives generated actions to both the program and its plain model, and compares them after each.
import random
import ../keys { down, escape, left, right, up }
import ../money { Cents }
import ../readback
import ../sheet { Named, Sheet, written }
import ./sitting { Sitting, shows }

// Few names, so that they often clash.
const names = ["Ann", "ANN", "Bo", "room 4", "guest 4", " "]
const place_counts = [2, 1, 3, 1, 0, 20, 21]

table Ending | keys: Str {
  enter      | "\r"
  tab        | "\t"
  go_up      | up
  go_down    | down
  go_right   | right
}

type Action =
  | go_to(row: u8, column: u8)
  | tab
  | enter(amount: Cents, name: u8, ending: Ending)  // whichever the cell takes
  | set_places(column: u8, amount: Cents, ending: Ending)
  | enter_badly
  | cancel
  | fill_in
  | move_in(choice: u8, is_canceled: Bool)
  | pin(guest: u8?)  // on a value of theirs, or else where the cursor is
  | swap
  | add(name: u8?)  // on that name, or else where the cursor is
  | remove(name: u8?)
  | undo
  | preview

// The program beside its model. Each action is given to the one as keys, and to the other directly.
type Pair {
  sitting: Sitting,
  now: Sheet,
  earlier: List<Sheet> = [],
  row: Size = 0,
  column: Size = 0,
}

fn Pair.new() -> Pair {
  var sitting = Sitting.after("")
  sitting.session.resize((240, 40))  // so that the panels neither wrap nor run out of lines
  Pair { sitting, now: Sheet.with_rooms(3) }
}

fn Pair.is_on_places(self) -> Bool { @row > @now.guests.size }
fn Pair.is_on_label(self) -> Bool { @is_on_places() and @column == 0 }
fn Pair.is_on_name(self) -> Bool { (@row == 0) != (@column == 0) and not @is_on_places() }

fn Pair.selected(self) -> Named? {
  if @row > 0 and not @is_on_places() {
    @now.guests[@row - 1]
  } else if @column > 0 {
    copy @now.guests_in(@now.rooms[@column - 1]).first()
  } else {
    none
  }
}

fn Pair.change_to(edit self, take next: Sheet) {
  if next == @now { return }
  @earlier.push(@now)
  @show(next)
}

// Whether a pin rules out `next`, which the screen then has to say.
fn Pair.is_refused(self, next: Sheet, screen: Str) -> Bool {
  guest = @now.first_uprooted(next) else {
    expect not screen.contains("is pinned in")
    return false
  }

  expect shows(screen, "{guest.name} is pinned in {@now.room_of(guest).name}.")
  true
}

fn Pair.show(edit self, take next: Sheet) {
  @row = if @is_on_places() { next.guests.size + 1 } else { min(@row, next.guests.size) }
  @column = min(@column, next.rooms.size)
  @now = next
}

fn Pair.go_to(edit self, row: Size, column: Size) {
  _ = @sitting.press(
    up.repeat(max(@row - row, 0))
      + down.repeat(max(row - @row, 0))
      + left.repeat(max(@column - column, 0))
      + right.repeat(max(column - @column, 0))
  )

  (@row, @column) = (row, column)
}

// On a name, a letter isn't a command.
fn Pair.command(edit self, keys: Str) {
  if @is_on_name() { @go_to(max(@row, 1), max(@column, 1)) }
  _ = @sitting.press(keys)
}

// Moves the model's cursor as this key does on the board.
fn Pair.step(edit self, key: Ending) {
  match key {
    :enter => {}
    :go_up => @row = max(@row - 1, 0)
    :go_down => @row = min(@row + 1, @now.guests.size + 1)
    :go_right | :tab => @column = min(@column + 1, @now.rooms.size)
  }
}

fn Pair.enter(edit self, amount: Cents, name: Str, ending: Ending = :enter) {
  var next = copy @now
  places = place_counts[amount % place_counts.size]
  typed = if @is_on_name() {
    copy name
  } else if @is_on_places() {
    "{places}"
  } else {
    written(amount)
  }

  is_valid = match (@row, @column) {
    (_, column) if @is_on_places() => column > 0 and next.set_places(@now.rooms[column - 1], places)
    (0, 0) => {
      next.rent = amount
      true
    }
    (0, column) => sheet.rename(edit next.rooms, column - 1, name)
    (row, 0) => sheet.rename(edit next.guests, row - 1, name)
    (row, column) => {
      next.values[(next.guests[row - 1].id, next.rooms[column - 1].id)] = amount
      true
    }
  }

  screen = @sitting.press("\r{typed}{ending.keys}")
  is_accepted = is_valid and not @is_refused(next, screen)
  if not is_accepted and not @is_on_label() {
    @expect_typing_after(typed)
    return
  }

  @change_to(next)
  if @is_on_label() or ending is not :enter | :tab {
    @step(ending)
  } else if @column < @now.rooms.size {
    @column += 1
  } else if @row < @now.guests.size {
    (@row, @column) = (@row + 1, 0)
  }

  @expect_typing_after("")
}

// Expects the next character to follow just this text, and then cancels the entry.
fn Pair.expect_typing_after(edit self, text: Str) {
  screen = @sitting.press("9")
  expect screen.contains(": {text}9\n") == not @is_on_label()
  _ = @sitting.press(escape)
}

// Most of the program's work begins only once nothing is blank.
fn Pair.fill_in(edit self, edit rng: random.Rng) {
  before = copy @now
  limit = rng.choice([3, 2000_00]) else panic("there are two")
  if before.rent is none {
    @go_to(0, 0)
    @enter(rng.below(limit), "")
  }

  for row, guest in before.guests {
    for column, room in before.rooms {
      if before.value(guest, room) is not none { continue }
      @go_to(row + 1, column + 1)
      @enter(rng.below(limit), "")
    }
  }
}

fn Pair.move_in(edit self, choice: Size, is_canceled: Bool) {
  var screen = @sitting.press(" ")
  if @row == 0 or @column == 0 or @is_on_places() { return }

  (guest, room) = (@now.guests[@row - 1], @now.rooms[@column - 1])
  others = @now.guests_in(room)
  is_asked = others.size > 1
    and not others.has(guest)
    and not @now.has_free_place(room)
    and not @now.is_pinned(guest)
  expect shows(screen, "{room.name} is full. With whom does {guest.name} trade?") == is_asked
  at = if is_asked { choice % others.size } else { 0 }
  if is_asked {
    screen = @sitting.press(down.repeat(at) + "psu+-q" + if is_canceled { escape } else { "\r" })
    if is_canceled { return }
  }

  var next = copy @now
  if others.size > 1 and not is_asked {
    next.room_ids[guest.id] = room.id  // Nobody has been chosen to trade with.
  } else {
    next.move_in(guest, room, at)
  }

  if not @is_refused(next, screen) { @change_to(next) }
}

fn Pair.pin(edit self) {
  @command("p")
  if @row == 0 or @is_on_places() { return }

  var next = copy @now
  next.toggle_pin(@now.guests[@row - 1])
  @change_to(next)
}

// The model doesn't choose the moves. It takes those that were suggested, which have to be a gain.
fn Pair.swap(edit self) {
  suggested = @sitting.state.current.suggestion
  shown = readback.read_printout(@now, @sitting.printout())
  @command("s")
  suggestion = suggested else return

  var next = copy @now
  for guest_id, room in shown.moves { next.room_ids[guest_id] = room.id }

  expect suggestion.gain > 0 and next.total() == @now.total() + suggestion.gain
  if not @is_refused(next, @sitting.press("")) { @change_to(next) }
}

fn Pair.add(edit self) {
  _ = @sitting.press("+")
  var next = copy @now
  if not @is_on_name() {
    next.add_room_and_guest()
  } else if @row == 0 {
    next.add_room()
  } else if @now.rooms.first_where(room => @now.has_free_place(room)) is some(room) {
    next.add_guest_in(room)
  } else {
    @row = 0
  }

  @change_to(next)
  if not @is_on_name() { return }
  if @row == 0 { @column = @now.rooms.size } else { @row = @now.guests.size }
}

fn Pair.remove(edit self) {
  screen = @sitting.press("-")
  _ = @sitting.press(escape)
  if not @is_on_name() { return }

  var next = copy @now
  gone = if @row == 0 { @now.rooms[@column - 1] } else { @now.guests[@row - 1] }
  if next.remove(gone) and not @is_refused(next, screen) {
    @change_to(next)
    (@row, @column) = (0, 0)
  }
}

fn Pair.go_to_name(edit self, choice: Size) {
  at = choice % (@now.guests.size + @now.rooms.size)
  if at < @now.guests.size { @go_to(at + 1, 0) } else { @go_to(0, at - @now.guests.size + 1) }
}

fn Pair.act(edit self, action: Action, edit rng: random.Rng) {
  match action {
    :go_to(row, column) => @go_to(row % (@now.guests.size + 2), column % (@now.rooms.size + 1))
    :tab => {
      _ = @sitting.press("\t")
      @step(:tab)
    }
    :enter(amount, name, ending) => @enter(amount, names[name % names.size], ending)
    :set_places(column, amount, ending) => {
      @go_to(@now.guests.size + 1, 1 + column % @now.rooms.size)
      @enter(amount, "", ending)
    }
    :enter_badly => _ = @sitting.press("\r \r" + escape)
    :cancel => _ = @sitting.press("\r77" + escape)
    :fill_in => @fill_in(edit rng)
    :move_in(choice, is_canceled) => @move_in(choice, is_canceled)
    :pin(guest) => {
      if guest is some(choice) { @go_to(1 + choice % @now.guests.size, max(@column, 1)) }
      @pin()
    }
    :swap => @swap()
    :add(name) => {
      if name is some(choice) { @go_to_name(choice) }
      @add()
    }
    :remove(name) => {
      if name is some(choice) { @go_to_name(choice) }
      @remove()
    }
    :undo => {
      @command("u")
      if @earlier.pop() is some(previous) { @show(previous) }
    }
    :preview => if not @earlier.is_empty() { @command("q+psu-" + escape) }
  }
}

fn Pair.expect_agreement(edit self) {
  state = @sitting.state
  @now.expect_same_as(state.current.home)
  expect (state.at.row, state.at.column) == (@row, @column) and state.mode == :browsing
  expect state.is_untouched() == @earlier.is_empty() and not @sitting.session.has_quit()

  printed = readback.read_printout(@now, @sitting.printout())
  screen = @sitting.press("")
  printed.expect_table(@now, screen)
  printed.expect_panels(@now, @selected(), screen)
}

type Actions = List<Action> where it.size <= 24

test "every board agrees with a plain model, and undo goes back through each of them" (
  actions: Actions,
  starts_with_twin: Bool,
  starts_filled_in: Bool,
  first_pin: u8?,
  seed: u64,
) {
  var pair = Pair.new(), rng = random.new(seed)
  if starts_with_twin {
    for action in [Action.set_places(2, 0, :enter), :add(0)] { pair.act(action, edit rng) }
  }

  if starts_filled_in { pair.fill_in(edit rng) }
  if first_pin is not none { pair.act(:pin(first_pin), edit rng) }
  if starts_with_twin { pair.go_to(1, 3) }  // where Space has to ask
  for action in actions {
    pair.act(action, edit rng)
    pair.expect_agreement()
  }

  while not pair.earlier.is_empty() {
    pair.act(:undo, edit rng)
    pair.expect_agreement()
  }
}
