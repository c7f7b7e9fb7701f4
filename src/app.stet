// The state of the interface, and what the group can do to it. It knows nothing about the screen.
import unicode
import extra/tui { Editor }
import ./board { Board }
import ./cursor { Cell, Cursor }
import ./example
import ./house { House }
import ./money
import ./placement
import ./report

const starting_rooms = 3

pub type Mode =
  | browsing
  | typing(cell: Cell)
  | trading(guest: Size, room: Size)  // which is full, and has several guests to choose from
  | previewing(printout: Frozen<List<Text>>)

pub table Direction | rows: Int | columns: Int {
  up                | -1        | 0
  down              | 1         | 0
  left              | 0         | -1
  right             | 0         | 1
}

// Boards are frozen because the whole state is copied for every key.
pub type App {
  pub readonly current: Frozen<Board>,
  earlier: List<Frozen<Board>> = [],  // for undo, with the latest last
  pub readonly at: Cursor = Cursor {},
  pub readonly mode: Mode = :browsing,
  pub entry: Editor = Editor.new([]),  // for the cell under the cursor
  pub choice: Size = 0,                // while trading, a position among the room's guests
  pub readonly notice: Text? = none,   // what the last key did, or why it was refused
}
  claim @at.is_on_table_of(@current.home)
  // An entry is for the cell under the cursor.
  claim if @mode is :typing(cell) { @at.cell() == cell }
  // No command moves a pinned guest. A removal changes positions, so it has claims of its own. Undo
  // and the example replace the whole board, and `change_to` only stores what a command gives it.
  claim every method except [remove, undo, load_example, change_to] {
    not (old @current.home).moves_pinned(@current.home.placement.room_of)
  }

// Whether the board and what can be undone are just as they were in `before`.
pub spec fn App.has_board_of(self, before: App) -> Bool {
  identical(@current, before.current) and identical(@earlier, before.earlier)
}

pub spec fn App.has_refused(self, before: App) -> Bool {
  @has_board_of(before) and @notice is not none
}

// Whether one undo leads back to the board of `before`. If the house is the same, there's nothing
// new to undo.
pub spec fn App.is_one_step_from(self, before: App) -> Bool {
  if @current.home == before.current.home {
    @has_board_of(before)
  } else {
    identical(@earlier, before.earlier + [before.current])
  }
}

pub fn App.new() -> App {
  var home = House.new()
  for _ in 1..starting_rooms { home.add_room_and_guest() }
  App { current: Frozen.of(Board.of(home)) }
}

pub fn App.move_cursor(edit self, down: Int, right: Int) {
  claim @has_board_of(old self)

  @go_to(@at.moved(down, right, @current.home))
}

// This closes any entry, which mustn't follow the cursor to another cell.
fn App.go_to(edit self, at: Cursor) {
  proved require at.is_on_table_of(@current.home)

  (@at, @mode) = (at, :browsing)
}

pub fn App.step(edit self, direction: Direction) {
  claim @has_board_of(old self)

  @move_cursor(direction.rows, direction.columns)
}

pub fn App.start_typing(edit self, first: Str) {
  claim @has_board_of(old self)

  if @at.cell() is some(cell) {
    (@mode, @entry) = (:typing(cell), Editor.with_text(first, []))
  }
}

pub fn App.typed(self) -> Text { @entry.text() }

pub fn App.preview(edit self) {
  claim @has_board_of(old self)

  printout = report.write(@current)
  @mode = :previewing(Frozen.of(printout.lines().map(line => copy line)))
}

pub fn App.back_to_board(edit self) {
  claim @has_board_of(old self)

  @mode = :browsing
}

pub fn App.clear_notice(edit self) {
  claim @has_board_of(old self)

  @notice = none
}

// Stores what was typed, and moves one cell: by the arrow, or else in reading order. If nothing was
// typed, the cell keeps what it had.
pub fn App.finish_typing(edit self, arrow: Direction? = none) {
  claim @is_one_step_from(old self)
  claim if old @mode is :typing(cell)
      and not (old self).typed().is_empty()
      and (old self).house_with_typed(cell) returns home {
    @current.home == home
  } else {
    @has_board_of(old self)
  }

  // What's typed next joins this entry only if it's refused.
  claim if old @mode is :typing(cell)
      and not (old self).typed().is_empty()
      and (old self).house_with_typed(cell) fails _ {
    @mode == old @mode and @at == old @at and @typed() == (old self).typed()
  } else {
    @mode == :browsing or @typed().is_empty()
  }

  if @mode is :typing(cell) and not @typed().is_empty() {
    @store_entry(cell) catch e {
      @notice = "{e}"
      return
    }
  }

  if arrow is some(direction) { @step(direction) } else { @go_on() }
}

fn App.store_entry(edit self, cell: Cell) {
  proved require @at.cell() == cell

  home = @house_with_typed(cell)
  if cell is :places(_) { @notice = who_moved(@current.home, home) }
  @change_to(home)
}

// A new name is asked for at once, so that Enter alone keeps it and goes on.
fn App.go_on(edit self) {
  @go_to(@at.next(@current.home))
  if @is_on_new_name() { @start_typing("") }
}

// For a change that keeps every guest, and renames no room.
fn who_moved(before: House, after: House) -> Text? {
  var moves = List<Text>()
  for guest, entered in after.guests {
    room = after.room_name_of(guest)
    if room != before.room_name_of(guest) { moves.push("{entered.name} to {room}") }
  }

  if moves.is_empty() { none } else { "Moved {moves.join(", ")}." }
}

// Whether the cursor is on the name of a room or a guest that has no values yet.
fn App.is_on_new_name(self) -> Bool {
  guests = @current.home.guests
  match @at.cell() {
    :room_name(room) => guests.all(guest => guest.values[room] is none)
    :guest_name(guest) => guests[guest].values.all(value => value is none)
    :rent | :value(_, _) | :places(_) | none => false
  }
}

fn App.house_with_typed(self, cell: Cell) -> House {
  proved require @at.cell() == cell

  // An entry goes into the cell under the cursor, and nowhere else.
  claim if cell is :rent | :value(_, _) { succeeds == (money.parse(@typed()) returns _) }
  claim if succeeds and cell is :rent { result.is_with_rent(@current.home, money.parse(@typed())) }

  claim if succeeds and cell is :value(guest, room) {
    result.is_with_value(@current.home, guest, room, money.parse(@typed()))
  }

  claim if succeeds and cell is :room_name(room) {
    result.is_with_room_name(@current.home, room, unicode.trim(@typed()))
  }

  claim if succeeds and cell is :guest_name(guest) {
    result.is_with_guest_name(@current.home, guest, unicode.trim(@typed()))
  }

  spec places = @current.home.placement.places
  claim if cell is :places(room) {
    succeeds
      == (placement.parse_places(@typed()) returns count
        and places.sum() - places[room] + count >= @current.home.guest_count()
        and not @current.home.displaces_pinned(room, count))
  }

  claim if succeeds and cell is :places(room) {
    result.is_with_places(@current.home, room, placement.parse_places(@typed()))
  }

  var home = copy @current.home
  match cell {
    :rent => home.set_rent(money.parse(@typed()))
    :room_name(room) => home.rename_room(room, @typed())
    :guest_name(guest) => home.rename_guest(guest, @typed())
    :value(guest, room) => home.set_value(guest, room, money.parse(@typed()))
    :places(room) => home.set_places(room, placement.parse_places(@typed()))
  }

  home
}

// Moves the guest whose row the cursor is on into the room whose column it's on, or first asks
// with whom they should trade.
pub fn App.move_guest(edit self) {
  claim @is_one_step_from(old self), @current.home.has_entries_of(old @current.home)
  claim if old @at.cell() is :value(guest, room) {
    if (old @current.home).needs_partner(guest, room) {
      @mode == :trading(guest, room) and @has_board_of(old self)
    } else if (old @current.home).is_kept_out(guest, room) {
      @has_refused(old self)
    } else {
      @current.home.is_with_guest_in(old @current.home, guest, room)
    }
  }

  :value(guest, room) = @at.cell() else return
  if @current.home.needs_partner(guest, room) {
    (@mode, @choice) = (:trading(guest, room), 0)
    return
  }

  var home = copy @current.home
  home.move_guest(guest, room) catch e { @notice = "{e}" }
  @change_to(home)
}

pub fn App.trade(edit self, guest: Size, partner: Size) {
  require guest < @current.home.guest_count(), partner < @current.home.guest_count()
  claim @is_one_step_from(old self), @current.home.has_entries_of(old @current.home)
  spec traded = (old @current.home.placement.room_of).swapped(guest, partner)
  claim if (old @current.home).moves_pinned(traded) {
    @has_refused(old self)
  } else {
    @current.home.placement.room_of == traded
  }

  var home = copy @current.home
  home.trade(guest, partner) catch e { @notice = "{e}" }
  @change_to(home)
  @back_to_board()
}

pub fn App.take_suggestion(edit self) {
  claim @is_one_step_from(old self), @current.home.has_entries_of(old @current.home)
  claim match (old @current).suggestion {
    none => @has_board_of(old self)
    some(suggestion) if (old @current.home).moves_pinned(suggestion.after.room_of) =>
      @has_refused(old self)
    some(suggestion) => @current.home.placement == suggestion.after
  }

  after = @current.house_after_swaps() catch e {
    @notice = "{e}"
    return
  }

  if after is some(home) { @change_to(home) }
}

// Pins or unpins the guest whose value the cursor is on.
pub fn App.toggle_pin(edit self) {
  claim @is_one_step_from(old self)
  claim if old @at.cell() is :value(guest, _) {
    @current.home.is_with_pin_toggled(old @current.home, guest)
  } else {
    @has_board_of(old self)
  }

  :value(guest, _) = @at.cell() else return
  var home = copy @current.home
  home.toggle_pin(guest)
  @change_to(home)
}

// Adds a room on a room's name, a guest on a guest's name, and both elsewhere. From a name, the
// cursor goes to the new name, or to the rent if that's refused.
pub fn App.add(edit self) {
  spec before = old @current.home
  claim @is_one_step_from(old self)
  claim match old @at.cell() {
    :room_name(_) => @current.home.is_with_new_room(before)
    :guest_name(_) if before.placement.is_full_before(before.room_count()) => @has_refused(old self)
    :guest_name(_) => @current.home.is_with_new_guest(before)
    else => @current.home.is_with_new_room_and_guest(before)
  }

  // A name that's typed next can't replace an old one.
  claim if @at.cell() is :room_name(room) { room >= before.room_count() }
  claim if @at.cell() is :guest_name(guest) { guest >= before.guest_count() }

  var home = copy @current.home
  next = match @at.cell() {
    :room_name(_) => {
      home.add_room()
      Cursor { column: home.room_count() }
    }
    :guest_name(_) => {
      home.add_guest() catch e {
        @notice = "{e}"
        @go_to(Cursor {})
        return
      }

      Cursor { row: home.guest_count() }
    }
    else => {
      home.add_room_and_guest()
      @at.moved(0, 0, home)
    }
  }

  @change_to(home)
  @go_to(next)
}

// The guest whose row the cursor is on, or else the first in the room whose column it's on.
pub fn App.selected_guest(self) -> Size? {
  claim never panics
  claim match @at.cell() {
    :rent | none => result is none
    :room_name(room) | :places(room) => result == @current.home.placement.room_of.find(room)
    :guest_name(guest) | :value(guest, _) => result == guest
  }

  @at.guest() else @current.home.placement.room_of.find(try @at.room())
}

// Removes the guest or the room whose name the cursor is on.
pub fn App.remove(edit self) {
  spec before = old @current.home
  spec places = before.placement.places
  claim @is_one_step_from(old self)
  claim match old @at.cell() {
    :guest_name(guest) if before.guest_count() > 1 => @current.home.is_without_guest(before, guest)
    :room_name(room)
      if places.sum() - places[room] >= before.guest_count()
        and not before.displaces_pinned(room, 0) => @current.home.is_without_room(before, room)
    else => @has_board_of(old self)
  }

  var home = copy @current.home
  match @at.cell() {
    :guest_name(_) if home.guest_count() == 1 => {
      @notice = "The last guest can't be removed."
      return
    }
    :guest_name(guest) => {
      @notice = "Removed {home.guests[guest].name}. Press u to undo."
      home.remove_guest(guest)
    }
    :room_name(room) => {
      home.remove_room(room) catch e {
        @notice = "{e}"
        return
      }

      moved = who_moved(@current.home, home).map(sentence => " {sentence}") else ""
      @notice = "Removed {@current.home.rooms[room]}.{moved} Press u to undo."
    }
    else => return
  }

  @change_to(home)
  @go_to(Cursor {})  // On the next name, u would be a letter.
}

pub fn App.load_example(edit self) {
  claim @is_one_step_from(old self)

  @change_to(example.six_friends())
}

// Whether nothing has been entered, or all of it has been undone.
pub fn App.is_untouched(self) -> Bool { @earlier.is_empty() }

pub fn App.undo(edit self) {
  claim if (old @earlier).is_empty() {
    @has_board_of(old self)
  } else {
    identical(@earlier + [@current], old @earlier)
  }

  previous = @earlier.pop() else return
  (@at, @mode) = (@at.moved(0, 0, previous.home), :browsing)  // The house may have been smaller.
  @current = previous
}

fn App.change_to(edit self, take home: House) {
  claim @current.home == old home, @is_one_step_from(old self)

  if home == @current.home { return }
  (@at, @mode) = (@at.moved(0, 0, home), :browsing)  // The house may have shrunk.
  @earlier.push(replace(edit @current, Frozen.of(Board.of(home))))
}
