// The state of the interface, and what the group can do to it. It knows nothing about the screen.
import ./board { Board }
import ./cursor { Cursor }
import ./example
import ./house { House }
import ./money
import ./report

const starting_rooms = 3

pub type Mode = browsing | typing | previewing(printout: Frozen<List<Text>>)

// Boards are frozen because the whole state is copied for every key.
pub type App {
  pub readonly current: Frozen<Board>,
  earlier: List<Frozen<Board>> = [],  // for undo, with the latest last
  pub readonly at: Cursor = Cursor {},
  pub readonly mode: Mode = :browsing,
  pub typed: Text = "",               // for the cell under the cursor
  pub readonly notice: Text? = none,  // what the last key did, or why it was refused
}

pub fn App.new() -> App {
  var home = House.new()
  for _ in 1..starting_rooms { home.add_room() }
  App { current: Frozen.of(Board.of(home)) }
}

pub fn App.move_cursor(edit self, down: Int, right: Int) {
  @at = @at.moved(down, right, @current.home.size())
}

pub fn App.start_typing(edit self, first: Str) { (@mode, @typed) = (:typing, first) }

pub fn App.preview(edit self) {
  printout = report.write(@current)
  @mode = :previewing(Frozen.of(printout.lines().map(line => copy line)))
}

pub fn App.back_to_board(edit self) { @mode = :browsing }

pub fn App.clear_notice(edit self) { @notice = none }

// Stores what was typed and goes on to the next cell. If nothing was, the cell keeps what it had.
pub fn App.finish_typing(edit self) {
  if not @typed.is_empty() {
    home = @house_with_typed() catch e {
      @notice = match e {
        money.AmountError(reason) => reason.message()
        house.NameError(reason) => reason.message
      }

      return
    }

    @change_to(home)
  }

  @back_to_board()
  @at = @at.next(@current.home.size())

  // Without this, the first letter of a name such as "upstairs" would be taken for a command.
  if @is_on_new_name() { @start_typing("") }
}

// Whether the cursor is on the name of a room or a guest that has no values yet.
fn App.is_on_new_name(self) -> Bool {
  guests = @current.home.guests
  match @at.cell() {
    :room_name(room) => guests.all(guest => guest.values[room] is none)
    :guest_name(guest) => guests[guest].values.all(value => value is none)
    :rent | :value(_, _) => false
  }
}

fn App.house_with_typed(self) -> House {
  var home = copy @current.home
  match @at.cell() {
    :rent => home.set_rent(money.parse(@typed))
    :room_name(room) => home.rename_room(room, @typed)
    :guest_name(guest) => home.rename_guest(guest, @typed)
    :value(guest, room) => home.set_value(guest, room, money.parse(@typed))
  }

  home
}

// Moves the guest whose row the cursor is on into the room whose column it's on.
pub fn App.move_guest(edit self) {
  :value(guest, room) = @at.cell() else return
  var home = copy @current.home
  home.move_guest(guest, room)
  @change_to(home)
}

pub fn App.take_suggestion(edit self) {
  if @current.house_after_swaps() is some(home) { @change_to(home) }
}

pub fn App.add_room(edit self) {
  var home = copy @current.home
  home.add_room()
  @change_to(home)
}

// The guest whose row the cursor is on, or who's in the room whose name it's on.
pub fn App.selected_guest(self) -> Size? {
  @at.guest() else @at.room().map(room => @current.home.placement.guest_in(room))
}

// Removes the selected guest, or else the last, along with their room.
pub fn App.remove_guest(edit self) {
  var home = copy @current.home
  if home.size() == 1 { return }

  guest = @selected_guest() else (home.size() - 1)
  notice = "Removed {home.guests[guest].name} and {home.room_name_of(guest)}. Press u to undo."
  home.remove_guest(guest)
  @change_to(home)
  @notice = notice
}

pub fn App.load_example(edit self) { @change_to(example.six_friends()) }

// Whether nothing has been entered, or all of it has been undone.
pub fn App.is_untouched(self) -> Bool { @earlier.is_empty() }

pub fn App.undo(edit self) {
  @current = @earlier.pop() else return
  @move_cursor(0, 0)
}

fn App.change_to(edit self, take home: House) {
  if home == @current.home { return }
  @earlier.push(replace(edit @current, Frozen.of(Board.of(home))))
  @move_cursor(0, 0)  // The house may have shrunk.
}
