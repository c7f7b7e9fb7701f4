// The state of the interface, and what the group can do to it. It knows nothing about the screen.
import ./board { Board }
import ./cursor { Cursor }
import ./house { House }
import ./money

const starting_rooms = 3

pub type Mode = browsing | typing

// Boards are frozen because the whole state is copied for every key.
pub type App {
  pub readonly current: Frozen<Board>,
  pub readonly at: Cursor = Cursor {},
  pub readonly mode: Mode = :browsing,
  // What's being typed into the cell under the cursor, and why it was last refused.
  pub typed: Text = "",
  pub readonly problem: Text? = none,
}

pub fn App.new() -> App {
  var home = House.new()
  for _ in 1..starting_rooms { home.add_room() }
  App { current: Frozen.of(Board.of(home)) }
}

pub fn App.move_cursor(edit self, down: Int, right: Int) {
  @at = @at.moved(down, right, @current.home.size())
}

pub fn App.start_typing(edit self, first: Str) { (@mode, @typed) = (:typing, first) }

pub fn App.back_to_board(edit self) { (@mode, @problem) = (:browsing, none) }

// Stores what was typed and goes on to the next cell. If nothing was, the cell keeps what it had.
pub fn App.finish_typing(edit self) {
  if not @typed.is_empty() {
    home = @house_with_typed() catch e {
      @problem = match e {
        money.AmountError(reason) => reason.message()
        house.NameError(reason) => reason.message
      }

      return
    }

    @change_to(home)
  }

  @back_to_board()
  @at = @at.next(@current.home.size())
}

fn App.house_with_typed(self) -> House {
  var home = copy @current.home
  match @at.cell() {
    :rent => home.set_rent(money.parse(@typed))
    :room_name(room) => home.rename_room(room, @typed)
    :guest_name(guest) => home.rename_guest(guest, @typed)
    :value(guest, room) => home.set_value(guest, room, money.parse(@typed))
  }

  home
}

fn App.change_to(edit self, take home: House) { @current = Frozen.of(Board.of(home)) }
