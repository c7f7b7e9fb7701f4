// A position in the table of values, which has a row of room names above it and a column of guest
// names to its left. The rent is in the corner.
import ./house { House }

pub data Cursor { row: Size = 0, column: Size = 0 }

pub type Cell =
  | rent
  | room_name(room: Size)
  | guest_name(guest: Size)
  | value(guest: Size, room: Size)

pub fn Cursor.guest(self) -> Size? { Size.of(@row - 1) }
pub fn Cursor.room(self) -> Size? { Size.of(@column - 1) }

pub fn Cursor.cell(self) -> Cell {
  match (@guest(), @room()) {
    (none, none) => :rent
    (none, some(room)) => :room_name(room)
    (some(guest), none) => :guest_name(guest)
    (some(guest), some(room)) => :value(guest, room)
  }
}

pub fn Cursor.is_on_name(self) -> Bool { @cell() is :room_name(_) | :guest_name(_) }

// Moves down and right by so many cells, and stops at the edges of the table.
pub fn Cursor.moved(self, down: Int, right: Int, home: House) -> Cursor {
  Cursor {
    row: (@row + down).clamp(0, home.guest_count()),
    column: (@column + right).clamp(0, home.room_count()),
  }
}

// The next cell in reading order. After the last one, it stays there.
pub fn Cursor.next(self, home: House) -> Cursor {
  if @column == home.room_count() and @row < home.guest_count() {
    Cursor { row: @row + 1 }
  } else {
    @moved(0, 1, home)
  }
}

test "the cursor reads across each row, and stops at the edges" {
  home = House.new()
  expect Cursor {}.cell() == :rent and Cursor {}.moved(-1, -1, home) == Cursor {}
  expect Cursor {}.next(home).cell() == :room_name(0)
  expect Cursor {}.next(home).next(home).cell() == :guest_name(0)
  expect Cursor {}.next(home).next(home).next(home).next(home).cell() == :value(0, 0)
}
