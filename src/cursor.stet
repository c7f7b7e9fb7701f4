// A position in the table of values, which has a row of room names above it and a column of guest
// names to its left. The rent is in the corner.

pub data Cursor { row: Size = 0, column: Size = 0 }

pub type Cell =
  | rent
  | room_name(room: Size)
  | guest_name(guest: Size)
  | value(guest: Size, room: Size)

pub fn Cursor.guest(self) -> Size? { Size.of(@row - 1) }
pub fn Cursor.room(self) -> Size? { Size.of(@column - 1) }

pub fn Cursor.cell(self) -> Cell {
  match (@guest(), @room()) {
    (none, none) => :rent
    (none, some(room)) => :room_name(room)
    (some(guest), none) => :guest_name(guest)
    (some(guest), some(room)) => :value(guest, room)
  }
}

pub fn Cursor.is_on_name(self) -> Bool { @cell() is :room_name(_) | :guest_name(_) }

// Moves down and right by so many cells, and stops at the edges of a house with `size` rooms.
pub fn Cursor.moved(self, down: Int, right: Int, size: Size) -> Cursor {
  Cursor { row: (@row + down).clamp(0, size), column: (@column + right).clamp(0, size) }
}

// The next cell in reading order. After the last one, it stays there.
pub fn Cursor.next(self, size: Size) -> Cursor {
  if @column == size and @row < size { Cursor { row: @row + 1 } } else { @moved(0, 1, size) }
}

test "the cursor reads across each row, and stops at the edges" {
  expect Cursor {}.cell() == :rent and Cursor {}.moved(-1, -1, 1) == Cursor {}
  expect Cursor {}.next(1).cell() == :room_name(0)
  expect Cursor {}.next(1).next(1).cell() == :guest_name(0)
  expect Cursor {}.next(1).next(1).next(1).next(1).cell() == :value(0, 0)
}
