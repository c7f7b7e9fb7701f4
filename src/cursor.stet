// A position in the table of values, which has a row of room names above it, a row of places below
// it and a column of guest names to its left. The rent is in the corner.
import ./house { House }

// `is_on_places` keeps the cursor on that row, or off it, as guests come and go above.
pub data Cursor { row: Size = 0, column: Size = 0, is_on_places: Bool = false }

// Every cell takes an entry.
pub type Cell =
  | rent
  | room_name(room: Size)
  | guest_name(guest: Size)
  | value(guest: Size, room: Size)
  | places(room: Size)

pub spec fn Cursor.is_on_table_of(self, home: House) -> Bool {
  @column <= home.room_count()
    and if @is_on_places { @row == home.guest_count() + 1 } else { @row <= home.guest_count() }
}

pub fn Cursor.guest(self) -> Size? {
  if @is_on_places { none } else { Size.of(@row - 1) }
}

pub fn Cursor.room(self) -> Size? { Size.of(@column - 1) }

// Returns none on the label of the places.
pub fn Cursor.cell(self) -> Cell? {
  match (@guest(), @room()) {
    (none, none) => if @is_on_places { none } else { :rent }
    (none, some(room)) => if @is_on_places { :places(room) } else { :room_name(room) }
    (some(guest), none) => :guest_name(guest)
    (some(guest), some(room)) => :value(guest, room)
  }
}

pub fn Cursor.is_on_name(self) -> Bool { @cell() is :room_name(_) | :guest_name(_) }

// Moves down and right by so many cells, and stops at the edges of the table.
pub fn Cursor.moved(self, down: Int, right: Int, home: House) -> Cursor {
  places_row = home.guest_count() + 1
  from = if @is_on_places { places_row } else { min(@row, home.guest_count()) }
  row = (from + down).clamp(0, places_row)
  Cursor {
    row,
    column: (@column + right).clamp(0, home.room_count()),
    is_on_places: row == places_row,
  }
}

// The next cell in reading order. It stays at the last value, and at the last room's places.
pub fn Cursor.next(self, home: House) -> Cursor {
  if @column == home.room_count() and @row < home.guest_count() {
    Cursor { row: @row + 1 }
  } else {
    @moved(0, 1, home)
  }
}

test "the cursor reads across each row, and stops at the edges" {
  home = House.new()
  expect Cursor {}.cell() == :rent and Cursor {}.moved(-1, -1, home) == Cursor {}
  expect Cursor {}.next(home).cell() == :room_name(0)
  expect Cursor {}.next(home).next(home).cell() == :guest_name(0)
  expect Cursor {}.next(home).next(home).next(home).next(home).cell() == :value(0, 0)
}

test "only the arrows lead to the places, and the cursor stays there as guests come and go" {
  var larger = House.new()
  larger.add_room_and_guest()
  last = Cursor {}.moved(2, 2, larger)
  expect last.next(larger) == last and last.moved(0, 0, House.new()).cell() == :value(0, 0)

  below = Cursor {}.moved(9, 1, House.new()).moved(0, 0, larger)
  expect below.cell() == :places(0) and below.moved(-1, 0, larger).cell() == :value(1, 0)
  expect below.next(larger).next(larger).cell() == :places(1)
}
