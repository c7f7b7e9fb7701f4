// A house with no blanks and no names, which is what prices and swaps are worked out from.
import ./house { House }
import ./money { Cents }
import ./placement { Placement }

pub type Bids {
  pub readonly rent: Cents,
  pub readonly values: List<List<Cents>>,  // by guest, and then by room
  pub readonly placement: Placement,
}
  claim @values.size >= 1, @values.size == @placement.guest_count()
  claim every row in @values { row.size == @placement.room_count() }

pub spec fn is_filled_in(home: House) -> Bool {
  home.rent is not none and every guest in home.guests {
    every value in guest.values { value is not none }
  }
}

// Whether these bids say just what the house does.
pub spec fn Bids.are_from(self, home: House) -> Bool {
  home.rent == some(@rent) and home.placement == @placement and every guest in 0..@guest_count() {
    every room in 0..@room_count() {
      home.guests[guest].values[room] == some(@values[guest][room])
    }
  }
}

// Returns none while anything is blank.
pub fn Bids.of(home: House) -> Bids? {
  claim (result is not none) == is_filled_in(home)
  claim if result is some(bids) { bids.are_from(home) }

  rent = try home.rent
  if home.guests.any(guest => guest.values.any(value => value is none)) { return none }
  values = home.guests.map(guest => guest.values.map(value => value else panic("none is blank")))
  Bids { rent, values, placement: home.placement }
}

// The bids of just these guests for just these rooms, where they're placed as in `smaller`.
pub fn Bids.among(self, guests: [Size], rooms: [Size], take smaller: Placement) -> Bids {
  require 1 <= guests.size == smaller.guest_count(), rooms.size == smaller.room_count()
  proved require every guest in guests { guest < @guest_count() }
  proved require every room in rooms { room < @room_count() }
  claim result.placement == smaller
  claim every row, guest in guests {
    every column, room in rooms { result.values[row][column] == @values[guest][room] }
  }

  values = guests.map(guest => rooms.map(room => @values[guest][room]))
  Bids { rent: @rent, values, placement: smaller }
}

pub fn Bids.guest_count(self) -> Size { @values.size }
pub fn Bids.room_count(self) -> Size { @placement.room_count() }

pub fn Bids.worth_of_own_room(self, guest: Size) -> Cents {
  require guest < @guest_count()

  @values[guest][@placement.room_of[guest]]
}
