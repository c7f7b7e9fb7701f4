// Looks for a suggestion that leaves the pinned guests where they are.
import ./bids { Bids }
import ./circles { Circle }
import ./placement { Placement, Places }

// The house without its pinned guests and their places. `guests` and `rooms` give the position in
// the whole house of each that's left.
data Rest { offers: Bids, guests: List<Size>, rooms: List<Size> }

// Returns the suggestion for the rest of the house, if it has one.
pub fn best_around(offers: Bids, is_pinned: [Bool]) -> Circle? {
  require is_pinned.size == offers.guest_count()

  rest = try Rest.of(offers, is_pinned)
  circle = try circles.best(rest.offers)
  guests = circle.guests.map(guest => rest.guests[guest])
  end = rest.rooms[circle.after.room_of[circle.guests[guests.size - 1]]]
  Circle { guests, after: offers.placement.moved_along(guests, end), gain: circle.gain }
}

// Returns none if everyone is pinned.
fn Rest.of(offers: Bids, is_pinned: [Bool]) -> Rest? {
  now = offers.placement
  var guests = List<Size>(), unheld = now.places.map(places => Int(places))
  for guest, room in now.room_of {
    if is_pinned[guest] { unheld[room] -= 1 } else { guests.push(guest) }
  }

  if guests.is_empty() { return none }
  rooms = List.filled_by(unheld.size, room => Size(room)).filter(room => unheld[room] > 0)
  smaller = Placement.of(
    rooms.map(room => Places(unheld[room])),
    guests.map(guest => rooms.find(now.room_of[guest]) else panic("their own place isn't held")),
  )

  Rest { offers: offers.among(guests, rooms, smaller), guests, rooms }
}
