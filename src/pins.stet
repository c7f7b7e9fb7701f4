// Looks for a suggestion that leaves the pinned guests where they are.
part pins_lemmas

import ./bids { Bids }
import ./placement { Placement, Places, headcount }
import ./suggestions { Suggestion, stated_value, total_value }

// The house without its pinned guests and their places. `guests` and `rooms` give the position in
// the whole house of each that's left.
data Rest { offers: Bids, guests: List<Size>, rooms: List<Size> }

// Whether `other` places the same guests in the same house, with each pinned guest where they are.
pub spec fn is_allowed(other: Placement, now: Placement, is_pinned: [Bool]) -> Bool {
  other.places == now.places
    and other.guest_count() == now.guest_count() == is_pinned.size
    and every guest, own in now.room_of {
      if is_pinned[guest] { other.room_of[guest] == own }
    }
}

pub spec fn is_best_allowed(offers: Bids, is_pinned: [Bool]) -> Bool {
  every other: Placement {
    if is_allowed(other, offers.placement, is_pinned) {
      total_value(offers, other) <= total_value(offers, offers.placement)
    }
  }
}

// Returns the suggestion for the rest of the house, if it has one.
pub fn best_around(offers: Bids, is_pinned: [Bool]) -> Suggestion? {
  require is_pinned.size == offers.guest_count()
  claim if result is some(suggestion) {
    suggestion.improves(offers) and is_allowed(suggestion.after, offers.placement, is_pinned)
  } else {
    is_best_allowed(offers, is_pinned)
  }

  claim terminates

  // As in `Split.of`, the functions that are let off add up amounts.
  claim never panics except [
    target.cost_table,
    suggestions.total,
    matching.Search.net_cost,
    matching.Search.routes_to_free_column,
    matching.Search.shift_offsets,
  ]

  rest = try Rest.of(offers, is_pinned)
  proof fair_prices_for_the_rest(offers, is_pinned, rest)
  suggestion = try suggestions.best(rest.offers)
  guests = suggestion.guests.map(guest => rest.guests[guest])
  end = rest.rooms[suggestion.end]
  proof headcount_splits(
    offers.placement, offers.placement, is_pinned, rest.rooms, rest.offers.placement.room_of,
    suggestion.end,
  )
  after = offers.placement.moved_along(guests, end)
  proof gains_agree(offers, is_pinned, rest, after, suggestion.after)
  Suggestion { guests, end, after, gain: suggestion.gain }
}

// Returns none if everyone is pinned.
fn Rest.of(offers: Bids, is_pinned: [Bool]) -> Rest? {
  proved require is_pinned.size == offers.guest_count()
  claim if result is some(rest) {
    rest.is_left_of(offers, is_pinned)
  } else {
    not is_pinned.has(false)
  }

  claim never panics

  now = offers.placement
  var guests = List<Size>(), unheld = now.places.map(places => Int(places))
  for guest, room in now.room_of {
    invariant guests == unpinned(is_pinned, guest), unheld.size == now.room_count()
    invariant every other, most in now.places {
      unheld[other] == most - held(now.room_of, is_pinned, other, guest)
    }

    if is_pinned[guest] { unheld[room] -= 1 } else { guests.push(guest) }
  }

  if guests.is_empty() { return none }
  all_rooms = List.filled_by(unheld.size, room => Size(room))
  rooms = all_rooms.filter(room => unheld[room] > 0)
  prove every room, left in unheld { left <= 0 or rooms.has(room) } by {
    prove all_rooms[room] == room
  }

  prove every guest in guests { rooms.has(now.room_of[guest]) } by {
    own_place_is_unheld(now, now, is_pinned, guest)
  }

  room_of: List<Size> =
    guests.map(guest => rooms.find(now.room_of[guest]) else panic("their own place isn't held"))
  prove every at, room in rooms { headcount(room_of, at) <= unheld[room] } by {
    headcount_splits(now, now, is_pinned, rooms, room_of, at)
  }

  smaller = Placement.of(rooms.map(room => Places(unheld[room])), room_of)
  Rest { offers: offers.among(guests, rooms, smaller), guests, rooms }
}
