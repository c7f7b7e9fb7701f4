// Why a gain in the rest of the house is the same as one that keeps the pins in the whole of it.
part of pins

import ./prices
import ./split

// Those of the first `end` guests who aren't pinned.
spec fn unpinned(is_pinned: [Bool], end: Size) -> [Size] {
  claim every guest in result { guest < end and is_pinned.get(guest) == false }
  claim every guest in 0..end {
    if is_pinned.get(guest) == false { result.has(guest) }
  }

  claim is_rising(result)

  if end == 0 { return [] }
  last = Size(end - 1)
  if is_pinned.get(last) == false {
    unpinned(is_pinned, last) + [last]
  } else {
    unpinned(is_pinned, last)
  }
}

spec fn is_rising(positions: [Size]) -> Bool {
  every at, position in positions {
    every earlier in 0..at { positions[earlier] < position }
  }
}

// How many of the first `end` guests are pinned in a room.
spec fn held(room_of: [Size], is_pinned: [Bool], room: Int, end: Int) -> Int {
  claim 0 <= result <= max(end, 0)

  if end <= 0 { return 0 }
  held(room_of, is_pinned, room, end - 1)
    + Int(is_pinned.get(end - 1) == true and room_of.get(end - 1) == room)
}

// Whether `inner` gives each unpinned guest their room in `outer`, by its position in `rooms`.
spec fn corresponds(inner: [Size], outer: [Size], is_pinned: [Bool], rooms: [Size]) -> Bool {
  end = Size.of(outer.size) else return false
  guests = unpinned(is_pinned, end)
  inner.size == guests.size
    and every at, guest in guests { inner[at] < rooms.size and rooms[inner[at]] == outer[guest] }
}

spec fn Rest.is_left_of(self, whole: Bids, is_pinned: [Bool]) -> Bool {
  (now, size) = (whole.placement, whole.guest_count())
  is_pinned.size == size
    and @guests == unpinned(is_pinned, size)
    and @guests.size == @offers.guest_count()
    and @rooms.size == @offers.room_count()
    and is_rising(@rooms)
    and (every at, room in @rooms {
      room < now.room_count()
        and @offers.placement.places[at]
          == now.places[room] - held(now.room_of, is_pinned, room, size)
    })
    and (every room, most in now.places {
      @rooms.has(room) or held(now.room_of, is_pinned, room, size) >= most
    })
    and corresponds(@offers.placement.room_of, now.room_of, is_pinned, @rooms)
    and every row, guest in @guests {
      every column, room in @rooms { @offers.values[row][column] == whole.values[guest][room] }
    }
}

proof fn first_guests_split(
  now: Placement,
  other: Placement,
  is_pinned: [Bool],
  room: Int,
  end: Size,
) {
  require is_allowed(other, now, is_pinned), end <= now.guest_count()
  claim headcount(other.room_of[..end], room)
    == held(now.room_of, is_pinned, room, end)
      + unpinned(is_pinned, end).count(guest => other.room_of.get(guest) == room)

  if end > 0 { first_guests_split(now, other, is_pinned, room, end - 1) }
}

proof fn own_place_is_unheld(now: Placement, other: Placement, is_pinned: [Bool], guest: Size) {
  require is_allowed(other, now, is_pinned), guest < now.guest_count(), not is_pinned[guest]

  spec room = other.room_of[guest]
  claim held(now.room_of, is_pinned, room, now.guest_count()) < now.places[room]
}

// A room's guests are those who are pinned there, and those who have it in the rest of the house.
proof fn headcount_splits(
  now: Placement,
  other: Placement,
  is_pinned: [Bool],
  rooms: [Size],
  inner: [Size],
  at: Size,
) {
  require is_allowed(other, now, is_pinned), corresponds(inner, other.room_of, is_pinned, rooms)
  require is_rising(rooms), at < rooms.size
  claim headcount(other.room_of, rooms[at])
    == held(now.room_of, is_pinned, rooms[at], now.guest_count()) + headcount(inner, at)

  first_guests_split(now, other, is_pinned, rooms[at], now.guest_count())
}

proof fn only_the_unpinned_gain(offers: Bids, is_pinned: [Bool], other: Placement, end: Size) {
  require is_allowed(other, offers.placement, is_pinned), end <= offers.guest_count()
  claim range_list(0, end).sum(guest => stated_value(offers, other, guest))
      - range_list(0, end).sum(guest => stated_value(offers, offers.placement, guest))
    == unpinned(is_pinned, end).sum(guest => stated_value(offers, other, guest))
      - unpinned(is_pinned, end).sum(guest => stated_value(offers, offers.placement, guest))

  if end > 0 { only_the_unpinned_gain(offers, is_pinned, other, end - 1) }
}

proof fn values_agree(
  offers: Bids,
  is_pinned: [Bool],
  rest: Rest,
  outer: Placement,
  inner: Placement,
  end: Size,
) {
  require rest.is_left_of(offers, is_pinned), is_allowed(outer, offers.placement, is_pinned)
  require corresponds(inner.room_of, outer.room_of, is_pinned, rest.rooms), end <= rest.guests.size
  claim range_list(0, end).sum(guest => stated_value(rest.offers, inner, guest))
    == rest.guests[..end].sum(guest => stated_value(offers, outer, guest))

  if end > 0 { values_agree(offers, is_pinned, rest, outer, inner, end - 1) }
}

proof fn gains_agree(
  offers: Bids,
  is_pinned: [Bool],
  rest: Rest,
  outer: Placement,
  inner: Placement,
) {
  require rest.is_left_of(offers, is_pinned), is_allowed(outer, offers.placement, is_pinned)
  require corresponds(inner.room_of, outer.room_of, is_pinned, rest.rooms)
  claim total_value(offers, outer) - total_value(offers, offers.placement)
    == total_value(rest.offers, inner) - total_value(rest.offers, rest.offers.placement)

  only_the_unpinned_gain(offers, is_pinned, outer, offers.guest_count())
  values_agree(offers, is_pinned, rest, outer, inner, rest.guests.size)
  values_agree(offers, is_pinned, rest, offers.placement, rest.offers.placement, rest.guests.size)
}

proof fn fair_prices_for_the_rest(offers: Bids, is_pinned: [Bool], rest: Rest) {
  require rest.is_left_of(offers, is_pinned)
  claim if prices.has_prices_within(rest.offers, 0) { is_best_allowed(offers, is_pinned) }

  prove every other: Placement {
    every rival: prices.Rival {
      if is_allowed(other, offers.placement, is_pinned)
          and prices.are_prices_within(rest.offers, rival.shares, 0) {
        total_value(offers, other) <= total_value(offers, offers.placement)
      }
    }
  } by {
    no_allowed_gain(offers, is_pinned, rest, rival.shares, other)
  }
}

// A placement that keeps the pins is also one of the rest of the house, where it can't gain.
proof fn no_allowed_gain(
  offers: Bids,
  is_pinned: [Bool],
  rest: Rest,
  shares: [Int],
  other: Placement,
) {
  require rest.is_left_of(offers, is_pinned), is_allowed(other, offers.placement, is_pinned)
  require prices.are_prices_within(rest.offers, shares, 0)
  claim total_value(offers, other) <= total_value(offers, offers.placement)

  prove every guest in rest.guests { rest.rooms.has(other.room_of[guest]) } by {
    own_place_is_unheld(offers.placement, other, is_pinned, guest)
  }

  spec room_of = rest.guests.map(guest => Size(rest.rooms.find(other.room_of[guest]) else 0))
  prove every at, most in rest.offers.placement.places { headcount(room_of, at) <= most } by {
    headcount_splits(offers.placement, other, is_pinned, rest.rooms, room_of, at)
  }

  spec inner = Placement.of(rest.offers.placement.places, room_of)
  split.fair_prices_rule_out_a_gain(rest.offers, shares, inner)
  gains_agree(offers, is_pinned, rest, other, inner)
}
