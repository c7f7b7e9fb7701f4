// Why there's a circle or a chain that gains, unless the rooms have fair prices as they are.
part of suggestions

// Whether these guests all have to leave different rooms, and each but the last is bound for the
// next one's.
spec fn is_chain(now: Placement, target_rooms: [Size], guests: [Size]) -> Bool {
  target_rooms.size == now.guest_count()
    and guests.size >= 1
    and (every guest in guests {
      guest < now.guest_count() and target_rooms[guest] != now.room_of[guest]
    })
    and (every at, guest in guests {
      every earlier in 0..at { now.room_of[guests[earlier]] != now.room_of[guest] }
    })
    and every at in 1..guests.size { target_rooms[guests[at - 1]] == now.room_of[guests[at]] }
}

spec fn is_left(before: [Size], after: [Size], room: Int) -> Bool {
  before.size == after.size and any guest, own in before { own == room and after[guest] != room }
}

// Whether a guest has to move, and any chain that's followed from them will gain. That's so if
// their room has no offset, or if no room gains guests, since every chain then runs into a circle.
spec fn is_sure_start(offers: Bids, goal: Target, guest: Int) -> Bool {
  own = offers.placement.room_of.get(guest) else return false
  goal.room_of.get(guest) != own and (goal.offset(own) == 0 or no_room_fills(offers, goal))
}

spec fn no_room_fills(offers: Bids, goal: Target) -> Bool {
  every room in 0..offers.room_count() {
    headcount(goal.room_of, room) <= headcount(offers.placement.room_of, room)
  }
}

proof fn there_is_a_sure_start(offers: Bids, goal: Target) {
  require goal.is_best_for(offers)
  claim goal.room_of == offers.placement.room_of
    or any guest in 0..offers.guest_count() { is_sure_start(offers, goal, guest) }

  spec now = offers.placement.room_of
  spec counts = range_list(0, offers.room_count()).map(room => headcount(goal.room_of, room))
  if range_list(0, counts.size)
        .first_where(room => headcount(goal.room_of, room) < headcount(now, room))
      is some(room) {
    a_room_that_nobody_leaves_fills(now, goal.room_of, room)
  } else {
    placement.limits_add_up(goal.room_of, counts)
    placement.limits_add_up(now, counts)
  }
}

proof fn someone_leaves_or_a_place_is_free(offers: Bids, goal: Target, first: Size, last: Size) {
  require goal.is_best_for(offers), first < offers.guest_count(), last < offers.guest_count()

  spec now = offers.placement
  spec end = goal.room_of[last]

  require end != now.room_of[last]

  claim if is_sure_start(offers, goal, first) and not is_left(now.room_of, goal.room_of, end) {
    headcount(now.room_of, end) < now.places[end] and goal.offset(now.room_of[first]) == 0
  }

  // If nobody leaves, the target has more guests there, and they fit.
  a_room_that_nobody_leaves_fills(offers.placement.room_of, goal.room_of, goal.room_of[last])
}

proof fn a_room_that_nobody_leaves_fills(before: [Size], after: [Size], room: Int) {
  require before.size == after.size
  claim is_left(before, after, room)
    or headcount(after, room) >= headcount(before, room) + Int(is_left(after, before, room))

  if before.size > 0 {
    a_room_that_nobody_leaves_fills(before[..before.size - 1], after[..after.size - 1], room)
  }
}

// No guest's cost rises on the way to their target, and nor do the offsets, unless a room that has
// one loses a guest. Moving has a cost, so the moves must add some value.
proof fn moves_gain(offers: Bids, goal: Target, after: Placement, mover: Size) {
  require goal.is_best_for(offers), after.places == offers.placement.places
  require mover < after.guest_count() == offers.guest_count(),
    after.room_of[mover] != offers.placement.room_of[mover]
  require every guest, room in after.room_of {
    room == goal.room_of[guest] or room == offers.placement.room_of[guest]
  }

  claim if keeps_offsets(offers, goal, after) {
    total_value(offers, after) > total_value(offers, offers.placement)
  }

  if keeps_offsets(offers, goal, after) {
    placement.more_guests_pay_more(
      offers.placement.room_of,
      after.room_of,
      room => -goal.offset(room),
    )
    moves_gain_net_of_offsets(offers, goal, after, mover, offers.guest_count())
  }
}

spec fn keeps_offsets(offers: Bids, goal: Target, after: Placement) -> Bool {
  every room in 0..offers.room_count() {
    goal.offset(room) == 0
      or headcount(offers.placement.room_of, room) <= headcount(after.room_of, room)
  }
}

proof fn moves_gain_net_of_offsets(
  offers: Bids,
  goal: Target,
  after: Placement,
  mover: Size,
  count: Int,
) {
  require goal.is_best_for(offers), 0 <= count <= after.guest_count() == offers.guest_count()
  require mover < after.guest_count(), after.room_of[mover] != offers.placement.room_of[mover]
  require every guest, room in after.room_of {
    room == goal.room_of[guest] or room == offers.placement.room_of[guest]
  }

  claim range_list(0, count).sum(guest => stated_value(offers, after, guest))
        * (offers.guest_count() + 1)
      + after.room_of[..count].sum(room => goal.offset(room))
    >= range_list(0, count).sum(guest => stated_value(offers, offers.placement, guest))
        * (offers.guest_count() + 1)
      + offers.placement.room_of[..count].sum(room => goal.offset(room))
      + Int(mover < count)

  if count > 0 {
    moves_gain_net_of_offsets(offers, goal, after, mover, count - 1)
    spec guest = count - 1
    prove goal.cost(offers, guest, after.room_of[guest])
      <= goal.cost(offers, guest, offers.placement.room_of[guest])
  }
}

// If nobody has to move, the offsets are prices in parts of a cent, and leave one part of envy at
// most. There are more parts to a cent than guests, so the prices can be rounded at a part that
// none of them has, and then that envy is lost in the rounding.
proof fn offsets_give_prices(offers: Bids, goal: Target) {
  require goal.is_best_for(offers), goal.room_of == offers.placement.room_of
  claim has_prices_within(offers, 0)

  spec parts = offers.guest_count() + 1
  spec rooms = offers.placement.room_of
  spec used = rooms.map(room => (-goal.offset(room)).floor_mod(parts))
  spec cut = unused_number(used)
  spec rival = Rival { shares: rooms.map(room => rounded_price(goal, room, parts, cut)) }
  prove every guest, own in rooms {
    every room in 0..offers.room_count() {
      offers.values[guest][room] - rounded_price(goal, room, parts, cut)
        <= offers.values[guest][own] - rounded_price(goal, own, parts, cut)
    }
  } by {
    prove goal.cost(offers, guest, own) <= goal.cost(offers, guest, room)
    prove used[guest] != cut
    rounding_hides_a_part(
      -goal.offset(own),
      -goal.offset(room),
      offers.values[guest][room] - offers.values[guest][own],
      parts,
      cut,
    )
  }

  // A room with a free place has no offset, so none is cheaper.
  prove every room, most in offers.placement.places {
    every other in rooms {
      if headcount(rooms, room) < most {
        rounded_price(goal, room, parts, cut) <= rounded_price(goal, other, parts, cut)
      }
    }
  }

  prove are_prices_within(offers, rival.shares, 0)
}

spec fn rounded_price(goal: Target, room: Int, parts: Int, cut: Int) -> Int {
  opaque
  if parts > 0 { (-goal.offset(room) - cut).floor_div(parts) } else { 0 }
}

spec fn unused_number(used: [Int]) -> Int {
  claim 0 <= result <= used.size and not used.has(result) by {
    if every number in range_list(0, used.size + 1) { used.has(number) } {
      pigeonhole(range_list(0, used.size + 1), number => number, used)
    }
  }

  range_list(0, used.size + 1).first_where(number => not used.has(number)) else 0
}

proof fn rounding_hides_a_part(own: Int, other: Int, cents: Int, parts: Int, cut: Int) {
  require 0 <= cut < parts, own.floor_mod(parts) != cut, cents * parts <= other - own + 1
  claim cents <= (other - cut).floor_div(parts) - (own - cut).floor_div(parts)
}
