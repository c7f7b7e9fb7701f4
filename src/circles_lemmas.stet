// Why there's a circle or a chain that gains, unless the rooms have fair prices as they are.
part of circles

// Whether these guests all have to leave different rooms, and each but the last is bound for the
// next one's.
spec fn is_chain(now: Placement, target_rooms: [Size], guests: [Size]) -> Bool {
  target_rooms.size == now.guest_count()
    and guests.size >= 1
    and (every guest in guests {
      guest < now.guest_count() and target_rooms[guest] != now.room_of[guest]
    })
    and (every at, guest in guests {
      every earlier in 0..at { now.room_of[guests[earlier]] != now.room_of[guest] }
    })
    and every at in 1..guests.size { target_rooms[guests[at - 1]] == now.room_of[guests[at]] }
}

// No guest's cost rises in a circle, and the offsets cancel out. Moving has a cost, so the circle
// must add some value.
proof fn every_circle_gains(offers: Bids, goal: Target, guests: [Size], after: Placement) {
  require goal.is_best_for(offers), is_chain(offers.placement, goal.room_of, guests)
  require after.is_moved_along(offers.placement, guests, offers.placement.room_of[guests[0]])
  claim total_value(offers, after) > total_value(offers, offers.placement)

  prove every guest in guests { after.room_of[guest] == goal.room_of[guest] }

  placement.same_sum_over_rooms(after, offers.placement, room => goal.offset(room))
  gain_of_first_guests(offers, goal, after, guests[0], offers.guest_count())
}

proof fn gain_of_first_guests(
  offers: Bids,
  goal: Target,
  after: Placement,
  mover: Size,
  count: Int,
) {
  require goal.is_best_for(offers), 0 <= count <= after.guest_count() == offers.guest_count()
  require mover < after.guest_count(), after.room_of[mover] != offers.placement.room_of[mover]
  require every guest, room in after.room_of {
    room == goal.room_of[guest] or room == offers.placement.room_of[guest]
  }

  claim range_list(0, count).sum(guest => stated_value(offers, after, guest))
        * (offers.guest_count() + 1)
      + after.room_of[..count].sum(room => goal.offset(room))
    >= range_list(0, count).sum(guest => stated_value(offers, offers.placement, guest))
        * (offers.guest_count() + 1)
      + offers.placement.room_of[..count].sum(room => goal.offset(room))
      + Int(mover < count)

  if count > 0 {
    gain_of_first_guests(offers, goal, after, mover, count - 1)
    spec guest = count - 1
    prove goal.cost(offers, guest, after.room_of[guest])
      <= goal.cost(offers, guest, offers.placement.room_of[guest])
  }
}

// If nobody has to move, the offsets are prices in parts of a cent, and leave one part of envy at
// most. There are more parts to a cent than rooms, so the prices can be rounded at a part that none
// of them has, and then that envy is lost in the rounding.
proof fn offsets_give_prices(offers: Bids, goal: Target) {
  require goal.is_best_for(offers), goal.room_of == offers.placement.room_of
  claim has_prices_within(offers, 0)

  spec parts = offers.guest_count() + 1
  spec rooms = offers.placement.room_of
  spec used = rooms.map(room => (-goal.offset(room)).floor_mod(parts))
  spec cut = unused_number(used)
  spec shares = rooms.map(room => (-goal.offset(room) - cut).floor_div(parts))
  prove every guest in 0..rooms.size {
    every other in 0..rooms.size {
      offers.values[guest][rooms[other]] - shares[other]
        <= offers.values[guest][rooms[guest]] - shares[guest]
    }
  } by {
    prove goal.cost(offers, guest, rooms[guest]) <= goal.cost(offers, guest, rooms[other])
    prove used[guest] != cut
    rounding_hides_a_part(
      -goal.offset(rooms[guest]),
      -goal.offset(rooms[other]),
      offers.values[guest][rooms[other]] - offers.values[guest][rooms[guest]],
      parts,
      cut,
    )
  }

  spec rival = Rival { shares }
  prove is_envy_within(offers, rival.shares, 0)
}

spec fn unused_number(used: [Int]) -> Int {
  claim 0 <= result <= used.size and not used.has(result) by {
    if every number in range_list(0, used.size + 1) { used.has(number) } {
      pigeonhole(range_list(0, used.size + 1), number => number, used)
    }
  }

  range_list(0, used.size + 1).first_where(number => not used.has(number)) else 0
}

proof fn rounding_hides_a_part(own: Int, other: Int, cents: Int, parts: Int, cut: Int) {
  require 0 <= cut < parts, own.floor_mod(parts) != cut, cents * parts <= other - own + 1
  claim cents <= (other - cut).floor_div(parts) - (own - cut).floor_div(parts)
}
