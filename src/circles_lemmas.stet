// Why there's a circle that gains, unless the rooms have fair prices as they are.
part of circles

// Whether each of `size` guests has a room of their own.
spec fn is_placement(rooms: [Size], size: Int) -> Bool {
  rooms.size == size and rooms.all_distinct(room => room) and every room in rooms { room < size }
}

// What a room costs a guest in the matching, once its offset is taken off.
spec fn cost_in(target: Matching, offers: Bids, guest: Int, room: Int) -> Int {
  row = offers.values.get(guest) else return 0
  Int(offers.placement.room_of[guest] != room)
    - (row.get(room) else 0) * (offers.guest_count() + 1)
    - offset_in(target, room)
}

spec fn offset_in(target: Matching, room: Int) -> Int { target.column_offset.get(room) else 0 }

spec fn is_best_for(target: Matching, offers: Bids) -> Bool {
  is_placement(target.column_of, offers.guest_count()) and every guest, own in target.column_of {
    every room in 0..offers.guest_count() {
      cost_in(target, offers, guest, own) <= cost_in(target, offers, guest, room)
    }
  }
}

// Whether these are different guests, and each but the last is bound for the next one's room.
spec fn is_chain(now: Placement, target_rooms: [Size], guests: [Size]) -> Bool {
  target_rooms.size == now.guest_count()
    and guests.all_distinct(guest => guest)
    and (every guest in guests { guest < now.guest_count() })
    and every at in 1..guests.size { target_rooms[guests[at - 1]] == now.room_of[guests[at]] }
}

spec fn is_circle_toward(now: Placement, target_rooms: [Size], guests: [Size]) -> Bool {
  is_chain(now, target_rooms, guests)
    and guests.size > 1
    and target_rooms[guests[guests.size - 1]] == now.room_of[guests[0]]
}

// Whether everyone who's bound for a listed guest's room is listed too.
spec fn has_whole_circles(now: Placement, target_rooms: [Size], is_listed: [Bool]) -> Bool {
  target_rooms.size == is_listed.size == now.guest_count() and every guest, target in target_rooms {
    every holder, room in now.room_of {
      if target == room and is_listed[holder] { is_listed[guest] }
    }
  }
}

// No guest's cost rises in a circle, and the offsets cancel out. Moving has a cost, so the circle
// must add some value.
proof fn every_circle_gains(offers: Bids, target: Matching, guests: [Size], after: Placement) {
  require is_best_for(target, offers), is_circle_toward(offers.placement, target.column_of, guests)
  require after.is_rotation_of(offers.placement, guests)
  claim total_value(offers, after) > total_value(offers, offers.placement)

  prove every guest in guests { after.room_of[guest] == target.column_of[guest] }

  placement.same_sum_over_rooms(after, offers.placement, room => offset_in(target, room))
  gain_of_first_guests(offers, target, after, guests[0], offers.guest_count())
}

proof fn gain_of_first_guests(
  offers: Bids,
  target: Matching,
  after: Placement,
  mover: Size,
  count: Int,
) {
  require is_best_for(target, offers), 0 <= count <= after.guest_count() == offers.guest_count()
  require mover < after.guest_count(), after.room_of[mover] != offers.placement.room_of[mover]
  require every guest, room in after.room_of {
    room == target.column_of[guest] or room == offers.placement.room_of[guest]
  }

  claim range_list(0, count).sum(guest => stated_value(offers, after, guest))
        * (offers.guest_count() + 1)
      + after.room_of[..count].sum(room => offset_in(target, room))
    >= range_list(0, count).sum(guest => stated_value(offers, offers.placement, guest))
        * (offers.guest_count() + 1)
      + offers.placement.room_of[..count].sum(room => offset_in(target, room))
      + Int(mover < count)

  if count > 0 {
    gain_of_first_guests(offers, target, after, mover, count - 1)
    spec guest = count - 1
    prove cost_in(target, offers, guest, after.room_of[guest])
      <= cost_in(target, offers, guest, offers.placement.room_of[guest])
  }
}

// If nobody has to move, the offsets are prices in parts of a cent, and leave one part of envy at
// most. There are more parts to a cent than rooms, so the prices can be rounded at a part that none
// of them has, and then that envy is lost in the rounding.
proof fn offsets_give_prices(offers: Bids, target: Matching) {
  require is_best_for(target, offers), target.column_of == offers.placement.room_of
  claim has_prices_within(offers, 0)

  spec parts = offers.guest_count() + 1
  spec rooms = offers.placement.room_of
  spec used = rooms.map(room => (-offset_in(target, room)).floor_mod(parts))
  spec cut = unused_number(used)
  spec shares = rooms.map(room => (-offset_in(target, room) - cut).floor_div(parts))
  prove every guest in 0..rooms.size {
    every other in 0..rooms.size {
      offers.values[guest][rooms[other]] - shares[other]
        <= offers.values[guest][rooms[guest]] - shares[guest]
    }
  } by {
    prove cost_in(target, offers, guest, rooms[guest])
      <= cost_in(target, offers, guest, rooms[other])
    prove used[guest] != cut
    rounding_hides_a_part(
      -offset_in(target, rooms[guest]),
      -offset_in(target, rooms[other]),
      offers.values[guest][rooms[other]] - offers.values[guest][rooms[guest]],
      parts,
      cut,
    )
  }

  spec rival = Rival { shares }
  prove is_envy_within(offers, rival.shares, 0)
}

spec fn unused_number(used: [Int]) -> Int {
  claim 0 <= result <= used.size and not used.has(result) by {
    if every number in range_list(0, used.size + 1) { used.has(number) } {
      pigeonhole(range_list(0, used.size + 1), number => number, used)
    }
  }

  range_list(0, used.size + 1).first_where(number => not used.has(number)) else 0
}

proof fn rounding_hides_a_part(own: Int, other: Int, cents: Int, parts: Int, cut: Int) {
  require 0 <= cut < parts, own.floor_mod(parts) != cut, cents * parts <= other - own + 1
  claim cents <= (other - cut).floor_div(parts) - (own - cut).floor_div(parts)
}
