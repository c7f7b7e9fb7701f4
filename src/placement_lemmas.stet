// Facts about counting the guests in each room.
part of placement

// An amount that's never negative adds up to no less over `more`, if each room that has one is
// listed there as often as in `fewer`.
pub proof fn more_guests_pay_more(fewer: [Size], more: [Size], amount: fn(Size) -> Int) {
  require every room in more { amount(room) >= 0 }
  require every room in fewer {
    amount(room) <= 0 or headcount(fewer, room) <= headcount(more, room)
  }

  claim fewer.sum(amount) <= more.sum(amount)

  if fewer.last() is some(last) {
    if more.find(last) is some(at) {
      more_guests_pay_more(fewer[..fewer.size - 1], more.without(at), amount)
    } else {
      more_guests_pay_more(fewer[..fewer.size - 1], more, amount)
    }
  }
}

// The headcounts of the first rooms add up to the guests who are in them.
proof fn headcounts_add_up(room_of: [Size], end: Int) {
  require end >= 0
  claim range_list(0, end).sum(room => headcount(room_of, room)) == room_of.count(own => own < end)

  if end > 0 { headcounts_add_up(room_of, end - 1) }
}

// Limits on the rooms add up to a limit on the house, which is reached only if each of them is.
pub proof fn limits_add_up(room_of: [Size], limits: [Int]) {
  require every room in room_of { room < limits.size }
  require every room, most in limits { headcount(room_of, room) <= most }
  claim room_of.size <= limits.sum()
  claim (room_of.size == limits.sum())
    == every room, most in limits { headcount(room_of, room) == most }

  headcounts_add_up(room_of, limits.size)
  spec counts = range_list(0, limits.size).map(room => headcount(room_of, room))
  prove counts.sum() == room_of.size
  sums_keep_order(counts, limits)
}

proof fn other_rooms_hold_the_rest(places: [Places], room_of: [Size], room: Size) {
  require room < places.size, every own in room_of { own < places.size }
  require every other, most in places { headcount(room_of, other) <= most }

  spec free = places.sum() - places[room] - (room_of.size - headcount(room_of, room))
  claim free >= 0
  claim free == 0
    or any other, most in places { other != room and headcount(room_of, other) < most }

  limits_add_up(room_of, places.map(most => Int(most)).with_item_at(room, headcount(room_of, room)))
}

proof fn sums_keep_order(low: [Int], high: [Int]) {
  require low.size == high.size, every at, item in low { item <= high[at] }
  claim low.sum() <= high.sum(), (low.sum() == high.sum()) == (low == high)

  if low.size > 0 { sums_keep_order(low[..low.size - 1], high[..high.size - 1]) }
}
