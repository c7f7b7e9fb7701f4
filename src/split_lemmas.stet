// The lemmas behind split's proofs about other placements.
part of split

// Any placement pays the same prices in all, so what it adds in value is the sum of its guests'
// envy for their new rooms.
proof fn envy_bounds_gain(offers: Bids, shares: [Int], limit: Int, other: Placement) {
  require is_envy_within(offers, shares, limit), other.guest_count() == offers.guest_count()
  claim total_value(offers, other)
    <= total_value(offers, offers.placement) + limit * other.guest_count()

  spec own = offers.placement.room_of
  pigeonhole_in_range(own, room => room, 0, own.size)
  placement.same_sum_over_rooms(other, offers.placement, room => price_of(room, own, shares))
  gain_of_first_guests(offers, shares, limit, other, own.size)
}

spec fn price_of(room: Size, room_of: [Size], shares: [Int]) -> Int {
  holder = room_of.find(room) else return 0
  shares.get(holder) else 0
}

proof fn gain_of_first_guests(
  offers: Bids,
  shares: [Int],
  limit: Int,
  other: Placement,
  count: Int,
) {
  require is_envy_within(offers, shares, limit),
    0 <= count <= other.guest_count() == offers.guest_count()
  require every room in other.room_of { offers.placement.room_of.has(room) }
  claim range_list(0, count).sum(guest => stated_value(offers, other, guest))
      - other.room_of[..count].sum(room => price_of(room, offers.placement.room_of, shares))
    <= range_list(0, count).sum(guest => stated_value(offers, offers.placement, guest))
      - offers.placement.room_of[..count].sum(
        room => price_of(room, offers.placement.room_of, shares)
      )
      + limit * count

  if count > 0 {
    gain_of_first_guests(offers, shares, limit, other, count - 1)
  }
}
