// The lemmas behind split's proofs about other placements.
part of split

// Another placement can only put more guests in rooms that cost the lowest share, so it pays no
// more in all. Nobody's deal is better there, so it has no more value either.
pub proof fn fair_prices_rule_out_a_gain(offers: Bids, shares: [Int], other: Placement) {
  require are_prices_within(offers, shares, 0)
  require other.guest_count() == offers.guest_count(), other.places == offers.placement.places
  claim total_value(offers, other) <= total_value(offers, offers.placement)

  spec own = offers.placement.room_of

  placement.more_guests_pay_more(other.room_of, own, room => surcharge(room, own, shares))
  no_gain_net_of_surcharges(offers, shares, other, own.size)
}

spec fn lowest_share(shares: [Int]) -> Int {
  claim shares.is_empty() or shares.has(result), every share in shares { result <= share }

  last = shares.last() else return 0
  if shares.size == 1 { last } else { min(lowest_share(shares[..shares.size - 1]), last) }
}

// How much more than the lowest share a room costs.
spec fn surcharge(room: Size, room_of: [Size], shares: [Int]) -> Int {
  holder = room_of.find(room) else return 0
  (shares.get(holder) else 0) - lowest_share(shares)
}

proof fn no_gain_net_of_surcharges(offers: Bids, shares: [Int], other: Placement, count: Int) {
  require are_prices_within(offers, shares, 0), other.places == offers.placement.places
  require 0 <= count <= other.guest_count() == offers.guest_count()

  spec own = offers.placement.room_of
  claim range_list(0, count).sum(guest => stated_value(offers, other, guest))
      - other.room_of[..count].sum(room => surcharge(room, own, shares))
    <= range_list(0, count).sum(guest => stated_value(offers, offers.placement, guest))
      - own[..count].sum(room => surcharge(room, own, shares))

  if count > 0 { no_gain_net_of_surcharges(offers, shares, other, count - 1) }
}

// If every room is full or empty and nobody were envious, the rooms' prices would be exactly fair.
pub proof fn a_gain_means_envy(answer: Split, suggestion: Suggestion) {
  require suggestion.improves(answer.offers)
  claim answer.offers.placement.has_partly_filled_room() or answer.has_envy()

  if not answer.offers.placement.has_partly_filled_room() and not answer.has_envy() {
    spec exact = answer.offers.placement.room_of.map(own => answer.room_prices[own])
    fair_prices_rule_out_a_gain(answer.offers, exact, suggestion.after)
  }
}
