// The answer for one placement: what each guest pays, and whether that's fair.
part split_lemmas

import ./bids { Bids }
import ./placement { Placement, headcount }
import ./prices { are_prices_within, is_envy_within, is_priced_by_room }
import ./suggestions { Suggestion, stated_value, total_value }

// Shares are whole cents, so a fair split can leave a guest this much envy.
pub const rounding_cents = 1

// There's an `improvement` just when the split isn't fair. A split knows nothing of pins, so the
// board may suggest another.
pub type Split {
  pub readonly offers: Bids,
  pub readonly shares: List<Int>,  // by guest
  pub readonly room_prices: List<Int>,
  pub readonly improvement: Suggestion?,
}
  // The shares add up to the rent exactly.
  claim @shares.size == @offers.guest_count(), @shares.sum() == @offers.rent
  // Roommates pay the same, and a room with a free place costs the lowest share, each to a cent.
  claim is_priced_by_room(@offers, @shares, 1)
  claim @room_prices.size == @offers.room_count()
  claim every room, price in @room_prices {
    is_price_of(room, price, @offers.placement.room_of, @shares)
  }
  // Every suggestion raises the total stated value.
  claim if @improvement is some(suggested) { suggested.improves(@offers) }
  // Otherwise, nobody prefers another room at its price by more than a cent.
  claim if @improvement is none { is_envy_within(@offers, @shares, 1) }

// Whether this is the lowest share that's paid in a room or, if it's empty, by anyone.
pub spec fn is_price_of(room: Int, price: Int, room_of: [Size], shares: [Int]) -> Bool {
  is_empty = every own in room_of { own != room }
  room_of.size == shares.size
    and (any guest, own in room_of { (is_empty or own == room) and shares[guest] == price })
    and every guest, own in room_of {
      if is_empty or own == room { price <= shares[guest] }
    }
}

pub fn Split.of(offers: Bids) -> Split {
  claim identical(result.offers, offers)
  claim (result.improvement is none) == prices.has_prices_within(offers, 0)
  claim if result.improvement is none {
    prices.is_kindest(offers, result.shares, 0)
  } else {
    prices.is_least_envied(offers, result.shares)
  }

  claim terminates

  // It never gives up. The functions that are let off add up amounts, which could overflow in a
  // house of thousands of rooms.
  claim never panics except [
    prelude.Slice.sum,
    prices.raised_share,
    prices.lowered_share,
    prices.floor_for_rent,
    prices.discount_for_rent,
    prices.discounted,
    prices.add_odd_cents,
    target.cost_table,
    suggestions.total,
    matching.Search.net_cost,
    matching.Search.routes_to_free_column,
    matching.Search.shift_offsets,
  ]

  if prices.shares_within(offers, 0) is some(shares) {
    return Split { offers, shares, room_prices: prices_by_room(offers, shares), improvement: none }
  }

  improvement =
    suggestions.best(offers) else panic("a placement with the highest total has fair prices")
  shares = prices.least_envied_shares(offers)
  Split { offers, shares, room_prices: prices_by_room(offers, shares), improvement }
}

fn prices_by_room(offers: Bids, shares: [Int]) -> List<Int> {
  proved require shares.size == offers.guest_count()
  claim result.size == offers.room_count()
  claim every room, price in result { is_price_of(room, price, offers.placement.room_of, shares) }

  lowest = shares.min() else panic("there's a guest")
  List.filled_by(offers.room_count(), room => {
    offers.placement.guests_in(room).map(guest => shares[guest]).min() else lowest
  })
}

pub fn Split.is_fair(self) -> Bool {
  claim if result { is_envy_within(@offers, @shares, 1) }

  @improvement is none
}

// A guest sees their own room at their own share, which may have an odd cent.
pub fn Split.price_for(self, guest: Size, room: Size) -> Int {
  require guest < @shares.size, room < @room_prices.size

  if @offers.placement.room_of[guest] == room { @shares[guest] } else { @room_prices[room] }
}

// What a room is worth to a guest, less its price.
pub fn Split.deal(self, guest: Size, room: Size) -> Int {
  require guest < @shares.size, room < @room_prices.size

  @offers.values[guest][room] - @price_for(guest, room)
}

// How much better off a guest would be in a room, at its price.
pub fn Split.envy(self, guest: Size, room: Size) -> Int {
  @deal(guest, room) - @deal(guest, @offers.placement.room_of[guest])
}

// Whether someone would rather have another room, at the prices that they're shown.
pub spec fn Split.has_envy(self) -> Bool {
  any guest, own in @offers.placement.room_of {
    any room, price in @room_prices {
      room != own
        and @offers.values[guest][room] - price > @offers.values[guest][own] - @shares[guest]
    }
  }
}

pub fn Split.greatest_envy(self) -> Int {
  claim (result > 0) == not is_envy_within(@offers, @shares, 0)

  var greatest = 0
  for guest in 0..@shares.size {
    for room in 0..@room_prices.size { greatest = max(greatest, @envy(guest, room)) }
  }

  greatest
}

// The two searches never both come up empty.
pub proof fn there_are_prices_or_a_suggestion(offers: Bids) {
  claim if prices.shares_within(offers, 0) returns none
      and suggestions.best(offers) returns suggestion {
    suggestion is not none
  }
}

// The group loses nothing by settling on a fair split: no other placement has a higher total.
pub proof fn fair_rooms_are_the_best(offers: Bids, other: Placement) {
  require other.guest_count() == offers.guest_count(), other.places == offers.placement.places
  claim if Split.of(offers) returns answer and answer.improvement is none {
    total_value(offers, other) <= total_value(offers, offers.placement)
  }

  prove every rival: prices.Rival {
    if are_prices_within(offers, rival.shares, 0) {
      total_value(offers, other) <= total_value(offers, offers.placement)
    }
  } by {
    fair_prices_rule_out_a_gain(offers, rival.shares, other)
  }
}

// Nobody is asked to move for nothing: when there's a suggestion, no prices at all would have left
// everyone free of envy where they are.
pub proof fn a_suggestion_rules_out_fair_prices(answer: Split, shares: [Int]) {
  claim if answer.improvement is not none { not are_prices_within(answer.offers, shares, 0) }

  if answer.improvement is some(suggestion) and are_prices_within(answer.offers, shares, 0) {
    fair_prices_rule_out_a_gain(answer.offers, shares, suggestion.after)
  }
}
