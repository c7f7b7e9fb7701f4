// The answer for one placement: what each guest pays, and whether that's fair.
part split_lemmas

import ./bids { Bids }
import ./circles { Circle, stated_value, total_value }
import ./placement { Placement }
import ./prices { are_prices_within, is_envy_within, is_priced_by_room }

// Shares are whole cents, so a fair split can leave a guest this much envy.
pub const rounding_cents = 1

// `circle` is a way to do better, which there is just when the split isn't fair.
pub type Split {
  pub readonly offers: Bids,
  pub readonly shares: List<Int>,  // by guest
  pub readonly circle: Circle?,
}
  // The shares add up to the rent exactly.
  claim @shares.size == @offers.guest_count(), @shares.sum() == @offers.rent
  // Roommates pay the same, and a room with a free place costs the lowest share, each to a cent.
  claim is_priced_by_room(@offers, @shares, 1)
  // Every suggested circle raises the total stated value.
  claim if @circle is some(suggested) { suggested.improves(@offers) }
  // Otherwise, nobody prefers another room at its price by more than a cent.
  claim if @circle is none { is_envy_within(@offers, @shares, 1) }

pub fn Split.of(offers: Bids) -> Split {
  claim identical(result.offers, offers)
  claim (result.circle is none) == prices.has_prices_within(offers, 0)
  claim if result.circle is none {
    prices.is_kindest(offers, result.shares, 0)
  } else {
    prices.is_least_envied(offers, result.shares)
  }

  claim terminates

  // It never gives up. The functions that are let off add up amounts, which could overflow in a
  // house of thousands of rooms.
  claim never panics except [
    prelude.Slice.sum,
    prices.raised_share,
    prices.lowered_share,
    prices.floor_for_rent,
    prices.discount_for_rent,
    prices.discounted,
    prices.add_odd_cents,
    target.Target.of,
    circles.total,
    matching.Search.net_cost,
    matching.Search.routes_to_free_column,
    matching.Search.shift_offsets,
  ]

  if prices.shares_within(offers, 0) is some(shares) {
    return Split { offers, shares, circle: none }
  }

  circle = circles.best(offers) else panic("a placement with the highest total has fair prices")
  Split { offers, shares: prices.least_envied_shares(offers), circle }
}

pub fn Split.is_fair(self) -> Bool {
  claim if result { is_envy_within(@offers, @shares, 1) }

  @circle is none
}

// The share of whoever is in this room.
pub spec fn Split.price_of(self, room: Size) -> Int {
  price_of(room, @offers.placement.room_of, @shares)
}

// What the room of `holder` is worth to `guest`, less its price.
pub fn Split.deal(self, guest: Size, holder: Size) -> Int {
  require guest < @shares.size, holder < @shares.size

  @offers.worth(guest, holder) - @shares[holder]
}

// How much better off `guest` would be in the room of `holder`, at its price.
pub fn Split.envy(self, guest: Size, holder: Size) -> Int {
  @deal(guest, holder) - @deal(guest, guest)
}

pub fn Split.greatest_envy(self) -> Int {
  claim (result > 0) == not is_envy_within(@offers, @shares, 0)

  var greatest = 0
  for guest in 0..@shares.size {
    for holder in 0..@shares.size { greatest = max(greatest, @envy(guest, holder)) }
  }

  greatest
}

// The two searches never both come up empty.
pub proof fn there_are_prices_or_a_circle(offers: Bids) {
  claim if prices.shares_within(offers, 0) returns none and circles.best(offers) returns circle {
    circle is not none
  }
}

// The group loses nothing but rounding by settling on a fair split: no other placement has a total
// that's higher by more than a cent for each guest.
pub proof fn fair_rooms_are_the_best(answer: Split, other: Placement) {
  require answer.circle is none, other.guest_count() == answer.offers.guest_count()
  claim total_value(answer.offers, other)
    <= total_value(answer.offers, answer.offers.placement) + other.guest_count()

  envy_bounds_gain(answer.offers, answer.shares, 1, other)
}

// Nobody is asked to move for nothing: when a circle is suggested, no prices at all would have left
// everyone free of envy where they are.
pub proof fn a_circle_rules_out_fair_prices(answer: Split, shares: [Int]) {
  claim if answer.circle is not none { not is_envy_within(answer.offers, shares, 0) }

  if answer.circle is some(circle) and is_envy_within(answer.offers, shares, 0) {
    envy_bounds_gain(answer.offers, shares, 0, circle.after)
  }
}
