// Why one discount off the highest shares is the kindest way to split the rent.
part of prices

// Whether all prices within the tolerance that pay nobody are at least these.
spec fn is_not_needlessly_high(offers: Bids, shares: [Int], tolerance: Int) -> Bool {
  (every share in shares { share >= 0 }) and every rival: Rival {
    if are_prices_within(offers, rival.shares, tolerance)
        and every share in rival.shares { share >= 0 } {
      is_at_most(shares, rival.shares)
    }
  }
}

spec fn overcharges_nobody(offers: Bids, shares: [Int]) -> Bool {
  every guest, share in shares { share <= own_worth(offers, guest) }
}

// Whether all prices within the tolerance that overcharge nobody are at most these.
spec fn is_not_needlessly_low(offers: Bids, shares: [Int], tolerance: Int) -> Bool {
  overcharges_nobody(offers, shares) and every rival: Rival {
    if are_prices_within(offers, rival.shares, tolerance)
        and overcharges_nobody(offers, rival.shares) {
      is_at_most(rival.shares, shares)
    }
  }
}

// Whether `drop` is the largest payment that's needed, and no prices that keep to it go below
// `floor`.
spec fn is_floor(offers: Bids, floor: [Int], drop: Int, tolerance: Int) -> Bool {
  drop >= 0 and (every share in floor { share >= -drop }) and every rival: Rival {
    if are_prices_within(offers, rival.shares, tolerance) {
      (drop == 0
          or rival.shares.sum() > offers.rent
          or any share in rival.shares { share <= -drop })
        and if every share in rival.shares { share >= -drop } { is_at_most(floor, rival.shares) }
    }
  }
}

// Whether each share has this discount or a cent less, unless it has stopped at its floor.
spec fn is_discounted_by(shares: [Int], floor: [Int], highest: [Int], discount: Int) -> Bool {
  shares.size == floor.size == highest.size and every guest, share in shares {
    max(highest[guest] - discount, floor[guest])
      <= share
      <= max(highest[guest] - discount + 1, floor[guest])
  }
}

proof fn dropping_gives_the_floor(
  offers: Bids,
  tolerance: Int,
  lowest: [Int],
  drop: Int,
  floor: [Int],
) {
  require is_not_needlessly_high(offers, lowest, tolerance), lowest.size == floor.size
  require every guest, share in lowest { floor[guest] == share - drop }
  require drop == 0 or drop > 0 and lowest.sum() - (drop - 1) * lowest.size > offers.rent
  claim is_floor(offers, floor, drop, tolerance)

  prove every rival: Rival {
    if are_prices_within(offers, rival.shares, tolerance) {
      (drop == 0
          or rival.shares.sum() > offers.rent
          or any share in rival.shares { share <= -drop })
        and if every share in rival.shares { share >= -drop } { is_at_most(floor, rival.shares) }
    }
  } by {
    if every share in rival.shares { share >= -drop } {
      stays_above(offers, tolerance, lowest, rival.shares, drop)
    }

    if every share in rival.shares { share > -drop } {
      stays_above(offers, tolerance, lowest, rival.shares, drop - 1)
    }
  }
}

// Adding the same amount to every share changes nobody's envy.
proof fn stays_above(offers: Bids, tolerance: Int, lowest: [Int], shares: [Int], drop: Int) {
  require is_not_needlessly_high(offers, lowest, tolerance),
    are_prices_within(offers, shares, tolerance)
  require every share in shares { share >= -drop }
  claim lowest.size == shares.size, every guest, share in shares { share >= lowest[guest] - drop }
  claim shares.sum() >= lowest.sum() - drop * lowest.size

  spec raised = Rival { shares: shares.map(share => share + drop) }
  prove are_prices_within(offers, raised.shares, tolerance)
  prove is_at_most(lowest, raised.shares)
  prove lowest.sum() <= raised.shares.sum()
}

proof fn an_even_discount_is_kindest(
  offers: Bids,
  tolerance: Int,
  floor: [Int],
  highest: [Int],
  shares: [Int],
) {
  require is_not_needlessly_low(offers, highest, tolerance),
    shares.size == offers.guest_count(),
    shares.sum() == offers.rent
  require any drop: Int { is_floor(offers, floor, drop, tolerance) }
  require any discount: Int { is_discounted_by(shares, floor, highest, discount) }
  claim is_kindest(offers, shares, tolerance)

  prove every rival: Rival {
    if are_prices_within(offers, rival.shares, tolerance)
        and rival.shares.sum() >= offers.rent
        and pays_no_more_than(rival.shares, shares) {
      has_no_worse_deal_than(offers, shares, rival.shares)
    }
  } by {
    prove every discount: Int {
      if is_discounted_by(shares, floor, highest, discount) {
        has_no_worse_deal_than(offers, shares, rival.shares)
      }
    } by {
      prove every guest, share in shares {
        any worst in 0..shares.size {
          own_worth(offers, worst) - rival.shares[worst] <= own_worth(offers, guest) - share
        }
      } by {
        someone_does_no_better(
          offers, tolerance, floor, highest, discount, shares, rival.shares, guest,
        )
      }
    }
  }
}

// Prices that gave everyone a better deal than this guest's would come to less than the rent.
proof fn someone_does_no_better(
  offers: Bids,
  tolerance: Int,
  floor: [Int],
  highest: [Int],
  discount: Int,
  shares: [Int],
  others: [Int],
  guest: Int,
) {
  require is_not_needlessly_low(offers, highest, tolerance),
    is_discounted_by(shares, floor, highest, discount)
  require are_prices_within(offers, others, tolerance),
    is_at_most(floor, others),
    others.sum() >= shares.sum()
  require 0 <= guest < shares.size
  claim any worst in 0..shares.size {
    own_worth(offers, worst) - others[worst] <= own_worth(offers, guest) - shares[guest]
  }

  spec better = own_worth(offers, guest) - shares[guest] + 1
  if every other, share in others { own_worth(offers, other) - share >= better } {
    spec raised = Rival { shares: others.map(share => share + better) }
    prove are_prices_within(offers, raised.shares, tolerance)

    // So nobody pays more at those prices, and this guest pays less.
    prove is_at_most(raised.shares, highest)
    prove others[guest] < shares[guest] and better >= discount
    prove is_at_most(others, shares)
    sum_is_less(others, shares, guest)  // So those prices add up to less than these shares.
  }
}

proof fn sum_is_less(low: [Int], high: [Int], at: Int) {
  require is_at_most(low, high), 0 <= at < low.size, low[at] < high[at]
  claim low.sum() < high.sum()
}
