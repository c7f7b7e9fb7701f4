// Works out what each guest pays for the room that they're in.
//
// A guest's *deal* is what a room is worth to them less its price, and their *envy* is how much
// better another room's deal would be than their own. Lists of shares are by guest, in cents.
part prices_lemmas, kindness_lemmas

import ./bids { Bids }
import ./money { Cents, max_cents }
import ./placement { headcount }

// Whether no other room's deal beats a guest's own by more than `limit`. That's at any share that's
// paid in the room, or if it's empty, at any share at all.
pub spec fn is_envy_within(offers: Bids, shares: [Int], limit: Int) -> Bool {
  room_of = offers.placement.room_of
  shares.size == offers.guest_count() and every guest in 0..shares.size {
    every other in 0..shares.size {
      every room in 0..offers.room_count() {
        if room != room_of[guest] and (room == room_of[other] or not room_of.has(room)) {
          offers.values[guest][room] - shares[other]
            <= offers.values[guest][room_of[guest]] - shares[guest] + limit
        }
      }
    }
  }
}

// Whether roommates pay the same, and a room with a free place costs the lowest share, each to
// within `rounding`.
pub spec fn is_priced_by_room(offers: Bids, shares: [Int], rounding: Int) -> Bool {
  rooms = offers.placement
  shares.size == offers.guest_count() and every guest, own in rooms.room_of {
    every other in 0..shares.size {
      if own == rooms.room_of[other] or headcount(rooms.room_of, own) < rooms.places[own] {
        shares[guest] <= shares[other] + rounding
      }
    }
  }
}

// Whether these shares are the rooms' exact prices, and leave no more envy than `limit`.
pub spec fn are_prices_within(offers: Bids, shares: [Int], limit: Int) -> Bool {
  is_priced_by_room(offers, shares, 0) and is_envy_within(offers, shares, limit)
}

// Any list of shares at all, however large they are, for a claim to range over.
pub spec data Rival { shares: List<Int> }

// Whether some prices leave no more envy than `limit`. They needn't add up to the rent.
pub spec fn has_prices_within(offers: Bids, limit: Int) -> Bool {
  any rival: Rival { are_prices_within(offers, rival.shares, limit) }
}

// Whether anyone who's paid to stay at these shares is paid no more than someone is at `others`.
pub spec fn pays_no_more_than(shares: [Int], others: [Int]) -> Bool {
  every share in shares {
    share >= 0 or any other in others { other <= share }
  }
}

// Whether each guest's deal at these shares is as good as the worst deal at `others`.
pub spec fn has_no_worse_deal_than(offers: Bids, shares: [Int], others: [Int]) -> Bool {
  shares.size == others.size == offers.guest_count() and every guest, share in shares {
    any worst in 0..others.size {
      own_worth(offers, worst) - others[worst] <= own_worth(offers, guest) - share
    }
  }
}

pub spec fn own_worth(offers: Bids, guest: Int) -> Int {
  room = offers.placement.room_of.get(guest) else return 0
  offers.values[guest][room]
}

// Whether no other split of the rent that's within `limit` makes the largest payment smaller, or
// makes the worst deal better without a larger payment. Ties can leave no such split in whole
// cents, so the first also holds against one that's under the rent, and the second one that's over.
pub spec fn is_kindest(offers: Bids, shares: [Int], limit: Int) -> Bool {
  every rival: Rival {
    if are_prices_within(offers, rival.shares, limit) {
      (rival.shares.sum() > offers.rent or pays_no_more_than(shares, rival.shares))
        and if rival.shares.sum() >= offers.rent and pays_no_more_than(rival.shares, shares) {
          has_no_worse_deal_than(offers, shares, rival.shares)
        }
    }
  }
}

// Whether no prices leave less envy than these shares do, apart from a cent of rounding.
pub spec fn is_least_envied(offers: Bids, shares: [Int]) -> Bool {
  every limit: Size {
    if has_prices_within(offers, limit) { is_envy_within(offers, shares, limit + 1) }
  }
}

// Returns shares that add up to the rent and leave at most `tolerance` of envy, plus a cent for
// rounding. Returns none if no prices do that for this placement.
//
// Of those shares, it picks the ones that make the worst deal as good as it can be, as long as
// nobody is paid to stay. If somebody has to be, then the largest payment is as small as it can be.
pub fn shares_within(offers: Bids, tolerance: Size) -> List<Int>? {
  claim if result is some(shares) {
    shares.sum() == offers.rent
      and is_priced_by_room(offers, shares, 1)
      and is_envy_within(offers, shares, tolerance + 1)
  }

  claim (result is not none) == has_prices_within(offers, tolerance)
  claim if result is some(shares) { is_kindest(offers, shares, tolerance) }

  lowest = try lowest_shares(offers, tolerance)
  highest = try highest_shares(offers, tolerance)
  floor = floor_for_rent(offers, lowest, tolerance)
  shares = share_out(offers, floor, highest, tolerance)
  proof an_even_discount_is_kindest(offers, tolerance, floor, highest, shares)
  shares
}

// For a placement that has no envy-free prices, returns the shares that come closest, by making the
// greatest envy as small as it can be.
pub fn least_envied_shares(offers: Bids) -> List<Int> {
  proved require not has_prices_within(offers, 0)
  claim result.size == offers.guest_count() and result.sum() == offers.rent
  claim is_least_envied(offers, result)

  // At equal prices, nobody's envy is more than the largest amount.
  var too_strict: Size = 0, tolerance: Size = max_cents
  proof these_are_prices(offers, max_cents, range_list(0, offers.guest_count()).map(_ => 0))
  while tolerance - too_strict > 1 {
    invariant has_prices_within(offers, tolerance) and not has_prices_within(offers, too_strict)

    middle = (too_strict + tolerance) / 2
    if lowest_shares(offers, middle) is none { too_strict = middle } else { tolerance = middle }
  }

  shares_within(offers, tolerance) else panic("some prices are within this tolerance")
}

// For each guest, how much more than each other guest they can be asked to pay.
fn leeway_table(offers: Bids, tolerance: Size) -> List<List<Int>> {
  claim is_leeway_table(result, offers, tolerance)

  rooms = offers.placement
  is_empty = List.filled_by(offers.room_count(), room => rooms.is_empty(room))
  List.filled_by(offers.guest_count(), guest => leeway_row(offers, tolerance, guest, is_empty))
}

fn leeway_row(offers: Bids, tolerance: Size, guest: Size, is_empty: [Bool]) -> List<Int> {
  proved require guest < offers.guest_count(), marks_empty_rooms(is_empty, offers)
  claim result.size == offers.guest_count()
  claim every holder, most in result { most == leeway(offers, tolerance, guest, holder) }

  // An empty room costs the lowest share, so it mustn't be envied at anyone's.
  var best_empty: Cents = 0
  for room, value in offers.values[guest] {
    invariant best_empty == best_empty_worth(offers, guest, room)

    if is_empty[room] { best_empty = max(best_empty, value) }
  }

  own = offers.placement.room_of[guest]
  has_free_place = offers.placement.has_free_place(own)
  List.filled_by(offers.guest_count(), holder => {
    room = offers.placement.room_of[holder]
    most = offers.worth_of_own_room(guest) - max(offers.values[guest][room], best_empty) + tolerance
    if has_free_place or room == own { min(most, 0) } else { most }
  })
}

// Starts every share at zero, and raises them until nobody pays more than their leeway allows. This
// is Bellman and Ford's method, so if it hasn't settled after a round for each guest, it never
// will.
fn lowest_shares(offers: Bids, tolerance: Size) -> List<Int>? {
  claim if result is some(shares) { are_prices_within(offers, shares, tolerance) }
  claim (result is not none) == has_prices_within(offers, tolerance)
  claim if result is some(shares) { is_not_needlessly_high(offers, shares, tolerance) }

  leeways = leeway_table(offers, tolerance)
  var shares = List.filled(offers.guest_count(), 0)
  spec gaps = Gaps { offers, tolerance, is_negated: false }
  proof one_starts_settled(shares, gaps)
  for round in 0..offers.guest_count() {
    invariant shares.size == offers.guest_count(), has_settled(shares, gaps, round + 1)
    invariant is_not_needlessly_high(offers, shares, tolerance)  // Each raise is forced.

    raised = List.filled_by(shares.size, holder => raised_share(leeways, shares, holder))
    if raised == shares { return shares }

    proof each_round_settles_one(shares, raised, gaps, round + 1)
    shares = raised
  }

  none
}

// Raises the share of `holder` just enough for everyone's leeway.
fn raised_share(leeways: [List<Int>], shares: [Int], holder: Size) -> Int {
  proved require leeways.size == shares.size, every row in leeways { row.size == shares.size }
  proved require holder < shares.size
  claim every guest in 0..shares.size { result >= shares[guest] - leeways[guest][holder] }

  claim result == shares[holder]
    or result > shares[holder]
      and any guest in 0..shares.size { result == shares[guest] - leeways[guest][holder] }

  var raised = shares[holder]
  for guest, share in shares { raised = max(raised, share - leeways[guest][holder]) }

  raised
}

// Starts every share at all that the room is worth to its guest, and lowers the share of each guest
// who's over their leeway until none is.
fn highest_shares(offers: Bids, tolerance: Size) -> List<Int>? {
  claim if result is some(shares) { are_prices_within(offers, shares, tolerance) }
  claim if result is none { not has_prices_within(offers, tolerance) }
  claim if result is some(shares) { is_not_needlessly_low(offers, shares, tolerance) }

  leeways = leeway_table(offers, tolerance)
  var shares = List.filled_by(offers.guest_count(), guest => Int(offers.worth_of_own_room(guest)))
  spec gaps = Gaps { offers, tolerance, is_negated: true }
  proof one_starts_settled(negated(shares), gaps)
  for round in 0..offers.guest_count() {
    invariant shares.size == offers.guest_count(), has_settled(negated(shares), gaps, round + 1)
    invariant is_not_needlessly_low(offers, shares, tolerance)

    lowered = List.filled_by(shares.size, guest => lowered_share(leeways, shares, guest))
    if lowered == shares { return shares }
    proof each_round_settles_one(negated(shares), negated(lowered), gaps, round + 1)
    shares = lowered
  }

  none
}

// Lowers the share of `guest` just enough for their own leeway.
fn lowered_share(leeways: [List<Int>], shares: [Int], guest: Size) -> Int {
  proved require leeways.size == shares.size, every row in leeways { row.size == shares.size }
  proved require guest < shares.size
  claim every holder in 0..shares.size { result <= shares[holder] + leeways[guest][holder] }

  claim result == shares[guest]
    or result < shares[guest]
      and any holder in 0..shares.size { result == shares[holder] + leeways[guest][holder] }

  var lowered = shares[guest]
  for holder, share in shares { lowered = min(lowered, share + leeways[guest][holder]) }

  lowered
}

// Returns the least that each guest may pay. That's `lowest`, unless those come to more than the
// rent. Then they all drop by the same amount, which takes the cheapest below zero.
fn floor_for_rent(offers: Bids, lowest: [Int], tolerance: Size) -> List<Int> {
  proved require are_prices_within(offers, lowest, tolerance)
  proved require is_not_needlessly_high(offers, lowest, tolerance)
  claim result.sum() <= offers.rent and are_prices_within(offers, result, tolerance)
  claim any drop: Int { is_floor(offers, result, drop, tolerance) }

  drop = max(lowest.sum() - offers.rent, 0).ceil_div(lowest.size)
  floor = lowest.map(share => share - drop)
  proof dropping_gives_the_floor(offers, tolerance, lowest, drop, floor)
  floor
}

// `discounted` for proofs, whose arithmetic can't overflow.
spec fn exactly_discounted(floor: [Int], highest: [Int], discount: Int) -> [Int] {
  range_list(0, floor.size).map(at => max((highest.get(at) else 0) - discount, floor[at]))
}

// Takes the same discount off each of the highest shares, but stops each at its floor.
fn discounted(floor: [Int], highest: [Int], discount: Int) -> List<Int> {
  require floor.size == highest.size
  claim result == exactly_discounted(floor, highest, discount)

  List.filled_by(floor.size, guest => max(highest[guest] - discount, floor[guest]))
}

// Finds the discount at which the shares come to the rent. Neither a discount nor a floor adds any
// envy, and the odd cents add one at most.
fn share_out(offers: Bids, floor: [Int], highest: [Int], tolerance: Size) -> List<Int> {
  proved require are_prices_within(offers, floor, tolerance), floor.sum() <= offers.rent
  proved require are_prices_within(offers, highest, tolerance)
  claim result.sum() == offers.rent
  claim is_priced_by_room(offers, result, 1), is_envy_within(offers, result, tolerance + 1)
  claim any discount: Int { is_discounted_by(result, floor, highest, discount) }

  discount = discount_for_rent(floor, highest, offers.rent)
  shares = add_odd_cents(
    discounted(floor, highest, discount),
    discounted(floor, highest, discount - 1),
    offers.rent,
  )

  prove is_discounted_by(shares, floor, highest, discount)
  shares
}

// Returns a discount that brings the shares down to the rent, where a cent less wouldn't pass it.
fn discount_for_rent(floor: [Int], highest: [Int], rent: Size) -> Int {
  proved require 1 <= floor.size == highest.size, floor.sum() <= rent
  claim exactly_discounted(floor, highest, result).sum() <= rent
  claim exactly_discounted(floor, highest, result - 1).sum() >= rent

  // At the one extreme each guest pays the whole rent or more, and at the other just their floor.
  cheapest = highest.min() else panic("there's a guest")
  dearest = highest.max() else panic("there's a guest")
  lowest_floor = floor.min() else panic("there's a guest")
  var too_little = cheapest - rent, enough = max(dearest - lowest_floor, too_little + 1)
  while enough - too_little > 1 {
    invariant exactly_discounted(floor, highest, enough).sum() <= rent
    invariant exactly_discounted(floor, highest, too_little).sum() >= rent

    middle = too_little + (enough - too_little) / 2
    if discounted(floor, highest, middle).sum() <= rent {
      enough = middle
    } else {
      too_little = middle
    }
  }

  enough
}

// Rounds shares up, from the first guest on, until they come to the rent.
fn add_odd_cents(rounded_down: [Int], rounded_up: [Int], rent: Size) -> List<Int> {
  proved require rounded_down.size == rounded_up.size,
    rounded_down.sum() <= rent <= rounded_up.sum()
  proved require every guest in 0..rounded_up.size {
    0 <= rounded_up[guest] - rounded_down[guest] <= 1
  }

  claim result.size == rounded_up.size and result.sum() == rent
  claim every guest in 0..result.size { rounded_down[guest] <= result[guest] <= rounded_up[guest] }
  claim every guest in 0..result.size {
    if result[guest] > rounded_down[guest] { result[..guest] == rounded_up[..guest] }
  }

  var shares = List<Int>(), unpaid = rent - rounded_down.sum()
  for guest, share in rounded_down {
    invariant shares.size == guest and shares.sum() + rounded_down[guest..].sum() + unpaid == rent
    invariant 0 <= unpaid <= rounded_up[guest..].sum() - rounded_down[guest..].sum()
    invariant unpaid == 0 or shares == rounded_up[..guest]

    odd_cent = min(rounded_up[guest] - share, unpaid)
    shares.push(share + odd_cent)
    unpaid -= odd_cent
  }

  shares
}
