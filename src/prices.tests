import random
import ./helpers { Plan, bids_in, bids_of, every_order, every_placement, shared_house, total_in }
import ./money { Cents }
import ./placement { Places }

fn fair_shares(rent: Cents, values: [List<Cents>]) -> List<Int>? {
  shares_within(bids_of(rent, values), 0)
}

test "a guest who's alone pays the whole rent" {
  expect fair_shares(900, [[each(0, 900, 5000)]]) == [900]
}

test "guests who agree on the rooms pay the difference between them" {
  expect fair_shares(1000, [[700, 400], [700, 400]]) == [650, 350]
}

test "guests get equal deals where that leaves no envy" {
  expect fair_shares(1000, [[800, 200], [400, 600]]) == [600, 400]
}

test "a room that another guest wants costs enough to put them off" {
  // Equal deals would be 500 each, and then Bo would gain 200 in the Suite.
  expect fair_shares(1000, [[1000, 0], [1200, 1000]]) == [600, 400]
}

test "the odd cents go to the first guests" {
  expect fair_shares(100_01, [[5, 5, 5], [5, 5, 5], [5, 5, 5]]) == [33_34, 33_34, 33_33]
}

test "an odd cent skips a guest whose share is held at zero" {
  expect fair_shares(101, [[0, 0, 0], [0, 1000, 0], [0, 0, 1000]]) == [0, 51, 50]
}

test "nobody is paid to stay if there's a fair way round it" {
  // Equal deals would be 550 and -450.
  expect fair_shares(100, [[1000, 0], [0, 0]]) == [100, 0]
}

test "someone is paid if all agree that their room is worse by more than the rent" {
  expect fair_shares(100, [[1000, 0], [500, 0]]) == [300, -200]
}

test "guests who'd both gain by a swap have no fair prices" {
  offers = bids_of(1000, [[400, 600], [600, 400]])
  expect shares_within(offers, 0) is none and shares_within(offers, 199) is none
  expect shares_within(offers, 200) == [500, 500]
}

test "envy that can't be avoided is spread as thinly as it can be" {
  expect least_envied_shares(bids_of(1000, [[400, 600], [900, 100]])) == [650, 350]
}

test "rounding can pay someone a cent, if the exact share is half a cent below zero" {
  expect fair_shares(100, [[101, 0], [101, 0]]) == [101, -1]
}

test "roommates each pay their room's price, and odd cents still go to the first guests" {
  values: List<List<Cents>> = [[700_00, 300_00], [500_00, 350_00], [460_00, 400_00]]
  (rent, shares) = each((1250_00, [650_00, 300_00, 300_00]), (1250_02, [650_01, 300_01, 300_00]))
  expect shares_within(bids_in(shared_house(rent, values, [1, 2], [0, 1, 1])), 0) == shares[..]
}

test "a room with a free place costs the lowest share" {
  values: List<List<Cents>> = [[500, 300], [200, 700]]
  expect shares_within(bids_in(shared_house(900, values, [1, 2], [0, 1])), 0) == [450, 450]
  expect fair_shares(900, values) == [350, 550]
}

test "no prices put off a guest who's alone and prefers an empty room" {
  offers = bids_in(shared_house(900, [[100, 300]], [1, 1], [0]))
  expect shares_within(offers, 199) is none and shares_within(offers, 200) == [900]
}

// Amounts are small so that there are many ties, and every split can be tried.
type Small = Int where 0 <= it <= 6

// A row of values for each guest, whose own room is the one at their position.
fn by_holder(offers: Bids) -> List<List<Cents>> {
  offers.values.map(row => offers.placement.room_of.map(room => row[room]))
}

fn worst_deal(values: [List<Cents>], shares: [Int]) -> Int {
  least(List.filled_by(values.size, guest => values[guest][guest] - shares[guest]))
}

fn least(amounts: [Int]) -> Int { amounts.min() else panic("there's a guest") }

fn largest_payment(shares: [Int]) -> Int { max(-least(shares), 0) }

// Returns none unless roommates pay the same, and a room with a free place costs the least, each to
// within `rounding`.
fn greatest_envy(offers: Bids, shares: [Int], rounding: Int = 0) -> Int? {
  room_of = offers.placement.room_of
  var greatest = 0
  for room, places in offers.placement.places {
    var paid = List<Int>()
    for guest, own in room_of {
      if own == room { paid.push(shares[guest]) }
    }

    price = least(if paid.size < places { shares } else { paid })
    if paid.any(share => share > price + rounding) { return none }
    for guest, row in offers.values {
      greatest = max(greatest, row[room] - price - (row[room_of[guest]] - shares[guest]))
    }
  }

  greatest
}

// Lists the ways to split the rent in which all but the last share are within `reach` of it.
fn every_split(rent: Int, size: Size, reach: Int) -> List<List<Int>> {
  var splits: List<List<Int>> = [[]]
  for _ in 1..size {
    splits =
      splits.flat_map(start => List.filled_by(rent + 2 * reach + 1, at => start + [at - reach]))
  }

  splits.map(start => start + [rent - start.sum()])
}

fn expect_kindest(offers: Bids, reach: Int) {
  values = by_holder(offers)

  // Ties can leave no envy-free split of the rent in whole cents, so some are a cent over or under.
  rivals = [offers.rent - 1, offers.rent, offers.rent + 1]
    .flat_map(total => every_split(total, values.size, reach))
    .filter(shares => greatest_envy(offers, shares) == 0)
  chosen = shares_within(offers, 0) else {
    expect rivals.is_empty()
    return
  }

  expect greatest_envy(offers, chosen, rounding: 1) is some(0 | 1)
  for rival in rivals {
    if rival.sum() <= offers.rent { expect largest_payment(chosen) <= largest_payment(rival) }
    if rival.sum() >= offers.rent and largest_payment(rival) <= largest_payment(chosen) {
      expect worst_deal(values, chosen) >= worst_deal(values, rival)
    }
  }
}

fn expect_least_envied(offers: Bids, reach: Int) {
  if shares_within(offers, 0) is not none { return }

  chosen =
    greatest_envy(offers, least_envied_shares(offers), rounding: 1) else panic("they aren't prices")
  for shares in every_split(offers.rent, offers.guest_count(), reach) {
    if greatest_envy(offers, shares) is some(envy) { expect chosen <= envy + 1 }
  }
}

test "no envy-free split is kinder than the one that's chosen" (
  rent: Small,
  rows: [[Small; 3]; 3],
) {
  expect_kindest(bids_of(rent, rows.map(row => row.map(value => Cents(value)))), 12)
}

test "no split has less envy than the least envied, but for rounding" (
  rent: Small,
  rows: [[Small; 3]; 3],
) {
  expect_least_envied(bids_of(rent, rows.map(row => row.map(value => Cents(value)))), 12)
}

test "shares are the kindest or least envied for 2 to 5 guests who have moved, and may be paid" {
  (size, most) = each((2, 30), (3, 12), (4, 6), (5, 3))
  (places, orders) = (List.filled(size, Places(1)), every_order(size))
  var rng = random.new(3), paid_count = 0
  for _ in 0..20 {
    // Guests who mostly agree about the rooms, and a low rent, are what lead to payments.
    common = List.filled_by(size, _ => rng.below(most))
    values = List.filled_by(size, _ => common.map(value => Cents(min(value + rng.below(3), most))))
    rent = Cents(rng.below(most))
    best = orders.max_by(order => total_in(values, order)) else panic("there's an order")
    offers = bids_in(shared_house(rent, values, places, best))
    paid_count += Int(largest_payment(shares_within(offers, 0) else panic("it's the best")) > 0)
    expect_kindest(offers, most)
    room_of = orders[rng.below(orders.size)]
    expect_least_envied(bids_in(shared_house(rent, values, places, room_of)), most)
  }

  expect paid_count > 0
}

test "shares are the kindest or least envied with shared rooms and spare places" (seed: u64) {
  var rng = random.new(seed)
  size = 1 + rng.below(4)
  most = [30, 30, 12, 6][size - 1]
  plan = helpers.random_plan(size, most, edit rng)
  best = every_placement(size, plan.places).max_by(rooms => total_in(plan.values, rooms))
    else panic("they fit")
  offers = bids_in(Plan { ..plan, room_of: best }.house())
  expect shares_within(offers, 0) is not none
  expect_kindest(offers, most)
  expect_least_envied(bids_in(plan.house()), most)
}
