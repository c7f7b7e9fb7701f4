import random
import ./helpers { bids_of, every_order, house_of }
import ./money { Cents }

fn fair_shares(rent: Cents, values: [List<Cents>]) -> List<Int>? {
  shares_within(bids_of(rent, values), 0)
}

test "a guest who's alone pays the whole rent" {
  expect fair_shares(900, [[each(0, 900, 5000)]]) == [900]
}

test "guests who agree on the rooms pay the difference between them" {
  expect fair_shares(1000, [[700, 400], [700, 400]]) == [650, 350]
}

test "guests get equal deals where that leaves no envy" {
  expect fair_shares(1000, [[800, 200], [400, 600]]) == [600, 400]
}

test "a room that another guest wants costs enough to put them off" {
  // Equal deals would be 500 each, and then Bo would gain 200 in the Suite.
  expect fair_shares(1000, [[1000, 0], [1200, 1000]]) == [600, 400]
}

test "the odd cents go to the first guests" {
  expect fair_shares(100_01, [[5, 5, 5], [5, 5, 5], [5, 5, 5]]) == [33_34, 33_34, 33_33]
}

test "nobody is paid to stay if there's a fair way round it" {
  // Equal deals would be 550 and -450.
  expect fair_shares(100, [[1000, 0], [0, 0]]) == [100, 0]
}

test "someone is paid if all agree that their room is worse by more than the rent" {
  expect fair_shares(100, [[1000, 0], [500, 0]]) == [300, -200]
}

test "guests who'd both gain by a swap have no fair prices" {
  offers = bids_of(1000, [[400, 600], [600, 400]])
  expect shares_within(offers, 0) is none and shares_within(offers, 199) is none
  expect shares_within(offers, 200) == [500, 500]
}

test "envy that can't be avoided is spread as thinly as it can be" {
  expect least_envied_shares(bids_of(1000, [[400, 600], [900, 100]])) == [650, 350]
}

test "rounding can pay someone a cent, if the exact share is half a cent below zero" {
  expect fair_shares(100, [[101, 0], [101, 0]]) == [101, -1]
}

// Amounts are small so that there are many ties, and every split can be tried.
type Small = Int where 0 <= it <= 6

// A row of values for each guest, whose own room is the one at their position.
fn by_holder(offers: Bids) -> List<List<Cents>> {
  offers.values.map(row => offers.placement.room_of.map(room => row[room]))
}

fn worst_deal(values: [List<Cents>], shares: [Int]) -> Int {
  least(List.filled_by(values.size, guest => values[guest][guest] - shares[guest]))
}

fn least(amounts: [Int]) -> Int { amounts.min() else panic("there's a guest") }

fn largest_payment(shares: [Int]) -> Int { max(-least(shares), 0) }

fn greatest_envy(values: [List<Cents>], shares: [Int]) -> Int {
  var greatest = 0
  for guest, row in values {
    own_deal = row[guest] - shares[guest]
    for room, value in row { greatest = max(greatest, value - shares[room] - own_deal) }
  }

  greatest
}

// Lists the ways to split the rent in which all but the last share are within `reach` of it.
fn every_split(rent: Int, size: Size, reach: Int) -> List<List<Int>> {
  var splits: List<List<Int>> = [[]]
  for _ in 1..size {
    splits =
      splits.flat_map(start => List.filled_by(rent + 2 * reach + 1, at => start + [at - reach]))
  }

  splits.map(start => start + [rent - start.sum()])
}

fn expect_kindest(offers: Bids, reach: Int) {
  values = by_holder(offers)

  // Ties can leave no envy-free split of the rent in whole cents, so some are a cent over or under.
  rivals = [offers.rent - 1, offers.rent, offers.rent + 1]
    .flat_map(total => every_split(total, values.size, reach))
    .filter(shares => greatest_envy(values, shares) == 0)
  chosen = shares_within(offers, 0) else {
    expect rivals.is_empty()
    return
  }

  for rival in rivals {
    if rival.sum() <= offers.rent { expect largest_payment(chosen) <= largest_payment(rival) }
    if rival.sum() >= offers.rent and largest_payment(rival) <= largest_payment(chosen) {
      expect worst_deal(values, chosen) >= worst_deal(values, rival)
    }
  }
}

fn expect_least_envied(offers: Bids, reach: Int) {
  if shares_within(offers, 0) is not none { return }

  values = by_holder(offers)
  chosen = greatest_envy(values, least_envied_shares(offers))
  for shares in every_split(offers.rent, values.size, reach) {
    expect chosen <= greatest_envy(values, shares) + 1
  }
}

test "no envy-free split is kinder than the one that's chosen" (
  rent: Small,
  rows: [[Small; 3]; 3],
) {
  expect_kindest(bids_of(rent, rows.map(row => row.map(value => Cents(value)))), 12)
}

test "no split has less envy than the least envied, but for rounding" (
  rent: Small,
  rows: [[Small; 3]; 3],
) {
  expect_least_envied(bids_of(rent, rows.map(row => row.map(value => Cents(value)))), 12)
}

fn placed(rent: Cents, values: [List<Cents>], rooms: [Size]) -> Bids {
  var home = house_of(rent, values)
  for guest, room in rooms { home.move_guest(guest, room) }
  Bids.of(home) else panic("nothing is blank")
}

test "the same holds for other numbers of guests, who have moved and may have to be paid" {
  (size, most) = each((2, 30), (3, 12), (4, 6), (5, 3))
  orders = every_order(size)
  var rng = random.new(3), paid_count = 0
  for _ in 0..20 {
    // Guests who mostly agree about the rooms, and a low rent, are what lead to payments.
    common = List.filled_by(size, _ => rng.below(most))
    values = List.filled_by(size, _ => common.map(value => Cents(min(value + rng.below(3), most))))
    rent = Cents(rng.below(most))
    best = orders.max_by(
      order => List.filled_by(size, guest => Int(values[guest][order[guest]])).sum()
    ) else panic("there's an order")
    offers = placed(rent, values, best)
    paid_count += Int(largest_payment(shares_within(offers, 0) else panic("it's the best")) > 0)
    expect_kindest(offers, most)
    expect_least_envied(placed(rent, values, orders[rng.below(orders.size)]), most)
  }

  expect paid_count > 0
}
