import ./helpers { bids_of }
import ./money { Cents }

fn fair_shares(rent: Cents, values: [List<Cents>]) -> List<Int>? {
  shares_within(bids_of(rent, values), 0)
}

test "a guest who's alone pays the whole rent" {
  expect fair_shares(900, [[each(0, 900, 5000)]]) == [900]
}

test "guests who agree on the rooms pay the difference between them" {
  expect fair_shares(1000, [[700, 400], [700, 400]]) == [650, 350]
}

test "guests get equal deals where that leaves no envy" {
  expect fair_shares(1000, [[800, 200], [400, 600]]) == [600, 400]
}

test "a room that another guest wants costs enough to put them off" {
  // Equal deals would be 500 each, and then Bo would gain 200 in the Suite.
  expect fair_shares(1000, [[1000, 0], [1200, 1000]]) == [600, 400]
}

test "the odd cents go to the first guests" {
  expect fair_shares(100_01, [[5, 5, 5], [5, 5, 5], [5, 5, 5]]) == [33_34, 33_34, 33_33]
}

test "nobody is paid to stay if there's a fair way round it" {
  // Equal deals would be 550 and -450.
  expect fair_shares(100, [[1000, 0], [0, 0]]) == [100, 0]
}

test "someone is paid if all agree that their room is worse by more than the rent" {
  expect fair_shares(100, [[1000, 0], [500, 0]]) == [300, -200]
}

test "guests who'd both gain by a swap have no fair prices" {
  offers = bids_of(1000, [[400, 600], [600, 400]])
  expect shares_within(offers, 0) is none and shares_within(offers, 199) is none
  expect shares_within(offers, 200) == [500, 500]
}

test "envy that can't be avoided is spread as thinly as it can be" {
  expect least_envied_shares(bids_of(1000, [[400, 600], [900, 100]])) == [650, 350]
}

// Amounts are small so that there are many ties, and every split can be tried.
type Small = Int where 0 <= it <= 6

fn worst_deal(values: [List<Cents>], shares: [Int]) -> Int {
  min(values[0][0] - shares[0], min(values[1][1] - shares[1], values[2][2] - shares[2]))
}

fn greatest_envy(values: [List<Cents>], shares: [Int]) -> Int {
  var greatest = 0
  for guest in 0..3 {
    own_deal = values[guest][guest] - shares[guest]
    for room in 0..3 {
      greatest = max(greatest, values[guest][room] - shares[room] - own_deal)
    }
  }

  greatest
}

// Lists the ways for three guests to split the rent, as far out as small values could take them.
fn every_split(rent: Cents) -> List<[Int; 3]> {
  var splits = List<[Int; 3]>()
  for first in -12..=rent + 12 {
    for second in -12..=rent + 12 { splits.push([first, second, rent - first - second]) }
  }

  splits
}

test "no envy-free split is kinder than the one that's chosen" (
  rent: Small,
  rows: [[Small; 3]; 3],
) {
  values: List<List<Cents>> = rows.map(row => row.map(value => Cents(value)))
  rivals = every_split(rent).filter(shares => greatest_envy(values, shares) == 0)
  chosen = fair_shares(rent, values) else {
    expect rivals.is_empty()
    return
  }

  least_share = chosen.min() else panic("there are three")
  for rival in rivals {
    least_rival_share = rival.min() else panic("there are three")
    expect least_share >= min(least_rival_share, 0)
    if least_rival_share >= 0 {
      expect worst_deal(values, chosen) >= worst_deal(values, rival)
    }
  }
}

test "no split has less envy than the least envied, but for rounding" (
  rent: Small,
  rows: [[Small; 3]; 3],
) {
  values: List<List<Cents>> = rows.map(row => row.map(value => Cents(value)))
  offers = bids_of(rent, values)
  if shares_within(offers, 0) is not none { return }

  chosen = greatest_envy(values, least_envied_shares(offers))
  for shares in every_split(rent) { expect chosen <= greatest_envy(values, shares) + 1 }
}
