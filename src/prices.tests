import ./helpers { bids_of }
import ./money { Cents }

fn fair_shares(rent: Cents, values: [List<Cents>]) -> List<Int>? {
  shares_within(bids_of(rent, values), 0)
}

test "a guest who's alone pays the whole rent" {
  expect fair_shares(900, [[each(0, 900, 5000)]]) == [900]
}

test "guests who agree on the rooms pay the difference between them" {
  expect fair_shares(1000, [[700, 400], [700, 400]]) == [650, 350]
}

test "guests get equal deals where that leaves no envy" {
  expect fair_shares(1000, [[800, 200], [400, 600]]) == [600, 400]
}

test "a room that another guest wants costs enough to put them off" {
  // Equal deals would be 500 each, and then Bo would gain 200 in the Suite.
  expect fair_shares(1000, [[1000, 0], [1200, 1000]]) == [600, 400]
}

test "the odd cents go to the first guests" {
  expect fair_shares(100_01, [[5, 5, 5], [5, 5, 5], [5, 5, 5]]) == [33_34, 33_34, 33_33]
}

test "nobody is paid to stay if there's a fair way round it" {
  // Equal deals would be 550 and -450.
  expect fair_shares(100, [[1000, 0], [0, 0]]) == [100, 0]
}

test "someone is paid if all agree that their room is worse by more than the rent" {
  expect fair_shares(100, [[1000, 0], [500, 0]]) == [300, -200]
}

test "guests who'd both gain by a swap have no fair prices" {
  offers = bids_of(1000, [[400, 600], [600, 400]])
  expect shares_within(offers, 0) is none and shares_within(offers, 199) is none
  expect shares_within(offers, 200) == [500, 500]
}

test "envy that can't be avoided is spread as thinly as it can be" {
  expect least_envied_shares(bids_of(1000, [[400, 600], [900, 100]])) == [650, 350]
}

// Amounts are small so that there are many ties, and every split can be tried.
type Small = Int where 0 <= it <= 6

fn worst_deal(values: [List<Cents>], shares: [Int]) -> Int {
  min(values[0][0] - shares[0], min(values[1][1] - shares[1], values[2][2] - shares[2]))
}

// Lists every way for three guests to split the rent with no envy at all.
fn envy_free_splits(rent: Cents, values: [List<Cents>]) -> List<[Int; 3]> {
  var found = List<[Int; 3]>()
  for first in -12..=rent + 12 {
    for second in -12..=rent + 12 {
      shares = [first, second, rent - first - second]
      is_content = [0, 1, 2].all(guest => [0, 1, 2].all(room => {
        values[guest][guest] - shares[guest] >= values[guest][room] - shares[room]
      }))

      if is_content { found.push(shares) }
    }
  }

  found
}

test "no envy-free split is kinder than the one that's chosen" (
  rent: Small,
  rows: [[Small; 3]; 3],
) {
  values: List<List<Cents>> = rows.map(row => row.map(value => Cents(value)))
  rivals = envy_free_splits(rent, values)
  chosen = fair_shares(rent, values) else {
    expect rivals.is_empty()
    return
  }

  least_share = chosen.min() else panic("there are three")
  for rival in rivals {
    least_rival_share = rival.min() else panic("there are three")
    expect least_share >= min(least_rival_share, 0)
    if least_rival_share >= 0 {
      expect worst_deal(values, chosen) >= worst_deal(values, rival)
    }
  }
}
