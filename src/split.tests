import random
import ./helpers { bids_in, bids_of, every_placement, house_of, shared_house, total_in }
import ./house { House }
import ./money { Cents, max_cents }

// Takes each suggestion until the split is fair, and checks every split on the way against the
// words of the spec.
fn settle(take home: House) {
  offers = bids_in(home)
  (rent, values) = (offers.rent, offers.values)
  var moved = Set<Size>()
  loop {
    answer = Split.of(bids_in(home))
    expect answer.shares.sum() == rent
    suggestion = answer.improvement else break

    before = total_in(values, home.placement.room_of)
    for guest in suggestion.guests {
      expect not moved.has(guest)
      _ = moved.add(guest)
    }

    home.set_placement(suggestion.after)
    expect suggestion.gain > 0
      and total_in(values, home.placement.room_of) == before + suggestion.gain
  }

  rooms = home.placement.room_of
  shares = Split.of(bids_in(home)).shares
  for guest, own in rooms {
    for room, value in values[guest] {
      paid = if home.placement.has_free_place(room) {
        copy shares
      } else {
        home.placement.guests_in(room).map(holder => shares[holder])
      }

      price = paid.min() else panic("someone pays")
      expect value - price <= values[guest][own] - shares[guest] + 1
    }
  }

  totals = every_placement(values.size, home.placement.places).map(other => total_in(values, other))
  expect totals.max() == total_in(values, rooms)
}

test "a good placement is fair, and a poor one gets a circle and shares all the same" {
  good = Split.of(bids_of(1000, [[800, 200], [400, 600]]))
  expect good.is_fair() and good.shares == [600, 400] and good.envy(0, 1) == -400

  poor = Split.of(bids_of(1000, [[200, 800], [600, 400]]))
  expect not poor.is_fair() and poor.improvement?.gain == 800
  expect poor.shares == [400, 600] and poor.envy(0, 1) == 400 and poor.envy(1, 0) == 400
}

test "suggestions lead to a fair split in the best rooms, and nobody moves twice" {
  size = each(1..=6)
  limit = each(1, 3, 1000_00, max_cents)
  var rng = random.new(2)
  for _ in 0..25 {
    values = helpers.random_values(size, size, limit + 1, edit rng)
    settle(house_of(Cents(rng.below(limit + 1)), values))
  }
}

test "any amounts can be settled" (rent: Cents, rows: [[Cents; 4]; 4]) {
  settle(house_of(rent, rows.map(row => row.map(value => value))))
}

test "shared rooms and spare places can be settled" (seed: u64) {
  var rng = random.new(seed)
  limit = rng.choice([1, 3, 1000_00, max_cents]) else panic("there are four")
  settle(helpers.random_plan(1 + rng.below(6), limit + 1, edit rng).house())
}

test "a room's price is the lowest share in it, and an empty room's is the lowest of all" {
  values: List<List<Cents>> = [[700, 300, 0], [500, 350, 0], [460, 400, 0]]
  answer = Split.of(bids_in(shared_house(1252, values, [1, 2, 1], [0, 1, 1])))
  expect answer.shares == [651, 301, 300] and answer.room_prices == [651, 300, 300]
  expect answer.price_for(0, 1) == 300 and answer.price_for(1, 1) == 301
}

test "the sums hold in a large house where every value is the least or the most" {
  size = 60
  step = each(0, 1, size - 1)  // Each guest wants only the room that's this far along.
  values = List.filled_by(size, guest => List.filled_by(size, room => {
    Cents(if room == (guest + step) % size { max_cents } else { 0 })
  }))

  answer = Split.of(bids_of(max_cents, values))
  expect answer.shares.sum() == max_cents
  expect (answer.improvement?.gain else 0) == if step == 0 { 0 } else { size * max_cents }
}
