import random
import ./helpers { bids_of, every_order }
import ./money { Cents }

test "there's no circle when everyone is well placed, or a swap would gain nothing" {
  expect best(bids_of(0, [[5]])) is none
  expect best(bids_of(0, [[6, 4], [4, 6]])) is none
  expect best(bids_of(0, [[7, 3], [8, 4]])) is none
}

test "a swap is suggested even if it gains a single cent, or costs one guest something" {
  circle = best(bids_of(0, [[700, 300], [801, 400]])) else panic("there's a circle")
  expect circle.guests == [0, 1] and circle.after.room_of == [1, 0] and circle.gain == 1
}

test "a circle of three is found where no pair would gain" {
  circle = best(bids_of(0, [[5, 0, 7], [7, 5, 0], [0, 7, 5]])) else panic("there's a circle")
  expect circle.guests == [0, 2, 1] and circle.after.room_of == [2, 0, 1] and circle.gain == 6
}

test "the circle that gains most comes first" {
  offers = bids_of(0, [[5, 6, 0, 0], [6, 5, 0, 0], [0, 0, 5, 9], [0, 0, 9, 5]])
  expect best(offers)?.guests == [2, 3]
}

test "a guest whose move would add nothing is left in peace" {
  expect best(bids_of(0, [[5, 5, 5], [5, 5, 9], [5, 5, 5]]))?.guests.size == 2
}

// What each circle of moves to these rooms gains, for guests who start in the rooms at their own
// positions. A circle is listed once for each of its guests.
fn gains_toward(values: [List<Cents>], rooms: [Size]) -> List<Int> {
  List.filled_by(rooms.size, first => {
    var gain = 0, guest = first
    loop {
      gain += values[guest][rooms[guest]] - values[guest][guest]
      guest = rooms[guest]
      if guest == first { return gain }
    }
  })
}

test "the circle is the one that gains most on the shortest way to a best placement" (seed: u64) {
  var rng = random.new(seed)
  (size, limit) = (2 + rng.below(5), rng.choice([2, 5, 1000]) else panic("there are three"))
  values = List.filled_by(size, _ => List.filled_by(size, _ => Cents(rng.below(limit))))
  scored = every_order(size).map(rooms => {
    total = List.filled_by(size, guest => Int(values[guest][rooms[guest]])).sum()
    staying = List.filled_by(size, guest => Int(rooms[guest] == guest)).sum()
    ((total, staying), rooms)
  })

  top = scored.map(((score, _)) => score).max() else panic("there's an order")
  circle = best(bids_of(0, values)) else {
    expect top.1 == size
    return
  }

  expect scored.any(((score, rooms)) => {
    score == top
      and circle.guests.all(guest => circle.after.room_of[guest] == rooms[guest])
      and gains_toward(values, rooms).max() == circle.gain
  })
}
