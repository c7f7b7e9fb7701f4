import random
import ./helpers { Plan, bids_in, bids_of, every_order, every_placement, shared_house, total_in }
import ./money { Cents }
import ./placement { Places }

test "there's no circle when everyone is well placed, or a swap would gain nothing" {
  expect best(bids_of(0, [[5]])) is none
  expect best(bids_of(0, [[6, 4], [4, 6]])) is none
  expect best(bids_of(0, [[7, 3], [8, 4]])) is none
}

test "a swap is suggested even if it gains a single cent, or costs one guest something" {
  suggestion = best(bids_of(0, [[700, 300], [801, 400]])) else panic("there's a suggestion")
  expect suggestion.guests == [0, 1] and suggestion.after.room_of == [1, 0] and suggestion.gain == 1
}

test "a circle of three is found where no pair would gain" {
  suggestion =
    best(bids_of(0, [[5, 0, 7], [7, 5, 0], [0, 7, 5]])) else panic("there's a suggestion")
  expect suggestion.guests == [0, 2, 1]
    and suggestion.after.room_of == [2, 0, 1]
    and suggestion.gain == 6
  expect suggestion.end == 0
}

test "the circle that gains most comes first" {
  offers = bids_of(0, [[5, 6, 0, 0], [6, 5, 0, 0], [0, 0, 5, 9], [0, 0, 9, 5]])
  expect best(offers)?.guests == [2, 3]
}

test "a guest whose move would add nothing is left in peace" {
  expect best(bids_of(0, [[5, 5, 5], [5, 5, 9], [5, 5, 5]]))?.guests.size == 2
}

// What each circle of moves to these rooms gains, for guests who start in the rooms at their own
// positions. A circle is listed once for each of its guests.
fn gains_toward(values: [List<Cents>], rooms: [Size]) -> List<Int> {
  List.filled_by(rooms.size, first => {
    var gain = 0, guest = first
    loop {
      gain += values[guest][rooms[guest]] - values[guest][guest]
      guest = rooms[guest]
      if guest == first { return gain }
    }
  })
}

test "the circle is the one that gains most on the shortest way to a best placement" (seed: u64) {
  var rng = random.new(seed)
  (size, limit) = (2 + rng.below(5), rng.choice([2, 5, 1000]) else panic("there are three"))
  values = helpers.random_values(size, size, limit, edit rng)
  scored = every_order(size).map(rooms => {
    staying = List.filled_by(size, guest => Int(rooms[guest] == guest)).sum()
    ((total_in(values, rooms), staying), rooms)
  })

  top = scored.map(((score, _)) => score).max() else panic("there's an order")
  suggestion = best(bids_of(0, values)) else {
    expect top.1 == size
    return
  }

  expect scored.any(((score, rooms)) => {
    score == top
      and suggestion.guests.all(guest => suggestion.after.room_of[guest] == rooms[guest])
      and gains_toward(values, rooms).max() == suggestion.gain
  })
}

fn best_in(values: [List<Cents>], places: [Places], room_of: [Size]) -> Suggestion? {
  best(bids_in(shared_house(0, values, places, room_of)))
}

test "a chain ends in a free place, and is found where a trade would lose" {
  suggestion =
    best_in([[600, 300, 580], [700, 450, 200]], [1, 1, 1], [0, 1]) else panic("there's a chain")
  expect suggestion.guests == [1, 0]
    and suggestion.after.room_of == [2, 0]
    and suggestion.gain == 230
  expect suggestion.end == 2
}

test "two moves that have nothing to do with each other come one at a time" {
  expect best_in([[5, 0, 6], [0, 5, 9]], [1, 1, 2], [0, 1])?.guests == [1]
}

test "of the swaps between two twins, the one that gains most comes first" {
  expect best_in([[5, 9], [5, 6], [6, 5], [9, 5]], [2, 2], [0, 0, 1, 1])?.guests == [0, 3]
  expect best_in([[5, 9], [5, 6], [9, 5], [6, 5]], [2, 2], [0, 0, 1, 1])?.guests == [0, 2]
}

// What these guests add by going to their rooms in `goal`, if that's a circle or a chain.
fn gain_along(offers: Bids, goal: [Size], guests: [Size]) -> Int? {
  now = offers.placement.room_of
  (from, to) = (guests.map(guest => now[guest]), guests.map(guest => goal[guest]))
  end = try to.last()
  is_free = not from.has(end) and now.count(room => room == end) < offers.placement.places[end]
  if guests.any(guest => goal[guest] == now[guest])
      or Set.of(from).size < from.size
      or from[1..] != to[..to.size - 1]
      or not (end == from[0] or is_free) {
    return none
  }

  guests.sum(guest => offers.values[guest][goal[guest]] - offers.values[guest][now[guest]])
}

test "in shared rooms, no circle or chain on the way to a best placement gains more" (seed: u64) {
  var rng = random.new(seed)
  (size, limit) = (1 + rng.below(6), rng.choice([2, 5, 1000]) else panic("there are three"))
  plan = Plan { ..helpers.random_plan(size, limit, edit rng), rent: 0 }
  offers = bids_in(plan.house())
  scored = every_placement(size, plan.places).map(rooms => {
    staying = List.filled_by(size, guest => Int(rooms[guest] == plan.room_of[guest])).sum()
    ((total_in(plan.values, rooms), staying), rooms)
  })

  top = scored.map(((score, _)) => score).max() else panic("they fit")
  suggestion = best(offers) else {
    expect top.1 == size
    return
  }

  lists = every_order(size).flat_map(order => List.filled_by(size, at => copy order[at..]))
  expect scored.any(((score, rooms)) => {
    score == top
      and suggestion.guests.all(guest => suggestion.after.room_of[guest] == rooms[guest])
      and gain_along(offers, rooms, suggestion.guests) == suggestion.gain
      and lists.filter_map(guests => gain_along(offers, rooms, guests)).max() == suggestion.gain
  })
}

test "a house with too many chains to try still gets everyone to the room that they want" {
  wanted = List.filled_by(64, guest => guest % 8)
  values = wanted.map(own => List.filled_by(8, room => Cents(Int(room == own))))
  places = List.filled(8, Places(each(8, 9)))
  var home = shared_house(0, values, places, List.filled_by(64, guest => guest / 8))
  while best(bids_in(home)) is some(suggestion) {
    expect suggestion.gain == suggestion.guests.size
    home.set_placement(suggestion.after)
  }

  expect home.placement.room_of == wanted
}
