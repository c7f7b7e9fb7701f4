import ./helpers { bids_of }

test "there's no circle when everyone is well placed, or a swap would gain nothing" {
  expect best(bids_of(0, [[5]])) is none
  expect best(bids_of(0, [[6, 4], [4, 6]])) is none
  expect best(bids_of(0, [[7, 3], [8, 4]])) is none
}

test "a swap is suggested even if it gains a single cent, or costs one guest something" {
  circle = best(bids_of(0, [[700, 300], [801, 400]])) else panic("there's a circle")
  expect circle.guests == [0, 1] and circle.after.room_of == [1, 0] and circle.gain == 1
}

test "a circle of three is found where no pair would gain" {
  circle = best(bids_of(0, [[5, 0, 7], [7, 5, 0], [0, 7, 5]])) else panic("there's a circle")
  expect circle.guests == [0, 2, 1] and circle.after.room_of == [2, 0, 1] and circle.gain == 6
}

test "the circle that gains most comes first" {
  offers = bids_of(0, [[5, 6, 0, 0], [6, 5, 0, 0], [0, 0, 5, 9], [0, 0, 9, 5]])
  expect best(offers)?.guests == [2, 3]
}

test "a guest whose move would add nothing is left in peace" {
  expect best(bids_of(0, [[5, 5, 5], [5, 5, 9], [5, 5, 5]]))?.guests.size == 2
}
