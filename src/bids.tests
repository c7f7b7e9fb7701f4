import ./helpers { house_of }

test "there are no bids until the rent and every value are entered" {
  var home = House.new()
  home.set_value(0, 0, 0)
  expect Bids.of(home) is none
  home.set_rent(0)
  expect Bids.of(home) is not none
  home.add_room_and_guest()
  expect Bids.of(home) is none
}

test "a room's worth follows whoever holds it" {
  var home = house_of(900, [[1, 2], [3, 4]])
  home.move_guest(0, 1)
  bids = Bids.of(home) else panic("it's filled in")
  expect bids.worth_of_own_room(0) == 2 and bids.worth_of_own_room(1) == 3
  expect bids.values == [[1, 2], [3, 4]] and bids.placement.room_of == [1, 0]
}
