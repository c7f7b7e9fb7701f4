// Houses for the tests of several modules.
import random
import ./bids { Bids }
import ./house { House }
import ./money { Cents }
import ./placement { Places }

const guest_names = ["Ann", "Bo", "Cy", "Di"]
const room_names = ["Suite", "Loft", "Nook", "Den"]

// Returns a house with a row of values for each guest. The first guest is in the first room, and
// so on.
pub fn house_of(rent: Cents, values: [List<Cents>]) -> House {
  shared_house(
    rent,
    values,
    values.map(_ => Places(1)),
    List.filled_by(values.size, guest => guest),
  )
}

// The same, with so many places in each room, and each guest in the room that `room_of` gives.
pub fn shared_house(
  rent: Cents,
  values: [List<Cents>],
  places: [Places],
  room_of: [Size],
) -> House {
  var built = blank_house(places, room_of) catch _ { panic("the guests don't fit") }
  built.set_rent(rent)
  for room, name in room_names.first_items(places.size) {
    built.rename_room(room, name) catch _ { panic("the names differ") }
  }

  for guest, name in guest_names.first_items(values.size) {
    built.rename_guest(guest, name) catch _ { panic("the names differ") }
  }

  for guest, row in values {
    for room, value in row { built.set_value(guest, room, value) }
  }

  built
}

pub fn blank_house(places: [Places], room_of: [Size]) -> House {
  var built = House.new()
  for _ in 1..places.size { built.add_room() }
  for room, count in places { built.set_places(room, count) }
  for guest, room in room_of {
    if guest > 0 { built.add_guest() }
    built.move_guest(guest, room)
  }

  expect built.placement.room_of == room_of
  built
}

// Returns each room's places, and a room for each guest. A third of the time, every guest has a
// room of their own and there's no place to spare.
pub fn random_rooms(guests: Size, edit rng: random.Rng) -> (List<Places>, List<Size>) {
  is_plain = rng.below(3) == 0
  (most, spare) = if is_plain { (1, 0) } else { (1 + rng.below(3), rng.below(3)) }
  var places = List<Places>(), beds = List<Size>()
  while beds.size < guests + spare {
    count = Places(1 + rng.below(most))
    beds.grow_by(count, places.size)
    places.push(count)
  }

  rng.shuffle(edit beds)
  (places, copy beds[..guests])
}

// A row for each guest, of values that are below `limit`.
pub fn random_values(
  guests: Size,
  rooms: Size,
  limit: Int,
  edit rng: random.Rng,
) -> List<List<Cents>> {
  List.filled_by(guests, _ => List.filled_by(rooms, _ => Cents(rng.below(limit))))
}

// The numbers that a house is built from, for a test to work out its own answer with.
pub data Plan { rent: Cents, values: List<List<Cents>>, places: List<Places>, room_of: List<Size> }

// The rooms are those of `random_rooms`, and every amount is below `limit`.
pub fn random_plan(guests: Size, limit: Int, edit rng: random.Rng) -> Plan {
  (places, room_of) = random_rooms(guests, edit rng)
  values = random_values(guests, places.size, limit, edit rng)
  Plan { rent: Cents(rng.below(limit)), values, places, room_of }
}

pub fn Plan.house(self) -> House { shared_house(@rent, @values, @places, @room_of) }

pub fn bids_in(home: House) -> Bids { Bids.of(home) else panic("nothing is blank") }

pub fn bids_of(rent: Cents, values: [List<Cents>]) -> Bids { bids_in(house_of(rent, values)) }

// Lists every order of the numbers below `size`.
pub fn every_order(size: Size) -> List<List<Size>> {
  var orders: List<List<Size>> = [[]]
  for next in 0..size {
    orders = orders.flat_map(order => List.filled_by(next + 1, at => {
      var longer = copy order
      longer.insert(at, next)
      longer
    }))
  }

  orders
}

// Lists every way to put so many guests in rooms with these places.
pub fn every_placement(guests: Size, places: [Places]) -> List<List<Size>> {
  rooms = List.filled_by(places.size, room => room)
  var all: List<List<Size>> = [[]]
  for _ in 0..guests {
    all = all.flat_map(start => {
      rooms
        .filter(room => start.count(own => own == room) < places[room])
        .map(room => start + [room])
    })
  }

  all
}

pub fn total_in(values: [List<Cents>], rooms: [Size]) -> Int {
  var total = 0
  for guest, room in rooms { total += values[guest][room] }
  total
}
