// Houses for the tests of several modules.
import ./bids { Bids }
import ./house { House }
import ./money { Cents }

const guest_names = ["Ann", "Bo", "Cy", "Di"]
const room_names = ["Suite", "Loft", "Nook", "Den"]

// Returns a house with a row of values for each guest. The first guest is in the first room, and
// so on.
pub fn house_of(rent: Cents, values: [List<Cents>]) -> House {
  var built = House.new()
  for _ in 1..values.size { built.add_room_and_guest() }
  built.set_rent(rent)
  for guest, row in values {
    if guest < guest_names.size {
      built.rename_guest(guest, guest_names[guest]) catch _ { panic("the names differ") }
      built.rename_room(guest, room_names[guest]) catch _ { panic("the names differ") }
    }

    for room, value in row { built.set_value(guest, room, value) }
  }

  built
}

pub fn bids_of(rent: Cents, values: [List<Cents>]) -> Bids {
  Bids.of(house_of(rent, values)) else panic("nothing is blank")
}

// Lists every order of the numbers below `size`.
pub fn every_order(size: Size) -> List<List<Size>> {
  var orders: List<List<Size>> = [[]]
  for next in 0..size {
    orders = orders.flat_map(order => List.filled_by(next + 1, at => {
      var longer = copy order
      longer.insert(at, next)
      longer
    }))
  }

  orders
}
