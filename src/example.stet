// A house to try the board on: six friends, two of them a couple, in the rooms that they first ran
// to.
import ./house { House }
import ./money { Cents }

const rent = 3000_00
const rooms = ["Sea view", "Garden", "Attic", "Bunks", "Closet"]

const guests: [(Str, [Cents; 5]); 5] = [
  ("Theo", [850_00, 700_00, 760_00, 480_00, 300_00]),
  ("Ana & Ben", [1350_00, 900_00, 600_00, 200_00, 50_00]),
  ("Priya", [950_00, 880_00, 550_00, 450_00, 320_00]),
  ("Marek", [800_00, 650_00, 600_00, 520_00, 490_00]),
  ("June", [900_00, 720_00, 620_00, 600_00, 280_00]),
]

pub fn six_friends() -> House {
  var home = House.new()
  for _ in 1..rooms.size { home.add_room_and_guest() }
  home.set_rent(rent)
  for room, name in rooms {
    home.rename_room(room, name) catch _ { panic("the names are valid") }
  }

  for guest, (name, values) in guests {
    home.rename_guest(guest, name) catch _ { panic("the names are valid") }
    for room, value in values { home.set_value(guest, room, value) }
  }

  home
}
