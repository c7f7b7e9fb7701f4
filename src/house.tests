import ./helpers { house_of }

fn three_rooms() -> House { house_of(900, [[1, 2, 3], [4, 5, 6], [7, 8, 9]]) }

fn House.room_names_by_guest(self) -> List<Text> {
  List.filled_by(@guest_count(), guest => copy @room_name_of(guest))
}

test "a guest who moves trades rooms with whoever was there" {
  var home = three_rooms()
  home.move_guest(0, 2)
  expect home.room_names_by_guest() == ["Nook", "Loft", "Suite"]
  home.move_guest(1, 1)
  expect home.room_names_by_guest() == ["Nook", "Loft", "Suite"]
}

test "a guest takes a free place if there is one, and nobody else moves" {
  var home = three_rooms()
  home.set_places(2, 2)
  home.move_guest(0, 2)
  expect home.room_names_by_guest() == ["Nook", "Loft", "Nook"]
  expect home.needs_partner(1, 2) and not home.needs_partner(0, 2) and not home.needs_partner(0, 1)
  home.move_guest(2, 2)
  expect home.room_names_by_guest() == ["Nook", "Loft", "Nook"]
}

test "a room can be added empty, and a guest goes to the first free place" {
  var home = three_rooms()
  expect home.add_guest() fails :too_few
  home.add_room()
  expect home.guest_count() == 3 and home.guests[0].values == [1, 2, 3, none]
  home.set_places(1, 2)
  home.add_guest()
  home.add_guest()
  expect home.room_names_by_guest() == ["Suite", "Loft", "Nook", "Loft", "Room 4"]
}

test "when a room shrinks, its first guests stay, and the others take the first free places" {
  var home = three_rooms()
  home.set_places(1, 3)
  home.move_guest(2, 1)
  home.move_guest(0, 1)
  home.set_places(1, 1)
  expect home.room_names_by_guest() == ["Loft", "Suite", "Nook"]
}

test "a room can't shrink unless all who'd lose their place can have another" {
  var home = three_rooms()
  home.set_places(0, 3)
  home.add_guest()
  home.add_guest()
  home.add_room()
  before = copy home
  expect home.set_places(0, 1) fails :too_few
  expect home == before
}

test "a new room comes with a new guest, and their values are blank" {
  var home = three_rooms()
  home.add_room_and_guest()
  expect home.room_name_of(3) == "Room 4" and home.guests[3].name == "Guest 4"
  expect home.guests[0].values == [1, 2, 3, none] and home.blank_count() == 7
}

test "a new name is never one that's in use" {
  var home = three_rooms()
  home.rename_guest(0, "guest 4")
  home.add_room_and_guest()
  expect home.guests[3].name == "Guest 5"
}

test "a guest leaves and then their room goes, and the others keep their rooms and values" {
  var home = three_rooms()
  home.move_guest(0, 1)
  home.remove_guest(0)
  expect home.room_count() == 3 and home.placement.is_empty(1)
  home.remove_room(1)
  expect home.rooms == ["Suite", "Nook"] and home.room_names_by_guest() == ["Suite", "Nook"]
  expect home.guests.map(guest => guest.value)
    == [Guest { name: "Bo", values: [4, 6] }, Guest { name: "Cy", values: [7, 9] }]
}

test "a room's guests go to the first free places, and it stays if there are too few" {
  var home = three_rooms()
  expect home.remove_room(0) fails :too_few
  home.set_places(1, 2)
  home.move_guest(0, 1)
  home.set_places(2, 2)
  home.remove_room(1)
  expect home.room_names_by_guest() == ["Suite", "Nook", "Nook"] and home.placement.places == [1, 2]
}

test "a name has to be printable, and tell its owner from the others" {
  var home = three_rooms()
  expect home.rename_guest(0, "  ") fails :blank
  expect home.rename_guest(0, "A\x1b[2J") fails :unprintable
  expect home.rename_guest(0, " BO") fails :taken
  expect home.rename_room(0, "loft") fails :taken
  expect home.guests[0].name == "Ann" and home.rooms[0] == "Suite"

  home.rename_guest(0, " ANN ")
  expect home.guests[0].name == "ANN"
}

test "a name that shows nothing is blank" {
  var home = three_rooms()
  typed = each("", "\u{a0}", "\u{3000}", "\u{200b}", "\u{feff} \u{200d}", "\u{200b}\u{a0}\u{200b}")
  expect home.rename_guest(0, typed) fails :blank
  expect home.rename_room(0, typed) fails :blank
}

test "names that differ only in case clash in any alphabet" {
  var home = three_rooms()
  home.rename_guest(0, "Éva")
  expect home.rename_guest(1, each("éVA", "E\u{301}va")) fails :taken
}

test "an invisible character doesn't make a name a new one" {
  var home = three_rooms()
  expect home.rename_guest(2, "Ann\u{200b}") fails :taken
}

test "leaving out a space makes a name a new one" {
  var home = three_rooms()
  home.rename_guest(0, "Ann B")
  expect home.rename_guest(1, "AnnB") succeeds
}

table Unseen       | text: Str {
  nothing          | ""
  zero_width_space | "\u{200b}"
  joiner           | "\u{200d}"
  soft_hyphen      | "\u{ad}"
  byte_order_mark  | "\u{feff}"
}

table Gap        | text: Str {
  space          | " "
  two_spaces     | "  "
  no_break_space | "\u{a0}"
  thin_space     | "\u{2009}"
}

// One of the many ways to type a name that reads as "Al Bo".
data Spelling { unseen: [Unseen; 4], gap: Gap }

fn Spelling.typed(self) -> Text {
  [first, inner, middle, last] = @unseen
  "{first.text}A{inner.text}l{middle.text}{@gap.text}Bo {last.text}"
}

test "names clash if they read the same, and not if a letter differs" (a: Spelling, b: Spelling) {
  var home = three_rooms()
  home.rename_guest(0, a.typed())
  home.rename_room(0, a.typed())
  expect home.rename_guest(1, b.typed()) fails :taken
  expect home.rename_room(1, b.typed()) fails :taken
  expect home.rename_guest(1, b.typed().replace("B", "J")) succeeds
  expect home.rename_room(1, b.typed().replace("B", "J")) succeeds
}
