// Typing the names of guests and rooms.
import ../keys { right, to }
import ./houses { settled, three_friends }
import ./sitting { Sitting, expect_lines, screen_after, shows }

test "a key that's a command is just a letter once a name is begun" {
  sitting = Sitting.after(to(1, 0) + "\rquinn + sue\r" + right)
  expect sitting.state.current.home.guests[0].name == "quinn + sue"
  expect not sitting.session.has_quit()
}

test "typing over a name doesn't swap, undo or leave" {
  name = each("sam", "uma", "quinn")
  sitting = Sitting.after(three_friends + to(3, 0) + "{name}\r")
  var expected = copy Sitting.after(three_friends).state.current.home
  expected.rename_guest(2, name)
  expect not sitting.session.has_quit() and sitting.state.current.home == expected
}

test "new names are asked for in turn, so they can start with any letter" {
  screen = screen_after("900\rsuite\rupstairs\r\rquinn\r1\r")
  expect shows(screen, "Rent 900.00 suite upstairs Room 3") and shows(screen, "quinn [1.00]")
}

test "Tab goes on to ask for a new name, so + is part of it" {
  expect Sitting.after("900\t+1\r").state.current.home.rooms == ["+1", "Room 2", "Room 3"]
}

test "an arrow doesn't ask for a new name, so + adds a room" {
  home = Sitting.after("900{right}+1\r").state.current.home
  expect home.rooms == ["Room 1", "Room 2", "Room 3", "1"]
}

test "correcting one entry doesn't ask for the name after it" {
  expect Sitting.after(three_friends + to(2, 3) + "5\r").state.mode == :browsing
}

test "a name that's typed after + is the new room's, or the new guest's" {
  var sitting = Sitting.after(settled + to(0, 1))
  before = sitting.state.current.home
  _ = sitting.press("+Loft\r")
  expect sitting.state.current.home.rooms == before.rooms + ["Loft"]

  _ = sitting.press("{to(1, 0)}+Sam\r")
  expect_lines(sitting.printout(), [
    "Theo 850.00 700.00 [760.00] 480.00 300.00 ?",
    "Sam ? ? ? ? ? [?]",
  ])
}

test "a guest's name can't start with a star" {
  var sitting = Sitting.after("x" + to(1, 0))
  sitting.expect_refused(
    each("*Theo\r", "\r *Theo\r"),
    "A guest's name can't start with *, which marks a pinned guest.",
  )
  expect sitting.state.mode is :typing(_)
}

test "a star is fine later in a guest's name, or at the start of a room's" {
  home = Sitting.after("x{to(1, 0)}Theo*\r{to(0, 1)}*Loft\r").state.current.home
  expect home.guests[0].name == "Theo*" and home.rooms[0] == "*Loft"
}

// Spaces, and characters that take no column.
const unseen = [
  "",
  " ",
  "\u{a0}",
  "\u{3000}",
  "\u{ad}",
  "\u{200b}",
  "\u{feff}",
  "\u{301}",
  "\u{fff9}",
]

test "no name makes a guest look pinned, and one that wouldn't is accepted" {
  var sitting = Sitting.after("x" + to(1, 0))
  seen = each("*", "* Al", "Al*", "(*)", "東*")
  row = sitting.press("\r{each(unseen)}{each(unseen)}{seen}\r").lines()[3]
  expect row.contains("[850.00]") and not row.starts_with("*")
  expect row.contains(if seen.starts_with("*") { "Theo" } else { seen })
}
