// The board's keys: moving guests, adding and removing, undo, the example, leaving and the help.
import ../app { App }
import ../keys { down, escape, left, right, to, up }
import ./houses { settled, three_friends, twin_house }
import ./sitting { Sitting, expect_lines, screen_after, shows }

test "Space moves a guest into the room under the cursor, and u takes that back" {
  var sitting = Sitting.after(three_friends)
  expect shows(sitting.press("{to(3, 1)} "), "Sleeps here Cy Bo Ann")

  // The second Space changes nothing, so there's nothing of it to undo.
  expect shows(sitting.press(" u"), "Sleeps here Ann Bo Cy")
  expect shows(sitting.press("u"), "300.00 [?]")
}

test "Space on a full room of several asks with whom to trade, unless it's the guest's own" {
  var sitting = Sitting.after(three_friends + "{to(4, 3)}2\r{to(2, 3)}  ")
  expect sitting.state.mode == :browsing
  expect shows(sitting.press("{to(1, 3)} "), "Nook is full. With whom does Ann trade?")
  expect shows(sitting.press(down + escape), "Sleeps here Ann (empty) Bo")
  expect shows(sitting.press(" \r"), "Sleeps here Bo (empty) Ann")
  expect shows(sitting.press("u {down}\r"), "Sleeps here Cy (empty) Ann")
}

test "a trade into a full room can be canceled, and moves only the guest who's chosen" {
  var sitting = twin_house()
  before = sitting.printout()
  screen = sitting.press("{to(1, 2)} ")
  expect screen.words().list().join(" ").contains("With whom does Ann trade? Bob Cy")
  _ = sitting.press(escape)
  expect sitting.printout() == before

  _ = sitting.press(" {down}\r")
  expect_lines(sitting.printout(), [
    "Master Cy 570.00",
    "Twin Ann 340.00",
    "Twin Bob 340.00",
    "Not fair. Swaps that add 340.00",
    "Ann → Master (+400.00)",
    "Cy → Twin (-60.00)",
  ])
  expect not sitting.printout().contains("Bob →")
}

test "any of a full room's 20 guests can be chosen" {
  var sitting = Sitting.after("{to(4, 1)}20\r{to(3, 0)}" + "+".repeat(19))
  expect sitting.press("{to(3, 1)} " + down.repeat(19))
    .lines()
    .any(line => line.starts_with("Guest 22"))
  _ = sitting.press("\r")
  home = sitting.state.current.home
  expect home.room_name_of(2) == "Room 1" and home.room_name_of(21) == "Room 3"
}

test "+ adds a room, and there are no shares until its values are in" {
  screen = screen_after(three_friends + "+")
  expect shows(screen, "Sleeps here Ann Bo Cy Guest 4") and shows(screen, "Share ? ? ? ?")
}

test "- removes just the selected guest, and says so until the next key" {
  var sitting = Sitting.after(three_friends)
  screen = sitting.press("{to(2, 0)}-")
  expect shows(screen, "Removed Bo.") and shows(screen, "Sleeps here Ann (empty) Cy")
  expect not shows(sitting.press(up), "Removed")
  expect shows(sitting.press("u"), "Sleeps here Ann Bo Cy")
}

test "- on a room's name says who had to move" {
  screen = screen_after(three_friends + "{to(4, 3)}2\r{to(0, 2)}-")
  expect shows(screen, "Removed Loft. Moved Bo to Nook. Press u to undo.")
}

test "the last guest and the last room can't be removed" {
  var sitting = Sitting.after(three_friends + "{to(3, 0)}-{to(2, 0)}-")
  expect shows(sitting.press("{to(1, 0)}--"), "The last guest can't be removed.")
  expect shows(sitting.press("{to(0, 2)}-{to(0, 2)}-{to(0, 1)}---"), "without a place")
  expect sitting.state.current.home.rooms == ["Suite"]
}

test "a change that would leave too few places is refused until a room is added" {
  var sitting = twin_house()
  before = sitting.printout()
  for typed in ["0", "21", "1.5"] {
    expect shows(sitting.press("{escape}{to(4, 2)}{typed}\r"), "from 1 to 20")
  }

  for keys in ["{to(4, 2)}1\r", "{to(0, 1)}-", "{to(1, 0)}+"] {
    expect shows(sitting.press(escape + keys), "without a place")
  }

  expect sitting.printout() == before and sitting.steps_to_undo() == twin_house().steps_to_undo()
  expect_lines(sitting.press("{to(0, 1)}+"), [
    "Sleeps here Ann Bob (empty)",
    "Share ? ? ?",
    "3 values",
  ])
  with_room = sitting.printout()
  expect shows(with_room, "Twin has 2 places")
  expect_lines(sitting.press("{to(4, 2)}1\r"), ["Sleeps here Ann Bob Cy", "Moved Cy to Room 3."])
  expect shows(sitting.press("u"), "Places 1 2 1") and sitting.printout() == with_room
}

test "the example never replaces the group's own entries" {
  expect shows(screen_after(three_friends + "x"), "Sleeps here Ann Bo Cy")
}

test "once everything is undone, the example is offered again, and q leaves at once" {
  var sitting = Sitting.after(settled)
  screen = sitting.press("uuu")
  expect screen == screen_after("") and shows(screen, "x example")
  _ = sitting.press("q")
  expect sitting.session.has_quit()
}

test "q shows the printout, from which Esc goes back and Enter leaves" {
  var sitting = Sitting.after(three_friends + "s")
  expect shows(sitting.press("q"), "Suite Bo 500.00")
  expect shows(sitting.press(keys.end), "For Cy")
  expect shows(sitting.press(escape), "Sleeps here") and not sitting.session.has_quit()
  _ = sitting.press("q\r")
  expect sitting.session.has_quit()
}

fn help_after(keys: Str) -> Text { screen_after(keys).lines()[23].trim() }

test "the help offers p just on a value, and has all its keys at 80 columns" {
  expect help_after("x{to(1, 1)}p")
    == "space move in  p unpin  s swap  + add room and guest  u undo  q finish"
  expect help_after(to(1, 1)) == "space move in  p pin  + add room and guest  x example  q finish"
  expect not help_after(each(to(0, 0), to(1, 0), to(0, 1), to(4, 0), to(4, 1))).contains("pin")
}

test "the help offers Space just on a guest's values" {
  var sitting = Sitting.after(settled)
  for column in 1..=5 { expect shows(sitting.press(to(1, column)), "space move in") }
  for cell in [to(0, 0), to(1, 0), to(0, 1), to(6, 1), to(6, 0)] {
    expect not shows(sitting.press(cell), "space move in")
  }
}

test "on any cell, each key that the help offers does something" {
  start = Sitting.after(each("", "x", "xss") + to(each(0..=6), each(0..=5)))
  var idle = copy start
  before = idle.press("")
  for offer in before.lines()[23].trim().split_text("  ") {
    (key, _) = offer.cut(' ')
    var sitting = copy start
    after = sitting.press(if key == "space" { " " } else { key })

    // Space is offered on all of a guest's values, even for the room that they're in.
    is_done_already = key == "space"
      and start.state.at.cell() is :value(guest, room)
      and start.state.current.home.placement.room_of[guest] == room
    expect (offer, after != before or sitting.session.has_quit()) == (offer, not is_done_already)
  }
}

table Keypress | keys: Str {
  go_up        | up
  go_down      | down
  go_right     | right
  go_left      | left
  enter        | "\r"
  tab          | "\t"
  cancel       | escape
  digit        | "7"
  amount       | "250\r"
  letter       | "é"
  move_in      | " "
  pin          | "p"
  add          | "+"
  swap         | "s"
  remove       | "-"
  undo         | "u"
  preview      | "q{down}{escape}"
}

test "any keys work on a screen of any size, and all can be undone" (
  presses: List<Keypress>,
  columns: u8,
  rows: u8,
) {
  var sitting = Sitting.after(three_friends)
  sitting.session.resize((Int(columns), Int(rows)))
  for press in presses {
    before = sitting.state.current.home
    _ = sitting.press(press.keys)
    after = sitting.state.current.home
    if press is :move_in | :swap {
      expect after.rent == before.rent and after.rooms == before.rooms
      expect after.guests == before.guests
    }

    // One undo takes back this key, and no more.
    if after != before and press is not :undo {
      var undone = copy sitting.state
      undone.undo()
      expect undone.current.home == before
    }
  }

  while not sitting.state.is_untouched() { sitting.state.undo() }
  expect sitting.state.current.home == App.new().current.home
}
