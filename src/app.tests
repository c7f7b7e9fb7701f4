// The owner's cases, typed in as the group would type them.
import ./helpers { every_placement, shared_house }
import ./keys { down, escape, to }
import ./money { Cents }
import ./screen/houses { settled, twin_house }
import ./screen/sitting { Sitting, expect_lines, shows }

test "a trade into a full room can be canceled, and moves only the guest who's chosen" {
  var sitting = twin_house()
  before = sitting.printout()
  screen = sitting.press("{to(1, 2)} ")
  expect screen.words().list().join(" ").contains("With whom does Ann trade? Bob Cy")
  _ = sitting.press(escape)
  expect sitting.printout() == before

  _ = sitting.press(" {down}\r")
  expect_lines(sitting.printout(), [
    "Master Cy 570.00",
    "Twin Ann 340.00",
    "Twin Bob 340.00",
    "Not fair. Swaps that add 340.00",
    "Ann → Master (+400.00)",
    "Cy → Twin (-60.00)",
  ])
  expect not sitting.printout().contains("Bob →")
}

test "a change that would leave too few places is refused until a room is added" {
  var sitting = twin_house()
  before = sitting.printout()
  for typed in ["0", "21", "1.5"] {
    expect shows(sitting.press("{escape}{to(4, 2)}{typed}\r"), "from 1 to 20")
  }

  for keys in ["{to(4, 2)}1\r", "{to(0, 1)}-", "{to(1, 0)}+"] {
    expect shows(sitting.press(escape + keys), "without a place")
  }

  expect sitting.printout() == before and sitting.steps_to_undo() == twin_house().steps_to_undo()
  expect_lines(sitting.press("{to(0, 1)}+"), [
    "Sleeps here Ann Bob (empty)",
    "Share ? ? ?",
    "3 values",
  ])
  with_room = sitting.printout()
  expect shows(with_room, "Twin has 2 places")
  expect_lines(sitting.press("{to(4, 2)}1\r"), ["Sleeps here Ann Bob Cy", "Moved Cy to Room 3."])
  expect shows(sitting.press("u"), "Places 1 2 1") and sitting.printout() == with_room
}

test "six friends in four bedrooms end in the same split from any placement" {
  values: List<List<Cents>> = [
    [1100_00, 800_00, 500_00, 350_00],
    [900_00, 850_00, 550_00, 400_00],
    [800_00, 700_00, 600_00, 400_00],
    [850_00, 650_00, 620_00, 450_00],
    [700_00, 600_00, 520_00, 480_00],
    [750_00, 640_00, 500_00, 460_00],
  ]

  for start in every_placement(6, [1, 1, 2, 4]) {
    var current = Board.of(shared_house(3650_00, values, [1, 1, 2, 4], start))
    while current.house_after_swaps() is some(home) { current = Board.of(home) }
    expect current.home.placement.room_of == [0, 1, 2, 2, 3, 3]
    expect current.answer?.shares == [1030_00, 780_00, 530_00, 530_00, 390_00, 390_00]
  }
}

test "the help offers Space just on a guest's values" {
  var sitting = Sitting.after(settled)
  for column in 1..=5 { expect shows(sitting.press(to(1, column)), "space move in") }
  for cell in [to(0, 0), to(1, 0), to(0, 1), to(6, 1), to(6, 0)] {
    expect not shows(sitting.press(cell), "space move in")
  }
}
