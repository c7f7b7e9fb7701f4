// The owner's cases, typed in as the group would type them.
import ./helpers { every_placement, shared_house }
import ./keys { down, escape, to }
import ./money { Cents }
import ./screen/houses { settled, spare_loft, twin_house }
import ./screen/sitting { Sitting, expect_lines, shows }

test "roommates in a twin each pay its price, to a cent, and are told who they share with" {
  var sitting = twin_house()
  expect_lines(sitting.printout(), [
    "Fair.", "Master Ann 650.00", "Twin Bob 300.00", "Twin Cy 300.00",
  ])
  expect shows(sitting.explanation("Bob"), "You share the room with Cy.")

  _ = sitting.press("{to(0, 0)}1,250.02\r")
  expect_lines(sitting.printout(), [
    "Fair.", "Master Ann 650.01", "Twin Bob 300.01", "Twin Cy 300.00",
  ])
  expect shows(sitting.explanation("Ann"), "Twin 300.00 300.00")
  expect shows(sitting.explanation("Bob"), "Twin (yours) 350.00 300.01")
}

test "a trade into a full room can be canceled, and moves only the guest who's chosen" {
  var sitting = twin_house()
  before = sitting.printout()
  screen = sitting.press("{to(1, 2)} ")
  expect screen.words().list().join(" ").contains("With whom does Ann trade? Bob Cy")
  _ = sitting.press(escape)
  expect sitting.printout() == before

  _ = sitting.press(" {down}\r")
  expect_lines(sitting.printout(), [
    "Master Cy 570.00",
    "Twin Ann 340.00",
    "Twin Bob 340.00",
    "Not fair. Swaps that add 340.00",
    "Ann → Master (+400.00)",
    "Cy → Twin (-60.00)",
  ])
  expect not sitting.printout().contains("Bob →")
}

test "a change that would leave too few places is refused until a room is added" {
  var sitting = twin_house()
  before = sitting.printout()
  for typed in ["0", "21", "1.5"] {
    expect shows(sitting.press("{escape}{to(4, 2)}{typed}\r"), "from 1 to 20")
  }

  for keys in ["{to(4, 2)}1\r", "{to(0, 1)}-", "{to(1, 0)}+"] {
    expect shows(sitting.press(escape + keys), "without a place")
  }

  expect sitting.printout() == before and sitting.steps_to_undo() == twin_house().steps_to_undo()
  expect_lines(sitting.press("{to(0, 1)}+"), [
    "Sleeps here Ann Bob (empty)",
    "Share ? ? ?",
    "3 values",
  ])
  with_room = sitting.printout()
  expect shows(with_room, "Twin has 2 places")
  expect_lines(sitting.press("{to(4, 2)}1\r"), ["Sleeps here Ann Bob Cy", "Moved Cy to Room 3."])
  expect shows(sitting.press("u"), "Places 1 2 1") and sitting.printout() == with_room
}

test "a spare room is priced at the lowest share, and nobody pays for it" {
  var sitting = spare_loft("900\r400\r700", "500\r450\r300")
  expect_lines(sitting.printout(), ["Fair.", "Master Ann 600.00", "Garden Bob 400.00"])
  expect sitting.printout().contains("\nLoft    (empty)\n")
  expect_lines(sitting.explanation("Ann"), [
    "Loft (empty) 700.00 400.00",
    "Loft would suit you just as well",
    "the lowest share",
  ])
  expect shows(sitting.press("{to(0, 3)}-"), "Share 725.00 275.00")
  expect shows(sitting.press("u{to(2, 3)} "), "Sleeps here Ann (empty) Bob")
  expect sitting.printout().contains("add 150.00 of value:\n  Bob → Garden (+150.00)\nWithout")
}

test "a chain of moves into a spare room is suggested, and s makes the split fair" {
  var sitting = spare_loft("600\r300\r580", "700\r450\r200")
  expect_lines(sitting.printout(), ["Not fair.", "Master Ann 567.50", "Garden Bob 432.50"])
  expect sitting.printout()
    .contains("add 230.00 of value:\n  Ann → Loft (-20.00)\n  Bob → Master (+250.00)\n")
  _ = sitting.press("s")
  expect_lines(sitting.printout(), [
    "Fair.", "Master Bob 560.00", "Garden (empty)", "Loft Ann 440.00",
  ])
}

test "a partly filled room costs the lowest share, until its spare place goes" {
  var sitting = Sitting.after(
    "{to(4, 2)}2\r{to(3, 0)}-{to(0, 3)}-900\rMaster\rBunks\rAnn\r500\r300\rBob\r200\r700\r"
  )
  expect_lines(sitting.printout(), ["Fair.", "Master Ann 450.00", "Bunks Bob 450.00"])
  expect shows(sitting.press("{to(3, 2)}1\r"), "Share 350.00 550.00")
}

test "when someone drops out, their room stays empty and the others pay the rent" {
  var sitting = Sitting.after("")
  expect shows(sitting.press("xss"), "Share 1,118.00 668.00 548.00 388.00 278.00")
  expect_lines(sitting.press("{to(4, 0)}-"), [
    "Fair",
    "Sleeps here Ana & Ben Priya Theo June (empty)",
    "Share 1,187.50 737.50 617.50 457.50 -",
  ])
}

test "six friends in four bedrooms end in the same split from any placement" {
  values: List<List<Cents>> = [
    [1100_00, 800_00, 500_00, 350_00],
    [900_00, 850_00, 550_00, 400_00],
    [800_00, 700_00, 600_00, 400_00],
    [850_00, 650_00, 620_00, 450_00],
    [700_00, 600_00, 520_00, 480_00],
    [750_00, 640_00, 500_00, 460_00],
  ]

  for start in every_placement(6, [1, 1, 2, 4]) {
    var current = Board.of(shared_house(3650_00, values, [1, 1, 2, 4], start))
    while current.house_after_swaps() is some(home) { current = Board.of(home) }
    expect current.home.placement.room_of == [0, 1, 2, 2, 3, 3]
    expect current.answer?.shares == [1030_00, 780_00, 530_00, 530_00, 390_00, 390_00]
  }
}

const always_envious = "Without swaps, someone is envious at any prices."
const lowest_share = "A room with a free place costs the lowest share, to a cent."

// Ann has the first room, with a place to spare, and Bob has the second.
fn spare_bed(entries: Str) -> Sitting {
  Sitting.after("{to(4, 1)}2\r{to(3, 0)}-{to(0, 3)}-{entries}{to(0, 0)}")
}

test "with a spare bed and an odd cent, the verdict doesn't say that someone is envious" {
  var sitting = spare_bed("1,000.01\rTwin\rLoft\rAnn\r600\r400\rBob\r500.01\r500\r")
  expect shows(sitting.press(""), "Share 500.01 500.00")
  text = each(sitting.press(""), sitting.printout())
  expect_lines(text, ["Not fair", "Bob → Twin (+0.01)", lowest_share])
  expect not text.contains("envious")
}

test "if a spare bed makes a pinned guest overpay, the verdict doesn't say that anyone is envious" {
  var sitting = spare_bed("1,000\rMaster\rCloset\rAnn\r800\r200\rBob\r600\r300\rp")
  expect_lines(sitting.press(""), ["*Bob", "Share 500.00 500.00"])
  text = each(sitting.press(""), sitting.printout())
  expect shows(text, lowest_share) and not text.contains("envious")
}

test "with no spare bed, an unfair verdict says that someone is envious at any prices" {
  var sitting = Sitting.after("x")
  text = each(sitting.press(""), sitting.printout())
  expect shows(text, always_envious) and not shows(text, lowest_share)
}

test "the help offers Space just on a guest's values" {
  var sitting = Sitting.after(settled)
  for column in 1..=5 { expect shows(sitting.press(to(1, column)), "space move in") }
  for cell in [to(0, 0), to(1, 0), to(0, 1), to(6, 1), to(6, 0)] {
    expect not shows(sitting.press(cell), "space move in")
  }
}
