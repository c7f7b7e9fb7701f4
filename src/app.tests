// The owner's cases, typed in as the group would type them.
import ./helpers { every_placement, shared_house }
import ./keys { down, escape, left, right, to, up }
import ./money { Cents }
import ./screen/houses { settled, spare_loft, twin_house }
import ./screen/sitting { Sitting, expect_lines, shows }

test "roommates in a twin each pay its price, to a cent, and are told who they share with" {
  var sitting = twin_house()
  expect_lines(sitting.printout(), [
    "Fair.", "Master Ann 650.00", "Twin Bob 300.00", "Twin Cy 300.00",
  ])
  expect shows(sitting.explanation("Bob"), "You share the room with Cy.")

  _ = sitting.press("{to(0, 0)}1,250.02\r")
  expect_lines(sitting.printout(), [
    "Fair.", "Master Ann 650.01", "Twin Bob 300.01", "Twin Cy 300.00",
  ])
  expect shows(sitting.explanation("Ann"), "Twin 300.00 300.00")
  expect shows(sitting.explanation("Bob"), "Twin (yours) 350.00 300.01")
}

test "a trade into a full room can be canceled, and moves only the guest who's chosen" {
  var sitting = twin_house()
  before = sitting.printout()
  screen = sitting.press("{to(1, 2)} ")
  expect screen.words().list().join(" ").contains("With whom does Ann trade? Bob Cy")
  _ = sitting.press(escape)
  expect sitting.printout() == before

  _ = sitting.press(" {down}\r")
  expect_lines(sitting.printout(), [
    "Master Cy 570.00",
    "Twin Ann 340.00",
    "Twin Bob 340.00",
    "Not fair. Swaps that add 340.00",
    "Ann → Master (+400.00)",
    "Cy → Twin (-60.00)",
  ])
  expect not sitting.printout().contains("Bob →")
}

test "a change that would leave too few places is refused until a room is added" {
  var sitting = twin_house()
  before = sitting.printout()
  for typed in ["0", "21", "1.5"] {
    expect shows(sitting.press("{escape}{to(4, 2)}{typed}\r"), "from 1 to 20")
  }

  for keys in ["{to(4, 2)}1\r", "{to(0, 1)}-", "{to(1, 0)}+"] {
    expect shows(sitting.press(escape + keys), "without a place")
  }

  expect sitting.printout() == before and sitting.steps_to_undo() == twin_house().steps_to_undo()
  expect_lines(sitting.press("{to(0, 1)}+"), [
    "Sleeps here Ann Bob (empty)",
    "Share ? ? ?",
    "3 values",
  ])
  with_room = sitting.printout()
  expect shows(with_room, "Twin has 2 places")
  expect_lines(sitting.press("{to(4, 2)}1\r"), ["Sleeps here Ann Bob Cy", "Moved Cy to Room 3."])
  expect shows(sitting.press("u"), "Places 1 2 1") and sitting.printout() == with_room
}

test "a spare room is priced at the lowest share, and nobody pays for it" {
  var sitting = spare_loft("900\r400\r700", "500\r450\r300")
  expect_lines(sitting.printout(), ["Fair.", "Master Ann 600.00", "Garden Bob 400.00"])
  expect sitting.printout().contains("\nLoft    (empty)\n")
  expect_lines(sitting.explanation("Ann"), [
    "Loft (empty) 700.00 400.00",
    "Loft would suit you just as well",
    "the lowest share",
  ])
  expect shows(sitting.press("{to(0, 3)}-"), "Share 725.00 275.00")
  expect shows(sitting.press("u{to(2, 3)} "), "Sleeps here Ann (empty) Bob")
  expect sitting.printout().contains("add 150.00 of value:\n  Bob → Garden (+150.00)\nWithout")
}

test "a chain of moves into a spare room is suggested, and s makes the split fair" {
  var sitting = spare_loft("600\r300\r580", "700\r450\r200")
  expect_lines(sitting.printout(), ["Not fair.", "Master Ann 567.50", "Garden Bob 432.50"])
  expect sitting.printout()
    .contains("add 230.00 of value:\n  Ann → Loft (-20.00)\n  Bob → Master (+250.00)\n")
  _ = sitting.press("s")
  expect_lines(sitting.printout(), [
    "Fair.", "Master Bob 560.00", "Garden (empty)", "Loft Ann 440.00",
  ])
}

test "a partly filled room costs the lowest share, until its spare place goes" {
  var sitting = Sitting.after(
    "{to(4, 2)}2\r{to(3, 0)}-{to(0, 3)}-900\rMaster\rBunks\rAnn\r500\r300\rBob\r200\r700\r"
  )
  expect_lines(sitting.printout(), ["Fair.", "Master Ann 450.00", "Bunks Bob 450.00"])
  expect shows(sitting.press("{to(3, 2)}1\r"), "Share 350.00 550.00")
}

test "when someone drops out, their room stays empty and the others pay the rent" {
  var sitting = Sitting.after("")
  expect shows(sitting.press("xss"), "Share 1,118.00 668.00 548.00 388.00 278.00")
  expect_lines(sitting.press("{to(4, 0)}-"), [
    "Fair",
    "Sleeps here Ana & Ben Priya Theo June (empty)",
    "Share 1,187.50 737.50 617.50 457.50 -",
  ])
}

test "six friends in four bedrooms end in the same split from any placement" {
  values: List<List<Cents>> = [
    [1100_00, 800_00, 500_00, 350_00],
    [900_00, 850_00, 550_00, 400_00],
    [800_00, 700_00, 600_00, 400_00],
    [850_00, 650_00, 620_00, 450_00],
    [700_00, 600_00, 520_00, 480_00],
    [750_00, 640_00, 500_00, 460_00],
  ]

  for start in every_placement(6, [1, 1, 2, 4]) {
    var current = Board.of(shared_house(3650_00, values, [1, 1, 2, 4], start))
    while current.house_after_swaps() is some(home) { current = Board.of(home) }
    expect current.home.placement.room_of == [0, 1, 2, 2, 3, 3]
    expect current.answer?.shares == [1030_00, 780_00, 530_00, 530_00, 390_00, 390_00]
  }
}

test "a guest can be pinned and renamed on an unfinished board, whose printout lists the pin" {
  var sitting = Sitting.after("p")
  expect sitting.state.is_untouched() and sitting.state.mode == :browsing
  expect shows(sitting.press("{to(2, 1)}p"), "*Guest 2 ? [?] ?")
  expect shows(sitting.press("{left}pat\r"), "*pat ? [?] ?")
  expect shows(sitting.printout(), "Pinned: pat in Room 2.")
    and not sitting.printout().contains("Share")
}

test "the printout lists the pins in the order of the table, and each is a step to undo" {
  var sitting = Sitting.after("xss{to(5, 1)}p{to(2, 1)}")
  expect_lines(sitting.press("p"), ["Fair", "Share 1,118.00 668.00 548.00 388.00 278.00"])
  expect shows(sitting.printout(), "Pinned: Ana & Ben in Sea view, June in Bunks.")
  _ = sitting.press("u")
  expect shows(sitting.printout(), "Pinned: June in Bunks.")
  _ = sitting.press("u")
  expect not sitting.printout().contains("Pinned")
}

test "Space moves neither a pinned guest, nor anyone into their place" {
  var sitting = Sitting.after("xss{to(5, 3)}p")
  sitting.expect_refused(" ", "June is pinned in Bunks.")
  sitting.expect_refused("{to(1, 4)} ", "June is pinned in Bunks.")
  expect not sitting.press("u").contains("*June")
}

test "a refusal names the first in the table of the pinned guests who'd move" {
  var sitting = Sitting.after("x{to(1, 1)}p{down}p{down}p")
  sitting.expect_refused(each(to(2, 3), to(3, 2)) + " ", "Ana & Ben is pinned in Garden.")
}

test "a pinned guest can be removed, and their room can't" {
  var sitting = Sitting.after("xss{to(5, 1)}p{to(4, 0)}-")
  expect_lines(sitting.printout(), ["Pinned: June in Bunks.", "Bunks June 457.50"])
  sitting.expect_refused("{to(0, 4)}-", "June is pinned in Bunks.")
  _ = sitting.press("{to(4, 0)}-")
  expect not sitting.printout().contains("June")
  expect shows(sitting.press("u"), "*June") and shows(sitting.printout(), "Pinned: June in Bunks.")

  // Her room's position changes when an earlier one goes, but she doesn't move.
  expect shows(sitting.press("{to(0, 1)}-"), "Removed Sea view.")
  expect shows(sitting.printout(), "Pinned: June in Bunks.")
}

// Ann is in Master, Bob and Cy are in Twin, and Loft is empty.
fn twin_and_loft() -> Sitting {
  var sitting = twin_house()
  _ = sitting.press("{to(0, 2)}+{right}Loft\r{to(1, 3)}100\r{to(2, 3)}100\r{to(3, 3)}200\r")
  sitting
}

test "a pinned roommate can't be chosen to trade with" {
  var sitting = twin_and_loft()
  expect shows(sitting.press("{to(3, 1)}p{to(1, 2)} "), "With whom does Ann trade?")
  sitting.expect_refused("{down}\r", "Cy is pinned in Twin.")
  expect sitting.state.mode == :browsing
  expect_lines(sitting.press(" \r"), ["Ann → Master (+400.00)", "Bob → Twin (-150.00)"])
}

test "a pinned guest isn't asked with whom to trade, and can't take a free place" {
  var sitting = twin_and_loft()
  _ = sitting.press("{to(1, 1)}p")
  sitting.expect_refused("{to(1, each(2, 3))} ", "Ann is pinned in Master.")
  expect sitting.state.mode == :browsing
}

test "Space on a guest's own room isn't refused, whoever is pinned there" {
  var sitting = twin_and_loft()
  _ = sitting.press("{to(each(2, 3), 1)}p{to(each(2, 3), 2)} ")
  expect sitting.state.notice is none and sitting.state.mode == :browsing
}

test "a room shrinks only if its pinned guests are among those who stay" {
  var sitting = twin_and_loft()
  _ = sitting.press("{to(3, 1)}p")
  sitting.expect_refused("{to(4, 2)}1\r", "Cy is pinned in Twin.")
  expect_lines(sitting.press("{escape}{to(3, 1)}p{up}p{to(4, 2)}1\r"), [
    "Moved Cy to Loft.",
    "Fair",
    "Share 716.67 366.67 166.66",
  ])
}

test "too few places is said before a pin is" {
  var sitting = twin_house()
  _ = sitting.press("{to(3, 1)}p")
  sitting.expect_refused(each("{to(4, 2)}1\r", "{to(0, 2)}-"), "without a place")
}

test "the others can swap around a pin" {
  var sitting = Sitting.after("x{to(1, 5)}")
  expect shows(sitting.press(""), "Share 888.00")
  expect_lines(sitting.press("p"), [
    "*Theo [850.00] 700.00 760.00 480.00 300.00",
    "Share 888.00",
    "Swaps that add 290.00",
    "Marek → Closet (-30.00)",
    "June → Bunks (+320.00)",
  ])
  expect_lines(sitting.press("s"), [
    "Swaps that add 30.00",
    "Ana & Ben → Attic (-300.00)",
    "Priya → Garden (+330.00)",
  ])
  expect_lines(sitting.press("p"), ["Swaps that add 690.00", "Theo → ", "Priya → ", "Ana & Ben → "])
  expect shows(sitting.press("s"), "Fair")
}

test "a pin turns a trade into a move to a free place" {
  var sitting = spare_loft("600\r300\r580", "700\r450\r200")
  expect_lines(sitting.press("{to(2, 3)} "), [
    "Swaps that add 480.00",
    "Ann → Loft",
    "Bob → Master",
    "Share 635.00 - 365.00",
  ])
  expect shows(sitting.press("{up}p"), "Share 635.00 - 365.00")
  expect sitting.printout().contains("add 250.00 of value:\n  Bob → Garden (+250.00)\nWithout")
}

test "if only moving a pinned guest would gain, that's suggested, and s is refused" {
  var sitting = Sitting.after("x{to(1, 5)}pss")
  screen = sitting.press("")
  expect_lines(each(screen, sitting.printout()), [
    "Not fair",
    "Pins block every useful swap.",
    "Theo (pinned) → Attic (-90.00)",
    "Ana & Ben → Sea view (+750.00)",
  ])
  expect not screen.contains("Press s") and not screen.contains("s swap")
  sitting.expect_refused("s", "Theo is pinned in Sea view.")
  expect shows(sitting.press("ps"), "Fair")
}

test "a refusal below the prompt isn't cut short by names of 20 columns" {
  var sitting = twin_and_loft()
  _ = sitting.press("{to(0, 2)}Downstairs twin room\r{to(3, 0)}Bartholomew-Alexande\rp")
  sitting.expect_refused("{to(4, 2)}1\r", "is pinned in Downstairs twin room. Unpin them first.")
}

const always_envious = "Without swaps, someone is envious at any prices."
const lowest_share = "A room with a free place costs the lowest share, to a cent."

// Ann has the first room, with a place to spare, and Bob has the second.
fn spare_bed(entries: Str) -> Sitting {
  Sitting.after("{to(4, 1)}2\r{to(3, 0)}-{to(0, 3)}-{entries}{to(0, 0)}")
}

test "with a spare bed and an odd cent, the verdict doesn't say that someone is envious" {
  var sitting = spare_bed("1,000.01\rTwin\rLoft\rAnn\r600\r400\rBob\r500.01\r500\r")
  expect shows(sitting.press(""), "Share 500.01 500.00")
  text = each(sitting.press(""), sitting.printout())
  expect_lines(text, ["Not fair", "Bob → Twin (+0.01)", lowest_share])
  expect not text.contains("envious")
}

test "if a spare bed makes a pinned guest overpay, the verdict doesn't say that anyone is envious" {
  var sitting = spare_bed("1,000\rMaster\rCloset\rAnn\r800\r200\rBob\r600\r300\rp")
  expect_lines(sitting.press(""), ["*Bob", "Share 500.00 500.00"])
  text = each(sitting.press(""), sitting.printout())
  expect shows(text, lowest_share) and not text.contains("envious")
}

test "with no spare bed, an unfair verdict says that someone is envious at any prices" {
  var sitting = Sitting.after("x")
  text = each(sitting.press(""), sitting.printout())
  expect shows(text, always_envious) and not shows(text, lowest_share)
}

test "the help offers Space just on a guest's values" {
  var sitting = Sitting.after(settled)
  for column in 1..=5 { expect shows(sitting.press(to(1, column)), "space move in") }
  for cell in [to(0, 0), to(1, 0), to(0, 1), to(6, 1), to(6, 0)] {
    expect not shows(sitting.press(cell), "space move in")
  }
}
