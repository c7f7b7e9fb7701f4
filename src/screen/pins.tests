// Pinning a guest, what that refuses, and what's suggested around them.
import ../keys { down, escape, left, right, to, up }
import ./houses { spare_loft, twin_house }
import ./sitting { Sitting, expect_lines, shows }

test "a guest can be pinned and renamed on an unfinished board, whose printout lists the pin" {
  var sitting = Sitting.after("p")
  expect sitting.state.is_untouched() and sitting.state.mode == :browsing
  expect shows(sitting.press("{to(2, 1)}p"), "*Guest 2 ? [?] ?")
  expect shows(sitting.press("{left}pat\r"), "*pat ? [?] ?")
  expect shows(sitting.printout(), "Pinned: pat in Room 2.")
    and not sitting.printout().contains("Share")
}

test "the printout lists the pins in the order of the table, and each is a step to undo" {
  var sitting = Sitting.after("xss{to(5, 1)}p{to(2, 1)}")
  expect_lines(sitting.press("p"), ["Fair", "Share 1,118.00 668.00 548.00 388.00 278.00"])
  expect shows(sitting.printout(), "Pinned: Ana & Ben in Sea view, June in Bunks.")
  _ = sitting.press("u")
  expect shows(sitting.printout(), "Pinned: June in Bunks.")
  _ = sitting.press("u")
  expect not sitting.printout().contains("Pinned")
}

test "Space moves neither a pinned guest, nor anyone into their place" {
  var sitting = Sitting.after("xss{to(5, 3)}p")
  sitting.expect_refused(" ", "June is pinned in Bunks.")
  sitting.expect_refused("{to(1, 4)} ", "June is pinned in Bunks.")
  expect not sitting.press("u").contains("*June")
}

test "a refusal names the first in the table of the pinned guests who'd move" {
  var sitting = Sitting.after("x{to(1, 1)}p{down}p{down}p")
  sitting.expect_refused(each(to(2, 3), to(3, 2)) + " ", "Ana & Ben is pinned in Garden.")
}

test "a pinned guest can be removed, and their room can't" {
  var sitting = Sitting.after("xss{to(5, 1)}p{to(4, 0)}-")
  expect_lines(sitting.printout(), ["Pinned: June in Bunks.", "Bunks June 457.50"])
  sitting.expect_refused("{to(0, 4)}-", "June is pinned in Bunks.")
  _ = sitting.press("{to(4, 0)}-")
  expect not sitting.printout().contains("June")
  expect shows(sitting.press("u"), "*June") and shows(sitting.printout(), "Pinned: June in Bunks.")

  // Her room's position changes when an earlier one goes, but she doesn't move.
  expect shows(sitting.press("{to(0, 1)}-"), "Removed Sea view.")
  expect shows(sitting.printout(), "Pinned: June in Bunks.")
}

// Ann is in Master, Bob and Cy are in Twin, and Loft is empty.
fn twin_and_loft() -> Sitting {
  var sitting = twin_house()
  _ = sitting.press("{to(0, 2)}+{right}Loft\r{to(1, 3)}100\r{to(2, 3)}100\r{to(3, 3)}200\r")
  sitting
}

test "a pinned roommate can't be chosen to trade with" {
  var sitting = twin_and_loft()
  expect shows(sitting.press("{to(3, 1)}p{to(1, 2)} "), "With whom does Ann trade?")
  sitting.expect_refused("{down}\r", "Cy is pinned in Twin.")
  expect sitting.state.mode == :browsing
  expect_lines(sitting.press(" \r"), ["Ann → Master (+400.00)", "Bob → Twin (-150.00)"])
}

test "a pinned guest isn't asked with whom to trade, and can't take a free place" {
  var sitting = twin_and_loft()
  _ = sitting.press("{to(1, 1)}p")
  sitting.expect_refused("{to(1, each(2, 3))} ", "Ann is pinned in Master.")
  expect sitting.state.mode == :browsing
}

test "Space on a guest's own room isn't refused, whoever is pinned there" {
  var sitting = twin_and_loft()
  _ = sitting.press("{to(each(2, 3), 1)}p{to(each(2, 3), 2)} ")
  expect sitting.state.notice is none and sitting.state.mode == :browsing
}

test "a room shrinks only if its pinned guests are among those who stay" {
  var sitting = twin_and_loft()
  _ = sitting.press("{to(3, 1)}p")
  sitting.expect_refused("{to(4, 2)}1\r", "Cy is pinned in Twin.")
  expect_lines(sitting.press("{escape}{to(3, 1)}p{up}p{to(4, 2)}1\r"), [
    "Moved Cy to Loft.",
    "Fair",
    "Share 716.67 366.67 166.66",
  ])
}

test "a refusal below the prompt isn't cut short by names of 20 columns" {
  var sitting = twin_and_loft()
  _ = sitting.press("{to(0, 2)}Downstairs twin room\r{to(3, 0)}Bartholomew-Alexande\rp")
  sitting.expect_refused("{to(4, 2)}1\r", "is pinned in Downstairs twin room. Unpin them first.")
}

test "too few places is said before a pin is" {
  var sitting = twin_house()
  _ = sitting.press("{to(3, 1)}p")
  sitting.expect_refused(each("{to(4, 2)}1\r", "{to(0, 2)}-"), "without a place")
}

test "the others can swap around a pin" {
  var sitting = Sitting.after("x{to(1, 5)}")
  expect shows(sitting.press(""), "Share 888.00")
  expect_lines(sitting.press("p"), [
    "*Theo [850.00] 700.00 760.00 480.00 300.00",
    "Share 888.00",
    "Swaps that add 290.00",
    "Marek → Closet (-30.00)",
    "June → Bunks (+320.00)",
  ])
  expect_lines(sitting.press("s"), [
    "Swaps that add 30.00",
    "Ana & Ben → Attic (-300.00)",
    "Priya → Garden (+330.00)",
  ])
  expect_lines(sitting.press("p"), ["Swaps that add 690.00", "Theo → ", "Priya → ", "Ana & Ben → "])
  expect shows(sitting.press("s"), "Fair")
}

test "a pin turns a trade into a move to a free place" {
  var sitting = spare_loft("600\r300\r580", "700\r450\r200")
  expect_lines(sitting.press("{to(2, 3)} "), [
    "Swaps that add 480.00",
    "Ann → Loft",
    "Bob → Master",
    "Share 635.00 - 365.00",
  ])
  expect shows(sitting.press("{up}p"), "Share 635.00 - 365.00")
  expect sitting.printout().contains("add 250.00 of value:\n  Bob → Garden (+250.00)\nWithout")
}

test "if only moving a pinned guest would gain, that's suggested, and s is refused" {
  var sitting = Sitting.after("x{to(1, 5)}pss")
  screen = sitting.press("")
  expect_lines(each(screen, sitting.printout()), [
    "Not fair",
    "Pins block every useful swap.",
    "Theo (pinned) → Attic (-90.00)",
    "Ana & Ben → Sea view (+750.00)",
  ])
  expect not screen.contains("Press s") and not screen.contains("s swap")
  sitting.expect_refused("s", "Theo is pinned in Sea view.")
  expect shows(sitting.press("ps"), "Fair")
}

test "the verdict warns of a payment to stay only once the pin is gone and the split is fair" {
  var sitting =
    Sitting.after("{to(3, 0)}-{to(0, 3)}-300\rMaster\rCloset\rAnn\r900\r100\rBob\r1,000\r0\r")
  screen = sitting.press("p")
  expect_lines(screen, ["*Bob", "Not fair", "Share 600.00 -300.00"])
  expect shows(sitting.explanation("Bob"), "are paid 300.00")
  expect not shows(screen, "Paid by") and not shows(sitting.printout(), "Paid by")
  expect_lines(sitting.press("ps"), [
    "Fair",
    "Share 550.00 -250.00",
    "Paid by the others to stay: Ann.",
  ])
}
