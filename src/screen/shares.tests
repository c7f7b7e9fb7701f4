// The shares, verdicts, suggestions and deals that a house gets once it's typed in.
import ../keys { to }
import ./houses { spare_loft, three_friends, twin_house }
import ./sitting { Sitting, expect_lines, screen_after, shows }

test "a circle is shown on the table, and s makes the swaps" {
  var sitting = Sitting.after("")
  before = sitting.press(three_friends)
  expect shows(before, "Not fair") and shows(before, "Bo → Suite (+400.00)")
  expect shows(before, "Ann [400.00] →400.00 100.00")

  after = sitting.press("s")
  expect shows(after, "Fair") and not after.contains("→")
  expect shows(after, "Sleeps here Bo Ann Cy") and shows(after, "Share 500.00 300.00 100.00")
}

test "the verdict follows each new value" {
  expect shows(screen_after(three_friends + "s{to(3, 2)}900\r"), "Cy → Loft")
}

test "the example takes a circle of three and then a swap to become fair" {
  var sitting = Sitting.after("")
  expect shows(sitting.press("x"), "Theo → Attic (-90.00)")
  expect shows(sitting.press("s"), "Marek → Closet (-30.00)")
  expect shows(sitting.press("s"), "Sleeps here Ana & Ben Priya Theo June Marek")
  expect shows(sitting.press(""), "Fair")
}

test "of two placements that tie for best, just one is aimed for" {
  rows = ["300\r500\r300\r300", "500\r300\r500\r300", "300\r300\r300\r500", "500\r300\r500\r300"]
  var sitting = Sitting.after("+1,600\r" + "\r".repeat(4) + rows.map(row => "\r{row}\r").join(""))
  expect_lines(sitting.press(""), ["Swaps that add 400.00", "Guest 1 → Room 2", "Guest 2 → Room 1"])
  expect_lines(sitting.press("s"), [
    "Swaps that add 400.00",
    "Guest 3 → Room 4",
    "Guest 4 → Room 3",
  ])
  expect_lines(sitting.press("s"), ["Fair", "Share 400.00 400.00 400.00 400.00"])
}

test "a chain of moves into a spare room is suggested, and s makes the split fair" {
  var sitting = spare_loft("600\r300\r580", "700\r450\r200")
  expect_lines(sitting.printout(), ["Not fair.", "Master Ann 567.50", "Garden Bob 432.50"])
  expect sitting.printout()
    .contains("add 230.00 of value:\n  Ann → Loft (-20.00)\n  Bob → Master (+250.00)\n")
  _ = sitting.press("s")
  expect_lines(sitting.printout(), [
    "Fair.", "Master Bob 560.00", "Garden (empty)", "Loft Ann 440.00",
  ])
}

test "roommates in a twin each pay its price, to a cent, and are told who they share with" {
  var sitting = twin_house()
  expect_lines(sitting.printout(), [
    "Fair.", "Master Ann 650.00", "Twin Bob 300.00", "Twin Cy 300.00",
  ])
  expect shows(sitting.explanation("Bob"), "You share the room with Cy.")

  _ = sitting.press("{to(0, 0)}1,250.02\r")
  expect_lines(sitting.printout(), [
    "Fair.", "Master Ann 650.01", "Twin Bob 300.01", "Twin Cy 300.00",
  ])
  expect shows(sitting.explanation("Ann"), "Twin 300.00 300.00")
  expect shows(sitting.explanation("Bob"), "Twin (yours) 350.00 300.01")
}

test "a spare room is priced at the lowest share, and nobody pays for it" {
  var sitting = spare_loft("900\r400\r700", "500\r450\r300")
  expect_lines(sitting.printout(), ["Fair.", "Master Ann 600.00", "Garden Bob 400.00"])
  expect sitting.printout().contains("\nLoft    (empty)\n")
  expect_lines(sitting.explanation("Ann"), [
    "Loft (empty) 700.00 400.00",
    "Loft would suit you just as well",
    "the lowest share",
  ])
  expect shows(sitting.press("{to(0, 3)}-"), "Share 725.00 275.00")
  expect shows(sitting.press("u{to(2, 3)} "), "Sleeps here Ann (empty) Bob")
  expect sitting.printout().contains("add 150.00 of value:\n  Bob → Garden (+150.00)\nWithout")
}

test "a partly filled room costs the lowest share, until its spare place goes" {
  var sitting = Sitting.after(
    "{to(4, 2)}2\r{to(3, 0)}-{to(0, 3)}-900\rMaster\rBunks\rAnn\r500\r300\rBob\r200\r700\r"
  )
  expect_lines(sitting.printout(), ["Fair.", "Master Ann 450.00", "Bunks Bob 450.00"])
  expect shows(sitting.press("{to(3, 2)}1\r"), "Share 350.00 550.00")
}

test "when someone drops out, their room stays empty and the others pay the rent" {
  var sitting = Sitting.after("")
  expect shows(sitting.press("xss"), "Share 1,118.00 668.00 548.00 388.00 278.00")
  expect_lines(sitting.press("{to(4, 0)}-"), [
    "Fair",
    "Sleeps here Ana & Ben Priya Theo June (empty)",
    "Share 1,187.50 737.50 617.50 457.50 -",
  ])
}

const always_envious = "Without swaps, someone is envious at any prices."
const lowest_share = "A room with a free place costs the lowest share, to a cent."

// Ann has the first room, with a place to spare, and Bob has the second.
fn spare_bed(entries: Str) -> Sitting {
  Sitting.after("{to(4, 1)}2\r{to(3, 0)}-{to(0, 3)}-{entries}{to(0, 0)}")
}

test "with a spare bed and an odd cent, the verdict doesn't say that someone is envious" {
  var sitting = spare_bed("1,000.01\rTwin\rLoft\rAnn\r600\r400\rBob\r500.01\r500\r")
  expect shows(sitting.press(""), "Share 500.01 500.00")
  text = each(sitting.press(""), sitting.printout())
  expect_lines(text, ["Not fair", "Bob → Twin (+0.01)", lowest_share])
  expect not text.contains("envious")
}

test "if a spare bed makes a pinned guest overpay, the verdict doesn't say that anyone is envious" {
  var sitting = spare_bed("1,000\rMaster\rCloset\rAnn\r800\r200\rBob\r600\r300\rp")
  expect_lines(sitting.press(""), ["*Bob", "Share 500.00 500.00"])
  text = each(sitting.press(""), sitting.printout())
  expect shows(text, lowest_share) and not text.contains("envious")
}

test "with no spare bed, an unfair verdict says that someone is envious at any prices" {
  var sitting = Sitting.after("x")
  text = each(sitting.press(""), sitting.printout())
  expect shows(text, always_envious) and not shows(text, lowest_share)
}

test "the selected guest's deals are listed, with the best first" {
  screen = screen_after(three_friends + "s")
  expect shows(screen, "Deals for Cy")
  expect shows(screen, "[Nook] 200.00 100.00 +100.00") and shows(screen, "Loft 300.00 300.00 0.00")
  expect shows(screen, "Suite 400.00 500.00 -100.00")
  (above, _) = screen.cut_text("[Nook]")
  expect not above.contains("-100.00")
}

test "a room's name selects whoever is in it" {
  expect shows(screen_after(three_friends + "s" + to(0, 2)), "Deals for Ann")
}
