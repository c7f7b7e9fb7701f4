import random
import ./helpers { house_of, shared_house }
import ./money { Cents }
import ./readback
import ./sheet

fn report_on(rent: Cents, values: [List<Cents>]) -> Text { write(Board.of(house_of(rent, values))) }

test "a fair split lists the rooms, and explains itself to each guest" {
  var home = house_of(1000_00, [[200_00, 900_00], [600_00, 400_00]])
  home.move_guest(0, 1)
  expect write(Board.of(home)) == """
    Vacation House Room Split

    Room   Guest     Share
    Suite  Bo       350.00
    Loft   Ann      650.00
    Rent          1,000.00

    Fair. Nobody would rather have another room at its price.

    For Ann
      You have Loft and pay 650.00. It's worth 900.00 to you.
      You come out 250.00 ahead.
      Your next best choice, Suite, would leave you 400.00 worse off.
        Room          Worth to you   Price  Ahead by
        Loft (yours)        900.00  650.00   +250.00
        Suite               200.00  350.00   -150.00

    For Bo
      You have Suite and pay 350.00. It's worth 600.00 to you.
      You come out 250.00 ahead.
      Your next best choice, Loft, would leave you 500.00 worse off.
        Room           Worth to you   Price  Ahead by
        Suite (yours)        600.00  350.00   +250.00
        Loft                 400.00  650.00   -250.00

    """
}

test "roommates get a line each, and an empty room gets one with no share" {
  values: List<List<Cents>> = [[350, 0, 500], [300, 0, 700], [400, 0, 460]]
  expect write(Board.of(shared_house(1251, values, [2, 1, 1], [0, 2, 0]))).starts_with("""
    Vacation House Room Split

    Rooms for several: Suite has 2 places.

    Room   Guest    Share
    Suite  Ann       3.01
    Suite  Cy        3.00
    Loft   (empty)
    Nook   Bo        6.50
    Rent            12.51

    Fair. Nobody would rather have another room at its price.

    For Ann
      You have Suite and pay 3.01. It's worth 3.50 to you.
      You come out 0.49 ahead.
      You share the room with Cy.
      Your next best choice, Nook, would leave you 1.99 worse off.
        Room           Worth to you  Price  Ahead by
        Suite (yours)          3.50   3.01     +0.49
        Nook                   5.00   6.50     -1.50
        Loft (empty)           0.00   3.00     -3.00
      An empty room isn't paid for, and is priced at the lowest share anyone pays.

    """)
}

test "a split that isn't fair says so, with the circle and who is envious" {
  text = report_on(1000, [[200, 800], [600, 400]])
  expect text.contains("Not fair. Swaps that add 8.00 of value:\n  Ann → Loft (+6.00)\n")
  expect text.contains("You'd rather have Loft, which would leave you 4.00 better off.")
  expect text.contains("You come out 2.00 behind.") and not text.contains("Fair")
}

test "a tie and an odd cent are each owned up to" {
  expect report_on(1000, [[500, 500], [500, 500]])
    .contains("You break even.\n  Loft would suit you just as well")
  expect report_on(1001, [[600, 600], [600, 600]])
    .contains("Loft would suit you better by one cent")
}

test "a share below zero is explained as a payment" {
  expect report_on(100, [[1000, 0], [500, 0]]).contains("You have Loft and are paid 2.00.")
}

test "a guest who's alone has nothing to compare" {
  expect report_on(900, [[1000]]).contains("You come out 1.00 ahead.\n    Room")
}

test "an unfinished board prints what was entered, and no shares" {
  var home = house_of(900, [[500]])
  home.add_room_and_guest()
  expect write(Board.of(home)) == """
    Vacation House Room Split

    Not ready. Still to enter: 3 values.

    Rent 9.00   Suite  Room 2
    Ann        [5.00]       ?
    Guest 2         ?     [?]

    """
}

test "the shares add up to the rent as they're printed" (rent: Cents, rows: [[Cents; 3]; 3]) {
  text = report_on(rent, rows.map(row => row.map(value => value)))
  var total = 0
  for line in text.lines()[3..6] {
    share = line.words().last() else panic("the line is empty")
    total += readback.cents_in(share) else panic("that isn't an amount")
  }

  expect total == rent
}

test "every line is true of the house, before and after each circle of swaps" (seed: u64) {
  var rng = random.new(seed)
  most = rng.choice([2, 9, 2000_00, money.max_cents]) else panic("there are four")
  (places, room_of) = helpers.random_rooms(1 + rng.below(7), edit rng)
  var (home, now) = sheet.random_house(places, room_of, most, edit rng)
  loop {
    current = Board.of(home)
    printed = readback.read_printout(now, write(current))
    home = current.house_after_swaps() else break
    for guest_id, room in printed.moves { now.room_ids[guest_id] = room.id }
  }
}
