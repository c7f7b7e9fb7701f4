// What fits in a window of each size, and what gives way.
import random
import unicode
import ../keys { escape, to, up }
import ../money
import ../readback
import ../sheet { written }
import ./houses { settled, three_friends, twin_house }
import ./sitting { Sitting, expect_lines, screen_after, screen_of_size, shows }

test "the example's names fit on an ordinary terminal" {
  expect not screen_after(each("x", "xss", "xss++") + to(2, 0)).contains("…")
}

test "the rent doesn't run into the first room's name" {
  expect shows(screen_after("+++900\r2nd floor front\r"), "Rent 900.00 2nd")
}

test "a circle of six can be read on an ordinary terminal" {
  var keys = "+++3000\rFront room\rBack room\rMaster bedroom\rDownstairs twin\rBunks\rCloset\r"
  for guest, name in ["Ana & Ben", "Christopher", "Priya & Sam", "Marek", "Alexandra", "June"] {
    keys.add("{name}\r")
    for room in 0..6 {
      keys.add(if room == (guest + 1) % 6 { "900\r" } else { "400\r" })
    }
  }

  screen = screen_after(keys)
  expect shows(screen, "Christopher → Master bedroom (+500.00)")
  expect shows(screen, "Without swaps, someone is envious at any prices.")
}

test "the shortest window has one guest and every share, and a shorter one asks to be larger" {
  screen = screen_of_size((80, 9), settled)
  expect_lines(screen, [
    "guests 1-1 of 5",
    "Theo 850.00 700.00 [760.00] 480.00 300.00",
    "Sleeps here Ana & Ben Priya Theo June Marek",
    "Share 1,118.00 668.00 548.00 388.00 278.00",
  ])
  expect not shows(screen, "Fair")
  expect shows(screen_of_size((80, 8), settled), "Enlarge the window to see the board.")
}

test "as a window grows, roommates get a line each before there's a rule above them" {
  (rows, sleepers, rules) =
    each((14, "Ann Bob, Cy", 1), (15, "Ann Bob", 1), (20, "Ann Bob", 1), (21, "Ann Bob", 2))
  var sitting = twin_house()
  sitting.session.resize((80, rows))
  lines = readback.tidy_lines(sitting.press(""))
  expect lines.has("Sleeps here {sleepers}") and lines.count(line => line.starts_with("─")) == rules
}

test "a narrow screen keeps the verdict whole, and leaves out the deals" {
  var sitting = Sitting.after("x" + to(1, 0))
  sitting.session.resize((50, 24))
  screen = sitting.press("")
  expect shows(screen, "Ana & Ben → Sea view (+450.00)") and not shows(screen, "Deals for")
}

test "a notice names all who had to move, even on a narrow screen" {
  var sitting = Sitting.after(three_friends + "{to(4, 3)}3\r{to(2, 3)} {to(1, 3)} {to(4, 3)}")
  sitting.session.resize((24, 24))
  expect sitting.press("1\r").words().list().join(" ").contains("Moved Bo to Suite, Cy to Loft.")
}

const two_in_millions = "{to(1, 0)}-{to(0, 1)}-30000000\rSuite\rLoft\r"
  + "Alexandra & Christopher\r25000000\r0\rBo\r12345678\r5\r{to(2, 1)}"

test "a narrow screen cuts a name, and not an amount" {
  expect shows(screen_of_size((34, 24), two_in_millions), "[25,000,000.00]")
}

test "a pinned guest's name has its star, which cuts it only if space is short" {
  keys = two_in_millions + to(1, 1) + "p"
  expect shows(screen_of_size((35, 24), keys), "*Alexandra & Christ…[25,000,000.00]")
  expect shows(screen_after(to(1, 0) + "Bartholomew-Alexande\rp"), "*Bartholomew-Alexande [?]")
}

test "a long question leaves room for the amount that's being typed" {
  expect shows(screen_of_size((40, 24), two_in_millions + to(1, 1) + "777"), "777")
}

test "the deals aren't cut in the middle of an amount" {
  expect shows(
    screen_of_size((96, 24), two_in_millions),
    "Suite 12,345,678.00 27,499,997.50 -15,154,319.50",
  )
}

// A name of up to 20 columns. It has no digits, so that any on the screen belong to an amount.
fn random_name(at: Size, edit rng: random.Rng) -> Text {
  endings = ["", "arek", "na & Ben", "ownstairs twin room", "artholomew-Alexander", "東京の部屋"]
  "{"ABCDEF"[at..=at]}{(rng.choice(endings) else panic("there are six")).first_bytes(19)}"
}

// Enters a house of up to six rooms, and leaves the cursor on one of its values. Full houses and
// long circles take the most space, so it favors those.
fn Sitting.at_random(edit rng: random.Rng) -> Sitting {
  size = min(1 + rng.below(10), 6)
  step = rng.below(2 * size)  // If it's below the size, each guest wants the room this far along.
  limit = rng.choice([10, 2000_00, 50_000_000_00, money.max_cents]) else panic("there are four")
  var entries: List<Text> = [written(rng.below(limit))]
  for room in 0..size { entries.push(random_name(room, edit rng)) }
  for guest in 0..size {
    entries.push(random_name(guest, edit rng))
    for room in 0..size {
      is_wanted = (room - guest).floor_mod(size) == step
      entries.push(written(if is_wanted { limit } else { rng.below(limit) }))
    }
  }

  // The entries skip the keyboard, which would draw a frame for each character.
  var sitting = Sitting.after("{to(1, 0)}-{to(0, 1)}-".repeat(2) + "+".repeat(size - 1))
  sitting.state.clear_notice()
  for entry in entries {
    sitting.state.start_typing(entry)
    sitting.state.finish_typing()
  }

  sitting.state.move_cursor(-rng.below(size), -rng.below(size))
  for _ in 0..rng.below(3) { sitting.state.take_suggestion() }
  sitting
}

fn Sitting.share_rooms(edit self, edit rng: random.Rng) {
  size = @state.current.home.guest_count()
  for _ in 0..1 + rng.below(2) {
    column = 1 + rng.below(size)
    @state.move_cursor(size + 1, column - @state.at.column)
    @state.start_typing("{2 + rng.below(5)}")
    @state.finish_typing()
    for _ in 0..rng.below(8) {
      @state.move_cursor(1 + rng.below(size) - @state.at.row, column - @state.at.column)
      @state.move_guest()
      @state.back_to_board()
    }
  }
}

fn expect_whole_amounts(screen: Str) {
  for row, line in screen.lines() {
    if row == 0 or line.starts_with("Places") { continue }  // Those have counts, and no amounts.
    for word in unicode.split_where(line, char => char is ' ' | '[' | ']' | '(' | ')' | '→') {
      if not word.bytes.any(byte => byte.is_digit()) { continue }
      amount = if line.starts_with("Share") { word.trim_suffix("+") } else { word.trim_prefix("+") }
      expect readback.cents_in(amount).map(cents => written(cents)) == amount
    }
  }
}

fn Sitting.expect_whole_verdict(edit self) {
  screen = @press("")
  shown = screen.lines().filter_map(line => line.split_text("│").get(1)).join("")

  sections = @printout().split_text("\n\n").map(text => copy text)
  section = sections[sections.size - @state.current.home.guest_count() - 1]
  (title, some(reasons)) = section.cut_text(". ") else panic("the verdict has no title")
  expect screen.contains(" {title} ")
  expect shown.words().list().join("").starts_with(reasons.words().list().join(""))
}

test "at any size, every amount on the screen is whole" (seed: u64) {
  var rng = random.new(seed)
  var sitting = Sitting.at_random(edit rng)
  columns = 1 + rng.below(120)
  sitting.session.resize((columns, 60))
  screen = sitting.press("")
  expect_whole_amounts(screen)

  // The largest amounts need 41 columns.
  if columns >= 41 or shows(screen, "Sleeps here") {
    expect shows(screen, "Share")
    expect shows(sitting.press("1,234,567,890.12"), "1,234,567,890.12")
  }

  if columns >= 110 { expect shows(screen, "Deals for") }

  // A panel that runs out of rows doesn't cut one either.
  sitting.session.resize((columns, rng.below(25)))
  expect_whole_amounts(sitting.press(escape))
}

test "for up to six guests, an ordinary terminal has all of the printout's verdict" (seed: u64) {
  var rng = random.new(seed)
  var sitting = Sitting.at_random(edit rng)
  sitting.session.resize((80 + rng.below(2) * rng.below(40), 24 + rng.below(2) * rng.below(8)))
  sitting.expect_whole_verdict()

  // They crowd into a few of the rooms, and then take each suggestion.
  sitting.share_rooms(edit rng)
  sitting.expect_whole_verdict()
  while sitting.state.current.suggestion is not none {
    sitting.state.take_suggestion()
    sitting.expect_whole_verdict()
  }
}

test "pins cut neither the verdict on an ordinary terminal, nor an amount on any" (seed: u64) {
  var rng = random.new(seed)
  var sitting = Sitting.at_random(edit rng)
  odds = 1 + rng.below(3)
  for row in 1..=sitting.state.current.home.guest_count() {
    sitting.state.move_cursor(row - sitting.state.at.row, 0)
    if rng.below(odds) == 0 { sitting.state.toggle_pin() }
  }

  sitting.expect_whole_verdict()
  sitting.session.resize((1 + rng.below(120), rng.below(30)))
  expect_whole_amounts(sitting.press("s"))
}

test "shared rooms keep every amount whole, as does the question of whom to trade with" (
  seed: u64,
) {
  var rng = random.new(seed)
  var sitting = Sitting.at_random(edit rng)
  sitting.share_rooms(edit rng)
  sitting.session.resize((1 + rng.below(120), rng.below(30)))
  expect_whole_amounts(sitting.press(""))
  expect_whole_amounts(sitting.press(up + " "))
}
