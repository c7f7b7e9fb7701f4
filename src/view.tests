import random
import unicode
import ./keys { down, escape, left, right, to, up }
import ./money
import ./sheet { written }
import ./screen/houses { three_friends }
import ./screen/sitting { Sitting, screen_after, screen_of_size, shows }

test "Space moves a guest into the room under the cursor, and u takes that back" {
  var sitting = Sitting.after(three_friends)
  expect shows(sitting.press("{to(3, 1)} "), "Sleeps here Cy Bo Ann")

  // The second Space changes nothing, so there's nothing of it to undo.
  expect shows(sitting.press(" u"), "Sleeps here Ann Bo Cy")
  expect shows(sitting.press("u"), "300.00 [?]")
}

test "+ adds a room, and there are no shares until its values are in" {
  screen = screen_after(three_friends + "+")
  expect shows(screen, "Sleeps here Ann Bo Cy Guest 4") and shows(screen, "Share ? ? ? ?")
}

test "- removes just the selected guest, and says so until the next key" {
  var sitting = Sitting.after(three_friends)
  screen = sitting.press("{to(2, 0)}-")
  expect shows(screen, "Removed Bo.") and shows(screen, "Sleeps here Ann (empty) Cy")
  expect not shows(sitting.press(up), "Removed")
  expect shows(sitting.press("u"), "Sleeps here Ann Bo Cy")
}

test "the last guest and the last room can't be removed" {
  var sitting = Sitting.after(three_friends + "{to(3, 0)}-{to(2, 0)}-")
  expect shows(sitting.press("{to(1, 0)}--"), "The last guest can't be removed.")
  expect shows(sitting.press("{to(0, 2)}-{to(0, 2)}-{to(0, 1)}---"), "without a place")
  expect sitting.state.current.home.rooms == ["Suite"]
}

test "- on a room's name says who had to move" {
  screen = screen_after(three_friends + "{to(4, 3)}2\r{to(0, 2)}-")
  expect shows(screen, "Removed Loft. Moved Bo to Nook. Press u to undo.")
}

test "a notice names all who had to move, even on a narrow screen" {
  var sitting = Sitting.after(three_friends + "{to(4, 3)}3\r{to(2, 3)} {to(1, 3)} {to(4, 3)}")
  sitting.session.resize((24, 24))
  expect sitting.press("1\r").words().list().join(" ").contains("Moved Bo to Suite, Cy to Loft.")
}

test "Space on a full room of several asks with whom to trade, unless it's the guest's own" {
  var sitting = Sitting.after(three_friends + "{to(4, 3)}2\r{to(2, 3)}  ")
  expect sitting.state.mode == :browsing
  expect shows(sitting.press("{to(1, 3)} "), "Nook is full. With whom does Ann trade?")
  expect shows(sitting.press(down + escape), "Sleeps here Ann (empty) Bo")
  expect shows(sitting.press(" \r"), "Sleeps here Bo (empty) Ann")
  expect shows(sitting.press("u {down}\r"), "Sleeps here Cy (empty) Ann")
}

test "any of a full room's 20 guests can be chosen" {
  var sitting = Sitting.after("{to(4, 1)}20\r{to(3, 0)}" + "+".repeat(19))
  expect sitting.press("{to(3, 1)} " + down.repeat(19))
    .lines()
    .any(line => line.starts_with("Guest 22"))
  _ = sitting.press("\r")
  home = sitting.state.current.home
  expect home.room_name_of(2) == "Room 1" and home.room_name_of(21) == "Room 3"
}

table Keypress | keys: Str {
  go_up        | up
  go_down      | down
  go_right     | right
  go_left      | left
  enter        | "\r"
  tab          | "\t"
  cancel       | escape
  digit        | "7"
  amount       | "250\r"
  letter       | "é"
  move_in      | " "
  pin          | "p"
  add          | "+"
  swap         | "s"
  remove       | "-"
  undo         | "u"
  preview      | "q{down}{escape}"
}

test "any keys work on a screen of any size, and all can be undone" (
  presses: List<Keypress>,
  columns: u8,
  rows: u8,
) {
  var sitting = Sitting.after(three_friends)
  sitting.session.resize((Int(columns), Int(rows)))
  for press in presses {
    before = sitting.state.current.home
    _ = sitting.press(press.keys)
    after = sitting.state.current.home
    if press is :move_in | :swap {
      expect after.rent == before.rent and after.rooms == before.rooms
      expect after.guests == before.guests
    }

    // One undo takes back this key, and no more.
    if after != before and press is not :undo {
      var undone = copy sitting.state
      undone.undo()
      expect undone.current.home == before
    }
  }

  while not sitting.state.is_untouched() { sitting.state.undo() }
  expect sitting.state.current.home == App.new().current.home
}

test "a circle is shown on the table, and s makes the swaps" {
  var sitting = Sitting.after("")
  before = sitting.press(three_friends)
  expect shows(before, "Not fair") and shows(before, "Bo → Suite (+400.00)")
  expect shows(before, "Ann [400.00] →400.00 100.00")

  after = sitting.press("s")
  expect shows(after, "Fair") and not after.contains("→")
  expect shows(after, "Sleeps here Bo Ann Cy") and shows(after, "Share 500.00 300.00 100.00")
}

test "the verdict follows each new value" {
  expect shows(screen_after(three_friends + "s{to(3, 2)}900\r"), "Cy → Loft")
}

test "the selected guest's deals are listed, with the best first" {
  screen = screen_after(three_friends + "s")
  expect shows(screen, "Deals for Cy")
  expect shows(screen, "[Nook] 200.00 100.00 +100.00") and shows(screen, "Loft 300.00 300.00 0.00")
  expect shows(screen, "Suite 400.00 500.00 -100.00")
  (above, _) = screen.cut_text("[Nook]")
  expect not above.contains("-100.00")
}

test "a room's name selects whoever is in it" {
  expect shows(screen_after(three_friends + "s" + to(0, 2)), "Deals for Ann")
}

test "the example takes a circle of three and then a swap to become fair" {
  var sitting = Sitting.after("")
  expect shows(sitting.press("x"), "Theo → Attic (-90.00)")
  expect shows(sitting.press("s"), "Marek → Closet (-30.00)")
  expect shows(sitting.press("s"), "Sleeps here Ana & Ben Priya Theo June Marek")
  expect shows(sitting.press(""), "Fair")
}

test "the example never replaces the group's own entries" {
  expect shows(screen_after(three_friends + "x"), "Sleeps here Ann Bo Cy")
}

test "the example's names fit on an ordinary terminal" {
  expect not screen_after(each("x", "xss", "xss++") + to(2, 0)).contains("…")
}

test "q shows the printout, from which Esc goes back and Enter leaves" {
  var sitting = Sitting.after(three_friends + "s")
  expect shows(sitting.press("q"), "Suite Bo 500.00")
  expect shows(sitting.press(keys.end), "For Cy")
  expect shows(sitting.press(escape), "Sleeps here") and not sitting.session.has_quit()
  _ = sitting.press("q\r")
  expect sitting.session.has_quit()
}

test "a narrow screen keeps the verdict whole, and leaves out the deals" {
  var sitting = Sitting.after("x" + to(1, 0))
  sitting.session.resize((50, 24))
  screen = sitting.press("")
  expect shows(screen, "Ana & Ben → Sea view (+450.00)") and not shows(screen, "Deals for")
}

const two_in_millions = "{to(1, 0)}-{to(0, 1)}-30000000\rSuite\rLoft\r"
  + "Alexandra & Christopher\r25000000\r0\rBo\r12345678\r5\r{to(2, 1)}"

test "a narrow screen cuts a name, and not an amount" {
  expect shows(screen_of_size((34, 24), two_in_millions), "[25,000,000.00]")
}

test "a pinned guest's name has its star, which cuts it only if space is short" {
  keys = two_in_millions + to(1, 1) + "p"
  expect shows(screen_of_size((35, 24), keys), "*Alexandra & Christ…[25,000,000.00]")
  expect shows(screen_after(to(1, 0) + "Bartholomew-Alexande\rp"), "*Bartholomew-Alexande [?]")
}

fn help_after(keys: Str) -> Text { screen_after(keys).lines()[23].trim() }

test "the help offers p just on a value, and has all its keys at 80 columns" {
  expect help_after("x{to(1, 1)}p")
    == "space move in  p unpin  s swap  + add room and guest  u undo  q finish"
  expect help_after(to(1, 1)) == "space move in  p pin  + add room and guest  x example  q finish"
  expect not help_after(each(to(0, 0), to(1, 0), to(0, 1), to(4, 0), to(4, 1))).contains("pin")
}

test "on any cell, each key that the help offers does something" {
  start = Sitting.after(each("", "x", "xss") + to(each(0..=6), each(0..=5)))
  var idle = copy start
  before = idle.press("")
  for offer in before.lines()[23].trim().split_text("  ") {
    (key, _) = offer.cut(' ')
    var sitting = copy start
    after = sitting.press(if key == "space" { " " } else { key })

    // Space is offered on all of a guest's values, even for the room that they're in.
    is_done_already = key == "space"
      and start.state.at.cell() is :value(guest, room)
      and start.state.current.home.placement.room_of[guest] == room
    expect (offer, after != before or sitting.session.has_quit()) == (offer, not is_done_already)
  }
}

test "a long question leaves room for the amount that's being typed" {
  expect shows(screen_of_size((40, 24), two_in_millions + to(1, 1) + "777"), "777")
}

test "the deals aren't cut in the middle of an amount" {
  expect shows(
    screen_of_size((96, 24), two_in_millions),
    "Suite 12,345,678.00 27,499,997.50 -15,154,319.50",
  )
}

test "the rent doesn't run into the first room's name" {
  expect shows(screen_after("+++900\r2nd floor front\r"), "Rent 900.00 2nd")
}

// A name of up to 20 columns. It has no digits, so that any on the screen belong to an amount.
fn random_name(at: Size, edit rng: random.Rng) -> Text {
  endings = ["", "arek", "na & Ben", "ownstairs twin room", "artholomew-Alexander", "東京の部屋"]
  "{"ABCDEF"[at..=at]}{(rng.choice(endings) else panic("there are six")).first_bytes(19)}"
}

// Enters a house of up to six rooms, and leaves the cursor on one of its values. Full houses and
// long circles take the most space, so it favors those.
fn Sitting.at_random(edit rng: random.Rng) -> Sitting {
  size = min(1 + rng.below(10), 6)
  step = rng.below(2 * size)  // If it's below the size, each guest wants the room this far along.
  limit = rng.choice([10, 2000_00, 50_000_000_00, money.max_cents]) else panic("there are four")
  var entries: List<Text> = [written(rng.below(limit))]
  for room in 0..size { entries.push(random_name(room, edit rng)) }
  for guest in 0..size {
    entries.push(random_name(guest, edit rng))
    for room in 0..size {
      is_wanted = (room - guest).floor_mod(size) == step
      entries.push(written(if is_wanted { limit } else { rng.below(limit) }))
    }
  }

  // The entries skip the keyboard, which would draw a frame for each character.
  var sitting = Sitting.after("{to(1, 0)}-{to(0, 1)}-".repeat(2) + "+".repeat(size - 1))
  sitting.state.clear_notice()
  for entry in entries {
    sitting.state.start_typing(entry)
    sitting.state.finish_typing()
  }

  sitting.state.move_cursor(-rng.below(size), -rng.below(size))
  for _ in 0..rng.below(3) { sitting.state.take_suggestion() }
  sitting
}

fn expect_whole_amounts(screen: Str) {
  for row, line in screen.lines() {
    if row == 0 or line.starts_with("Places") { continue }  // Those have counts, and no amounts.
    for word in unicode.split_where(line, char => char is ' ' | '[' | ']' | '(' | ')' | '→') {
      if not word.bytes.any(byte => byte.is_digit()) { continue }
      amount = if line.starts_with("Share") { word.trim_suffix("+") } else { word.trim_prefix("+") }
      expect amount.replace(",", "").replace(".", "").to_int().map(cents => written(cents))
        == amount
    }
  }
}

test "at any size, every amount on the screen is whole" (seed: u64) {
  var rng = random.new(seed)
  var sitting = Sitting.at_random(edit rng)
  columns = 1 + rng.below(120)
  sitting.session.resize((columns, 60))
  screen = sitting.press("")
  expect_whole_amounts(screen)

  // The largest amounts need 41 columns.
  if columns >= 41 or shows(screen, "Sleeps here") {
    expect shows(screen, "Share")
    expect shows(sitting.press("1,234,567,890.12"), "1,234,567,890.12")
  }

  if columns >= 110 { expect shows(screen, "Deals for") }

  // A panel that runs out of rows doesn't cut one either.
  sitting.session.resize((columns, rng.below(25)))
  expect_whole_amounts(sitting.press(escape))
}

test "a circle of six can be read on an ordinary terminal" {
  var keys = "+++3000\rFront room\rBack room\rMaster bedroom\rDownstairs twin\rBunks\rCloset\r"
  for guest, name in ["Ana & Ben", "Christopher", "Priya & Sam", "Marek", "Alexandra", "June"] {
    keys.add("{name}\r")
    for room in 0..6 {
      keys.add(if room == (guest + 1) % 6 { "900\r" } else { "400\r" })
    }
  }

  screen = screen_after(keys)
  expect shows(screen, "Christopher → Master bedroom (+500.00)")
  expect shows(screen, "Without swaps, someone is envious at any prices.")
}

test "for up to six guests, an ordinary terminal has all of the printout's verdict" (seed: u64) {
  var rng = random.new(seed)
  var sitting = Sitting.at_random(edit rng)
  sitting.session.resize((80 + rng.below(2) * rng.below(40), 24 + rng.below(2) * rng.below(8)))
  sitting.expect_whole_verdict()

  // They crowd into a few of the rooms, and then take each suggestion.
  sitting.share_rooms(edit rng)
  sitting.expect_whole_verdict()
  while sitting.state.current.suggestion is not none {
    sitting.state.take_suggestion()
    sitting.expect_whole_verdict()
  }
}

test "pins cut neither the verdict on an ordinary terminal, nor an amount on any" (seed: u64) {
  var rng = random.new(seed)
  var sitting = Sitting.at_random(edit rng)
  odds = 1 + rng.below(3)
  for row in 1..=sitting.state.current.home.guest_count() {
    sitting.state.move_cursor(row - sitting.state.at.row, 0)
    if rng.below(odds) == 0 { sitting.state.toggle_pin() }
  }

  sitting.expect_whole_verdict()
  sitting.session.resize((1 + rng.below(120), rng.below(30)))
  expect_whole_amounts(sitting.press("s"))
}

test "shared rooms keep every amount whole, as does the question of whom to trade with" (
  seed: u64,
) {
  var rng = random.new(seed)
  var sitting = Sitting.at_random(edit rng)
  sitting.share_rooms(edit rng)
  sitting.session.resize((1 + rng.below(120), rng.below(30)))
  expect_whole_amounts(sitting.press(""))
  expect_whole_amounts(sitting.press(up + " "))
}

fn Sitting.share_rooms(edit self, edit rng: random.Rng) {
  size = @state.current.home.guest_count()
  for _ in 0..1 + rng.below(2) {
    column = 1 + rng.below(size)
    @state.move_cursor(size + 1, column - @state.at.column)
    @state.start_typing("{2 + rng.below(5)}")
    @state.finish_typing()
    for _ in 0..rng.below(8) {
      @state.move_cursor(1 + rng.below(size) - @state.at.row, column - @state.at.column)
      @state.move_guest()
      @state.back_to_board()
    }
  }
}

fn Sitting.expect_whole_verdict(edit self) {
  screen = @press("")
  shown = screen.lines().filter_map(line => line.split_text("│").get(1)).join("")

  sections = @printout().split_text("\n\n").map(text => copy text)
  section = sections[sections.size - @state.current.home.guest_count() - 1]
  (title, some(reasons)) = section.cut_text(". ") else panic("the verdict has no title")
  expect screen.contains(" {title} ")
  expect shown.words().list().join("").starts_with(reasons.words().list().join(""))
}
