// How an entry starts, how it ends, and what becomes of one that's refused.
import ../keys { down, escape, left, pasted, right, to, up }
import ./houses { settled, three_friends }
import ./sitting { Sitting, expect_lines, screen_after, shows }

const not_an_amount = "Type an amount of zero or more, such as 950 or 1,200.50."

test "the whole board can be typed in reading order" {
  screen = screen_after(three_friends)
  expect shows(screen, "Rent 900.00 Suite Loft Nook")
  expect shows(screen, "Bo →600.00 [200.00] 100.00")
  expect shows(screen, "Sleeps here Ann Bo Cy")
}

test "on any cell, whatever an entry could begin with begins one, and does nothing else" {
  (row, column) = (each(0..=3), each(0..=3))
  var sitting = Sitting.after(each("", "x") + to(row, column))
  before = sitting.state.current.home
  letters = "abcdefghijklmnopqrstuvwxyzé"
  is_name = (row == 0) != (column == 0)
  firsts = "0123456789" + if is_name { letters + letters.upper_ascii() } else { ".-" }
  for first in firsts.chars {
    entry = "{first}squx +-"
    _ = sitting.press(entry)
    expect sitting.state.mode is :typing(_) and sitting.state.typed() == entry
    expect sitting.state.current.home == before and not sitting.session.has_quit()
    _ = sitting.press(escape)
  }
}

// The keys that lead to each kind of cell that takes a number.
const to_numbers: List<Text> = [to(0, 0), to(1, 1), to(6, 1)]

fn expect_same_as_after_enter(start: Sitting, first: Char, rest: Str) {
  is_control_key = first < ' ' or first == '\x7f'
  if is_control_key or " +psuxq".chars.has(first) { return }

  var straight = copy start, after_enter = copy start
  _ = after_enter.press("\r")
  for keys in ["{first}{rest}", "\r"] { expect straight.press(keys) == after_enter.press(keys) }
  expect straight.state.current.home == after_enter.state.current.home
  expect not straight.session.has_quit()
}

test "on a number, every key but the board's own starts an entry as Enter would" {
  start = Sitting.after(each("", "x") + each(to_numbers))
  for byte in 0..256 { expect_same_as_after_enter(start, Char(u8(byte)), "2") }
}

test "on a number, any character starts an entry as Enter would, whatever follows it" (
  first: Char,
  cell: u8,
  rest: u8,
) {
  rests = ["", "2", "1,200.50", "aul", "onique", " +psuxq"]
  start = Sitting.after("x" + to_numbers[cell % to_numbers.size])

  // A control code isn't a key, so it's what comes next that starts the entry.
  digit = if first is '\u{80}'..='\u{9f}' { "7" } else { "" }
  expect_same_as_after_enter(start, first, digit + rests[rest % rests.size])
}

test "a control code that isn't a key is ignored, on the board and in an entry" {
  var sitting = Sitting.after(each("x", "x\r"))
  before = sitting.press("")
  expect sitting.press("\u{80}") == before
}

test "even a stray letter starts an amount" { expect Sitting.after("z").state.mode is :typing(_) }

test "an amount's first character counts" {
  var sitting = Sitting.after(settled + each(to(1, 1), to(0, 0)))
  sitting.expect_refused("{each(",", "$", "\u{2212}")}50\r", not_an_amount)
  expect shows(sitting.press("{escape}.50\r"), " 0.50 ")
}

test "the first character of a room's places counts" {
  var sitting = Sitting.after(settled + to(6, 4))
  sitting.expect_refused(",2\r", "from 1 to 20")
}

test "p does nothing on the rent, and the label of the places takes no entry" {
  (cell, keys) = each((to(0, 0), "p"), (to(6, 0), "D,2\r"))
  var sitting = Sitting.after(settled + cell)
  before = sitting.press("")
  expect sitting.press(keys) == before and sitting.state.mode == :browsing
}

test "Left and Right move within the text" {
  var sitting = Sitting.after(settled + to(1, 1))
  expect shows(sitting.press("70{each(left, left + left + right)}5\r"), "Theo 750.00 700.00")
}

test "Esc, or Enter alone, leaves a cell as it was" {
  expect shows(screen_after(three_friends + each("5" + escape, "\r\r")), "300.00 [200.00]")
}

test "Tab, or Right at the end of the text, accepts an entry and moves right" {
  var sitting = Sitting.after(settled + to(1, 1))
  expect shows(sitting.press("700{each("\t", right)}300\r"), "Theo 700.00 300.00 [760.00]")
  expect shows(sitting.press("u"), "Theo 700.00 700.00 [760.00]")
  expect shows(sitting.press("u"), "Theo 850.00 700.00 [760.00]")
}

test "Down accepts an entry and moves down" {
  var sitting = Sitting.after(settled + to(1, 1))
  screen = sitting.press("700{down}300\r").replace("→", " ")
  expect_lines(screen, ["Theo 700.00 700.00", "Ana & Ben [300.00] 900.00"])
}

test "Tab moves right on the board, and goes on from a name" {
  (keys, row) = each(
    (to(1, 1) + "700\t\t300\r", "Theo 700.00 700.00 [300.00]"),
    (to(1, 0) + "Sam\t700\r", "Sam 700.00 700.00 [760.00]"),
  )
  var sitting = Sitting.after(settled)
  expect shows(sitting.press(keys).replace("→", " "), row)
}

test "Up on the rent accepts the entry, and the cursor stays there" {
  var sitting = Sitting.after(settled)
  expect_lines(sitting.press("2,500{up}"), ["Fair", "Share 1,018.00 568.00 448.00 288.00 178.00"])
  expect sitting.state.at.cell() == :rent and sitting.state.mode == :browsing
}

test "Tab on the board, and Right in an entry, stop at the last room" {
  var sitting = Sitting.after("{settled}{to(1, 5)}\t")
  expect sitting.state.at.cell() == :value(0, 4)
  expect shows(sitting.press("310{right}"), "Theo 850.00 700.00 [760.00] 480.00 310.00")
  expect sitting.state.at.cell() == :value(0, 4) and sitting.state.mode == :browsing
}

test "an empty entry, or one that repeats its cell, isn't a step to undo" {
  var sitting = Sitting.after(settled + to(1, 1))
  before = sitting.state.current.home
  _ = sitting.press("\r{down}1350\r")
  expect sitting.state.current.home == before
  expect shows(sitting.press("u"), "Swaps that add 290.00")
}

test "a paste needs an open entry, and its line break doesn't end that" {
  var sitting = Sitting.after(settled + to(1, 1))
  before = sitting.press("")
  paste = pasted("700" + each("\n", "\r", "\r\n"))
  expect sitting.press(paste) == before
  expect_lines(sitting.press("\r{paste}"), ["Worth of Sea view to Theo: 700", "Theo 850.00"])
  expect shows(sitting.press("\r"), "Theo 700.00 700.00")
}

test "two amounts that are pasted into one entry are refused" {
  var sitting = Sitting.after("{settled}{to(1, 1)}\r")
  sitting.expect_refused(pasted("700{each("\n", "\r", "\r\n", "\t")}300") + "\r", not_an_amount)
}

test "an entry that's refused stays there to be corrected" {
  var sitting = Sitting.after("")
  expect shows(sitting.press("12,50\r"), "Type an amount of")
  expect shows(sitting.press("0\r"), "Rent 12,500.00")
  expect shows(sitting.press("Room 2\r"), "That name is already on the board.")
}

test "an entry that's refused at an arrow stays open on its cell" {
  var sitting = Sitting.after(settled + to(1, 1))
  sitting.expect_refused("1,50{down}", not_an_amount)
  expect shows(sitting.press(""), "Worth of Sea view to Theo: 1,50")
}

test "a value below zero is refused, and its minus sign removes nobody" {
  screen = screen_after(three_friends + "-100\r")
  expect shows(screen, "zero or more") and shows(screen, "Cy 400.00 300.00 [200.00]")
}

test "a rent below zero is refused, and its minus sign removes nobody" {
  screen = screen_after(three_friends + to(0, 0) + "-100\r")
  expect shows(screen, "zero or more") and shows(screen, "Rent 900.00 Suite Loft Nook")
}

test "the arrows reach a room's places, which take only a whole number from 1 to 20" {
  var sitting = Sitting.after(three_friends + to(4, 3))
  screen = sitting.press(
    "\r{each("0", "21", "1.5", "2.0", "-1", "+2", "two", " ", "99999999999999999999")}\r"
  )
  expect shows(screen, "from 1 to 20") and shows(screen, "Places 1 1 1")
  expect shows(sitting.press("{escape}20\r"), "Places 1 1 20")
  expect shows(sitting.press("u"), "Places 1 1 1")
}

test "a name that's typed past the last value is refused" {
  var sitting =
    Sitting.after("900\rA\rB\rC\rAnn\r400\r300\r200\rBob\r350\r350\r200\rCy\r300\r300\r300\r")
  before = sitting.press("")
  expect_lines(before, ["Fair", "Share 350.00 300.00 250.00"])
  for name in ["Dee", "Paul", "Monique"] {
    sitting.expect_refused("{name}\r", not_an_amount)
    expect sitting.state.mode is :typing(_)
    expect sitting.press(escape) == before
  }

  expect shows(sitting.press("u"), "Cy 300.00 300.00 [?]")
}

test "if + is refused, so is the name after it" {
  var sitting = Sitting.after(settled + to(1, 0))
  sitting.expect_refused(
    "+",
    "That would leave someone without a place. Add a room or more places first.",
  )
  expect sitting.state.at.cell() == :rent
  sitting.expect_refused("Sam\r", not_an_amount)
}
