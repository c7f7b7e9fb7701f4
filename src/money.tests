import ./sheet { written }

test "amounts are read as people type them" {
  expect parse("950") == 950_00
  expect parse(" 1200.5 ") == 1200_50
  expect parse("1,200.05") == 1200_05
  expect parse(".5") == 50 and parse("7.") == 7_00 and parse("0") == 0
}

test "anything that would need a guess is refused" {
  typed = each("", ".", "-5", "+5", "1e3", "12,50", ",100", "1.234", "1.2.3", "1 200", "ten")
  expect parse(typed) fails :not_an_amount
}

test "a comma after a leading zero doesn't mark thousands" {
  expect parse(each("0,500", "00,750", "0,001.50")) fails :not_an_amount
}

test "the largest amount is read, and a cent more is refused" {
  expect parse("9,999,999,999.99") == max_cents
  expect parse(each("10000000000", "99999999999999999999999")) fails :too_large
}

test "amounts are shown with commas and cents" {
  expect format(0) == "0.00" and format(1234567_08) == "1,234,567.08"
  expect format(-5) == "-0.05" and format(-100_00) == "-100.00" and format(-1000_00) == "-1,000.00"
}

test "what's shown can be typed back" (cents: Cents) { expect parse(format(cents)) == cents }

test "any amount is shown digit for digit" (cents: Cents, multiple: i8) {
  amount = cents * Int(multiple)  // A share can be below zero, and a total above the largest entry.
  expect format(amount) == written(amount)
  expect format_signed(amount) == (if amount > 0 { "+" } else { "" }) + written(amount)
}

// Reads an amount a character at a time, by the rule in NOTES.md.
fn plain_reading(typed: Str) -> Int? {
  var number = 0, digits = 0, group = 0, has_comma = false, decimals: Int? = none
  for char in typed.trim().chars {
    if char.to_digit(10) is some(digit) {
      (number, digits) = (number * 10 + digit, digits + 1)
      if decimals is some(count) { decimals = count + 1 } else { group += 1 }
    } else if char == ','
        and decimals is none
        and not typed.trim().starts_with("0")
        and (group == 3 or not has_comma and 1 <= group <= 2) {
      (group, has_comma) = (0, true)
    } else if char == '.' and decimals is none {
      decimals = 0
    } else {
      return none
    }
  }

  places = decimals else 0
  if digits == 0 or places > 2 or has_comma and group != 3 { return none }
  number * 10.pow(2 - places)
}

fn expect_read_plainly(typed: Str, more: Int) {
  reading: Int? = Int(parse(typed)) catch :not_an_amount { none }
  expect (typed, reading) == (typed, plain_reading(typed))

  // Whatever the rule says, a comma is taken only where the amount that's read would show one.
  if typed.contains(",") and reading is some(cents) {
    expect written(cents).starts_with(typed.trim())
  }

  if more == 0 { return }
  for next in ["0", "7", ",", ".", " "] { expect_read_plainly(typed + next, more - 1) }
}

test "every short entry is read or refused as the rule says" { expect_read_plainly("", 7) }
