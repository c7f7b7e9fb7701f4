test "amounts are read as people type them" {
  expect parse("950") == 950_00
  expect parse(" 1200.5 ") == 1200_50
  expect parse("1,200.05") == 1200_05
  expect parse(".5") == 50 and parse("7.") == 7_00 and parse("0") == 0
}

test "anything that would need a guess is refused" {
  typed = each("", ".", "-5", "+5", "1e3", "12,50", ",100", "1.234", "1.2.3", "1 200", "ten")
  expect parse(typed) fails :not_an_amount
}

test "the largest amount is read, and a cent more is refused" {
  expect parse("9,999,999,999.99") == max_cents
  expect parse(each("10000000000", "99999999999999999999999")) fails :too_large
}

test "amounts are shown with commas and cents" {
  expect format(0) == "0.00" and format(1234567_08) == "1,234,567.08"
  expect format(-5) == "-0.05" and format(-100_00) == "-100.00" and format(-1000_00) == "-1,000.00"
}

test "what's shown can be typed back" (cents: Cents) { expect parse(format(cents)) == cents }
