// Amounts of money, as people type and read them. They're counted in cents, of any currency.
import decimal

// The bound leaves room to add up a whole house's amounts in an Int.
pub const max_cents = 9_999_999_999_99

// An amount that someone has entered. A share can be below zero, so it's a plain Int.
pub type Cents = Int where 0 <= it <= max_cents

pub type AmountError = not_an_amount | too_large

AmountError is Shown {
  fn text(self) -> Text {
    match self {
      :not_an_amount => "Type an amount of zero or more, such as 950 or 1,200.50."
      :too_large => "An amount can be {format(max_cents)} at most."
    }
  }
}

// Reads an amount such as "950", "1200.5" or "1,200.50". It's never rounded.
pub fn parse(typed: Str) -> Cents {
  (whole, after_point) = typed.trim().cut('.')
  digits = whole.replace(",", "")
  fraction = after_point else ""
  all_digits = digits + fraction
  if all_digits.is_empty()
      or not all_digits.bytes.all(byte => byte.is_digit())
      or fraction.size > 2 {
    fail AmountError.not_an_amount
  }

  // A comma has to mark thousands, since "12,50" doesn't mean 1,250 and "0,500" doesn't mean 500.
  if whole != digits and (whole != digits.with_commas() or whole.starts_with("0")) {
    fail AmountError.not_an_amount
  }

  cents = (digits + fraction.pad_end(2, '0')).to_int() else fail AmountError.too_large
  Cents.of(cents) else fail AmountError.too_large
}

pub fn format(cents: Int) -> Text { decimal.text(cents, 2).with_commas() }

// For a gain or a loss.
pub fn format_signed(cents: Int) -> Text {
  if cents > 0 { "+{format(cents)}" } else { format(cents) }
}

pub fn format_or_blank(amount: Cents?) -> Text { amount.map(cents => format(cents)) else "?" }
