// What a terminal sends for the keys that aren't text.
pub const up = "\x1b[A"
pub const down = "\x1b[B"
pub const right = "\x1b[C"
pub const left = "\x1b[D"
pub const ctrl_right = "\x1b[1;5C"
pub const ctrl_left = "\x1b[1;5D"
pub const home = "\x1b[H"
pub const end = "\x1b[F"
pub const escape = "\x1b"

pub fn pasted(text: Str) -> Text { "\x1b[200~{text}\x1b[201~" }

// The arrows that lead to a cell from any other, in a house of up to 22 guests and 7 rooms. The
// rent is at (0, 0), and the places are in the row after the last guest's.
pub fn to(row: Size, column: Size) -> Text {
  up.repeat(23) + left.repeat(7) + down.repeat(row) + right.repeat(column)
}
