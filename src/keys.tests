// What a terminal sends for the keys that aren't text.
pub const up = "\x1b[A"
pub const down = "\x1b[B"
pub const right = "\x1b[C"
pub const left = "\x1b[D"
pub const ctrl_right = "\x1b[1;5C"
pub const ctrl_left = "\x1b[1;5D"
pub const home = "\x1b[H"
pub const end = "\x1b[F"
pub const escape = "\x1b"

pub fn pasted(text: Str) -> Text { "\x1b[200~{text}\x1b[201~" }
