// Draws the table: a row of values for each guest, and below each room, its places, who's in it and
// its price.
import unicode
import extra/tui { Frame, Style }
import ./board { Board }
import ./cursor { Cursor }
import ./house { Guest, House }
import ./money

// The title, the room names, the rule below them, the places and the shares.
pub const fixed_rows = 5

// Those, with one guest and one line of names.
pub const least_rows = fixed_rows + 2

const title = "Vacation House Room Split"
const widest_name = 20

const plain = Style {}
const bold = Style { bold: true }
const muted = Style { dim: true }
const suggested = Style { color: :yellow, bold: true }
const occupied = Style { color: :cyan, bold: true }

// How the table uses its height: the rows of guests, the lines of names below each room, and
// whether there's a rule above those.
pub data Rows { guests: Int, sleepers: Int = 1, has_rule: Bool = false }

// The guests or the rooms that fit on the screen.
data Page { first: Size, end: Size }

// Widths are in columns. A room's has space for the brackets around an amount.
data Layout { label_width: Int, room_width: Int, guests: Page, rooms: Page }

data DrawnCell { text: Text, style: Style }

// What a guest's row starts with.
data GuestLabel { mark: Str, name: Str }

pub fn Rows.height(self) -> Int { fixed_rows + @guests + @sleepers + Int(@has_rule) }

// The rows that it takes for each guest to have a line below their room.
pub fn sleeper_rows(home: House) -> Size {
  room_of = home.placement.room_of
  counts = List.filled_by(home.room_count(), room => room_of.count(own => own == room))
  counts.max() else panic("a house has a room")
}

pub fn draw(edit frame: Frame, current: Board, at: Cursor, rows: Rows) {
  home = current.home
  layout = lay_out(current, at, frame.columns, rows)
  draw_title(edit frame, layout, home)

  heading = DrawnCell { text: rent_label(home), style: bold }
  draw_row(edit frame, layout, 1, heading, selected_column(at, 0), room => {
    name_cell(home.rooms[room], layout, bold)
  })

  draw_rule(edit frame, layout, 2)

  var y = 3
  for guest in layout.guests.first..layout.guests.end {
    name = DrawnCell { text: guest_label(home.guests[guest]).text(), style: plain }
    draw_row(edit frame, layout, y, name, selected_column(at, guest + 1), room => {
      value_cell(current, guest, room)
    })

    y += 1
  }

  places = DrawnCell { text: "Places", style: muted }
  draw_row(edit frame, layout, y, places, selected_column(at, home.guest_count() + 1), room => {
    DrawnCell { text: "{home.placement.places[room]} ", style: plain }
  })

  y += 1
  if rows.has_rule {
    draw_rule(edit frame, layout, y)
    y += 1
  }

  for line in 0..rows.sleepers {
    label = DrawnCell { text: if line == 0 { "Sleeps here" } else { "" }, style: muted }
    draw_row(edit frame, layout, y + line, label, none, room => {
      sleeper_cell(home, layout, room, line, rows.sleepers)
    })
  }

  y += rows.sleepers
  draw_row(edit frame, layout, y, DrawnCell { text: "Share", style: muted }, none, room => {
    share_cell(current, room)
  })
}

fn rent_label(home: House) -> Text { "Rent {money.format_or_blank(home.rent)}" }

fn guest_label(guest: Guest) -> GuestLabel {
  GuestLabel { mark: if guest.is_pinned { "*" } else { "" }, name: guest.name }
}

fn GuestLabel.text(self) -> Text { "{@mark}{@name}" }
fn GuestLabel.width(self) -> Size { @mark.size + name_width(@name) }

// The columns that a name asks for.
fn name_width(name: Str) -> Size { min(tui.display_width(name), widest_name) }

fn name_cell(name: Str, layout: Layout, style: Style) -> DrawnCell {
  DrawnCell { text: "{unicode.truncate(name, layout.room_width - 1)} ", style }
}

// One of the `lines` that list a room's guests. If those are too few, each has several names.
fn sleeper_cell(home: House, layout: Layout, room: Size, line: Size, lines: Size) -> DrawnCell {
  require line < lines
  spec sleepers = home.placement.guests_in(room)
  claim if sleepers.size <= lines {
    result
      == if sleepers.get(line) is some(guest) {
        name_cell(home.guests[guest].name, layout, occupied)
      } else {
        name_cell(if line == 0 { "(empty)" } else { "" }, layout, muted)
      }
  }

  guests = home.placement.guests_in(room)
  if guests.size > lines {
    some_guests =
      guests[(line * guests.size).ceil_div(lines)..((line + 1) * guests.size).ceil_div(lines)]
    name_cell(some_guests.map(guest => home.guests[guest].name).join(", "), layout, occupied)
  } else if guests.get(line) is some(guest) {
    name_cell(home.guests[guest].name, layout, occupied)
  } else {
    name_cell(if line == 0 { "(empty)" } else { "" }, layout, muted)
  }
}

fn value_cell(current: Board, guest: Size, room: Size) -> DrawnCell {
  spec entered = current.home.guests[guest].values[room]
  spec is_own = current.home.placement.room_of[guest] == room
  spec shown = money.format_or_blank(entered)
  claim result.text == "[{shown}]" or result.text == "→{shown} " or result.text == " {shown} "
  claim result.text.starts_with("[") == is_own
  claim result.text.starts_with("→")
    == (not is_own
      and current.suggestion is some(suggestion)
      and suggestion.after.room_of[guest] == room)

  amount = money.format_or_blank(current.home.guests[guest].values[room])
  if current.home.placement.room_of[guest] == room {
    DrawnCell { text: "[{amount}]", style: occupied }
  } else if current.suggestion is some(suggestion) and suggestion.after.room_of[guest] == room {
    DrawnCell { text: "→{amount} ", style: suggested }
  } else {
    DrawnCell { text: " {amount} ", style: plain }
  }
}

// A plus after a share says that some of the room's guests pay an odd cent more.
fn share_cell(current: Board, room: Size) -> DrawnCell {
  spec room_of = current.home.placement.room_of
  claim if current.answer is some(answer) {
    has_odd_cent = any guest, own in room_of {
      own == room and answer.shares[guest] != answer.room_prices[room]
    }

    shown = money.format(answer.room_prices[room])
    (result.style.color == :green) == (answer.improvement is none)
      and if not room_of.has(room) {
        result.text == "- "
      } else if has_odd_cent {
        result.text == " {shown}+"
      } else {
        result.text == " {shown} "
      }
  } else {
    result.text == "? "
  }

  answer = current.answer else return DrawnCell { text: "? ", style: muted }
  (price, guests) = (answer.room_prices[room], current.home.placement.guests_in(room))
  mark = if guests.any(guest => answer.shares[guest] > price) { "+" } else { " " }
  text = if guests.is_empty() { "- " } else { " {money.format(price)}{mark}" }
  color: tui.Color = if answer.is_fair() { :green } else { :yellow }
  DrawnCell { text, style: Style { color, bold: true } }
}

// The fewest columns that show the rent and one room's amounts whole.
pub fn least_columns(current: Board) -> Int {
  least_label_width(current.home) + least_room_width(current)
}

fn least_label_width(home: House) -> Int { max(rent_label(home).size, "Sleeps here".size) + 1 }

// Amounts are never cut short, and names get whatever room is left.
fn lay_out(current: Board, at: Cursor, columns: Size, rows: Rows) -> Layout {
  home = current.home
  widest_guest = widest(home.guests.map(guest => name_width(guest.name)))
  widest_room = widest(home.rooms.map(name => name_width(name)))
  widest_label = widest(home.guests.map(guest => guest_label(guest).width()))
  least = least_room_width(current)
  label_width = max(least_label_width(home), min(widest_label, columns - least))
  names_per_line = sleeper_rows(home).ceil_div(rows.sleepers)
  wanted = max(widest_room + 2, (widest_guest + 2) * names_per_line)
  room_width = max(least, min(wanted, (columns - label_width) / home.room_count()))
  Layout {
    label_width,
    room_width,
    guests: page_with(at.guest() else 0, rows.guests, home.guest_count()),
    rooms: page_with(at.room() else 0, (columns - label_width) / room_width, home.room_count()),
  }
}

fn widest(widths: [Size]) -> Size { widths.max() else panic("a house has a room and a guest") }

// There's always space for thousands, so that the columns hold still while the table is filled in.
fn least_room_width(current: Board) -> Int {
  var largest = 1000_00
  for guest in current.home.guests {
    for value in guest.values {
      if value is some(cents) { largest = max(largest, cents) }
    }
  }

  var width = money.format(largest).size
  if current.answer is some(answer) {
    for share in answer.shares { width = max(width, money.format(share).size) }
  }

  width + "[]".size
}

// The page that shows `item`. However small the screen is, it has that one.
fn page_with(item: Size, space: Int, count: Size) -> Page {
  claim if item < count { result.first <= item < result.end <= count }

  size = space.clamp(1, count)
  first = min(item / size * size, count - size)
  Page { first, end: first + size }
}

fn selected_column(at: Cursor, row: Int) -> Size? {
  if at.row == row { at.column } else { none }
}

fn draw_title(edit frame: Frame, layout: Layout, home: House) {
  frame.put(0, 0, title, Style { color: :magenta, bold: true })

  var parts = List<Text>()
  for (noun, page, size) in [
    ("guests", layout.guests, home.guest_count()),
    ("rooms", layout.rooms, home.room_count()),
  ] {
    if page.end - page.first < size { parts.push("{noun} {page.first + 1}-{page.end} of {size}") }
  }

  caption = if parts.is_empty() {
    "what each room is worth to each guest"
  } else {
    parts.join(", ")
  }

  frame.put(title.size + 2, 0, caption, muted)
}

fn draw_rule(edit frame: Frame, layout: Layout, y: Int) {
  width = layout.label_width + (layout.rooms.end - layout.rooms.first) * layout.room_width
  frame.put(0, y, "─".repeat(width), muted)
}

fn draw_row(
  edit frame: Frame,
  layout: Layout,
  y: Int,
  label: DrawnCell,
  selected: Size?,
  cell_for: fn(Size) -> DrawnCell,
) {
  label_style = Style { ..label.style, reverse: selected == 0 }
  frame.put(0, y, unicode.fit(label.text, layout.label_width), label_style)
  for room in layout.rooms.first..layout.rooms.end {
    cell = cell_for(room)
    x = layout.label_width + (room - layout.rooms.first) * layout.room_width
    text = unicode.pad_start(cell.text, layout.room_width)
    frame.put(x, y, text, Style { ..cell.style, reverse: selected == room + 1 })
  }
}
