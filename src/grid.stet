// Draws the table: a row of values for each guest, and below each room, who's in it and its price.
import unicode
import extra/tui { Frame, Style }
import ./board { Board }
import ./cursor { Cursor }
import ./house { House }
import ./money

// The rows that aren't a guest's: the title, the room names, two rules, the names and the shares.
pub const extra_rows = 6

const title = "Vacation House Room Split"
const widest_name = 20

const plain = Style {}
const bold = Style { bold: true }
const muted = Style { dim: true }
const suggested = Style { color: :yellow, bold: true }
const occupied = Style { color: :cyan, bold: true }

// The guests or the rooms that fit on the screen.
data Page { first: Size, end: Size }

// Widths are in columns. A room's has space for the brackets around an amount.
data Layout { label_width: Int, room_width: Int, guests: Page, rooms: Page }

// What one cell shows.
data Entry { text: Text, style: Style }

pub fn draw(edit frame: Frame, current: Board, at: Cursor) {
  home = current.home
  layout = lay_out(current, at, frame.columns, frame.rows)
  draw_title(edit frame, layout, home)

  heading = Entry { text: rent_label(home), style: bold }
  draw_row(edit frame, layout, 1, heading, selected_column(at, 0), room => {
    name_entry(home.rooms[room], layout, bold)
  })

  draw_rule(edit frame, layout, 2)

  var y = 3
  for guest in layout.guests.first..layout.guests.end {
    name = Entry { text: home.guests[guest].name, style: plain }
    draw_row(edit frame, layout, y, name, selected_column(at, guest + 1), room => {
      value_entry(current, guest, room)
    })

    y += 1
  }

  draw_rule(edit frame, layout, y)
  draw_row(edit frame, layout, y + 1, Entry { text: "Sleeps here", style: muted }, none, room => {
    sleeper_entry(home, layout, room)
  })

  draw_row(edit frame, layout, y + 2, Entry { text: "Share", style: muted }, none, room => {
    share_entry(current, room)
  })
}

fn rent_label(home: House) -> Text { "Rent {money.format_or_blank(home.rent)}" }

fn name_entry(name: Str, layout: Layout, style: Style) -> Entry {
  Entry { text: "{unicode.truncate(name, layout.room_width - 1)} ", style }
}

fn sleeper_entry(home: House, layout: Layout, room: Size) -> Entry {
  claim every guest, own in home.placement.room_of {
    if own == room {
      result == name_entry(home.guests[guest].name, layout, occupied)
    }
  }

  name_entry(home.guests[home.placement.guest_in(room)].name, layout, occupied)
}

fn value_entry(current: Board, guest: Size, room: Size) -> Entry {
  spec entered = current.home.guests[guest].values[room]
  spec is_own = current.home.placement.room_of[guest] == room
  spec shown = money.format_or_blank(entered)
  claim result.text == "[{shown}]" or result.text == "→{shown} " or result.text == " {shown} "
  claim result.text.starts_with("[") == is_own
  claim result.text.starts_with("→")
    == (not is_own and current.suggestion() is some(circle) and circle.after.room_of[guest] == room)

  amount = money.format_or_blank(current.home.guests[guest].values[room])
  if current.home.placement.room_of[guest] == room {
    Entry { text: "[{amount}]", style: occupied }
  } else if current.answer is some(answer)
      and answer.circle is some(circle)
      and circle.after.room_of[guest] == room {
    Entry { text: "→{amount} ", style: suggested }
  } else {
    Entry { text: " {amount} ", style: plain }
  }
}

fn share_entry(current: Board, room: Size) -> Entry {
  claim if current.answer is some(answer) {
    result.text == " {money.format(answer.room_prices[room])} "
      and (result.style.color == :green) == (answer.circle is none)
  } else {
    result.text == "? "
  }

  answer = current.answer else return Entry { text: "? ", style: muted }
  share = answer.shares[current.home.placement.guest_in(room)]
  color: tui.Color = if answer.is_fair() { :green } else { :yellow }
  Entry { text: " {money.format(share)} ", style: Style { color, bold: true } }
}

// The fewest columns that show the rent and one room's amounts whole.
pub fn least_columns(current: Board) -> Int {
  least_label_width(current.home) + least_room_width(current)
}

fn least_label_width(home: House) -> Int { max(rent_label(home).size, "Sleeps here".size) + 1 }

// Amounts are never cut short, and names get whatever room is left.
fn lay_out(current: Board, at: Cursor, columns: Size, rows: Size) -> Layout {
  home = current.home
  guest_width = widest(home.guests.map(guest => tui.display_width(guest.name)))
  name_width = widest(home.rooms.map(name => tui.display_width(name)))
  least = least_room_width(current)
  label_width = max(least_label_width(home), min(min(guest_width, widest_name), columns - least))
  wanted = min(max(name_width, guest_width), widest_name) + 2
  room_width = max(least, min(wanted, (columns - label_width) / home.room_count()))
  Layout {
    label_width,
    room_width,
    guests: page_with(at.guest() else 0, rows - extra_rows, home.guest_count()),
    rooms: page_with(at.room() else 0, (columns - label_width) / room_width, home.room_count()),
  }
}

fn widest(widths: [Size]) -> Size { widths.max() else panic("a house has a room and a guest") }

// There's always space for thousands, so that the columns hold still while the table is filled in.
fn least_room_width(current: Board) -> Int {
  var largest = 1000_00
  for guest in current.home.guests {
    for value in guest.values {
      if value is some(cents) { largest = max(largest, cents) }
    }
  }

  var width = money.format(largest).size
  if current.answer is some(answer) {
    for share in answer.shares { width = max(width, money.format(share).size) }
  }

  width + "[]".size
}

// The page that shows `item`. However small the screen is, it has that one.
fn page_with(item: Size, space: Int, count: Size) -> Page {
  claim if item < count { result.first <= item < result.end <= count }

  size = space.clamp(1, count)
  first = min(item / size * size, count - size)
  Page { first, end: first + size }
}

fn selected_column(at: Cursor, row: Int) -> Size? {
  if at.row == row { at.column } else { none }
}

fn draw_title(edit frame: Frame, layout: Layout, home: House) {
  frame.put(0, 0, title, Style { color: :magenta, bold: true })

  var parts = List<Text>()
  for (noun, page, size) in [
    ("guests", layout.guests, home.guest_count()),
    ("rooms", layout.rooms, home.room_count()),
  ] {
    if page.end - page.first < size { parts.push("{noun} {page.first + 1}-{page.end} of {size}") }
  }

  caption = if parts.is_empty() {
    "what each room is worth to each guest"
  } else {
    parts.join(", ")
  }

  frame.put(title.size + 2, 0, caption, muted)
}

fn draw_rule(edit frame: Frame, layout: Layout, y: Int) {
  width = layout.label_width + (layout.rooms.end - layout.rooms.first) * layout.room_width
  frame.put(0, y, "─".repeat(width), muted)
}

fn draw_row(
  edit frame: Frame,
  layout: Layout,
  y: Int,
  label: Entry,
  selected: Size?,
  entry_for: fn(Size) -> Entry,
) {
  label_style = Style { ..label.style, reverse: selected == 0 }
  frame.put(0, y, unicode.fit(label.text, layout.label_width), label_style)
  for room in layout.rooms.first..layout.rooms.end {
    entry = entry_for(room)
    x = layout.label_width + (room - layout.rooms.first) * layout.room_width
    text = unicode.pad_start(entry.text, layout.room_width)
    frame.put(x, y, text, Style { ..entry.style, reverse: selected == room + 1 })
  }
}
