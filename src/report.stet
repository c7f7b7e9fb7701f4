// The printout: the rooms and shares, the verdict, and an explanation for each guest. It repeats
// every value that was entered, since the board isn't saved.
import unicode
import ./board { Board }
import ./deals { Deal, Outlook }
import ./house { House }
import ./money
import ./placement { Placement }
import ./split { Split }
import ./verdict

const title = "Vacation House Room Split"

// A line of the table of shares. An empty room's has no guest.
data Line { room: Size, guest: Size? }

pub fn write(current: Board) -> Text { sections_of(current).join("\n") }

fn sections_of(current: Board) -> List<Text> {
  claim if current.answer is some(answer) {
    result.size == 3 + current.home.guest_count()
      and result[1] == share_table(current.home, answer)
      and result[2] == verdict_section(current)
      and every guest in 0..current.home.guest_count() {
        result[3 + guest] == explanation(current.home, answer, guest)
      }
  }

  home = current.home
  standing = verdict_section(current)
  var sections: List<Text> = [heading(home)]
  if current.answer is some(answer) {
    sections.append([share_table(home, answer), standing])
    for guest in 0..home.guest_count() { sections.push(explanation(home, answer, guest)) }
  } else {
    sections.append([standing, entries_so_far(home)])
  }

  sections
}

fn heading(home: House) -> Text {
  var several = List<Text>()
  for room, places in home.placement.places {
    if places > 1 { several.push("{home.rooms[room]} has {places} places") }
  }

  var pinned = List<Text>()
  for guest, entered in home.guests {
    if entered.is_pinned { pinned.push("{entered.name} in {home.room_name_of(guest)}") }
  }

  var text = "{title}\n"
  if not several.is_empty() { text.add("\nRooms for several: {several.join(", ")}.\n") }
  if not pinned.is_empty() { text.add("\nPinned: {pinned.join(", ")}.\n") }
  text
}

fn verdict_section(current: Board) -> Text {
  claim result.starts_with("Fair")
    == (current.answer is some(answer) and answer.improvement is none)

  "{verdict.standing(current).title}. {verdict.reasons(current).join("\n")}\n"
}

fn share_table(home: House, answer: Split) -> Text {
  proved require answer.offers.are_from(home)

  unicode.format_table(share_rows(home, answer), [:left, :left, :right])
}

fn share_rows(home: House, answer: Split) -> List<List<Text>> {
  proved require answer.offers.are_from(home)
  spec lines = table_lines(home.placement)
  claim result.size == lines.size + 2
  claim every at, line in lines {
    if line.guest is some(guest) {
      result[at + 1]
        == [home.rooms[line.room], home.guests[guest].name, money.format(answer.shares[guest])]
    } else {
      result[at + 1] == [home.rooms[line.room], "(empty)", ""]
    }
  }

  claim home.rent is some(rent) and result[lines.size + 1] == ["Rent", "", money.format(rent)]

  var rows: List<List<Text>> = [["Room", "Guest", "Share"]]
  for line in table_lines(home.placement) {
    name = home.rooms[line.room]
    if line.guest is some(guest) {
      rows.push([name, home.guests[guest].name, money.format(answer.shares[guest])])
    } else {
      rows.push([name, "(empty)", ""])
    }
  }

  rows.push(["Rent", "", money.format(answer.offers.rent)])
  rows
}

spec fn Line.is_true_for(self, rooms: Placement) -> Bool {
  guest = @guest else return @room < rooms.room_count() and not rooms.room_of.has(@room)
  rooms.room_of.get(guest) == @room
}

spec fn is_in_order(lines: [Line]) -> Bool {
  every at, line in lines {
    every above in 0..at { lines[above].room <= line.room and lines[above] != line }
  }
}

fn table_lines(rooms: Placement) -> List<Line> {
  // Each guest and each empty room has just one line, in the order of the rooms.
  claim is_in_order(result), every line in result { line.is_true_for(rooms) }
  claim every guest, room in rooms.room_of { result.has(Line { room, guest }) }
  claim every room in 0..rooms.room_count() {
    any line in result { line.room == room }
  }

  var lines = List<Line>()
  for room in 0..rooms.room_count() {
    invariant every line in lines { line.room < room and line.is_true_for(rooms) }
    invariant every guest, own in rooms.room_of {
      own >= room or lines.has(Line { room: own, guest })
    }

    invariant every earlier in 0..room {
      any line in lines { line.room == earlier }
    }

    invariant is_in_order(lines)

    guests = rooms.guests_in(room)
    if guests.is_empty() {
      lines.push(Line { room, guest: none })
    } else {
      lines.append(guests.map(guest => Line { room, guest }))
    }
  }

  lines
}

fn explanation(home: House, answer: Split, guest: Size) -> Text {
  proved require answer.offers.are_from(home), guest < home.guest_count()
  claim result.starts_with(
    "For {home.guests[guest].name}\n  {own_deal(home, deals.own(answer, guest))}\n"
  )
  claim if comparison(home, deals.outlook(answer, guest)) is some(line) { result.contains(line) }
  claim before deal_rows(_, _, listed) { listed == guest }

  own = deals.own(answer, guest)
  var text = "For {home.guests[guest].name}\n  {own_deal(home, own)}\n"
  others = roommates(home.placement, guest).map(other => home.guests[other].name)
  if not others.is_empty() { text.add("  You share the room with {others.join(", ")}.\n") }
  if comparison(home, deals.outlook(answer, guest)) is some(line) { text.add("  {line}\n") }

  aligned = unicode.format_table(deal_rows(home, answer, guest), [:left, :right, :right, :right])
  for line in aligned.lines() { text.add("    {line}\n") }
  if any room in 0..home.room_count() { home.placement.is_empty(room) } {
    text.add("  An empty room isn't paid for, and is priced at the lowest share anyone pays.\n")
  }

  text
}

fn roommates(rooms: Placement, guest: Size) -> List<Size> {
  require guest < rooms.guest_count()
  claim every other, room in rooms.room_of {
    result.has(other) == (other != guest and room == rooms.room_of[guest])
  }

  rooms.guests_in(rooms.room_of[guest]).filter(other => other != guest)
}

fn deal_rows(home: House, answer: Split, guest: Size) -> List<List<Text>> {
  proved require answer.offers.are_from(home), guest < home.guest_count()
  claim result.size == home.room_count() + 1
  claim every rank, deal in deals.ranked(answer, guest) {
    name = home.room_label(deal.room)
    home.guests[guest].values[deal.room] is some(worth)
      and result[rank + 1] == [
        if home.placement.room_of[guest] == deal.room { "{name} (yours)" } else { name },
        money.format(worth),
        money.format(answer.price_for(guest, deal.room)),
        money.format_signed(worth - answer.price_for(guest, deal.room)),
      ]
  }

  own = deals.own(answer, guest)
  var rows: List<List<Text>> = [["Room", "Worth to you", "Price", "Ahead by"]]
  for deal in deals.ranked(answer, guest) {
    name = home.room_label(deal.room)
    label = if deal.room == own.room { "{name} (yours)" } else { name }
    rows.push([label] + deal.figures())
  }

  rows
}

fn own_deal(home: House, own: Deal) -> Text {
  payment = if own.price < 0 {
    "are paid {money.format(-own.price)}"
  } else {
    "pay {money.format(own.price)}"
  }

  worth = money.format(own.worth)
  outcome = match own.ahead.sign() {
    1 => "You come out {money.format(own.ahead)} ahead."
    0 => "You break even."
    else => "You come out {money.format(-own.ahead)} behind."
  }

  "You have {home.rooms[own.room]} and {payment}. It's worth {worth} to you.\n  {outcome}"
}

fn comparison(home: House, outlook: Outlook) -> Text? {
  match outlook {
    :alone => none
    :next_best(room, loss) =>
      "Your next best choice, {home.rooms[room]}, would leave you {money.format(loss)} worse off."
    :tied(room) => "{home.rooms[room]} would suit you just as well at its price, but no better."
    :a_cent_better(room) =>
      "{home.rooms[room]} would suit you better by one cent, which comes from rounding the shares."
    :envied(room, gain) =>
      "You'd rather have {home.rooms[room]}, which would leave you {money.format(gain)} better off."
  }
}

fn entries_so_far(home: House) -> Text {
  var rows: List<List<Text>> = [["Rent {money.format_or_blank(home.rent)}"] + home.rooms]
  for guest, entered in home.guests {
    var row: List<Text> = [entered.name]
    for room, value in entered.values {
      amount = money.format_or_blank(value)
      row.push(if home.placement.room_of[guest] == room { "[{amount}]" } else { amount })
    }

    rows.push(row)
  }

  unicode.format_table(
    rows,
    [unicode.Align.left] + List.filled(home.room_count(), unicode.Align.right),
  )
}
