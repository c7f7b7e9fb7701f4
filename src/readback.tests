// Reads the printout and the screen as a guest would, and checks all that they say against a Sheet.
// The only things taken from the program's word are its shares and its choice of suggestion.
import ./sheet { Named, Sheet, written }

pub data Printed {
  title: Text,
  shares: Map<Int, Int> = Map(),   // by the id of a guest
  moves: Map<Int, Named> = Map(),  // the suggested room, by the id of a guest
  reasons: List<Text> = [],
}

// The lines of a text, with one space between words.
pub fn tidy_lines(text: Str) -> List<Text> {
  text.lines().map(line => line.words().list().join(" "))
}

// Reads an amount as it's printed, with two decimals.
pub fn cents_in(amount: Str) -> Int? { amount.replace(",", "").replace(".", "").to_int() }

fn signed(cents: Int) -> Text {
  if cents > 0 { "+{written(cents)}" } else { written(cents) }
}

fn entered(now: Sheet, guest: Named, room: Named) -> Text {
  now.value(guest, room).map(cents => written(cents)) else "?"
}

fn worth(now: Sheet, guest: Named, room: Named) -> Int {
  now.value(guest, room) else panic("it's blank")
}

fn Printed.share(self, guest: Named) -> Int {
  @shares.get(guest.id) else panic("they have no share")
}

// What a guest should be told that a room costs.
fn Printed.price(self, now: Sheet, guest: Named, room: Named) -> Int {
  if now.room_of(guest) == room { return @share(guest) }
  lowest = @shares.values().min() else panic("nobody pays")
  now.guests_in(room).map(payer => @share(payer)).min() else lowest
}

fn Printed.ahead(self, now: Sheet, guest: Named, room: Named) -> Int {
  worth(now, guest, room) - @price(now, guest, room)
}

fn Printed.figures(self, now: Sheet, guest: Named, room: Named) -> Text {
  price = @price(now, guest, room)
  "{entered(now, guest, room)} {written(price)} {signed(@ahead(now, guest, room))}"
}

fn marked(now: Sheet, room: Named) -> Text {
  if now.guests_in(room).is_empty() { "{room.name} (empty)" } else { room.name }
}

fn heading(now: Sheet, rooms: [Named]) -> Text {
  "Rent {now.rent.map(cents => written(cents)) else "?"} {rooms.map(room => room.name).join(" ")}"
}

fn Printed.value_row(self, now: Sheet, guest: Named, rooms: [Named]) -> Text {
  cells = rooms.map(room => {
    amount = entered(now, guest, room)
    if now.room_of(guest) == room {
      "[{amount}]"
    } else if @moves.get(guest.id) == room {
      "→{amount}"
    } else {
      amount
    }
  })

  "{guest.name} {cells.join(" ")}"
}

pub fn read_printout(now: Sheet, text: Str) -> Printed {
  var sections = text.split_text("\n\n").map(section => tidy_lines(section))
  several = now.rooms
    .filter(room => now.places_in(room) > 1)
    .map(room => "{room.name} has {now.places_in(room)} places")
  if not several.is_empty() {
    expect sections.remove(1) == ["Rooms for several: {several.join(", ")}."]
  }

  pinned = now.guests
    .filter(guest => now.is_pinned(guest))
    .map(guest => "{guest.name} in {now.room_of(guest).name}")
  if not pinned.is_empty() {
    expect sections.remove(1) == ["Pinned: {pinned.join(", ")}."]
  }

  if not now.is_filled_in() {
    unfinished = Printed { title: "Not ready" }
    rows = now.guests.map(guest => unfinished.value_row(now, guest, now.rooms))
    expect sections.size == 3 and sections[1][0].starts_with("Not ready. ")
    expect sections[2] == [heading(now, now.rooms)] + rows
    return unfinished
  }

  expect sections.size == 3 + now.guests.size
  (title, first_reason) = sections[2][0].cut_text(". ")
  var printed = Printed { title, reasons: [copy (first_reason else "")] + sections[2][1..] }
  printed.read_shares(now, sections[1])
  if title == "Fair" { printed.expect_fair(now) } else { printed.read_suggestion(now) }
  for at, guest in now.guests { printed.expect_explanation(now, guest, sections[3 + at]) }
  printed
}

fn Printed.read_shares(edit self, now: Sheet, lines: [Text]) {
  var expected: List<Text> = ["Room Guest Share"]
  for room in now.rooms {
    if now.guests_in(room).is_empty() { expected.push("{room.name} (empty)") }
    for guest in now.guests_in(room) {
      word = lines[expected.size].words().last() else panic("the line is empty")
      share = cents_in(word) else panic("that isn't an amount")
      expected.push("{room.name} {guest.name} {written(share)}")
      @shares[guest.id] = share
    }
  }

  total = @shares.values().sum()
  expect now.rent == total and lines == expected + ["Rent {written(total)}"]
  for guest in now.guests {
    own = now.room_of(guest)
    peers = if now.has_free_place(own) { now.guests } else { now.guests_in(own) }
    expect peers.all(peer => @share(guest) <= @share(peer) + 1)
  }
}

fn Printed.expect_fair(self, now: Sheet) {
  var envy = 0, paid = List<Text>(), overcharged = List<Text>()
  for guest in now.guests {
    own = now.room_of(guest)
    for room in now.rooms {
      envy = max(envy, @ahead(now, guest, room) - @ahead(now, guest, own))
    }

    if @share(guest) < 0 { paid.push(guest.name) }
    if @share(guest) > worth(now, guest, own) { overcharged.push(guest.name) }
  }

  expect envy <= 1
  caveat = if envy == 1 { ", apart from a cent of rounding" } else { "" }
  var expected: List<Text> = ["Nobody would rather have another room at its price{caveat}."]
  if paid.size > 0 {
    expected.push("Paid by the others to stay: {paid.join(", ")}.")
  }

  if overcharged.size > 0 {
    expected.push("Paying more than their room is worth to them: {overcharged.join(", ")}.")
  }

  expect @reasons == expected
}

fn as_mover(now: Sheet, guest: Named) -> Text {
  if now.is_pinned(guest) { "{guest.name} (pinned)" } else { guest.name }
}

fn Printed.read_suggestion(edit self, now: Sheet) {
  var gain = 0, movers = List<Named>()
  for line in @reasons[1..@reasons.size - 1] {
    guest = now.guests.first_where(each => line.starts_with("{as_mover(now, each)} → "))
      else panic("who moves?")
    room = now.rooms.first_where(each => line.contains(" → {each.name} (")) else panic("where to?")
    change = worth(now, guest, room) - worth(now, guest, now.room_of(guest))
    expect line == "{as_mover(now, guest)} → {room.name} ({signed(change)})"
    gain += change
    movers.push(guest)
    @moves[guest.id] = room
  }

  expect @title == "Not fair" and gain > 0 and @moves.size == movers.size
  is_blocked = movers.any(guest => now.is_pinned(guest))
  opening = if is_blocked { "Pins block every useful swap. These would" } else { "Swaps that" }
  expect @reasons[0] == "{opening} add {written(gain)} of value:"

  closing = @reasons[@reasons.size - 1]
  if now.guests.any(guest => now.has_free_place(now.room_of(guest))) {
    expect closing == "A room with a free place costs the lowest share, to a cent."
  } else {
    expect closing == "Without swaps, someone is envious at any prices."
    expect now.guests.any(guest => @ranked(now, guest)[0] != now.room_of(guest))
  }

  // A circle is listed forward. A chain starts at its free place, and is listed backward.
  (from, to) = (movers.map(guest => now.room_of(guest)), @moves.values())
  expect every at in 0..movers.size { from[at] != to[at] }
  expect to == from[1..] + from[..1]
    or now.has_free_place(to[0]) and to[1..] == from[..from.size - 1]
}

// The best deal comes first. Of two that tie, it's the guest's own, or else the earlier guest's.
fn Printed.ranked(self, now: Sheet, guest: Named) -> List<Named> {
  var rooms: List<Named> = [now.room_of(guest)]
  for room in now.guests.map(other => now.room_of(other)) + now.rooms {
    _ = rooms.push_unique(room)
  }

  rooms.sorted_by(room => -@ahead(now, guest, room))
}

fn Printed.expect_explanation(self, now: Sheet, guest: Named, lines: [Text]) {
  own = now.room_of(guest)
  (price, ahead) = (@share(guest), @ahead(now, guest, own))
  verb = if price >= 0 { "pay" } else { "are paid" }
  side = if ahead > 0 { "ahead" } else { "behind" }
  var expected: List<Text> = [
    "For {guest.name}",
    "You have {own.name} and {verb} {written(price.abs())}. It's worth {entered(now, guest, own)} to you.",
    if ahead == 0 { "You break even." } else { "You come out {written(ahead.abs())} {side}." },
  ]

  roommates = now.guests_in(own).filter(other => other != guest).map(other => other.name)
  if not roommates.is_empty() {
    expected.push("You share the room with {roommates.join(", ")}.")
  }

  rooms = @ranked(now, guest)
  if rooms.first_where(room => room != own) is some(rival) {
    gain = @ahead(now, guest, rival) - ahead
    expected.push(match (gain.sign(), @title == "Fair") {
      (-1, _) => "Your next best choice, {rival.name}, would leave you {written(-gain)} worse off."
      (0, _) => "{rival.name} would suit you just as well at its price, but no better."
      (_, true) =>
        "{rival.name} would suit you better by one cent, which comes from rounding the shares."
      (_, false) =>
        "You'd rather have {rival.name}, which would leave you {written(gain)} better off."
    })
  }

  expected.push("Room Worth to you Price Ahead by")
  for room in rooms {
    label = if room == own { "{room.name} (yours)" } else { marked(now, room) }
    expected.push("{label} {@figures(now, guest, room)}")
  }

  if rooms.any(room => now.guests_in(room).is_empty()) {
    expected.push("An empty room isn't paid for, and is priced at the lowest share anyone pays.")
  }

  expect lines == expected
}

// The guests or the rooms that the title says are on the screen.
fn page_of(list: [Named], noun: Str, title: Str) -> List<Named> {
  (_, some(rest)) = title.cut_text("{noun} ") else return copy list
  (range, some(_)) = rest.cut_text(" of {list.size}") else panic("the title has the wrong count")
  (first, some(last)) = range.cut('-') else panic("the title has no range")
  copy list[(first.to_int() else panic("no number")) - 1..(last.to_int() else panic("no number"))]
}

// Expects the table at the top of the screen to agree with the sheet and the printout.
pub fn Printed.expect_table(self, now: Sheet, screen: Str) {
  // A cell that fills its column touches the one before it.
  lines = tidy_lines(screen.replace("]→", "] →")).filter(line => not line.starts_with("─"))
  (guests, rooms) = (page_of(now.guests, "guests", lines[0]), page_of(now.rooms, "rooms", lines[0]))
  var expected = [heading(now, rooms)] + guests.map(guest => {
    (if now.is_pinned(guest) { "*" } else { "" }) + @value_row(now, guest, rooms)
  })

  expected.push("Places {rooms.map(room => "{now.places_in(room)}").join(" ")}")
  for line in 0..now.most_roommates() {
    var words: List<Text> = if line == 0 { ["Sleeps here"] } else { [] }
    for room in rooms {
      if now.guests_in(room).get(line) is some(guest) {
        words.push(guest.name)
      } else if line == 0 {
        words.push("(empty)")
      }
    }

    expected.push(words.join(" "))
  }

  expected.push("Share {rooms.map(room => @share_cell(now, room)).join(" ")}")
  expect lines[1..=expected.size] == expected
}

fn Printed.share_cell(self, now: Sheet, room: Named) -> Text {
  if not now.is_filled_in() { return "?" }
  paid = now.guests_in(room).map(guest => @share(guest))
  lowest = paid.min() else return "-"
  written(lowest) + if paid.max() == lowest { "" } else { "+" }
}

// The same for the panels, on a screen that has room for all that they say.
pub fn Printed.expect_panels(self, now: Sheet, selected: Named?, screen: Str) {
  rows =
    screen.lines().filter(line => line.starts_with("│")).map(line => line.split_text("│").list())
  expect screen.contains(" {@title} ")
  for at, reason in @reasons { expect tidy_lines(rows[at][1]) == [reason] }

  guest = selected else return
  expect screen.contains(" Deals for {guest.name} ") == now.is_filled_in()
  if not now.is_filled_in() { return }
  for rank, room in @ranked(now, guest) {
    label = if room == now.room_of(guest) { "[{room.name}]" } else { marked(now, room) }
    expect tidy_lines(rows[rank + 1][3]) == ["{label} {@figures(now, guest, room)}"]
  }
}
