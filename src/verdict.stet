// Puts a board's verdict into words, for both the screen and the printout.
import ./board { Board }
import ./house { Guest, House }
import ./money
import ./split { Split }
import ./suggestions { Suggestion }

pub table Standing | title: Str {
  unfinished       | "Not ready"
  unfair           | "Not fair"
  fair             | "Fair"
}

pub fn standing(current: Board) -> Standing {
  claim (result == :fair) == (current.answer is some(answer) and answer.improvement is none)
  claim (result == :unfinished) == (current.answer is none)

  answer = current.answer else return :unfinished
  if answer.is_fair() { :fair } else { :unfair }
}

// Says why the board stands as it does, in lines that have yet to be wrapped.
pub fn reasons(current: Board) -> List<Text> {
  answer = current.answer else return [missing(current.home)]
  if current.suggestion is some(suggestion) {
    return suggestion_lines(current.home, answer, suggestion, current.is_blocked())
  }

  [fairness(answer)] + warnings(current.home, answer)
}

fn missing(home: House) -> Text {
  var parts = List<Text>()
  if home.rent is none { parts.push("the rent") }
  if home.blank_count() > 0 { parts.push(home.blank_count().with_noun("value", "values")) }
  "Still to enter: {parts.join(" and ")}."
}

fn fairness(answer: Split) -> Text {
  caveat = if answer.greatest_envy() > 0 { ", apart from a cent of rounding" } else { "" }
  "Nobody would rather have another room at its price{caveat}."
}

fn suggestion_lines(
  home: House,
  answer: Split,
  suggestion: Suggestion,
  is_blocked: Bool,
) -> List<Text> {
  proved require answer.offers.are_from(home), suggestion.improves(answer.offers)
  claim result.size == suggestion.guests.size + 2
  claim result[0] == "{opening(is_blocked)} {money.format(suggestion.gain)} of value:"
  claim every at, guest in in_reading_order(home, suggestion) {
    (from, to) = (home.placement.room_of[guest], suggestion.after.room_of[guest])
    home.guests[guest].values[from] is some(before)
      and home.guests[guest].values[to] is some(after)
      and result[at + 1]
        == "  {mover(home.guests[guest])} → {home.rooms[to]} ({money.format_signed(after - before)})"
  }

  // It says that someone is envious only if someone is, at the prices shown.
  claim if result[result.size - 1].contains("envious") { answer.has_envy() }

  var lines: List<Text> = ["{opening(is_blocked)} {money.format(suggestion.gain)} of value:"]
  for guest in in_reading_order(home, suggestion) {
    room = suggestion.after.room_of[guest]
    change = answer.offers.values[guest][room] - answer.offers.worth_of_own_room(guest)
    lines.push("  {mover(home.guests[guest])} → {home.rooms[room]} ({money.format_signed(change)})")
  }

  proof split.a_gain_means_envy(answer, suggestion)
  lines.push(closing(home.placement.has_partly_filled_room()))
  lines
}

table opening(is_blocked: Bool) -> Str {
  false => "Swaps that add"
  true  => "Pins block every useful swap. These would add"
}

// The pricing of a partly filled room can keep a split from being fair even if nobody is envious.
table closing(has_partly_filled_room: Bool) -> Str {
  false => "Without swaps, someone is envious at any prices."
  true  => "A room with a free place costs the lowest share, to a cent."
}

fn mover(guest: Guest) -> Text {
  claim result.starts_with(guest.name)

  if guest.is_pinned { "{guest.name} (pinned)" } else { guest.name }
}

// A chain is read from its free place, so that each line leaves a place for the next.
fn in_reading_order(home: House, suggestion: Suggestion) -> List<Size> {
  claim result == suggestion.guests or result == suggestion.guests.reversed()

  if suggestion.is_chain(home.placement) { suggestion.guests.reversed() } else { suggestion.guests }
}

// A split can be free of envy and still come as a surprise.
fn warnings(home: House, answer: Split) -> List<Text> {
  var paid = List<Text>(), overcharged = List<Text>()
  for guest, share in answer.shares {
    if share < 0 { paid.push(home.guests[guest].name) }
    if share > answer.offers.worth_of_own_room(guest) { overcharged.push(home.guests[guest].name) }
  }

  var lines = List<Text>()
  if not paid.is_empty() { lines.push("Paid by the others to stay: {paid.join(", ")}.") }
  if not overcharged.is_empty() {
    lines.push("Paying more than their room is worth to them: {overcharged.join(", ")}.")
  }

  lines
}
