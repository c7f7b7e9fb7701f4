// A house together with its split and its suggestion, which are worked out once and not for every
// frame.
import ./bids { Bids, is_filled_in }
import ./house { House }
import ./pins
import ./split { Split }
import ./suggestions { Suggestion }

pub type Board {
  pub readonly home: House,
  pub readonly answer: Split?,
  pub readonly suggestion: Suggestion?,
}
  // There's a split just when nothing is blank, and it's never out of date.
  claim (@answer is not none) == is_filled_in(@home)
  claim if @answer is some(current) { current.offers.are_from(@home) }
  // There's a suggestion just when the split isn't fair, and it raises the total stated value.
  claim (@suggestion is not none) == (@answer is some(current) and current.improvement is not none)
  claim if @answer is some(current) and @suggestion is some(suggestion) {
    suggestion.improves(current.offers)
  }

pub fn Board.of(take home: House) -> Board {
  claim identical(result.home, home)
  claim if result.answer is some(current) { identical(current, Split.of(current.offers)) }
  claim if result.answer is some(current) { result.suggestion == suggest(home, current) }

  answer = Bids.of(home).map(offers => Split.of(offers))
  suggestion = if answer is some(current) { suggest(home, current) } else { none }
  Board { home, answer, suggestion }
}

// A split that isn't fair always gets a suggestion. So if there's none around the pins, it gets the
// one that ignores them, which can't be taken until its guests are unpinned.
fn suggest(home: House, answer: Split) -> Suggestion? {
  proved require answer.offers.are_from(home)
  claim (result is none) == (answer.improvement is none)
  claim if result is some(suggestion) { suggestion.improves(answer.offers) }
  claim if every guest in home.guests { not guest.is_pinned } { result == answer.improvement }

  // A pinned guest is asked to move only if no placement that keeps the pins has a higher total.
  claim if result is some(suggestion) and home.moves_pinned(suggestion.after.room_of) {
    pins.is_best_allowed(answer.offers, home.guests.map(guest => guest.is_pinned))
  }

  ignoring_pins = try answer.improvement
  is_pinned = home.guests.map(guest => guest.is_pinned)
  if not is_pinned.has(true) { return ignoring_pins }
  pins.best_around(answer.offers, is_pinned) else ignoring_pins
}

// Whether the suggestion can't be taken until someone is unpinned.
pub fn Board.is_blocked(self) -> Bool {
  claim result == (@suggestion is some(suggestion) and @home.moves_pinned(suggestion.after.room_of))

  @suggestion is some(suggestion) and suggestion.guests.any(guest => @home.guests[guest].is_pinned)
}

// The sum of what each guest has entered for the room that they're in.
pub spec fn entered_total(home: House) -> Int {
  range_list(0, home.guest_count())
    .sum(guest => home.guests[guest].values[home.placement.room_of[guest]] else 0)
}

// Returns the house as it would be after the suggested swaps, if there are any.
pub fn Board.house_after_swaps(self) -> House? {
  claim fails == (@suggestion is some(suggestion) and @home.moves_pinned(suggestion.after.room_of))
  claim if succeeds { (result is none) == (@suggestion is none) }
  claim if succeeds and result is some(after) { after.has_entries_of(@home) }
  claim if succeeds and result is some(after) { entered_total(after) > entered_total(@home) }

  suggestion = try @suggestion
  var after = copy @home
  after.set_placement(suggestion.after)
  after
}

// Pinning or unpinning changes neither the shares, nor whether they're fair.
pub proof fn pins_leave_the_split_alone(before: House, after: House, guest: Size) {
  require after.is_with_pin_toggled(before, guest)
  claim Board.of(after).answer == Board.of(before).answer

  prove every one: Bids {
    every other: Bids {
      if one.are_from(before) and other.are_from(after) { identical(one, other) }
    }
  }
}
