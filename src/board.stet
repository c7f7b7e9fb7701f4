// A house together with its split, which is worked out once and not for every frame.
import ./bids { Bids, is_filled_in }
import ./circles { Circle }
import ./house { House }
import ./split { Split }

pub type Board { pub readonly home: House, pub readonly answer: Split? }
  // There's a split just when nothing is blank, and it's never out of date.
  claim (@answer is not none) == is_filled_in(@home)
  claim if @answer is some(current) { current.offers.are_from(@home) }

pub fn Board.of(take home: House) -> Board {
  claim identical(result.home, home)

  answer = Bids.of(home).map(offers => Split.of(offers))
  Board { home, answer }
}

pub fn Board.suggestion(self) -> Circle? { @answer?.circle }

// The sum of what each guest has entered for the room that they're in.
pub spec fn entered_total(home: House) -> Int {
  range_list(0, home.guest_count())
    .sum(guest => home.guests[guest].values[home.placement.room_of[guest]] else 0)
}

// Returns the house as it would be after the suggested swaps, if there are any.
pub fn Board.house_after_swaps(self) -> House? {
  claim fails == (@suggestion() is some(circle) and @home.moves_pinned(circle.after.room_of))
  claim if succeeds { (result is none) == (@suggestion() is none) }
  claim if succeeds and result is some(after) { after.has_entries_of(@home) }
  claim if succeeds and result is some(after) { entered_total(after) > entered_total(@home) }

  circle = try @suggestion()
  var after = copy @home
  after.set_placement(circle.after)
  after
}
