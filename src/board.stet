// A house together with its split, which is worked out once and not for every frame.
import ./bids { Bids, is_filled_in }
import ./house { House }
import ./split { Split }

pub type Board { pub readonly home: House, pub readonly answer: Split? }
  // There's a split just when nothing is blank, and it's never out of date.
  claim (@answer is not none) == is_filled_in(@home)
  claim if @answer is some(current) { current.offers.are_from(@home) }

pub fn Board.of(take home: House) -> Board {
  claim identical(result.home, home)

  answer = Bids.of(home).map(offers => Split.of(offers))
  Board { home, answer }
}
