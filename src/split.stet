// The answer for one placement: what each guest pays, and whether that's fair.
import ./bids { Bids }
import ./circles { Circle }
import ./prices { is_envy_within }

// Shares are whole cents, so a fair split can leave a guest this much envy.
pub const rounding_cents = 1

// `circle` is a way to do better, which there is just when the split isn't fair.
pub type Split {
  pub readonly offers: Bids,
  pub readonly shares: List<Int>,  // by guest
  pub readonly circle: Circle?,
}
  // The shares add up to the rent exactly.
  claim @shares.size == @offers.size(), @shares.sum() == @offers.rent
  // Every suggested circle raises the total stated value.
  claim if @circle is some(suggested) { suggested.improves(@offers) }
  // Otherwise, nobody prefers another room at its price by more than a cent.
  claim if @circle is none { is_envy_within(@offers, @shares, 1) }

pub fn Split.of(offers: Bids) -> Split {
  claim identical(result.offers, offers)

  if prices.shares_within(offers, 0) is some(shares) {
    return Split { offers, shares, circle: none }
  }

  circle = circles.best(offers) else panic("a placement with the highest total has fair prices")
  Split { offers, shares: prices.least_envied_shares(offers), circle }
}

pub fn Split.is_fair(self) -> Bool {
  claim if result { is_envy_within(@offers, @shares, 1) }

  @circle is none
}

// What the room of `holder` is worth to `guest`, less its price.
pub fn Split.deal(self, guest: Size, holder: Size) -> Int {
  require guest < @shares.size, holder < @shares.size

  @offers.worth(guest, holder) - @shares[holder]
}

// How much better off `guest` would be in the room of `holder`, at its price.
pub fn Split.envy(self, guest: Size, holder: Size) -> Int {
  @deal(guest, holder) - @deal(guest, guest)
}
