import random
import ./board { Board }
import ./helpers { every_placement, total_in }
import ./house { House }
import ./money

// A house of up to six guests, of whom about a third are pinned.
fn pinned_house(seed: u64) -> House {
  var rng = random.new(seed)
  limit = rng.choice([2, 5, 1000_00, money.max_cents]) else panic("there are four")
  var home = helpers.random_plan(1 + rng.below(6), limit, edit rng).house()
  for guest in 0..home.guest_count() {
    if rng.below(3) == 0 { home.toggle_pin(guest) }
  }

  home
}

// Removes each pinned guest and their place, as the group could. Returns none if nobody is left.
fn without_pinned(take home: House) -> House? {
  while home.guests.find_where(guest => guest.is_pinned) is some(guest) {
    if home.guest_count() == 1 { return none }
    room = home.placement.room_of[guest]
    home.remove_guest(guest)
    if Places.of(home.placement.places[room] - 1) is some(left) {
      home.set_places(room, left)
    } else {
      home.remove_room(room)
    }
  }

  home
}

// The suggestion's gain, and its moves by name.
fn advice(home: House) -> (Int, List<Text>)? {
  suggestion = try Board.of(home).suggestion
  moves = suggestion.guests.map(guest => {
    "{home.guests[guest].name} to {home.rooms[suggestion.after.room_of[guest]]}"
  })

  (suggestion.gain, moves)
}

fn unpinned(take home: House) -> House {
  while home.guests.find_where(guest => guest.is_pinned) is some(guest) { home.toggle_pin(guest) }
  home
}

test "the suggestion is that of the house without its pinned guests, or else without pins" (
  seed: u64,
) {
  home = pinned_house(seed)
  around = if without_pinned(home) is some(rest) { advice(rest) } else { none }
  expect advice(home) == (around else advice(unpinned(home)))
}

test "suggestions lead to the best placement that the pins allow, and nobody moves twice" (
  seed: u64,
) {
  var home = pinned_house(seed), moved = Set<Size>()
  (values, start) = (helpers.bids_in(home).values, home.placement)
  pinned = List.filled_by(values.size, guest => guest).filter(guest => home.guests[guest].is_pinned)
  while Board.of(home).suggestion is some(suggestion) {
    if suggestion.guests.any(guest => pinned.has(guest)) { break }
    expect not suggestion.guests.any(guest => moved.has(guest))
    moved.extend(suggestion.guests)
    home.set_placement(suggestion.after)
  }

  allowed = every_placement(values.size, start.places)
    .filter(rooms => pinned.all(guest => rooms[guest] == start.room_of[guest]))
  expect allowed.has(home.placement.room_of)
  expect allowed.map(rooms => total_in(values, rooms)).max()
    == total_in(values, home.placement.room_of)
}

test "pins change no share, and never make a split fair" (seed: u64) {
  home = pinned_house(seed)
  (pinned, plain) = (Board.of(home), Board.of(unpinned(home)))
  expect pinned.answer == plain.answer and (pinned.suggestion is none) == (plain.suggestion is none)
}
