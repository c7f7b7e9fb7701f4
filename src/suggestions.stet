// Looks for a circle of swaps, or a chain of moves, that would suit the group better.
part suggestions_lemmas

import ./bids { Bids }
import ./placement { Placement, headcount }
import ./prices { Rival, are_prices_within, has_prices_within }
import ./target { Target }

// Shared rooms make chains branch, so that a large house has too many to try. This is enough for
// all that start with one guest, if at most 11 others have to move.
const chains_per_guest = 2048

// Each of `guests` takes the next one's place, and the last goes to the room `end`. In a *circle*
// that's the first one's room, and in a *chain* it has a free place. That leads to the placement
// `after`, and adds `gain` cents to the total stated value.
pub data Suggestion { guests: List<Size>, end: Size, after: Placement, gain: Int }

pub fn Suggestion.is_chain(self, now: Placement) -> Bool { @end != now.room_of[@guests[0]] }

// The sum of what each guest says their own room is worth.
pub spec fn total_value(offers: Bids, rooms: Placement) -> Int {
  range_list(0, offers.guest_count()).sum(guest => stated_value(offers, rooms, guest))
}

pub spec fn stated_value(offers: Bids, rooms: Placement, guest: Int) -> Int {
  row = offers.values.get(guest) else return 0
  room = rooms.room_of.get(guest) else return 0
  row.get(room) else 0
}

pub spec fn Suggestion.improves(self, offers: Bids) -> Bool {
  @guests.size >= 1
    and @after.is_moved_along(offers.placement, @guests, @end)
    and (every guest in @guests { @after.room_of[guest] != offers.placement.room_of[guest] })
    and @gain == total_value(offers, @after) - total_value(offers, offers.placement)
    and @gain > 0
}

// Whether nobody is listed twice, and the last guest takes the first one's place or a free one.
pub spec fn Suggestion.can_be_followed(self, now: Placement) -> Bool {
  last = @guests.last() else return false
  @after.room_of.get(last) == @end
    and (every at, guest in @guests {
      every earlier in 0..at { @guests[earlier] != guest }
    })
    and (now.room_of.get(@guests[0]) == @end
      or headcount(now.room_of, @end) < (now.places.get(@end) else 0))
}

// Returns none if no placement has a higher total.
//
// The moves that lead to a best placement make up circles and chains, and this is the one that
// gains most. So a group that takes each suggestion gets there without needless moves.
pub fn best(offers: Bids) -> Suggestion? {
  claim if result is some(suggestion) {
    suggestion.improves(offers) and suggestion.can_be_followed(offers.placement)
  }

  claim if result is none { has_prices_within(offers, 0) }
  claim terminates

  goal = Target.of(offers)
  var found: Suggestion? = none
  for first, room in offers.placement.room_of {
    invariant if found is some(suggestion) {
      suggestion.improves(offers) and suggestion.can_be_followed(offers.placement)
    } else {
      every earlier in 0..first { not is_sure_start(offers, goal, earlier) }
    }

    if goal.room_of[first] != room and best_from(offers, goal, first) is some(suggestion) {
      keep_better(edit found, suggestion)
    }
  }

  prove if found is none { has_prices_within(offers, 0) } by {
    there_is_a_sure_start(offers, goal)
    offsets_give_prices(offers, goal)
  }

  found
}

// Follows a guest to their new room, then each guest who has to leave that room, and so on.
fn best_from(offers: Bids, goal: Target, first: Size) -> Suggestion? {
  proved require goal.is_best_for(offers), first < offers.guest_count()
  proved require goal.room_of[first] != offers.placement.room_of[first]
  claim if result is some(suggestion) {
    suggestion.improves(offers) and suggestion.can_be_followed(offers.placement)
  }

  claim if is_sure_start(offers, goal, first) { result is not none }

  now = offers.placement
  var open: List<List<Size>> = [[first]], found: Suggestion? = none
  for step in 0..max(chains_per_guest, now.guest_count()) {
    invariant every chain in open { is_chain(now, goal.room_of, chain) and chain[0] == first }

    // The first chain grows at each step until it gains, so there are enough steps for that one.
    invariant if is_sure_start(offers, goal, first) and found is none {
      open.size > 0 and open[open.size - 1].size > step
    }

    chain = open.pop() else break
    end = goal.room_of[chain[chain.size - 1]]
    if chain.find_where(guest => now.room_of[guest] == end) is some(at) {
      keep_better(edit found, suggestion_of(offers, goal, chain[at..]))
      continue
    }

    if now.has_free_place(end) { keep_better(edit found, suggestion_of(offers, goal, chain)) }
    proof someone_leaves_or_a_place_is_free(offers, goal, first, chain[chain.size - 1])
    open.append(longer_chains(now, goal.room_of, chain))
  }

  prove every chain in open { chain.size <= now.guest_count() } by {
    pigeonhole_in_range(chain, guest => guest, 0, now.guest_count())
  }

  found
}

// Each way to go on with a guest who has to leave the room that the chain leads to.
fn longer_chains(now: Placement, target_rooms: [Size], chain: [Size]) -> List<List<Size>> {
  proved require is_chain(now, target_rooms, chain)
  spec next_room = target_rooms[chain[chain.size - 1]]
  proved require every guest in chain { now.room_of[guest] != next_room }
  claim every longer in result {
    is_chain(now, target_rooms, longer) and longer[0] == chain[0] and longer.size == chain.size + 1
  }

  claim if is_left(now.room_of, target_rooms, next_room) { result.size > 0 }

  end = target_rooms[chain[chain.size - 1]]
  now.guests_in(end).filter(guest => target_rooms[guest] != end).map(guest => chain + [guest])
}

fn keep_better(edit found: Suggestion?, take suggestion: Suggestion) {
  if suggestion.gain > (found?.gain else 0) { found = suggestion }
}

fn suggestion_of(offers: Bids, goal: Target, guests: [Size]) -> Suggestion {
  proved require goal.is_best_for(offers), is_chain(offers.placement, goal.room_of, guests)
  spec start = offers.placement.room_of[guests[0]]
  spec end = goal.room_of[guests[guests.size - 1]]
  proved require end == start or offers.placement.has_free_place(end)
  claim if result.gain > 0 {
    result.improves(offers) and result.can_be_followed(offers.placement)
  }

  claim if end == start or goal.offset(start) == 0 { result.gain > 0 }

  last_room = goal.room_of[guests[guests.size - 1]]
  after = offers.placement.moved_along(guests, last_room)
  proof moves_gain(offers, goal, after, guests[0])
  gain = total(offers, after) - total(offers, offers.placement)
  Suggestion { guests, end: last_room, after, gain }
}

fn total(offers: Bids, rooms: Placement) -> Int {
  require rooms.guest_count() == offers.guest_count()
  claim result == total_value(offers, rooms), result >= 0

  var sum = 0
  for guest, room in rooms.room_of { sum += offers.values[guest][room] }

  sum
}
