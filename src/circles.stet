// Looks for a circle of swaps, or a chain of moves, that would suit the group better.
part circles_lemmas

import ./bids { Bids }
import ./placement { Placement }
import ./prices { Rival, has_prices_within, is_envy_within }
import ./target { Target }

// Shared rooms make chains branch, so that a large house has too many to try. This is enough for
// all that start with one guest, if at most 11 others have to move.
const chains_per_guest = 2048

// Each of `guests` takes the next one's place, and the last takes the first one's or, in a *chain*,
// a free one. That leads to the placement `after`, and adds `gain` cents to the total stated value.
pub data Circle { guests: List<Size>, after: Placement, gain: Int }

// The sum of what each guest says their own room is worth.
pub spec fn total_value(offers: Bids, rooms: Placement) -> Int {
  range_list(0, offers.guest_count()).sum(guest => stated_value(offers, rooms, guest))
}

pub spec fn stated_value(offers: Bids, rooms: Placement, guest: Int) -> Int {
  row = offers.values.get(guest) else return 0
  room = rooms.room_of.get(guest) else return 0
  row.get(room) else 0
}

pub spec fn Circle.improves(self, offers: Bids) -> Bool {
  last = @guests.last() else return false
  end = @after.room_of.get(last) else return false
  @after.is_moved_along(offers.placement, @guests, end)
    and (every guest in @guests { @after.room_of[guest] != offers.placement.room_of[guest] })
    and @gain == total_value(offers, @after) - total_value(offers, offers.placement)
    and @gain > 0
}

// Returns none if no placement has a higher total.
//
// The moves that lead to a best placement make up circles and chains, and this is the one that
// gains most. So a group that takes each suggestion gets there without needless moves.
pub fn best(offers: Bids) -> Circle? {
  claim if result is some(circle) { circle.improves(offers) }
  claim if result is none { has_prices_within(offers, 0) }
  claim terminates

  goal = Target.of(offers)
  var found: Circle? = none
  for first, room in offers.placement.room_of {
    if goal.room_of[first] != room and best_from(offers, goal, first) is some(circle) {
      keep_better(edit found, circle)
    }
  }

  found
}

// Follows a guest to their new room, then each guest who has to leave that room, and so on.
fn best_from(offers: Bids, goal: Target, first: Size) -> Circle? {
  proved require goal.is_best_for(offers), first < offers.guest_count()
  proved require goal.room_of[first] != offers.placement.room_of[first]
  claim if result is some(circle) { circle.improves(offers) }

  now = offers.placement
  var open: List<List<Size>> = [[first]], found: Circle? = none
  for _ in 0..max(chains_per_guest, now.guest_count()) {
    chain = open.pop() else break
    end = goal.room_of[chain[chain.size - 1]]
    if chain.find_where(guest => now.room_of[guest] == end) is some(at) {
      keep_better(edit found, circle_of(offers, chain[at..], end))
      continue
    }

    if now.has_free_place(end) { keep_better(edit found, circle_of(offers, chain, end)) }
    for next in now.guests_in(end) {
      if goal.room_of[next] != end { open.push(chain + [next]) }
    }
  }

  found
}

fn keep_better(edit found: Circle?, take circle: Circle) {
  if circle.gain > (found?.gain else 0) { found = circle }
}

fn circle_of(offers: Bids, guests: [Size], end: Size) -> Circle {
  claim result.guests == guests, result.after.is_moved_along(offers.placement, guests, end)
  claim result.gain == total_value(offers, result.after) - total_value(offers, offers.placement)

  after = offers.placement.moved_along(guests, end)
  Circle { guests, after, gain: total(offers, after) - total(offers, offers.placement) }
}

fn total(offers: Bids, rooms: Placement) -> Int {
  require rooms.guest_count() == offers.guest_count()
  claim result == total_value(offers, rooms), result >= 0

  var sum = 0
  for guest, room in rooms.room_of { sum += offers.values[guest][room] }

  sum
}
