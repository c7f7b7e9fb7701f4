// Looks for a circle of swaps that would suit the group better.
part circles_lemmas

import ./bids { Bids }
import ./matching { Matching }
import ./placement { Placement }
import ./prices { Rival, has_prices_within, is_envy_within }

// Each of `guests` takes the next one's room, and the last takes the first one's. That leads to the
// placement `after`, and adds `gain` cents to the total stated value.
pub data Circle { guests: List<Size>, after: Placement, gain: Int }

// The sum of what each guest says their own room is worth.
pub spec fn total_value(offers: Bids, rooms: Placement) -> Int {
  range_list(0, offers.guest_count()).sum(guest => stated_value(offers, rooms, guest))
}

pub spec fn stated_value(offers: Bids, rooms: Placement, guest: Int) -> Int {
  row = offers.values.get(guest) else return 0
  room = rooms.room_of.get(guest) else return 0
  row.get(room) else 0
}

pub spec fn Circle.improves(self, offers: Bids) -> Bool {
  @after.is_rotation_of(offers.placement, @guests)
    and @gain == total_value(offers, @after) - total_value(offers, offers.placement)
    and @gain > 0
}

// Returns none if no placement has a higher total.
//
// The moves that lead to a best placement fall into separate circles, and this is the one that
// gains most. So a group that takes each suggestion gets there without needless moves.
pub fn best(offers: Bids) -> Circle? {
  claim if result is some(circle) { circle.improves(offers) }
  claim if result is none { has_prices_within(offers, 0) }
  claim terminates

  target = best_rooms(offers)
  var found: Circle? = none
  for at, guests in circles_toward(offers.placement, target.column_of) {
    invariant at == 0 or found is not none

    circle = circle_of(offers, guests)
    proof every_circle_gains(offers, target, guests, circle.after)
    if circle.gain > (found?.gain else 0) { found = circle }
  }

  prove if found is none { has_prices_within(offers, 0) } by { offsets_give_prices(offers, target) }
  found
}

// Returns each guest's room in a placement with the highest total. Among those, it's one that moves
// the fewest guests, since a cent of value counts for more than all of the moves together.
fn best_rooms(offers: Bids) -> Matching {
  claim is_best_for(result, offers)

  size = offers.guest_count()
  costs = List.filled_by(size, guest => List.filled_by(size, room => {
    Int(room != offers.placement.room_of[guest]) - offers.values[guest][room] * (size + 1)
  }))

  matching.cheapest(costs, size)
}

// Sorts the guests into circles, in which each is bound for the next one's room.
fn circles_toward(now: Placement, target_rooms: [Size]) -> List<List<Size>> {
  proved require is_placement(target_rooms, now.guest_count())
  claim every guests in result { is_circle_toward(now, target_rooms, guests) }
  claim if result.is_empty() { target_rooms == now.room_of }
  claim terminates

  var circles = List<List<Size>>(), is_listed = List.filled(now.guest_count(), false)
  for first in 0..now.guest_count() {
    invariant has_whole_circles(now, target_rooms, is_listed)
    invariant if circles.is_empty() {
      every guest in 0..now.guest_count() {
        if is_listed[guest] { target_rooms[guest] == now.room_of[guest] }
      }
    }

    spec was_listed = is_listed
    var guests = List<Size>(), guest = first
    while not is_listed[guest] {
      invariant is_chain(now, target_rooms, guests),
        guest < now.guest_count(),
        is_listed.size == now.guest_count()
      invariant if guests.last() is some(last) {
        guests[0] == first and target_rooms[last] == now.room_of[guest]
      } else {
        guest == first
      }

      invariant every each in 0..now.guest_count() {
        is_listed[each] == (was_listed[each] or guests.has(each))
      }

      invariant every each in guests { not was_listed[each] }
      decreases is_listed.count(listed => not listed)

      is_listed[guest] = true
      guests.push(guest)
      guest = now.guest_in(target_rooms[guest])
    }

    prove guest == first  // Only one guest is bound for each room, so the chain closes here.
    if guests.size > 1 { circles.push(guests) }
  }

  circles
}

fn circle_of(offers: Bids, guests: [Size]) -> Circle {
  proved require guests.all_distinct(guest => guest),
    every guest in guests { guest < offers.guest_count() }
  claim result.guests == guests, result.after.is_rotation_of(offers.placement, result.guests)
  claim result.gain == total_value(offers, result.after) - total_value(offers, offers.placement)

  after = offers.placement.rotated(guests)
  Circle { guests, after, gain: total(offers, after) - total(offers, offers.placement) }
}

fn total(offers: Bids, rooms: Placement) -> Int {
  require rooms.guest_count() == offers.guest_count()
  claim result == total_value(offers, rooms), result >= 0

  var sum = 0
  for guest, room in rooms.room_of { sum += offers.values[guest][room] }

  sum
}
