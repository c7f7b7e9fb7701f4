// Looks for a circle of swaps that would suit the group better.
import ./bids { Bids }
import ./matching
import ./placement { Placement }

// Each of `guests` takes the next one's room, and the last takes the first one's. That leads to the
// placement `after`, and adds `gain` cents to the total stated value.
pub data Circle { guests: List<Size>, after: Placement, gain: Int }

// The sum of what each guest says their own room is worth.
pub spec fn total_value(offers: Bids, rooms: Placement) -> Int {
  range_list(0, offers.size()).sum(guest => stated_value(offers, rooms, guest))
}

pub spec fn stated_value(offers: Bids, rooms: Placement, guest: Int) -> Int {
  row = offers.values.get(guest) else return 0
  room = rooms.room_of.get(guest) else return 0
  row.get(room) else 0
}

pub spec fn Circle.improves(self, offers: Bids) -> Bool {
  @after.is_rotation_of(offers.placement, @guests)
    and @gain == total_value(offers, @after) - total_value(offers, offers.placement)
    and @gain > 0
}

// Returns none if no placement has a higher total.
//
// The moves that lead to a best placement fall into separate circles, and this is the one that
// gains most. So a group that takes each suggestion gets there without needless moves.
pub fn best(offers: Bids) -> Circle? {
  claim if result is some(circle) { circle.improves(offers) }

  var found: Circle? = none
  for guests in circles_toward(offers.placement, best_rooms(offers)) {
    circle = circle_of(offers, guests)
    if circle.gain > (found?.gain else 0) { found = circle }
  }

  found
}

// Returns each guest's room in a placement with the highest total. Among those, it's one that moves
// the fewest guests, since a cent of value counts for more than all of the moves together.
fn best_rooms(offers: Bids) -> List<Size> {
  size = offers.size()
  matching.cheapest(List.filled_by(size, guest => List.filled_by(size, room => {
    Int(room != offers.placement.room_of[guest]) - offers.values[guest][room] * (size + 1)
  }))).column_of
}

// Sorts the guests into circles, in which each is bound for the next one's room.
fn circles_toward(now: Placement, target_rooms: [Size]) -> List<List<Size>> {
  var circles = List<List<Size>>(), is_listed = List.filled(now.size(), false)
  for first in 0..now.size() {
    var guests = List<Size>(), guest = first
    while not is_listed[guest] {
      is_listed[guest] = true
      guests.push(guest)
      guest = now.guest_in(target_rooms[guest])
    }

    if guests.size > 1 { circles.push(guests) }
  }

  circles
}

fn circle_of(offers: Bids, guests: [Size]) -> Circle {
  claim result.after.is_rotation_of(offers.placement, result.guests)
  claim result.gain == total_value(offers, result.after) - total_value(offers, offers.placement)

  after = offers.placement.rotated(guests)
  Circle { guests, after, gain: total(offers, after) - total(offers, offers.placement) }
}

fn total(offers: Bids, rooms: Placement) -> Int {
  require rooms.size() == offers.size()
  claim result == total_value(offers, rooms)

  var sum = 0
  for guest, room in rooms.room_of { sum += offers.values[guest][room] }

  sum
}
