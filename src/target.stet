// Finds the placement that the suggestions lead to.
part target_lemmas

import ./bids { Bids }
import ./matching
import ./placement { Places, headcount }

// Each guest's room, and an offset for each room that shows that no placement is better.
pub data Target { room_of: List<Size>, room_offset: List<Int> }

pub spec fn Target.offset(self, room: Int) -> Int { @room_offset.get(room) else 0 }

// What a room costs a guest in the matching, once its offset is taken off.
pub spec fn Target.cost(self, offers: Bids, guest: Int, room: Int) -> Int {
  row = offers.values.get(guest) else return 0
  Int(offers.placement.room_of[guest] != room)
    - (row.get(room) else 0) * (offers.guest_count() + 1)
    - @offset(room)
}

// Whether the guests fit, only full rooms have offsets, and each guest has their cheapest room.
pub spec fn Target.is_best_for(self, offers: Bids) -> Bool {
  @room_of.size == offers.guest_count()
    and (every room, most in offers.placement.places {
      headcount(@room_of, room) <= most
        and (@offset(room) == 0 or @offset(room) < 0 and headcount(@room_of, room) == most)
    })
    and every guest, own in @room_of {
      own < offers.room_count() and every room in 0..offers.room_count() {
        @cost(offers, guest, own) <= @cost(offers, guest, room)
      }
    }
}

// Returns a placement with the highest total. Among those, it's one that moves the fewest guests,
// since a cent of value counts for more than all of the moves together.
pub fn Target.of(offers: Bids) -> Target {
  claim result.is_best_for(offers)

  beds = rooms_of_places(offers.placement.places)
  proof placement.limits_add_up(
    offers.placement.room_of,
    offers.placement.places.map(most => Int(most)),
  )
  matched = matching.cheapest(cost_table(offers, beds), beds.size)

  // A room's places all have one offset, or its guests would prefer one of them to another.
  prove every bed, room in beds {
    every other in 0..beds.size {
      if beds[other] == room { matched.column_offset[other] <= matched.column_offset[bed] }
    }
  }

  prove every room, most in offers.placement.places {
    guests = headcount(matched.column_of.map(bed => beds[bed]), room)
    guests == most
      or guests < most and any bed, own in beds { own == room and matched.column_offset[bed] == 0 }
  } by {
    taken_places_are_guests(beds, matched.column_of, room)
  }

  Target {
    room_of: matched.column_of.map(bed => beds[bed]),
    room_offset: List.filled_by(offers.room_count(), room => {
      matched.column_offset[beds.find(room) else panic("every room has a place")]
    }),
  }
}

fn cost_table(offers: Bids, beds: [Size]) -> List<List<Int>> {
  size = offers.guest_count()
  List.filled_by(size, guest => beds.map(room => {
    Int(room != offers.placement.room_of[guest]) - offers.values[guest][room] * (size + 1)
  }))
}

// Lists each room once for each of its places.
fn rooms_of_places(places: [Places]) -> List<Size> {
  claim result.size == places.sum(), every room in result { room < places.size }
  claim every room, count in places { headcount(result, room) == count }
  claim every room in 0..places.size { result.has(room) }

  var beds = List<Size>()
  for room, count in places {
    invariant beds.size == places[..room].sum(), every own in beds { own < room }

    spec before = beds
    for added in 0..count {
      invariant every other in 0..places.size {
        headcount(beds, other) == headcount(before, other) + if other == room { added } else { 0 }
      }

      beds.push(room)
    }
  }

  beds
}
