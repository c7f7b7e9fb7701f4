// Finds the placement that the suggestions lead to.
import ./bids { Bids }
import ./matching
import ./placement { Places, headcount }

// Each guest's room, and an offset for each room that shows that no placement is better.
pub data Target { room_of: List<Size>, room_offset: List<Int> }

pub spec fn Target.offset(self, room: Int) -> Int { @room_offset.get(room) else 0 }

// What a room costs a guest in the matching, once its offset is taken off.
pub spec fn Target.cost(self, offers: Bids, guest: Int, room: Int) -> Int {
  row = offers.values.get(guest) else return 0
  Int(offers.placement.room_of[guest] != room)
    - (row.get(room) else 0) * (offers.guest_count() + 1)
    - @offset(room)
}

// Whether the guests fit, only full rooms have offsets, and each guest has their cheapest room.
pub spec fn Target.is_best_for(self, offers: Bids) -> Bool {
  @room_of.size == offers.guest_count()
    and (every room, most in offers.placement.places {
      headcount(@room_of, room) <= most
        and (@offset(room) == 0 or @offset(room) < 0 and headcount(@room_of, room) == most)
    })
    and every guest, own in @room_of {
      own < offers.room_count() and every room in 0..offers.room_count() {
        @cost(offers, guest, own) <= @cost(offers, guest, room)
      }
    }
}

// Returns a placement with the highest total. Among those, it's one that moves the fewest guests,
// since a cent of value counts for more than all of the moves together.
pub fn Target.of(offers: Bids) -> Target {
  claim result.is_best_for(offers)

  size = offers.guest_count()
  beds = rooms_of_places(offers.placement.places)
  costs = List.filled_by(size, guest => beds.map(room => {
    Int(room != offers.placement.room_of[guest]) - offers.values[guest][room] * (size + 1)
  }))

  matched = matching.cheapest(costs, beds.size)
  Target {
    room_of: matched.column_of.map(bed => beds[bed]),
    room_offset: List.filled_by(offers.room_count(), room => {
      matched.column_offset[beds.find(room) else panic("every room has a place")]
    }),
  }
}

// Lists each room once for each of its places.
fn rooms_of_places(places: [Places]) -> List<Size> {
  claim result.size == places.sum(), every room in result { room < places.size }
  claim every room, count in places { headcount(result, room) == count }

  var beds = List<Size>()
  for room, count in places { beds.grow_by(count, room) }
  beds
}
