// Why a cheapest matching of guests to places gives each guest a cheapest room.
part of target

// A room has a guest for each of its places that's taken.
proof fn taken_places_are_guests(beds: [Size], taken: [Size], room: Int) {
  require taken.all_distinct(bed => bed), every bed in taken { bed < beds.size }

  spec guests = headcount(taken.map(bed => beds[bed]), room)
  claim guests <= headcount(beds, room)
  claim guests == headcount(beds, room)
    or any bed, own in beds { own == room and not taken.has(bed) }

  first_places_are_guests(beds, taken, room, beds.size)
}

spec fn is_in(beds: [Size], bed: Int, room: Int) -> Bool {
  0 <= bed < beds.size and beds[bed] == room
}

proof fn first_places_are_guests(beds: [Size], taken: [Size], room: Int, end: Int) {
  require taken.all_distinct(bed => bed), 0 <= end <= beds.size

  spec guests = taken.count(bed => bed < end and is_in(beds, bed, room))
  claim guests <= headcount(beds[..end], room)
  claim guests == headcount(beds[..end], room)
    or any bed in 0..end { beds[bed] == room and not taken.has(bed) }

  if end > 0 { first_places_are_guests(beds, taken, room, end - 1) }
}
