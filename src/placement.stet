// Who sleeps where, and how many each room can hold. Guests and rooms are known by their positions.
part placement_lemmas

pub type Places = Int where 1 <= it <= 20

pub type PlaceError = not_a_count | too_few

PlaceError is Shown {
  fn text(self) -> Text {
    match self {
      :not_a_count => "Type a whole number of places, from 1 to 20."
      :too_few => "That would leave someone without a place. Add a room or more places first."
    }
  }
}

pub fn parse_places(typed: Str) -> Places {
  count = typed.trim().parse_digits(10) else fail PlaceError.not_a_count
  Places.of(count) else fail PlaceError.not_a_count
}

pub type Placement {
  pub readonly places: List<Places>,  // by room
  pub readonly room_of: List<Size>,   // by guest
}
  // Every guest is in a room of the house, and no room holds more guests than it has places.
  claim every room in @room_of { room < @places.size }
  claim every room, most in @places { headcount(@room_of, room) <= most }

pub spec fn headcount(room_of: [Size], room: Int) -> Int { room_of.count(own => own == room) }

pub fn Placement.new() -> Placement {
  claim result.guest_count() == 0, result.room_count() == 0

  Placement { places: [], room_of: [] }
}

pub fn Placement.of(take places: List<Places>, take room_of: List<Size>) -> Placement {
  proved require every room in room_of { room < places.size }
  proved require every room, most in places { headcount(room_of, room) <= most }

  Placement { places, room_of }
}

pub fn Placement.guest_count(self) -> Size { @room_of.size }
pub fn Placement.room_count(self) -> Size { @places.size }

pub fn Placement.is_empty(self, room: Size) -> Bool { not @room_of.has(room) }

pub fn Placement.has_free_place(self, room: Size) -> Bool {
  require room < @room_count()
  claim result == (headcount(@room_of, room) < @places[room])

  @room_of.count(own => own == room) < @places[room]
}

// Whether some room has both a guest and a free place.
pub fn Placement.has_partly_filled_room(self) -> Bool {
  @room_of.any(room => @has_free_place(room))
}

// Lists a room's guests in the order of the table.
pub fn Placement.guests_in(self, room: Size) -> List<Size> {
  claim result.size == headcount(@room_of, room)
  claim every guest in result { guest < @guest_count() and @room_of[guest] == room }
  claim every guest, own in @room_of { own != room or result.has(guest) }
  claim every at, guest in result {
    every earlier in 0..at { result[earlier] < guest }
  }

  var guests = List<Size>()
  for guest, own in @room_of {
    if own == room { guests.push(guest) }
  }

  guests
}

// Adds an empty room with one place.
pub fn Placement.add_room(edit self) {
  claim @places == old @places + [1], @room_of == old @room_of

  @places.push(1)
}

// Whether every room before this one is full.
pub spec fn Placement.is_full_before(self, room: Int) -> Bool {
  every earlier, most in @places { earlier >= room or headcount(@room_of, earlier) == most }
}

// Adds a guest, in the first room with a free place.
pub fn Placement.add_guest(edit self) {
  spec last = old @guest_count()
  claim fails == (old self).is_full_before(@room_count())
  claim if fails {
    identical(self, old self)
  } else {
    @places == old @places
      and @guest_count() == last + 1
      and @room_of[..last] == old @room_of
      and (old self).is_full_before(@room_of[last])
  }

  room = first_free_room(@places, @room_of, none) else fail PlaceError.too_few
  @room_of.push(room)
}

// Adds a guest, in a new room with one place.
pub fn Placement.add_room_and_guest(edit self) {
  claim @places == old @places + [1], @room_of == old @room_of + [old @room_count()]

  @room_of.push(@room_count())
  @places.push(1)
}

fn first_free_room(places: [Places], room_of: [Size], skipped: Size?) -> Size? {
  claim if result is some(room) {
    room < places.size and skipped != room and headcount(room_of, room) < places[room]
  }

  claim every room in 0..(result else places.size) {
    skipped == room or headcount(room_of, room) >= places[room]
  }

  for room, most in places {
    if skipped != room and room_of.count(own => own == room) < most { return room }
  }

  none
}

// Whether a guest is in `room`, and isn't among the first `kept` who are.
pub spec fn Placement.displaces(self, guest: Int, room: Int, kept: Int) -> Bool {
  0 <= guest < @guest_count()
    and @room_of[guest] == room
    and headcount(@room_of[..guest], room) >= kept
}

// Returns each guest's room once all but the first `kept` have left `room`. They go in the order of
// the table, each to the first other room with a free place.
pub fn Placement.rehoused(self, room: Size, kept: Size) -> List<Size> {
  require room < @room_count()
  claim fails == (@places.sum() - @places[room] + kept < @guest_count())
  claim if succeeds {
    result.size == @guest_count()
      and (every own in result { own < @room_count() })
      and (every other, most in @places {
        headcount(result, other) <= if other == room { kept } else { most }
      })
      and every guest, own in @room_of { (result[guest] != own) == @displaces(guest, room, kept) }
  }

  var room_of = copy @room_of, seen = 0
  for guest, own in @room_of {
    invariant room_of.size == @guest_count(), seen == headcount(@room_of[..guest], room)
    invariant headcount(room_of, room) == headcount(@room_of, room) - max(seen - kept, 0)

    if own != room { continue }
    proof other_rooms_hold_the_rest(@places, room_of, room)
    if seen >= kept {
      room_of[guest] = first_free_room(@places, room_of, room) else fail PlaceError.too_few
    }

    seen += 1
  }

  proof other_rooms_hold_the_rest(@places, room_of, room)
  room_of
}

// Whether this is `before` with so many places in one room, and only those who lost theirs have
// moved.
pub spec fn Placement.is_with_places(self, before: Placement, room: Size, places: Places) -> Bool {
  room < before.room_count()
    and @places == before.places.with_item_at(room, places)
    and @guest_count() == before.guest_count()
    and every guest, own in before.room_of {
      (@room_of[guest] != own) == before.displaces(guest, room, places)
    }
}

pub fn Placement.set_places(edit self, room: Size, places: Places) {
  require room < @room_count()
  claim fails == ((old @places).sum() - (old @places)[room] + places < old @guest_count())
  claim if fails { identical(self, old self) } else { @is_with_places(old self, room, places) }

  @room_of = @rehoused(room, places)
  @places[room] = places
}

// Where the guest or the room that's at position `at` was, before the one at `gone` was removed.
pub spec fn position_before(at: Int, gone: Int) -> Int {
  if at < gone { at } else { at + 1 }
}

pub fn Placement.remove_guest(edit self, guest: Size) {
  require guest < @guest_count()
  claim @places == old @places, @room_of == (old @room_of).without(guest)

  _ = @room_of.remove(guest)
}

// Whether this is `before` without one room, and only that room's guests have moved.
pub spec fn Placement.is_without_room(self, before: Placement, gone: Size) -> Bool {
  gone < before.room_count()
    and @places == before.places.without(gone)
    and @guest_count() == before.guest_count()
    and every guest, had in before.room_of {
      had == gone or position_before(@room_of[guest], gone) == had
    }
}

// The later rooms each move up one position.
pub fn Placement.remove_room(edit self, gone: Size) {
  require gone < @room_count()
  claim fails == ((old @places).sum() - (old @places)[gone] < old @guest_count())
  claim if fails { identical(self, old self) } else { @is_without_room(old self, gone) }

  @room_of = @rehoused(gone, 0).map(room => Size(if room < gone { room } else { room - 1 }))
  _ = @places.remove(gone)
}

pub fn Placement.take_free_place(edit self, guest: Size, room: Size) {
  require guest < @guest_count(), room < @room_count()
  proved require @has_free_place(room)
  claim @places == old @places, @room_of == (old @room_of).with_item_at(guest, room)

  @room_of[guest] = room
}

pub fn Placement.swap(edit self, a: Size, b: Size) {
  require a < @guest_count(), b < @guest_count()
  claim @places == old @places, @room_of == (old @room_of).swapped(a, b)

  @room_of.swap(a, b)
}

// Whether this is `before`, except that each guest in `chain` has taken the next one's place, and
// the last has gone to `end`.
pub spec fn Placement.is_moved_along(self, before: Placement, chain: [Size], end: Size) -> Bool {
  @places == before.places
    and @guest_count() == before.guest_count()
    and (every guest in chain { guest < @guest_count() })
    and (every guest in 0..@guest_count() {
      chain.has(guest) or @room_of[guest] == before.room_of[guest]
    })
    and every at in 0..chain.size {
      @room_of[chain[at]] == if at + 1 < chain.size { before.room_of[chain[at + 1]] } else { end }
    }
}

// `end` is the first guest's room, which makes a circle, or else one with a free place.
pub fn Placement.moved_along(self, chain: [Size], end: Size) -> Placement {
  proved require chain.size >= 1, every guest in chain { guest < @guest_count() }
  proved require every at in 0..chain.size {
    every earlier in 0..at { chain[earlier] != chain[at] }
  }

  proved require end < @room_count(), end == @room_of[chain[0]] or @has_free_place(end)
  claim result.is_moved_along(self, chain, end)
  claim every room in 0..@room_count() {
    headcount(result.room_of, room)
      == headcount(@room_of, room) - Int(room == @room_of[chain[0]]) + Int(room == end)
  }

  start = @room_of[chain[0]]
  var after = copy self
  for at in 1..chain.size {
    // The first guest's place is handed along, and ends up with the last.
    invariant after.is_moved_along(self, chain[..at], start)
    invariant every room in 0..@room_count() {
      headcount(after.room_of, room) == headcount(@room_of, room)
    }

    after.swap(chain[at - 1], chain[at])
  }

  if end != start { after.take_free_place(chain[chain.size - 1], end) }
  after
}
