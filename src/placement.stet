// Who sleeps where. Guests and rooms are known by their positions, and there are as many of each.

pub type Placement { pub readonly room_of: List<Size> }
  // Every guest is in a room of the house, and no two are in the same one.
  claim every room in @room_of { room < @room_of.size }
  claim @room_of.all_distinct(room => room)

pub fn Placement.new() -> Placement {
  claim result.guest_count() == 0

  Placement { room_of: [] }
}

pub fn Placement.guest_count(self) -> Size { @room_of.size }

pub fn Placement.guest_in(self, room: Size) -> Size {
  require room < @guest_count()
  claim result < @guest_count() and @room_of[result] == room
  claim never panics

  proof pigeonhole_in_range(@room_of, each => each, 0, @guest_count())
  @room_of.find(room) else panic("there are as many guests as rooms, so no room is empty")
}

// Adds a guest, in a new room.
pub fn Placement.add(edit self) {
  claim @room_of == old @room_of + [old @guest_count()]

  @room_of.push(@guest_count())
}

// Where the guest or the room that's at position `at` was, before the one at `gone` was removed.
pub spec fn position_before(at: Int, gone: Int) -> Int {
  if at < gone { at } else { at + 1 }
}

// Removes a guest and their room. The later guests and rooms each move up one position.
pub fn Placement.remove(edit self, guest: Size) {
  require guest < @guest_count()
  claim @guest_count() == old @guest_count() - 1
  claim every at, room in @room_of {
    position_before(room, (old @room_of)[guest]) == (old @room_of)[position_before(at, guest)]
  }

  gone = @room_of[guest]
  @room_of = List.filled_by(@guest_count() - 1, at => {
    room = @room_of[if at < guest { at } else { at + 1 }]
    Size(if room < gone { room } else { room - 1 })
  })
}

pub fn Placement.swap(edit self, a: Size, b: Size) {
  require a < @guest_count(), b < @guest_count()
  claim @room_of == (old @room_of).swapped(a, b)

  @room_of.swap(a, b)
}

// Whether this is `before`, except that each guest in `circle` has taken the next one's room, and
// the last has taken the first one's.
pub spec fn Placement.is_rotation_of(self, before: Placement, circle: [Size]) -> Bool {
  @guest_count() == before.guest_count()
    and (every guest in circle { guest < @guest_count() })
    and (every guest in 0..@guest_count() {
      circle.has(guest) or @room_of[guest] == before.room_of[guest]
    })
    and every at in 0..circle.size {
      @room_of[circle[at]] == before.room_of[circle[if at + 1 < circle.size { at + 1 } else { 0 }]]
    }
}

pub fn Placement.rotated(self, circle: [Size]) -> Placement {
  require every guest in circle { guest < @guest_count() }
  require every at in 0..circle.size {
    every earlier in 0..at { circle[earlier] != circle[at] }
  }

  claim result.is_rotation_of(self, circle)

  var after = copy self
  for at in 1..circle.size {
    // The first guest's room is handed along, and ends up with the last.
    invariant after.is_rotation_of(self, circle[..min(at, circle.size)])

    after.swap(circle[at - 1], circle[at])
  }

  after
}

// Every placement uses each room once, so a sum over the guests' rooms is the same for all of them.
pub proof fn same_sum_over_rooms(a: Placement, b: Placement, amount: fn(Size) -> Int) {
  require a.guest_count() == b.guest_count()
  claim a.room_of.sum(amount) == b.room_of.sum(amount)

  pigeonhole_in_range(b.room_of, room => room, 0, b.guest_count())
  same_sum_in_any_order(a.room_of, b.room_of, amount)
}

proof fn same_sum_in_any_order(a: [Size], b: [Size], amount: fn(Size) -> Int) {
  require a.size == b.size, a.all_distinct(room => room), every room in a { b.has(room) }
  claim a.sum(amount) == b.sum(amount)

  if a.last() is some(last) and b.find(last) is some(at) {
    same_sum_in_any_order(a[..a.size - 1], b.without(at), amount)
  }
}
