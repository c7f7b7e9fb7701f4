// Who sleeps where. Guests and rooms are known by their positions, and there are as many of each.

pub type Placement { pub readonly room_of: List<Size> }
  // Every guest is in a room of the house, and no two are in the same one.
  claim every room in @room_of { room < @room_of.size }
  claim @room_of.all_distinct(room => room)

pub fn Placement.new() -> Placement {
  claim result.size() == 0

  Placement { room_of: [] }
}

pub fn Placement.size(self) -> Size { @room_of.size }

pub fn Placement.guest_in(self, room: Size) -> Size {
  require room < @size()
  claim result < @size() and @room_of[result] == room

  @room_of.find(room) else panic("there are as many guests as rooms, so no room is empty")
}

// Adds a guest, in a new room.
pub fn Placement.add(edit self) {
  claim @room_of == old @room_of + [old @size()]

  @room_of.push(@size())
}

// Removes a guest and their room. The later guests and rooms each move up one position.
pub fn Placement.remove(edit self, guest: Size) {
  require guest < @size()
  claim @size() == old @size() - 1

  gone = @room_of[guest]
  @room_of = List.filled_by(@size() - 1, at => {
    room = @room_of[if at < guest { at } else { at + 1 }]
    Size(if room < gone { room } else { room - 1 })
  })
}

pub fn Placement.swap(edit self, a: Size, b: Size) {
  require a < @size(), b < @size()
  claim @room_of == (old @room_of).swapped(a, b)

  @room_of.swap(a, b)
}
