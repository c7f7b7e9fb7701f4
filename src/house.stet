// All that the group has entered: the rent, the rooms, the guests, their values and who sleeps
// where.
import unicode
import ./money { Cents }
import ./placement { Placement }

// A person or a couple. `values` says what each room is worth to them, and none is a blank.
pub data Guest { name: Text, values: List<Cents?> }

pub type House {
  pub readonly rent: Cents? = none,
  pub readonly rooms: List<Text>,
  // shared with the earlier houses that are kept for undo
  pub readonly guests: List<Frozen<Guest>>,
  pub readonly placement: Placement,
}
  claim @guests.size >= 1, @guests.size == @rooms.size == @placement.size()
  claim every guest in @guests { guest.values.size == @rooms.size }

pub table NameError | message: Str {
  blank             | "A name can't be blank."
  unprintable       | "A name can't have control characters in it."
  taken             | "That name is already on the board."
}

// The smallest house, with one room and one guest.
pub fn House.new() -> House {
  var placement = Placement.new()
  placement.add()
  House {
    rooms: ["Room 1"],
    guests: [Frozen.of(Guest { name: "Guest 1", values: [none] })],
    placement,
  }
}

pub fn House.size(self) -> Size { @guests.size }

pub fn House.room_name_of(self, guest: Size) -> Str { @rooms[@placement.room_of[guest]] }

// How many values are still to be entered.
pub fn House.blank_count(self) -> Int {
  @guests.sum(guest => guest.values.count(value => value is none))
}

pub fn House.set_rent(edit self, rent: Cents) { @rent = rent }

pub fn House.set_value(edit self, guest: Size, room: Size, value: Cents) {
  require guest < @size(), room < @size()

  @guests[guest].edit_value(entered => entered.values[room] = value)
}

pub fn House.rename_guest(edit self, guest: Size, typed: Str) {
  require guest < @size()

  name = checked_name(typed, @guest_names(), guest)
  @guests[guest].edit_value(entered => entered.name = name)
}

pub fn House.rename_room(edit self, room: Size, typed: Str) {
  require room < @size()

  @rooms[room] = checked_name(typed, @rooms, room)
}

// Moves a guest into a room. Whoever was there gets the room that the guest has left.
pub fn House.move_guest(edit self, guest: Size, room: Size) {
  require guest < @size(), room < @size()
  claim @placement.room_of[guest] == room
  claim identical(self, House { ..old self, placement: @placement })

  @placement.swap(guest, @placement.guest_in(room))
}

pub fn House.set_placement(edit self, take after: Placement) {
  require after.size() == @size()
  claim identical(self, House { ..old self, placement: after })

  @placement = after
}

// Adds a room, and a guest to sleep in it. Nobody has given a value for either yet.
pub fn House.add_room(edit self) {
  guest_name = unused_name("Guest", @guest_names())
  @rooms.push(unused_name("Room", @rooms))
  for edit guest in @guests { guest.edit_value(entered => entered.values.push(none)) }
  @guests.push(Frozen.of(Guest { name: guest_name, values: List.filled(@rooms.size, none) }))
  @placement.add()
}

// Removes a guest, and the room that they're in.
pub fn House.remove_guest(edit self, leaving: Size) {
  require leaving < @size(), @size() > 1

  room = @placement.room_of[leaving]
  _ = @rooms.remove(room)
  _ = @guests.remove(leaving)
  for edit guest in @guests { _ = guest.edit_value(entered => entered.values.remove(room)) }
  @placement.remove(leaving)
}

fn House.guest_names(self) -> List<Text> { @guests.map(guest => guest.name) }

// Returns the name that was typed, if it can stand at position `at` of `names`.
fn checked_name(typed: Str, names: [Text], at: Size) -> Text {
  name = unicode.trim(typed)
  if name.is_empty() { fail NameError.blank }
  if name.chars.any(char => char.is_unsafe_to_print()) { fail NameError.unprintable }
  if find_name(names, name) is some(holder) and holder != at { fail NameError.taken }
  name
}

fn unused_name(kind: Str, names: [Text]) -> Text {
  var number = names.size + 1
  while find_name(names, "{kind} {number}") is not none { number += 1 }
  "{kind} {number}"
}

fn find_name(names: [Text], name: Str) -> Size? {
  key = unicode.name_key(name)
  names.find_where(other => unicode.name_key(other) == key)
}
