// All that the group has entered: the rent, the rooms, the guests, their values, who sleeps where
// and who's pinned there.
import unicode
import ./money { Cents }
import ./placement { Placement, Places, headcount }

// A person or a couple. `values` says what a place in each room is worth to them. None is a blank.
pub data Guest { name: Text, values: List<Cents?>, is_pinned: Bool = false }

pub type House {
  pub readonly rent: Cents? = none,
  pub readonly rooms: List<Text>,
  // shared with the earlier houses that are kept for undo
  pub readonly guests: List<Frozen<Guest>>,
  pub readonly placement: Placement,
}
  claim @guests.size >= 1, @guests.size == @placement.guest_count()
  claim @rooms.size >= 1, @rooms.size == @placement.room_count()
  claim every guest in @guests { guest.values.size == @rooms.size }

pub type NameError = blank | unprintable | taken | starred

NameError is Shown {
  fn text(self) -> Text {
    match self {
      :blank => "A name can't be blank."
      :unprintable => "A name can't have control characters in it."
      :taken => "That name is already on the board."
      :starred => "A guest's name can't start with *, which marks a pinned guest."
    }
  }
}

// Why a change was refused: it would have moved this guest out of the room that they're pinned in.
pub data PinError { guest: Text, room: Text }

PinError is Shown {
  fn text(self) -> Text { "{@guest} is pinned in {@room}. Unpin them first." }
}

// The smallest house, with one room and one guest.
pub fn House.new() -> House {
  var placement = Placement.new()
  placement.add_room_and_guest()
  House {
    rooms: ["Room 1"],
    guests: [Frozen.of(Guest { name: "Guest 1", values: [none] })],
    placement,
  }
}

pub fn House.guest_count(self) -> Size { @guests.size }
pub fn House.room_count(self) -> Size { @rooms.size }

pub fn House.room_name_of(self, guest: Size) -> Str { @rooms[@placement.room_of[guest]] }

// A room's name, which is marked if nobody is in it.
pub fn House.room_label(self, room: Size) -> Text {
  if @placement.is_empty(room) { "{@rooms[room]} (empty)" } else { @rooms[room] }
}

// How many values are still to be entered.
pub fn House.blank_count(self) -> Int {
  @guests.sum(guest => guest.values.count(value => value is none))
}

pub spec fn House.is_with_rent(self, before: House, rent: Cents) -> Bool {
  identical(self, House { ..before, rent })
}

pub fn House.set_rent(edit self, rent: Cents) {
  claim @is_with_rent(old self, rent)

  @rent = rent
}

// Whether this is `before`, apart from the name, the values and the pin of one guest.
pub spec fn House.differs_only_in(self, before: House, guest: Size) -> Bool {
  @rent == before.rent
    and @rooms == before.rooms
    and @placement == before.placement
    and every other in 0..@guest_count() {
      other == guest or @guests[other] == before.guests[other]
    }
}

// Whether this is `before`, with one value entered.
pub spec fn House.is_with_value(
  self,
  before: House,
  guest: Size,
  room: Size,
  value: Cents,
) -> Bool {
  @differs_only_in(before, guest)
    and guest < @guest_count()
    and room < @room_count()
    and @guests[guest].name == before.guests[guest].name
    and @guests[guest].values == before.guests[guest].values.with_item_at(room, some(value))
    and @guests[guest].is_pinned == before.guests[guest].is_pinned
}

pub fn House.set_value(edit self, guest: Size, room: Size, value: Cents) {
  require guest < @guest_count(), room < @room_count()
  claim @is_with_value(old self, guest, room, value)

  @guests[guest].edit_value(entered => entered.values[room] = value)
}

pub spec fn House.is_with_guest_name(self, before: House, guest: Size, name: Str) -> Bool {
  @differs_only_in(before, guest)
    and guest < @guest_count()
    and @guests[guest].name == name
    and @guests[guest].values == before.guests[guest].values
    and @guests[guest].is_pinned == before.guests[guest].is_pinned
}

pub fn House.rename_guest(edit self, guest: Size, typed: Str) {
  require guest < @guest_count()
  claim if succeeds { @is_with_guest_name(old self, guest, unicode.trim(typed)) }
  claim if fails { identical(self, old self) }

  name = checked_name(typed, @guest_names(), guest)
  if looks_pinned(name) { fail NameError.starred }
  @guests[guest].edit_value(entered => entered.name = name)
}

pub spec fn House.is_with_pin_toggled(self, before: House, guest: Size) -> Bool {
  @differs_only_in(before, guest)
    and guest < @guest_count()
    and @guests[guest].name == before.guests[guest].name
    and @guests[guest].values == before.guests[guest].values
    and @guests[guest].is_pinned != before.guests[guest].is_pinned
}

pub fn House.toggle_pin(edit self, guest: Size) {
  require guest < @guest_count()
  claim @is_with_pin_toggled(old self, guest)

  @guests[guest].edit_value(entered => entered.is_pinned = not entered.is_pinned)
}

pub spec fn House.is_with_room_name(self, before: House, room: Size, name: Str) -> Bool {
  @rent == before.rent
    and @guests == before.guests
    and @placement == before.placement
    and room < @room_count()
    and @rooms[room] == name
    and every other in 0..@room_count() { other == room or @rooms[other] == before.rooms[other] }
}

pub fn House.rename_room(edit self, room: Size, typed: Str) {
  require room < @room_count()
  claim if succeeds { @is_with_room_name(old self, room, unicode.trim(typed)) }
  claim if fails { identical(self, old self) }

  @rooms[room] = checked_name(typed, @rooms, room)
}

// Whether a pinned guest would have another room in `room_of`.
pub spec fn House.moves_pinned(self, room_of: [Size]) -> Bool {
  any guest, own in @placement.room_of { @guests[guest].is_pinned and room_of.get(guest) != own }
}

// Fails for the first pinned guest who'd have another room in `room_of`.
fn House.check_pins(self, room_of: [Size]) {
  require room_of.size == @guest_count()
  claim fails == @moves_pinned(room_of)

  for guest, entered in @guests {
    if entered.is_pinned and room_of[guest] != @placement.room_of[guest] { fail @pin_error(guest) }
  }
}

fn House.pin_error(self, guest: Size) -> PinError {
  proved require guest < @guest_count(), @guests[guest].is_pinned

  PinError { guest: @guests[guest].name, room: @room_name_of(guest) }
}

// Whether a pinned guest is in `room`, and isn't among the first `kept` who are.
pub spec fn House.displaces_pinned(self, room: Int, kept: Int) -> Bool {
  any guest, entered in @guests {
    entered.is_pinned and @placement.displaces(guest, room, kept)
  }
}

pub spec fn House.is_with_places(self, before: House, room: Size, places: Places) -> Bool {
  @rent == before.rent
    and @rooms == before.rooms
    and @guests == before.guests
    and @placement.is_with_places(before.placement, room, places)
}

pub fn House.set_places(edit self, room: Size, places: Places) {
  require room < @room_count()
  spec had = old @placement.places
  claim fails
    == (had.sum() - had[room] + places < @guest_count()
      or (old self).displaces_pinned(room, places))
  claim if fails { identical(self, old self) } else { @is_with_places(old self, room, places) }

  var after = copy @placement
  after.set_places(room, places)
  @check_pins(after.room_of)
  @placement = after
}

// Whether the rent, names, values, pins and places are those of `before`, wherever the guests
// sleep.
pub spec fn House.has_entries_of(self, before: House) -> Bool {
  @rent == before.rent
    and @rooms == before.rooms
    and @guests == before.guests
    and @placement.places == before.placement.places
}

// Whether a guest could trade with any of several others for a place in this room, and has to.
pub fn House.needs_partner(self, guest: Size, room: Size) -> Bool {
  require guest < @guest_count(), room < @room_count()
  claim result
    == (@placement.room_of[guest] != room
      and not @guests[guest].is_pinned
      and 1 < headcount(@placement.room_of, room) == @placement.places[room])

  @placement.room_of[guest] != room
    and not @guests[guest].is_pinned
    and @placement.places[room] > 1
    and not @placement.has_free_place(room)
}

// Whether a guest is now in a room, and nobody else has moved unless they were there and it was
// full.
pub spec fn House.is_with_guest_in(self, before: House, guest: Size, room: Size) -> Bool {
  was = before.placement
  @guest_count() == before.guest_count()
    and @placement.room_of.get(guest) == room
    and every other, had in was.room_of {
      is_traded = had == room and not was.has_free_place(room)
      other == guest
        or @placement.room_of[other] == if is_traded { was.room_of[guest] } else { had }
    }
}

// Whether a guest can't get into a room unless they, or the guest who fills it, are unpinned.
pub spec fn House.is_kept_out(self, guest: Size, room: Size) -> Bool {
  own = @placement.room_of.get(guest) else return false
  own != room
    and (@guests[guest].is_pinned
      or @placement.places.get(room) == 1 and @displaces_pinned(room, 0))
}

// Moves a guest into a free place, or trades them with whoever has a single room.
pub fn House.move_guest(edit self, guest: Size, room: Size) {
  require guest < @guest_count(), room < @room_count()
  require not @needs_partner(guest, room)
  claim @has_entries_of(old self), fails == (old self).is_kept_out(guest, room)
  claim if fails { identical(self, old self) } else { @is_with_guest_in(old self, guest, room) }

  if @placement.room_of[guest] == room { return }
  if @placement.places[room] == 1 and @placement.room_of.find(room) is some(partner) {
    @trade(guest, partner)  // This checks both pins, and names the first in the table.
  } else if @guests[guest].is_pinned {
    fail @pin_error(guest)
  } else {
    @placement.take_free_place(guest, room)
  }
}

pub fn House.trade(edit self, guest: Size, partner: Size) {
  require guest < @guest_count(), partner < @guest_count()
  spec traded = (old @placement.room_of).swapped(guest, partner)
  claim @has_entries_of(old self), fails == (old self).moves_pinned(traded)
  claim if fails { identical(self, old self) } else { @placement.room_of == traded }

  var after = copy @placement
  after.swap(guest, partner)
  @set_placement(after)
}

pub fn House.set_placement(edit self, take after: Placement) {
  require after.guest_count() == @guest_count(), after.places == @placement.places
  claim fails == (old self).moves_pinned(after.room_of)
  claim identical(self, if fails { old self } else { House { ..old self, placement: after } })

  @check_pins(after.room_of)
  @placement = after
}

// Whether the guests of `before` are still first, with a blank for one more room.
pub spec fn House.has_new_column(self, before: House) -> Bool {
  @rent == before.rent
    and @placement.places == before.placement.places + [1]
    and @rooms[..before.room_count()] == before.rooms
    and @guest_count() >= before.guest_count()
    and every guest, was in before.guests {
      @guests[guest].name == was.name
        and @guests[guest].values == was.values + [none]
        and @guests[guest].is_pinned == was.is_pinned
    }
}

// Whether there's one more guest than in `before`, who's unpinned and whose values are all blank.
pub spec fn House.has_new_row(self, before: House) -> Bool {
  @guest_count() == before.guest_count() + 1
    and every value in @guests[before.guest_count()].values { value is none }
    and not @guests[before.guest_count()].is_pinned
}

pub spec fn House.is_with_new_room(self, before: House) -> Bool {
  @has_new_column(before) and @placement.room_of == before.placement.room_of
}

// Adds an empty room.
pub fn House.add_room(edit self) {
  claim @is_with_new_room(old self)

  add_column(edit @rooms, edit @guests)
  @placement.add_room()
}

pub spec fn House.is_with_new_guest(self, before: House) -> Bool {
  last = before.guest_count()
  @has_new_row(before)
    and @rent == before.rent
    and @rooms == before.rooms
    and @guests[..last] == before.guests
    and @placement.places == before.placement.places
    and @placement.room_of[..last] == before.placement.room_of
    and before.placement.is_full_before(@placement.room_of[last])
}

// Adds a guest, in the first room with a free place.
pub fn House.add_guest(edit self) {
  claim fails == (old @placement).is_full_before(@room_count())
  claim if fails { identical(self, old self) } else { @is_with_new_guest(old self) }

  guest = @new_guest(@room_count())
  @placement.add_guest()
  @guests.push(guest)
}

pub spec fn House.is_with_new_room_and_guest(self, before: House) -> Bool {
  @has_new_column(before)
    and @has_new_row(before)
    and @placement.room_of == before.placement.room_of + [before.room_count()]
}

// Adds a room, and a guest to sleep in it.
pub fn House.add_room_and_guest(edit self) {
  claim @is_with_new_room_and_guest(old self)

  guest = @new_guest(@room_count() + 1)
  add_column(edit @rooms, edit @guests)
  @guests.push(guest)
  @placement.add_room_and_guest()
}

fn add_column(edit rooms: List<Text>, edit guests: List<Frozen<Guest>>) {
  rooms.push(unused_name("Room", rooms))
  for edit guest in guests { guest.edit_value(entered => entered.values.push(none)) }
}

fn House.new_guest(self, blanks: Size) -> Frozen<Guest> {
  Frozen.of(Guest { name: unused_name("Guest", @guest_names()), values: List.filled(blanks, none) })
}

// Whether this is `before` without one guest. Everyone else has the same name, room and values.
pub spec fn House.is_without_guest(self, before: House, leaving: Size) -> Bool {
  leaving < before.guest_count()
    and @rent == before.rent
    and @rooms == before.rooms
    and @guests == before.guests.without(leaving)
    and @placement.places == before.placement.places
    and @placement.room_of == before.placement.room_of.without(leaving)
}

pub fn House.remove_guest(edit self, leaving: Size) {
  require leaving < @guest_count(), @guest_count() > 1
  claim @is_without_guest(old self, leaving)

  _ = @guests.remove(leaving)
  @placement.remove_guest(leaving)
}

// Whether this is `before` without one room. Everyone has the same name, and the same value for
// each room that's left.
pub spec fn House.is_without_room(self, before: House, gone: Size) -> Bool {
  @placement.is_without_room(before.placement, gone)
    and @rent == before.rent
    and @rooms == before.rooms.without(gone)
    and every guest, was in before.guests {
      @guests[guest].name == was.name
        and @guests[guest].values == was.values.without(gone)
        and @guests[guest].is_pinned == was.is_pinned
    }
}

pub fn House.remove_room(edit self, gone: Size) {
  require gone < @room_count()
  spec before = old self
  claim fails
    == (before.placement.places.sum() - before.placement.places[gone] < @guest_count()
      or before.displaces_pinned(gone, 0))
  claim if fails { identical(self, before) } else { @is_without_room(before, gone) }

  // Nobody else finds themselves in a room with another name.
  claim every guest, had in before.placement.room_of {
    had == gone or @room_name_of(guest) == before.room_name_of(guest)
  }

  claim every guest, was in before.guests {
    if was.is_pinned { @room_name_of(guest) == before.room_name_of(guest) }
  }

  @check_pins(@placement.rehoused(gone, 0))
  @placement.remove_room(gone)
  _ = @rooms.remove(gone)
  for edit guest in @guests { _ = guest.edit_value(entered => entered.values.remove(gone)) }
}

fn House.guest_names(self) -> List<Text> { @guests.map(guest => guest.name) }

// Returns the name that was typed, if it can stand at position `at` of `names`.
fn checked_name(typed: Str, names: [Text], at: Size) -> Text {
  name = unicode.trim(typed)
  if name.chars.all(char => is_invisible(char)) { fail NameError.blank }
  if name.chars.any(char => char.is_unsafe_to_print()) { fail NameError.unprintable }
  if find_name(names, name) is some(holder) and holder != at { fail NameError.taken }
  name
}

// Trimming leaves characters such as a zero-width space, which can come with pasted text.
fn is_invisible(char: Char) -> Bool { char.is_space() or unicode.is_default_ignorable(char) }

// Whether the first visible character is a star. The screen drops any before it that has no width.
fn looks_pinned(name: Str) -> Bool {
  name.chars.first_where(char => not is_invisible(char) and unicode.char_width(char) > 0) == '*'
}

fn unused_name(kind: Str, names: [Text]) -> Text {
  var number = names.size + 1
  while find_name(names, "{kind} {number}") is not none { number += 1 }
  "{kind} {number}"
}

fn find_name(names: [Text], name: Str) -> Size? {
  key = key_of(name)
  names.find_where(other => key_of(other) == key)
}

// Names that differ only in case, spacing or invisible characters have the same key.
fn key_of(name: Str) -> Text {
  visible = unicode.split_where(name, char => unicode.is_default_ignorable(char)).join("")
  unicode.name_key(unicode.words(visible).join(" "))
}
