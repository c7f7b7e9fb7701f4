// A plain model of the board, written from README.md and NOTES.md. Guests and rooms have ids that
// never change, so it shares none of the program's arithmetic on positions.
import random
import ./helpers
import ./house { House }
import ./money { Cents }
import ./placement { Places }

pub data Named { id: Int, name: Text }

pub data Sheet {
  rent: Cents? = none,
  guests: List<Named> = [],
  rooms: List<Named> = [],
  values: Map<(Int, Int), Cents> = Map(),  // by the ids of a guest and a room
  room_ids: Map<Int, Int> = Map(),         // by the id of the guest who's in it
  places: Map<Int, Int> = Map(),           // by the id of a room
  pinned: Set<Int> = Set(),                // the ids of guests
  next_id: Int = 0,
}

pub fn Sheet.with_rooms(count: Size) -> Sheet {
  var sheet = Sheet {}
  for _ in 0..count { sheet.add_room_and_guest() }
  sheet
}

pub fn Sheet.value(self, guest: Named, room: Named) -> Cents? { @values.get((guest.id, room.id)) }

pub fn Sheet.room_of(self, guest: Named) -> Named {
  @rooms.first_where(room => @room_ids.get(guest.id) == room.id) else panic("they have no room")
}

pub fn Sheet.guests_in(self, room: Named) -> List<Named> {
  @guests.filter(guest => @room_ids.get(guest.id) == room.id)
}

pub fn Sheet.places_in(self, room: Named) -> Int {
  @places.get(room.id) else panic("it isn't a room")
}

pub fn Sheet.has_free_place(self, room: Named) -> Bool { @guests_in(room).size < @places_in(room) }

pub fn Sheet.is_pinned(self, guest: Named) -> Bool { @pinned.has(guest.id) }

pub fn Sheet.toggle_pin(edit self, guest: Named) {
  if @is_pinned(guest) { _ = @pinned.swap_remove(guest.id) } else { _ = @pinned.add(guest.id) }
}

// The first pinned guest who has another room in `next`.
pub fn Sheet.first_uprooted(self, next: Sheet) -> Named? {
  copy next.guests.first_where(guest => {
    @is_pinned(guest) and next.room_of(guest).id != @room_of(guest).id
  })
}

pub fn Sheet.most_roommates(self) -> Int {
  @rooms.map(room => @guests_in(room).size).max() else panic("there's no room")
}

pub fn Sheet.is_filled_in(self) -> Bool {
  @rent is not none and @guests.all(guest => @rooms.all(room => @value(guest, room) is not none))
}

pub fn Sheet.total(self) -> Int {
  @guests.sum(guest => Int(@value(guest, @room_of(guest)) else 0))
}

pub fn Sheet.add_room(edit self) {
  @rooms.push(Named { id: @next_id, name: new_name("Room", @rooms) })
  @places[@next_id] = 1
  @next_id += 1
}

pub fn Sheet.add_guest_in(edit self, room: Named) {
  @guests.push(Named { id: @next_id, name: new_name("Guest", @guests) })
  @room_ids[@next_id] = room.id
  @next_id += 1
}

pub fn Sheet.add_room_and_guest(edit self) {
  @add_room()
  @add_guest_in(@rooms[@rooms.size - 1])
}

// Each guest goes to the first room with a free place. Returns false if there's none for someone.
fn Sheet.rehouse(edit self, homeless: [Named]) -> Bool {
  for guest in homeless {
    room = @rooms.first_where(each => @has_free_place(each)) else return false
    @room_ids[guest.id] = room.id
  }

  true
}

// Returns false if it's refused.
pub fn Sheet.set_places(edit self, room: Named, places: Int) -> Bool {
  if not 1 <= places <= 20 { return false }
  @places[room.id] = places
  sleepers = @guests_in(room)
  @rehouse(sleepers[min(places, sleepers.size)..])
}

// Returns false if it's refused.
pub fn Sheet.remove(edit self, item: Named) -> Bool {
  @guests.retain(other => other != item)
  @rooms.retain(other => other != item)
  not @guests.is_empty() and @rehouse(@guests_in(item))
}

// In a full room, the guest trades with the one who's at position `choice` there.
pub fn Sheet.move_in(edit self, guest: Named, room: Named, choice: Size) {
  if not @has_free_place(room) { @room_ids[@guests_in(room)[choice].id] = @room_of(guest).id }
  @room_ids[guest.id] = room.id
}

// Returns false if the name is refused.
pub fn rename(edit list: List<Named>, at: Size, name: Str) -> Bool {
  if name.is_blank() or list.any(other => other != list[at] and is_called(other, name)) {
    return false
  }

  list[at].name = name
  true
}

fn is_called(item: Named, name: Str) -> Bool { item.name.lower_ascii() == name.lower_ascii() }

fn new_name(kind: Str, list: [Named]) -> Text {
  var number = list.size + 1
  while list.any(item => is_called(item, "{kind} {number}")) { number += 1 }
  "{kind} {number}"
}

pub fn Sheet.expect_same_as(self, home: House) {
  expect home.rent == @rent and home.rooms == @rooms.map(room => room.name)
  expect home.guests.size == @guests.size
    and home.placement.places == @rooms.map(room => @places_in(room))
  for at, guest in @guests {
    expect home.guests[at].name == guest.name and home.room_name_of(at) == @room_of(guest).name
    expect home.guests[at].values == @rooms.map(room => @value(guest, room))
    expect home.guests[at].is_pinned == @is_pinned(guest)
  }
}

// A house with no blanks, whose guests are in these rooms, and its sheet.
pub fn random_house(
  places: [Places],
  room_of: [Size],
  most: Cents,
  edit rng: random.Rng,
) -> (House, Sheet) {
  var home = helpers.blank_house(places, room_of), sheet = Sheet {}
  for room, count in places {
    sheet.add_room()
    sheet.places[sheet.rooms[room].id] = count
  }

  for room in room_of { sheet.add_guest_in(sheet.rooms[room]) }
  rent = Cents(rng.below(most + 1))
  home.set_rent(rent)
  sheet.rent = rent
  for row, guest in copy sheet.guests {
    for column, room in copy sheet.rooms {
      value = Cents(rng.below(most + 1))
      home.set_value(row, column, value)
      sheet.values[(guest.id, room.id)] = value
    }
  }

  (home, sheet)
}

// Writes an amount as the program should, without its formatter.
pub fn written(cents: Int) -> Text {
  var text = ".{(cents.abs() % 100).zero_pad(2)}", whole = cents.abs() / 100
  while whole >= 1000 {
    text = ",{(whole % 1000).zero_pad(3)}{text}"
    whole /= 1000
  }

  "{if cents < 0 { "-" } else { "" }}{whole}{text}"
}
