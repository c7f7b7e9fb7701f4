// A plain model of the board, written from README.md and NOTES.md. Guests and rooms have ids that
// never change, so it shares none of the program's arithmetic on positions.
import random
import ./house { House }
import ./money { Cents }

pub data Named { id: Int, name: Text }

pub data Sheet {
  rent: Cents? = none,
  guests: List<Named> = [],
  rooms: List<Named> = [],
  values: Map<(Int, Int), Cents> = Map(),  // by the ids of a guest and a room
  room_ids: Map<Int, Int> = Map(),         // by the id of the guest who's in it
  next_id: Int = 0,
}

pub fn Sheet.with_rooms(count: Size) -> Sheet {
  var sheet = Sheet {}
  for _ in 0..count { sheet.add_room() }
  sheet
}

pub fn Sheet.value(self, guest: Named, room: Named) -> Cents? { @values.get((guest.id, room.id)) }

pub fn Sheet.room_of(self, guest: Named) -> Named {
  @rooms.first_where(room => @room_ids.get(guest.id) == room.id) else panic("they have no room")
}

pub fn Sheet.guest_in(self, room: Named) -> Named {
  @guests.first_where(guest => @room_of(guest) == room) else panic("it's empty")
}

pub fn Sheet.is_filled_in(self) -> Bool {
  @rent is not none and @guests.all(guest => @rooms.all(room => @value(guest, room) is not none))
}

pub fn Sheet.total(self) -> Int {
  @guests.sum(guest => Int(@value(guest, @room_of(guest)) else 0))
}

pub fn Sheet.add_room(edit self) {
  @guests.push(Named { id: @next_id, name: new_name("Guest", @guests) })
  @rooms.push(Named { id: @next_id + 1, name: new_name("Room", @rooms) })
  @room_ids[@next_id] = @next_id + 1
  @next_id += 2
}

pub fn Sheet.remove(edit self, guest: Named) {
  room = @room_of(guest)
  @guests.retain(other => other != guest)
  @rooms.retain(other => other != room)
}

pub fn Sheet.move_in(edit self, guest: Named, room: Named) {
  (displaced, vacated) = (@guest_in(room), @room_of(guest))
  @room_ids[displaced.id] = vacated.id
  @room_ids[guest.id] = room.id
}

// Returns false if the name is refused.
pub fn rename(edit list: List<Named>, at: Size, name: Str) -> Bool {
  if name.is_blank() or list.any(other => other != list[at] and is_called(other, name)) {
    return false
  }

  list[at].name = name
  true
}

fn is_called(item: Named, name: Str) -> Bool { item.name.lower_ascii() == name.lower_ascii() }

fn new_name(kind: Str, list: [Named]) -> Text {
  var number = list.size + 1
  while list.any(item => is_called(item, "{kind} {number}")) { number += 1 }
  "{kind} {number}"
}

pub fn Sheet.expect_same_as(self, home: House) {
  expect home.rent == @rent and home.rooms == @rooms.map(room => room.name)
  for at, guest in @guests {
    expect home.guests[at].name == guest.name and home.room_name_of(at) == @room_of(guest).name
    expect home.guests[at].values == @rooms.map(room => @value(guest, room))
  }
}

// A house with no blanks, whose guests have been shuffled among the rooms, and its sheet.
pub fn random_house(size: Size, most: Cents, edit rng: random.Rng) -> (House, Sheet) {
  var home = House.new(), sheet = Sheet.with_rooms(size)
  for _ in 1..size { home.add_room_and_guest() }
  rent = Cents(rng.below(most + 1))
  home.set_rent(rent)
  sheet.rent = rent
  for row, guest in copy sheet.guests {
    for column, room in copy sheet.rooms {
      value = Cents(rng.below(most + 1))
      home.set_value(row, column, value)
      sheet.values[(guest.id, room.id)] = value
    }

    column = rng.below(size)
    home.move_guest(row, column)
    sheet.move_in(guest, copy sheet.rooms[column])
  }

  (home, sheet)
}

// Writes an amount as the program should, without its formatter.
pub fn written(cents: Int) -> Text {
  var text = ".{(cents.abs() % 100).zero_pad(2)}", whole = cents.abs() / 100
  while whole >= 1000 {
    text = ",{(whole % 1000).zero_pad(3)}{text}"
    whole /= 1000
  }

  "{if cents < 0 { "-" } else { "" }}{whole}{text}"
}
