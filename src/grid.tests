import random
import extra/term_ui as ui
import ./helpers { house_of, shared_house }
import ./money { Cents }
import ./readback
import ./report
import ./sheet

fn drawn(home: House, at: Cursor, columns: Int, rows: Rows) -> Frame {
  var frame = Frame.new((columns, rows.height()))
  draw(edit frame, Board.of(home), at, rows)
  frame
}

fn lines_of(frame: Frame) -> List<Text> { frame.text().lines().map(line => copy line.trim_end()) }

test "each room shows who's in it and their share" {
  var home = house_of(1000_00, [[200_00, 800_00], [600_00, 400_00]])
  home.move_guest(0, 1)
  frame = drawn(home, Cursor { row: 2, column: 1 }, 80, Rows { guests: 2, has_rule: true })
  expect lines_of(frame)[1..] == [
    "Rent 1,000.00     Suite      Loft",
    "──────────────────────────────────",
    "Ann              200.00   [800.00]",
    "Bo              [600.00]   400.00",
    "Places                1         1",
    "──────────────────────────────────",
    "Sleeps here          Bo       Ann",
    "Share            400.00    600.00",
  ]
  expect ui.highlighted_text(frame).trim() == "[600.00]"
}

test "roommates have a line each, or share one if rows are short, and an empty room has no share" {
  values: List<List<Cents>> = [[700, 300, 0], [500, 350, 0], [460, 400, 0]]
  home = shared_house(1252, values, [1, 2, 3], [0, 1, 1])
  expect lines_of(drawn(home, Cursor {}, 80, Rows { guests: 3, sleepers: 2 }))[6..] == [
    "Places              1         2         3",
    "Sleeps here       Ann        Bo   (empty)",
    "                             Cy",
    "Share            6.51      3.00+        -",
  ]
  expect lines_of(drawn(home, Cursor {}, 80, Rows { guests: 3 }))[7]
    == "Sleeps here       Ann    Bo, Cy   (empty)"
}

test "however few lines a room's guests get, each of them is listed once" {
  count = each(1..=20)
  lines = each(1..=count)
  home = helpers.blank_house([20], List.filled(count, 0))
  shown = lines_of(drawn(home, Cursor {}, 240, Rows { guests: count, sleepers: lines }))
  names = shown[count + 4..shown.size - 1].map(line => copy line.trim_prefix("Sleeps here").trim())
  expect names.join(", ") == home.guests.map(guest => guest.name).join(", ")
}

test "there are no shares while a value is blank" {
  var home = house_of(1000_00, [[200_00]])
  home.add_room_and_guest()
  lines = lines_of(drawn(home, Cursor {}, 80, Rows { guests: 2 }))
  expect lines[3].words().list() == ["Ann", "[200.00]", "?"]
  expect lines[7].words().list() == ["Share", "?", "?"]
}

test "a large house shows the page that the cursor is on" {
  values = List.filled_by(20, guest => List.filled_by(20, room => Cents(guest * 100 + room)))
  frame = drawn(house_of(0, values), Cursor { row: 20, column: 8 }, 80, Rows { guests: 6 })
  expect frame.text().contains("guests 15-20 of 20, rooms 7-12 of 20")
  expect ui.highlighted_text(frame).trim() == "19.07"
}

test "long names are cut short, and large amounts aren't" {
  var home = house_of(money.max_cents, [[money.max_cents, 0], [0, 0]])
  home.rename_guest(0, "東京".repeat(30))
  text = drawn(home, Cursor {}, 60, Rows { guests: 2 }).text()
  expect text.contains("[9,999,999,999.99]") and text.contains("…")
}

test "every page has each value, name and share under its own room" (seed: u64) {
  var rng = random.new(seed)
  size = 1 + rng.below(12)
  most = rng.choice([9, 2000_00, money.max_cents]) else panic("there are three")
  (places, room_of) = helpers.random_rooms(size, edit rng)
  (home, now) = sheet.random_house(places, room_of, most, edit rng)
  (guest, room) = (rng.below(size), rng.below(places.size))
  (columns, space) = (70 + rng.below(40), 1 + rng.below(12))
  rows = Rows { guests: min(size, space), sleepers: now.most_roommates(), has_rule: space > size }
  frame = drawn(home, Cursor { row: guest + 1, column: room + 1 }, columns, rows)

  readback.read_printout(now, report.write(Board.of(home))).expect_table(now, frame.text())
  value = now.value(now.guests[guest], now.rooms[room]) else panic("nothing is blank")
  expect ui.highlighted_text(frame).replace("→", "").trim_chars(ascii_set("[] "))
    == sheet.written(value)
}
