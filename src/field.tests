import ./keys { down, left, pasted, right, up }

const texts = ["7", "1,200.50", "Ana & Ben", "東京", "e\u{301}", " "]
const moves = [up, down, right, left, keys.home, keys.end, keys.ctrl_right, keys.ctrl_left]
const edits = ["\x7f", "\x1b[3~", "\x1f", "\x1b\r"]  // Backspace, Delete, Ctrl-_ and Alt-Enter
const control_letters = "abdefhijkmnprtuwy"
const pastes = ["700\r\n\r\n", "700\r300\r\n5\n6\t7 ", "\n7"]

type Press = text(u8) | move(u8) | change(u8) | control(u8) | paste(u8)

fn Press.keys(self) -> Text {
  match self {
    :text(at) => texts[at % texts.size]
    :move(at) => moves[at % moves.size]
    :change(at) => edits[at % edits.size]
    :control(at) => "{Char(control_letters[at % control_letters.size] & 0x1f)}"
    :paste(at) => pasted(pastes[at % pastes.size])
  }
}

fn expect_same_as_text_input(presses: [Text], columns: Size) {
  var ours = ui.Session.new((columns, 1)), theirs = ui.Session.new((columns, 1))
  var editor = Editor.new([]), text = ""
  for press in presses {
    ours.send_keys(press)
    theirs.send_keys(press)
    drawn =
      ours.render((edit provider) => with ui.View = edit provider { show(edit editor, "850.00") })
    expected = theirs.render((edit provider) => with ui.View = edit provider {
      _ = ui.text_input("entry", edit text, placeholder: "850.00")
    })

    expect editor.text() == text
    expect (drawn.runs(), drawn.cursor) == (expected.runs(), expected.cursor)
  }
}

test "the field edits and draws just as the library's does" (presses: List<Press>, width: u8) {
  expect_same_as_text_input(presses.map(press => press.keys()), 1 + width % 40)
}

test "a key that does nothing doesn't split what Ctrl-_ undoes" {
  expect_same_as_text_input(["7", each("\x0e", "\x12"), "7", "\x1f"], 20)
}
