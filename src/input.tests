// Keys with Alt, from the terminal's bytes.
import io
import ./samples
import ./technician { edit_hall, end_by, escape, hall_with_wall, press }

with technician

const named_keys: List<Text> = [
  "[A", "[B", "[C", "[D", "[1;2C", "[H", "[F", "[3~", "[5~", "[6~", "[Z", "OP", "OH",
]

// Most terminals put an Esc in front for Alt, but xterm has its own form for a named key.
fn keys_with_alt() -> List<Text> {
  plain = List.filled_by(128, code => "{Char(u8(code))}")
    + "ąćęłńóśźżŁ".char_list().map(letter => "{letter}")
    + named_keys.map(name => "{escape}{name}")
  xterm = ["1;3C", "1;4C", "1;3H", "3;3~", "6;3~", "1;3P"].map(name => "{escape}[{name}")
  plain.map(key => "{escape}{key}") + xterm
}

test "a slip onto Alt doesn't paint, move or export" {
  run_as_written()
  exit_code = edit_hall(() => {
    _ = press("{escape}f")
    _ = press("jlllll")
    for key in "cax\x7fle".chars { expect press("{escape}{key}").contains("5,1 floor") }
    end_by(:q)
  })

  expect exit_code == 0 and io.list_names(".") == ["hall.txt"]
  expect io.read_text("hall.txt") == samples.hall_text()
}

test "a slip onto Alt leaves a block open, and Esc alone ends it" {
  run_as_written()
  exit_code = edit_hall(() => {
    expect press("jlllllvll{escape}s").contains("Block from 5,1")
    _ = press(escape)
    _ = press("wq")
  })

  expect exit_code == 0 and io.read_text("hall.txt") == hall_with_wall(7, 1)
}

test "Alt-y isn't a yes, and leaves the question open" {
  run_as_written()
  _ = edit_hall(() => {
    expect press("jlt").contains("FAILS")
    expect press("e{escape}y").contains("Export the moves?") and not Fs.files.has("moves.csv")
    expect press("y").contains("Exported 154 moves")
    end_by(:q)
  })
}

test "no key with Alt changes the screen or any file, whatever is open" {
  run_as_written()

  // These open nothing, a block, the help, a route, resizing, the question, and a message.
  opening = each("", "vl", "?", "lllr ", "gl", "jlte", "d")
  _ = edit_hall(() => {
    // There's something to undo, to redo and to paste.
    _ = press("lwdhxz{opening}")
    before = (press(""), copy Fs.files)
    for key in keys_with_alt() {
      expect (key, press(key), Fs.files) == (key, before.0, before.1)
    }

    end_by(:ctrl_c)
  })
}

test "a key with Alt counts as the key after e, so a y behind it redoes" {
  run_as_written()
  _ = edit_hall(() => {
    expect press("lwze").contains("Exported")
    expect press("{escape}y").contains("Exported")
    _ = press("yq")
  })

  expect io.read_text("hall.txt") == hall_with_wall(1, 0)
}
