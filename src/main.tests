import file_details
import ./grid { Cell }
import ./moves
import ./samples
import ./technician {
  Way, edit_hall, edit_map, end_by, escape, hall_with_wall, paint_on_changed_hall, press,
  run_program, screen, send, wait, write_map,
}

with technician

test "q saves the map and quits, and the terminal is put back" {
  run_as_written()
  expect edit_map(" C   .\n", () => send("Lsq")) == 0 and Terminal.mode is :normal
  expect Fs.files["hall.txt"] == " C > S\n"
}

test "markings are saved, and the map opens again with them" {
  run_as_written()
  exit_code = edit_map(map_file.encode(samples.forked_loop()), () => send("jlmaazzzvlmq"))
  expect exit_code == 0 and io.read_text("hall.txt").lines()[2].starts_with(` .  {.}>{.}>(.)`)
  opened = storage.open("hall.txt", "moves.csv").saved
  expect opened.cells().filter(cell => opened.marking(cell) == :empty_only)
    == [Cell(1, 1), Cell(2, 1)]
}

test "a paste is checked, exported and saved, and the copy is gone after quitting" {
  run_as_written()
  pasting = edit_hall(() => {
    expect press("llld{"l".repeat(8)}ie").contains("Exported 156 moves to moves.csv.")
    end_by(:q)
  })

  saved = io.read_text("hall.txt")
  expect pasting == 0 and samples.drawn(saved).kind(Cell(11, 0)) == :shelf

  reopening = run_program(() => {
    expect press("i").contains("Nothing has been copied.")
    end_by(:q)
  })

  expect reopening == 0 and io.read_text("hall.txt") == saved
}

test "the verdict appears without a key being pressed" {
  run_as_written()
  write_map(samples.small_loop)

  // That's before the first save, which would redraw the screen anyway.
  _ = run_program(arrives_after: 100ms, () => end_by(:term))
  expect Stdout.out.contains("PASSES")
}

test "a route plays by itself" {
  run_as_written()
  exit_code = edit_map(samples.small_loop, () => {
    send("llr")
    wait(8s)
    send("qq")
  })

  expect exit_code == 0 and Stdout.out.contains("[◄]")
}

test "a new map is created only once something is painted" {
  run_as_written()
  expect run_program(() => send("lq")) == 0 and not Fs.files.has("hall.txt")
  expect run_program(() => send("sq")) == 0 and Fs.files["hall.txt"].starts_with(" S   .")
}

test "the map is saved while the editor is still open" {
  run_as_written()
  _ = edit_map(" .\n", () => {
    send("s")
    wait(2s)
    expect Fs.files["hall.txt"] == " S\n"
    end_by(:q)
  })
}

test "Ctrl-C isn't a success, but the work is saved" {
  run_as_written()
  expect edit_map(" .\n", () => send("s\x03")) == 130 and Fs.files["hall.txt"] == " S\n"
}

test "after SIGTERM, the work is saved and the terminal is put back" {
  run_as_written()
  _ = edit_map(" .\n", () => {
    // Both come between two of the regular saves.
    wait(100ms)
    send("s")
    wait(100ms)
    end_by(:term)
  })

  expect Terminal.mode is :normal and Signals.exit_signal == :term
  expect Fs.files["hall.txt"] == " S\n"
}

test "a file that isn't a map is left alone" {
  run_as_written()
  expect edit_map("shopping list", () => {}) == 1 and Fs.files["hall.txt"] == "shopping list"
  expect Log.lines == ["lanes: hall.txt: line 1 isn't part of a map"]
}

test "a map that can't be saved is printed at the end" {
  run_as_written()
  Fs.free_bytes = 0
  exit_code = edit_map(" .   .\n", () => {
    send("sL")
    wait(2s)
    end_by(:q)
  })

  expect exit_code == 1 and Fs.files["hall.txt"] == " .   .\n"
  expect Stdout.out.contains("NOT SAVED") and Stdout.out.contains(" S > .\n")
}

test "e exports a map that passes" {
  run_as_written()
  expect edit_map(samples.small_loop, () => send("eq")) == 0
  expect Fs.files["moves.csv"].count(byte => byte == '\n') == 1 + 12
  expect Fs.files["moves.csv"].contains("\n3,3,2,3,west,any_shelf,no_shelf\n")
}

test "an export straight after a change waits for the check, and has that change" {
  run_as_written()
  exit_code = edit_map(samples.small_loop, () => {
    expect press("Le").contains("Exported 13 moves to moves.csv.")
    end_by(:q)
  })

  expect exit_code == 0
}

test "a map that has just stopped passing is exported only after y" {
  run_as_written()
  answer = each("y", "n")
  exit_code = edit_map(samples.small_loop, () => {
    expect press("jlte").contains("This map doesn't pass")
    send("{answer}q")
  })

  expect exit_code == 0 and Fs.files.has("moves.csv") == (answer == "y")
}

test "a yes is good for one export, and y by itself exports nothing" {
  run_as_written()
  exit_code = edit_map(" . > .   .\n", () => {
    for typed in ["ey", "lLye", "nq"] { _ = press(typed) }
  })

  expect exit_code == 0 and Fs.files["hall.txt"] == " . > . > .\n"
  expect Fs.files["moves.csv"].count(byte => byte == '\n') == 1 + 1
}

test "a y straight after e doesn't redo, however late it is, but one more does" {
  run_as_written()
  (pause, typed) = (each(0ms, 1s), each("jltzey", "jltzeyy"))
  exit_code = edit_hall(() => {
    for key in typed.chars {
      send("{key}")
      if pause > 0ms { wait(pause) }
    }

    wait(1s)
    end_by(:q)
  })

  expect exit_code == 0 and Fs.files["moves.csv"].count(byte => byte == '\n') == 1 + 154

  var expected = samples.hall()
  if typed == "jltzeyy" { expected.set_marking(Cell(1, 1), :bare) }
  expect io.read_text("hall.txt") == map_file.encode(expected)
  if typed == "jltzey" {
    expect Stdout.out.contains("Exported 154 moves to moves.csv.")
  }
}

test "an export never overwrites the map" {
  run_as_written()
  Env.arguments = ["hall.txt", "--moves", "./hall.txt"]
  exit_code = edit_map(samples.small_loop, () => {
    expect press("e").contains("that would overwrite the map")
    end_by(:q)
  })

  expect exit_code == 0 and Fs.files["hall.txt"] == samples.small_loop
}

test "an export leaves another map, or any other file, alone, even after a yes" {
  run_as_written()
  others: List<List<u8>> = [copy samples.queue_loop.bytes, copy "sku,count".bytes, [0xff, 0]]
  other = others[each(0..others.size)]
  Fs.files["b.txt"] = other
  Env.arguments = ["hall.txt", "--moves", "b.txt"]
  exit_code = edit_hall(() => {
    expect press(each("e", "jltey")).contains("Not exported: b.txt isn't an export.")
    end_by(:q)
  })

  expect exit_code == 0 and Fs.files["b.txt"] == other
}

test "an export creates its file, or replaces an empty one or an earlier export" {
  run_as_written()
  earlier = moves.to_csv(moves.allowed(samples.drawn(samples.queue_loop)))
  if each(false, true) { io.save("b.txt", each("", earlier, "\u{feff}{earlier}")) }
  Env.arguments = ["hall.txt", "--moves", "b.txt"]
  exit_code = edit_hall(() => {
    expect press("e").contains("Exported 154 moves to b.txt.")
    end_by(:q)
  })

  expect exit_code == 0 and Fs.files["b.txt"].count(byte => byte == '\n') == 1 + 154
}

test "an export that fails says so" {
  run_as_written()
  Fs.free_bytes = 0
  exit_code = edit_map(samples.small_loop, () => {
    expect press("e").contains("Not exported: moves.csv")
    end_by(:q)
  })

  expect exit_code == 0
}

test "it says so if there's no terminal" {
  Terminal.attached = false
  expect run_program(() => {}) == 1
    and Log.lines.any(line => line.contains("can't use the terminal"))
}

test "a slip onto Alt doesn't paint, move or export" {
  run_as_written()
  exit_code = edit_hall(() => {
    _ = press("{escape}f")
    _ = press("jlllll")
    for key in "cax\x7fle".chars { expect press("{escape}{key}").contains("5,1 floor") }
    end_by(:q)
  })

  expect exit_code == 0 and io.list_names(".") == ["hall.txt"]
  expect io.read_text("hall.txt") == samples.hall_text()
}

test "a slip onto Alt leaves a block open, and Esc alone ends it" {
  run_as_written()
  exit_code = edit_hall(() => {
    expect press("jlllllvll{escape}s").contains("Block from 5,1")
    _ = press(escape)
    _ = press("wq")
  })

  expect exit_code == 0 and io.read_text("hall.txt") == hall_with_wall(7, 1)
}

test "Alt-y isn't a yes, and leaves the question open" {
  run_as_written()
  _ = edit_hall(() => {
    expect press("jlt").contains("FAILS")
    expect press("e{escape}y").contains("Export the moves?") and not Fs.files.has("moves.csv")
    expect press("y").contains("Exported 154 moves")
    end_by(:q)
  })
}

const named_keys: List<Text> = [
  "[A", "[B", "[C", "[D", "[1;2C", "[H", "[F", "[3~", "[5~", "[6~", "[Z", "OP", "OH",
]

// Most terminals put an Esc in front for Alt, but xterm has its own form for a named key.
fn keys_with_alt() -> List<Text> {
  plain = List.filled_by(128, code => "{Char(u8(code))}")
    + "ąćęłńóśźżŁ".char_list().map(letter => "{letter}")
    + named_keys.map(name => "{escape}{name}")
  xterm = ["1;3C", "1;4C", "1;3H", "3;3~", "6;3~", "1;3P"].map(name => "{escape}[{name}")
  plain.map(key => "{escape}{key}") + xterm
}

test "no key with Alt changes the screen or any file, whatever is open" {
  run_as_written()

  // These open nothing, a block, the help, a route, resizing, the question, and a message.
  opening = each("", "vl", "?", "lllr ", "gl", "jlte", "d")
  _ = edit_hall(() => {
    // There's something to undo, to redo and to paste.
    _ = press("lwdhxz{opening}")
    before = (press(""), copy Fs.files)
    for key in keys_with_alt() {
      expect (key, press(key), Fs.files) == (key, before.0, before.1)
    }

    end_by(:ctrl_c)
  })
}

test "a key with Alt counts as the key after e, so a y behind it redoes" {
  run_as_written()
  _ = edit_hall(() => {
    expect press("lwze").contains("Exported")
    expect press("{escape}y").contains("Exported")
    _ = press("yq")
  })

  expect io.read_text("hall.txt") == hall_with_wall(1, 0)
}

test "closing the terminal leaves a map that can't be saved in a new file" {
  run_as_written()
  _ = edit_hall(() => {
    paint_on_changed_hall()
    end_by(:hup)
  })

  expect io.read_text("hall.txt") == "{samples.hall_text()}\n"
  expect io.read_text("hall.txt.unsaved") == hall_with_wall(1, 0)
}

test "a map that can't be saved takes the next name if the first is taken, and is still printed" {
  run_as_written()
  io.save("hall.txt.unsaved", "mine")
  exit_code = edit_hall(() => {
    paint_on_changed_hall()
    end_by(:q)
  })

  expect exit_code == 1 and Stdout.out.ends_with("{hall_with_wall(1, 0)}\n")
  expect Log.lines == [
    "lanes: the map is printed above and kept in hall.txt.unsaved2, since it can't be saved: another program has changed hall.txt",
  ]

  expect io.read_text("hall.txt.unsaved2") == hall_with_wall(1, 0)
  expect io.read_text("hall.txt.unsaved") == "mine"
  expect io.read_text("hall.txt") == "{samples.hall_text()}\n"
}

// Returns as soon as the screen shows it.
fn paint_a_wall() {
  send("lw")
  while not screen().contains("1,0 wall") { wait(1ms) }
}

test "however it ends, the map is in its file or else in the first free one, and nothing else changes" {
  run_as_written()
  (way, trouble, taken) = (each(Way.all), each("none", "changed", "read-only"), each(0, 1, 5))
  names: List<Text> = ["", "2", "3", "4", "5", "6"]
  file_details.make_symlink("hall.txt", "link")
  io.save("hall.txt.unsaved7", "mine")
  if taken > 0 { io.save("hall.txt.unsaved", "") }
  if taken > 1 {
    io.make_folders("hall.txt.unsaved2")
    file_details.make_symlink("nowhere", "hall.txt.unsaved3")
    file_details.make_symlink("hall.txt", "hall.txt.unsaved4")
    io.save("hall.txt.unsaved5", hall_with_wall(1, 0))
  }

  var expected = copy Fs.files
  exit_code = edit_hall(() => {
    if trouble == "changed" { write_map(" S\n") }
    if trouble == "read-only" { file_details.chmod("hall.txt", 0o444) }
    paint_a_wall()
    wait(each(0s, 2s))
    end_by(way)
  })

  if trouble == "none" {
    expected["hall.txt"] = copy hall_with_wall(1, 0).bytes
    expect Log.lines.is_empty()
  } else {
    unsaved_file = "hall.txt.unsaved{names[taken]}"
    expected["hall.txt"] = if trouble == "changed" {
      copy " S\n".bytes
    } else {
      copy samples.hall_text().bytes
    }

    expected[unsaved_file] = copy hall_with_wall(1, 0).bytes
    expect exit_code == 1 and Stdout.out.ends_with("{hall_with_wall(1, 0)}\n")
    expect Log.lines.last() is some(line) and line.contains(" kept in {unsaved_file}, ")
  }

  expect Fs.files == expected
  expect (Signals.exit_signal is not none) == (way is :term | :hup)
}

test "the last line says so if a map can't be kept in a new file either" {
  run_as_written()
  exit_code = edit_hall(() => {
    Fs.free_bytes = 0
    _ = press("lwq")
  })

  expect exit_code == 1 and Stdout.out.ends_with("{hall_with_wall(1, 0)}\n")
  expect io.list_names(".") == ["hall.txt"]
  expect Log.lines.last() is some(line)
    and line.contains("hall.txt.unsaved can't be written either")
}

test "Ctrl-Z saves the map before it suspends, whatever is open" {
  run_as_written()
  _ = edit_hall(() => {
    // All of this comes between two of the regular saves.
    wait(100ms)
    send("lw{each("", "v", "?", "g", "e", "llr")}\x1a")
    wait(200ms)
    expect io.read_text("hall.txt") == hall_with_wall(1, 0)
    end_by(:ctrl_c)
  })
}

test "a held key doesn't wait for a save each time it repeats" {
  run_as_written()
  _ = edit_hall(() => {
    var versions = Set<List<u8>>()
    for repeat in 0..20 {
      if repeat < 17 { send("L") }
      wait(30ms)
      versions.add(Fs.files["hall.txt"])
    }

    expect screen().contains("17,0 floor") and versions.size <= 3
    end_by(:q)
  })
}

test "whenever a signal comes among keys, frames and saves, the file has each wall that was shown" {
  run_as_written()
  write_map(" .   .   .\n")

  // The first regular save comes 100 ms after the technician does.
  (until_keys, until_signal) = (each(95ms, 105ms, 115ms), 1ms * each(90..150))
  _ = run_program(arrives_after: 400ms, () => {
    send("w")
    Signals.after(until_signal, :term)
    wait(until_keys)
    send("lw")
  })

  // A change to the row sends all of it again, so the last one that's sent has every wall.
  shown =
    Stdout.out.utf8_lossy().split_text("\x1b[3;1H").list().last() else panic("no row was drawn")
  expect shown.contains("▒▒▒") and io.read_text("hall.txt").count("#") >= shown.count("▒▒▒")
  expect io.list_names(".") == ["hall.txt"] and Log.lines.is_empty() and Terminal.mode is :normal
}

test "Tab ends a block and goes to a finding, F1 opens the help, and the key that closes it doesn't paint" {
  run_as_written()
  exit_code = edit_hall(() => {
    found = press("vl\t")
    expect not found.contains("Block from") and found.contains("1,1 floor")
    expect found.contains("1 of 4: One breakdown here cuts off the station at 16,2.")
    expect press("{escape}OP").contains("Help (any key closes it)")
    expect not press("w").contains("Help (any key closes it)")
    end_by(:q)
  })

  expect exit_code == 0 and io.read_text("hall.txt") == samples.hall_text()
}

test "Delete and Backspace each clear a shelf with its arrows" {
  run_as_written()
  _ = edit_hall(() => {
    expect press("lll{escape}[3~l\x7f").contains("PASSES, 4 warnings")
    expect press("e").contains("Exported 150 moves")
    end_by(:q)
  })

  expect io.read_text("hall.txt").lines()[..2] == [
    " #   .   .   .   .   S   S   S   S   S   S   .   .   .   .   .   .   .",
    "                     |   |   |   |   |   |",
  ]
}

test "a route can be paused, stepped and played on, and q closes only the route" {
  run_as_written()
  exit_code = edit_hall(() => {
    paused = press("lllr ")
    expect paused.contains("Step 1 of 87") and paused.contains("Space play")
    wait(1s)
    expect screen() == paused
    stepped = press("lll")
    expect stepped.contains("Step 4 of 87") and stepped.contains("At 1,3, facing north")
    _ = press(" ")
    wait(15s)
    expect screen().contains("Step 87 of 87")
    expect press("q").contains("3,0 shelf") and Terminal.mode is not :normal
    end_by(:q)
  })

  expect exit_code == 0
}

test "q cancels resizing, and only a second q quits" {
  run_as_written()
  exit_code = edit_hall(() => {
    expect press("gl").contains("Floor size: 19 by 8")
    expect press("q").contains("0,0 wall") and Terminal.mode is not :normal
    end_by(:q)
  })

  expect exit_code == 0 and io.read_text("hall.txt") == samples.hall_text()
}

test "saving goes on by itself once another program puts the file back" {
  run_as_written()
  exit_code = edit_hall(() => {
    paint_on_changed_hall()
    write_map(samples.hall_text())
    wait(2s)
    expect not screen().contains("NOT SAVED") and io.read_text("hall.txt") == hall_with_wall(1, 0)
    end_by(:q)
  })

  expect exit_code == 0 and io.list_names(".") == ["hall.txt"]
}

test "it needs a map's name" {
  run_as_written()
  Env.arguments = []
  expect run_program(() => {}) == 2 and Fs.files.is_empty()
  expect Log.lines == ["lanes: too few arguments for MAP: expected 1 (see --help)"]
}

test "a folder isn't a map" {
  run_as_written()
  Env.arguments = ["."]
  expect run_program(() => {}) == 1 and Fs.files.is_empty()
  expect Log.lines == ["lanes: .: it's a folder"]
}
