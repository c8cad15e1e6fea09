// These tests run the real main on a fake terminal. Time is simulated, so waiting takes no time.
import file_details
import sockets { FakeSignals }
import system { FakeDisk, FakeEnv, FakeLog, FakeStdin, FakeStdout }
import tasks
import unix { FakeTerminal }
import extra/tui
import ./grid { Cell }
import ./moves
import ./samples

with Env = FakeEnv { vars: Map(), arguments: ["hall.txt"] },
  Fs, Disk, FileInfo, FileControl = FakeDisk.new(),
  Log = FakeLog.new(),
  Signals = FakeSignals.new(),
  Stdin = FakeStdin { input: [], stays_open: true },
  Stdout, Console = FakeStdout.new(),
  Terminal = FakeTerminal.new()

fn write_map(text: Str) { Fs.files["hall.txt"] = copy text.bytes }

test "q saves the map and quits, and the terminal is put back" {
  // If the q were lost, the program would rightly keep running.
  run_as_written()
  write_map(" C   .\n")
  Stdin.after(1s, "Lsq")
  expect main() == 0 and Terminal.mode is :normal
  expect Fs.files["hall.txt"] == " C > S\n"
}

test "markings are saved, and the map opens again with them" {
  run_as_written()
  write_map(map_file.encode(samples.forked_loop()))
  Stdin.after(1s, "jlmaazzzvlmq")
  expect main() == 0 and io.read_text("hall.txt").lines()[2].starts_with(` .  {.}>{.}>(.)`)
  opened = storage.open("hall.txt", "moves.csv").saved
  expect opened.cells().filter(cell => opened.marking(cell) == :empty_only)
    == [Cell(1, 1), Cell(2, 1)]
}

test "a paste is checked, exported and saved, and the copy is gone after quitting" {
  run_as_written()
  write_map(samples.hall_text())
  Stdin.after(1s, "llld{"l".repeat(8)}ie")
  Stdin.after(2s, "q")
  expect main() == 0 and Stdout.out.contains("Exported 156 moves to moves.csv.")
  saved = io.read_text("hall.txt")
  expect samples.drawn(saved).kind(Cell(11, 0)) == :shelf

  Stdin.after(1s, "i")
  Stdin.after(2s, "q")
  expect main() == 0 and Stdout.out.contains("Nothing has been copied.")
  expect io.read_text("hall.txt") == saved
}

test "the verdict appears without a key being pressed" {
  run_as_written()
  write_map(samples.small_loop)
  Signals.after(100ms, :term)
  _ = main()
  expect Stdout.out.contains("PASSES")
}

test "a route plays by itself" {
  run_as_written()
  write_map(samples.small_loop)
  Stdin.after(1s, "llr")
  Stdin.after(9s, "qq")
  expect main() == 0 and Stdout.out.contains("[◄]")
}

test "a new map is created only once something is painted" {
  run_as_written()
  Stdin.after(1s, "lq")
  expect main() == 0 and not Fs.files.has("hall.txt")
  Stdin.after(1s, "sq")
  expect main() == 0 and Fs.files["hall.txt"].starts_with(" S   .")
}

test "the map is saved while the editor is still open" {
  run_as_written()
  write_map(" .\n")
  Stdin.after(1s, "s")
  Stdin.after(5s, "q")
  _ = tasks.all(
    () => main(),
    () => {
      _ = tasks.sleep(3s)
      expect Fs.files["hall.txt"] == " S\n"
    },
  )
}

test "Ctrl-C isn't a success, but the work is saved" {
  run_as_written()
  write_map(" .\n")
  Stdin.after(1s, "s\x03")
  expect main() == 130 and Fs.files["hall.txt"] == " S\n"
}

test "after SIGTERM, the work is saved and the terminal is put back" {
  run_as_written()  // If the signal were lost, the program would rightly keep running.
  write_map(" .\n")
  Stdin.after(1100ms, "s")
  Signals.after(1200ms, :term)
  _ = main()
  expect Terminal.mode is :normal and Signals.exit_signal == :term
  expect Fs.files["hall.txt"] == " S\n"
}

test "a file that isn't a map is left alone" {
  run_as_written()
  write_map("shopping list")
  expect main() == 1 and Fs.files["hall.txt"] == "shopping list"
  expect Log.lines == ["lanes: hall.txt: line 1 isn't part of a map"]
}

test "a map that can't be saved is printed at the end" {
  run_as_written()
  write_map(" .   .\n")
  Fs.free_bytes = 0
  Stdin.after(1s, "sL")
  Stdin.after(3s, "q")
  expect main() == 1 and Fs.files["hall.txt"] == " .   .\n"
  expect Stdout.out.contains("NOT SAVED") and Stdout.out.contains(" S > .\n")
}

test "of two editors that save at once, the second is refused" {
  run_as_written()
  write_map(" .\n")
  opened = storage.open("hall.txt", "moves.csv")
  texts: List<Text> = [" S\n", " P\n"]
  saved = tasks.map(texts, text => {
    var files = copy opened
    files.save(map_file.decode(text)) catch storage.Error(e) { return e.message }
    text
  })

  expect saved.count(text => text == "another program has changed hall.txt") == 1
  expect saved.count(text => Fs.files["hall.txt"] == text.bytes) == 1
}

test "e exports a map that passes" {
  run_as_written()
  write_map(samples.small_loop)
  Stdin.after(1s, "eq")
  expect main() == 0
  expect Fs.files["moves.csv"].count(byte => byte == '\n') == 1 + 12
  expect Fs.files["moves.csv"].contains("\n3,3,2,3,west,any_shelf,no_shelf\n")
}

test "an export straight after a change waits for the check, and has that change" {
  run_as_written()
  write_map(samples.small_loop)
  Stdin.after(1s, "Le")
  Stdin.after(2s, "q")
  expect main() == 0 and Stdout.out.contains("Exported 13 moves to moves.csv.")
}

test "a map that has just stopped passing is exported only after y" {
  run_as_written()
  write_map(samples.small_loop)
  answer = each("y", "n")
  Stdin.after(1s, "jlte")
  Stdin.after(2s, "{answer}q")
  expect main() == 0 and Stdout.out.contains("This map doesn't pass")
  expect Fs.files.has("moves.csv") == (answer == "y")
}

test "a yes is good for one export, and y by itself exports nothing" {
  run_as_written()
  write_map(" . > .   .\n")
  Stdin.after(1s, "ey")
  Stdin.after(2s, "lLye")
  Stdin.after(3s, "nq")
  expect main() == 0 and Fs.files["hall.txt"] == " . > . > .\n"
  expect Fs.files["moves.csv"].count(byte => byte == '\n') == 1 + 1
}

test "a y straight after e doesn't redo, however late it is, but one more does" {
  run_as_written()
  write_map(samples.hall_text())
  (pause, typed) = (each(0ms, 1s), each("jltzey", "jltzeyy"))
  for at, key in typed.char_list() { Stdin.after(1s + pause * at, "{key}") }
  Stdin.after(9s, "q")
  expect main() == 0 and Fs.files["moves.csv"].count(byte => byte == '\n') == 1 + 154

  var expected = samples.hall()
  if typed == "jltzeyy" { expected.set_marking(Cell(1, 1), :bare) }
  expect io.read_text("hall.txt") == map_file.encode(expected)
  if typed == "jltzey" {
    expect Stdout.out.contains("Exported 154 moves to moves.csv.")
  }
}

test "an export never overwrites the map" {
  run_as_written()
  write_map(samples.small_loop)
  Env.arguments = ["hall.txt", "--moves", "./hall.txt"]
  Stdin.after(1s, "e")
  Stdin.after(2s, "q")
  expect main() == 0 and Stdout.out.contains("that would overwrite the map")
  expect Fs.files["hall.txt"] == samples.small_loop
}

test "an export leaves another map, or any other file, alone, even after a yes" {
  run_as_written()
  write_map(samples.hall_text())
  others: List<List<u8>> = [copy samples.queue_loop.bytes, copy "sku,count".bytes, [0xff, 0]]
  other = others[each(0..others.size)]
  Fs.files["b.txt"] = other
  Env.arguments = ["hall.txt", "--moves", "b.txt"]
  Stdin.after(1s, each("e", "jltey"))
  Stdin.after(2s, "q")
  expect main() == 0 and Fs.files["b.txt"] == other
  expect Stdout.out.contains("Not exported: b.txt isn't an export.")
}

test "an export creates its file, or replaces an empty one or an earlier export" {
  run_as_written()
  write_map(samples.hall_text())
  earlier = moves.to_csv(moves.allowed(samples.drawn(samples.queue_loop)))
  if each(false, true) { io.save("b.txt", each("", earlier, "\u{feff}{earlier}")) }
  Env.arguments = ["hall.txt", "--moves", "b.txt"]
  Stdin.after(1s, "e")
  Stdin.after(2s, "q")
  expect main() == 0 and Stdout.out.contains("Exported 154 moves to b.txt.")
  expect Fs.files["b.txt"].count(byte => byte == '\n') == 1 + 154
}

test "an export that fails says so" {
  run_as_written()
  write_map(samples.small_loop)
  Fs.free_bytes = 0
  Stdin.after(1s, "e")
  Stdin.after(2s, "q")
  expect main() == 0 and Stdout.out.contains("Not exported: moves.csv")
}

test "it says so if there's no terminal" {
  Terminal.attached = false
  expect main() == 1 and Log.lines.any(line => line.contains("can't use the terminal"))
}

const escape = "\x1b"

// The text that's on the terminal now.
fn screen() -> Text {
  var pane = tui.Pane.new(80, 24, 0)
  _ = pane.push(Stdout.out)
  pane.frame(0).text()
}

// Types the keys all at once, and returns the screen half a second later.
fn press(typed: Str) -> Text {
  Stdin.after(0s, typed)
  _ = tasks.sleep(500ms)
  screen()
}

// Runs main on the hall, beside a technician who has to end it. Returns the exit code.
fn edit_hall(technician: concurrent fn()) -> u8 {
  write_map(samples.hall_text())
  (exit_code, _) = tasks.all(
    () => main(),
    () => {
      _ = tasks.sleep(1s)
      technician()
    },
  )

  exit_code
}

fn hall_with_wall(x: Int, y: Int) -> Text {
  var floor = samples.hall()
  floor.stamp(Cell(x, y), :wall)
  map_file.encode(floor)
}

test "a slip onto Alt doesn't paint, move or export" {
  run_as_written()
  exit_code = edit_hall(() => {
    _ = press("{escape}f")
    _ = press("jlllll")
    for key in "cax\x7fle".chars { expect press("{escape}{key}").contains("5,1 floor") }
    _ = press("q")
  })

  expect exit_code == 0 and io.list_names(".") == ["hall.txt"]
  expect io.read_text("hall.txt") == samples.hall_text()
}

test "a slip onto Alt leaves a block open, and Esc alone ends it" {
  run_as_written()
  exit_code = edit_hall(() => {
    expect press("jlllllvll{escape}s").contains("Block from 5,1")
    _ = press(escape)
    _ = press("wq")
  })

  expect exit_code == 0 and io.read_text("hall.txt") == hall_with_wall(7, 1)
}

test "Alt-y isn't a yes, and leaves the question open" {
  run_as_written()
  _ = edit_hall(() => {
    expect press("jlt").contains("FAILS")
    expect press("e{escape}y").contains("Export the moves?") and not Fs.files.has("moves.csv")
    expect press("y").contains("Exported 154 moves")
    _ = press("q")
  })
}

const named_keys: List<Text> = [
  "[A", "[B", "[C", "[D", "[1;2C", "[H", "[F", "[3~", "[5~", "[6~", "[Z", "OP", "OH",
]

// Most terminals put an Esc in front for Alt, but xterm has its own form for a named key.
fn keys_with_alt() -> List<Text> {
  plain = List.filled_by(128, code => "{Char(u8(code))}")
    + "ąćęłńóśźżŁ".char_list().map(letter => "{letter}")
    + named_keys.map(name => "{escape}{name}")
  xterm = ["1;3C", "1;4C", "1;3H", "3;3~", "6;3~", "1;3P"].map(name => "{escape}[{name}")
  plain.map(key => "{escape}{key}") + xterm
}

test "no key with Alt changes the screen or any file, whatever is open" {
  run_as_written()

  // These open nothing, a block, the help, a route, resizing, the question, and a message.
  opening = each("", "vl", "?", "lllr ", "gl", "jlte", "d")
  _ = edit_hall(() => {
    // There's something to undo, to redo and to paste.
    _ = press("lwdhxz{opening}")
    before = (press(""), copy Fs.files)
    for key in keys_with_alt() {
      expect (key, press(key), Fs.files) == (key, before.0, before.1)
    }

    _ = press("\x03")
  })
}

test "a key with Alt counts as the key after e, so a y behind it redoes" {
  run_as_written()
  _ = edit_hall(() => {
    expect press("lwze").contains("Exported")
    expect press("{escape}y").contains("Exported")
    _ = press("yq")
  })

  expect io.read_text("hall.txt") == hall_with_wall(1, 0)
}

// Another program adds an empty line to the hall, and then a wall is painted at 1,0.
fn paint_on_changed_hall() {
  write_map("{samples.hall_text()}\n")
  _ = press("lw")
  expect press("").contains("NOT SAVED")
}

test "closing the terminal leaves a map that can't be saved in a new file" {
  run_as_written()
  _ = edit_hall(() => {
    paint_on_changed_hall()
    Signals.after(0s, :hup)
  })

  expect io.read_text("hall.txt") == "{samples.hall_text()}\n"
  expect io.read_text("hall.txt.unsaved") == hall_with_wall(1, 0)
}

test "a map that can't be saved takes the next name if the first is taken, and is still printed" {
  run_as_written()
  io.save("hall.txt.unsaved", "mine")
  exit_code = edit_hall(() => {
    paint_on_changed_hall()
    _ = press("q")
  })

  expect exit_code == 1 and Stdout.out.ends_with("{hall_with_wall(1, 0)}\n")
  expect Log.lines == [
    "lanes: the map is printed above and kept in hall.txt.unsaved2, since it can't be saved: another program has changed hall.txt",
  ]

  expect io.read_text("hall.txt.unsaved2") == hall_with_wall(1, 0)
  expect io.read_text("hall.txt.unsaved") == "mine"
  expect io.read_text("hall.txt") == "{samples.hall_text()}\n"
}

// Returns as soon as the screen shows it.
fn paint_a_wall() {
  Stdin.after(0s, "lw")
  while not screen().contains("1,0 wall") { _ = tasks.sleep(1ms) }
}

type Way = q | ctrl_c | term | hup | end_of_input

fn end_by(way: Way) {
  match way {
    :q => Stdin.after(0s, "q")
    :ctrl_c => Stdin.after(0s, "\x03")
    :term => Signals.after(0s, :term)
    :hup => Signals.after(0s, :hup)
    :end_of_input => {
      Stdin.stays_open = false
      Stdin.after(0s, "l")
    }
  }
}

test "however it ends, the map is in its file or else in the first free one, and nothing else changes" {
  run_as_written()
  (way, trouble, taken) = (each(Way.all), each("none", "changed", "read-only"), each(0, 1, 5))
  names: List<Text> = ["", "2", "3", "4", "5", "6"]
  file_details.make_symlink("hall.txt", "link")
  io.save("hall.txt.unsaved7", "mine")
  if taken > 0 { io.save("hall.txt.unsaved", "") }
  if taken > 1 {
    io.make_folders("hall.txt.unsaved2")
    file_details.make_symlink("nowhere", "hall.txt.unsaved3")
    file_details.make_symlink("hall.txt", "hall.txt.unsaved4")
    io.save("hall.txt.unsaved5", hall_with_wall(1, 0))
  }

  var expected = copy Fs.files
  exit_code = edit_hall(() => {
    if trouble == "changed" { write_map(" S\n") }
    if trouble == "read-only" { file_details.chmod("hall.txt", 0o444) }
    paint_a_wall()
    _ = tasks.sleep(each(0s, 2s))
    end_by(way)
  })

  if trouble == "none" {
    expected["hall.txt"] = copy hall_with_wall(1, 0).bytes
    expect Log.lines.is_empty()
  } else {
    unsaved_file = "hall.txt.unsaved{names[taken]}"
    expected["hall.txt"] = if trouble == "changed" {
      copy " S\n".bytes
    } else {
      copy samples.hall_text().bytes
    }

    expected[unsaved_file] = copy hall_with_wall(1, 0).bytes
    expect exit_code == 1 and Stdout.out.ends_with("{hall_with_wall(1, 0)}\n")
    expect Log.lines.last() is some(line) and line.contains(" kept in {unsaved_file}, ")
  }

  expect Fs.files == expected
  expect (Signals.exit_signal is not none) == (way is :term | :hup)
}

test "the last line says so if a map can't be kept in a new file either" {
  run_as_written()
  exit_code = edit_hall(() => {
    Fs.free_bytes = 0
    _ = press("lwq")
  })

  expect exit_code == 1 and Stdout.out.ends_with("{hall_with_wall(1, 0)}\n")
  expect io.list_names(".") == ["hall.txt"]
  expect Log.lines.last() is some(line)
    and line.contains("hall.txt.unsaved can't be written either")
}

test "Ctrl-Z saves the map before it suspends, whatever is open" {
  run_as_written()
  Stdin.after(1100ms, "lw{each("", "v", "?", "g", "e", "llr")}\x1a")
  _ = edit_hall(() => {
    _ = tasks.sleep(300ms)
    expect io.read_text("hall.txt") == hall_with_wall(1, 0)
    end_by(:ctrl_c)
  })
}

test "a held key doesn't wait for a save each time it repeats" {
  run_as_written()
  for repeat in 0..17 { Stdin.after(1s + 30ms * repeat, "L") }
  _ = edit_hall(() => {
    var versions = Set<List<u8>>()
    for _ in 0..20 {
      _ = tasks.sleep(30ms)
      versions.add(Fs.files["hall.txt"])
    }

    expect screen().contains("17,0 floor") and versions.size <= 3
    end_by(:q)
  })
}

test "whenever a signal comes among keys, frames and saves, the file has each wall that was shown" {
  run_as_written()
  write_map(" .   .   .\n")
  Stdin.after(400ms, "w")
  Stdin.after(each(495ms, 505ms, 515ms), "lw")
  Signals.after(1ms * each(490..550), :term)
  _ = main()

  // A change to the row sends all of it again, so the last one that's sent has every wall.
  shown =
    Stdout.out.utf8_lossy().split_text("\x1b[3;1H").list().last() else panic("no row was drawn")
  expect shown.contains("▒▒▒") and io.read_text("hall.txt").count("#") >= shown.count("▒▒▒")
  expect io.list_names(".") == ["hall.txt"] and Log.lines.is_empty() and Terminal.mode is :normal
}

test "Tab ends a block and goes to a finding, F1 opens the help, and the key that closes it doesn't paint" {
  run_as_written()
  exit_code = edit_hall(() => {
    found = press("vl\t")
    expect not found.contains("Block from") and found.contains("1,1 floor")
    expect found.contains("1 of 4: One breakdown here cuts off the station at 16,2.")
    expect press("{escape}OP").contains("Help (any key closes it)")
    expect not press("w").contains("Help (any key closes it)")
    _ = press("q")
  })

  expect exit_code == 0 and io.read_text("hall.txt") == samples.hall_text()
}

test "Delete and Backspace each clear a shelf with its arrows" {
  run_as_written()
  _ = edit_hall(() => {
    expect press("lll{escape}[3~l\x7f").contains("PASSES, 4 warnings")
    expect press("e").contains("Exported 150 moves")
    _ = press("q")
  })

  expect io.read_text("hall.txt").lines()[..2] == [
    " #   .   .   .   .   S   S   S   S   S   S   .   .   .   .   .   .   .",
    "                     |   |   |   |   |   |",
  ]
}

test "a route can be paused, stepped and played on, and q closes only the route" {
  run_as_written()
  exit_code = edit_hall(() => {
    paused = press("lllr ")
    expect paused.contains("Step 1 of 87") and paused.contains("Space play")
    _ = tasks.sleep(1s)
    expect screen() == paused
    stepped = press("lll")
    expect stepped.contains("Step 4 of 87") and stepped.contains("At 1,3, facing north")
    _ = press(" ")
    _ = tasks.sleep(15s)
    expect screen().contains("Step 87 of 87")
    expect press("q").contains("3,0 shelf") and Terminal.mode is not :normal
    _ = press("q")
  })

  expect exit_code == 0
}

test "q cancels resizing, and only a second q quits" {
  run_as_written()
  exit_code = edit_hall(() => {
    expect press("gl").contains("Floor size: 19 by 8")
    expect press("q").contains("0,0 wall") and Terminal.mode is not :normal
    _ = press("q")
  })

  expect exit_code == 0 and io.read_text("hall.txt") == samples.hall_text()
}

test "saving goes on by itself once another program puts the file back" {
  run_as_written()
  exit_code = edit_hall(() => {
    paint_on_changed_hall()
    write_map(samples.hall_text())
    _ = tasks.sleep(2s)
    expect not screen().contains("NOT SAVED") and io.read_text("hall.txt") == hall_with_wall(1, 0)
    _ = press("q")
  })

  expect exit_code == 0 and io.list_names(".") == ["hall.txt"]
}

test "it needs a map's name" {
  run_as_written()
  Env.arguments = []
  expect main() == 2 and Fs.files.is_empty()
  expect Log.lines == ["lanes: too few arguments for MAP: expected 1 (see --help)"]
}

test "a folder isn't a map" {
  run_as_written()
  Env.arguments = ["."]
  expect main() == 1 and Fs.files.is_empty()
  expect Log.lines == ["lanes: .: it's a folder"]
}
