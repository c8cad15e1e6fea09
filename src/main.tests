// Starting and ending the program.
import file_details
import ./samples
import ./technician {
  Way, edit_hall, edit_map, end_by, hall_with_wall, paint_on_changed_hall, press, run_program,
  screen, send, wait, write_map,
}

with technician

// Returns as soon as the screen shows it.
fn paint_a_wall() {
  send("lw")
  while not screen().contains("1,0 wall") { wait(1ms) }
}

// Starting

test "it needs a map's name" {
  run_as_written()
  Env.arguments = []
  expect run_program(() => {}) == 2 and Fs.files.is_empty()
  expect Log.lines == ["lanes: too few arguments for MAP: expected 1 (see --help)"]
}

test "a folder isn't a map" {
  run_as_written()
  Env.arguments = ["."]
  expect run_program(() => {}) == 1 and Fs.files.is_empty()
  expect Log.lines == ["lanes: .: it's a folder"]
}

test "a file that isn't a map is left alone" {
  run_as_written()
  expect edit_map("shopping list", () => {}) == 1 and Fs.files["hall.txt"] == "shopping list"
  expect Log.lines == ["lanes: hall.txt: line 1 isn't part of a map"]
}

test "it says so if there's no terminal" {
  Terminal.attached = false
  expect run_program(() => {}) == 1
    and Log.lines.any(line => line.contains("can't use the terminal"))
}

// Ending with a map that can be saved

test "q saves the map and quits, and the terminal is put back" {
  run_as_written()
  expect edit_map(" C   .\n", () => send("Lsq")) == 0 and Terminal.mode is :normal
  expect Fs.files["hall.txt"] == " C > S\n"
}

test "Ctrl-C isn't a success, but the work is saved" {
  run_as_written()
  expect edit_map(" .\n", () => send("s\x03")) == 130 and Fs.files["hall.txt"] == " S\n"
}

test "after SIGTERM, the work is saved and the terminal is put back" {
  run_as_written()

  // The key and the signal both come between two of the regular saves.
  Signals.after(1200ms, :term)
  _ = edit_map(" .\n", () => {
    wait(100ms)
    send("s")
  })

  expect Terminal.mode is :normal and Signals.exit_signal == :term
  expect Fs.files["hall.txt"] == " S\n"
}

test "whenever a signal comes among keys, frames and saves, the file has each wall that was shown" {
  run_as_written()
  write_map(" .   .   .\n")

  // The first regular save comes at 500 ms.
  Signals.after(1ms * each(490..550), :term)
  pause = each(95ms, 105ms, 115ms)
  _ = run_program(arrives_after: 400ms, () => {
    send("w")
    wait(pause)
    send("lw")
  })

  // A change to the row sends all of it again, so the last one that's sent has every wall.
  shown =
    Stdout.out.utf8_lossy().split_text("\x1b[3;1H").list().last() else panic("no row was drawn")
  expect shown.contains("▒▒▒") and io.read_text("hall.txt").count("#") >= shown.count("▒▒▒")
  expect io.list_names(".") == ["hall.txt"] and Log.lines.is_empty() and Terminal.mode is :normal
}

// Ending with a map that can't be saved

test "a map that can't be saved is printed at the end" {
  run_as_written()
  Fs.free_bytes = 0
  exit_code = edit_map(" .   .\n", () => {
    send("sL")
    wait(2s)
    end_by(:q)
  })

  expect exit_code == 1 and Fs.files["hall.txt"] == " .   .\n"
  expect Stdout.out.contains("NOT SAVED") and Stdout.out.contains(" S > .\n")
}

test "closing the terminal leaves a map that can't be saved in a new file" {
  run_as_written()
  _ = edit_hall(() => {
    paint_on_changed_hall()
    end_by(:hup)
  })

  expect io.read_text("hall.txt") == "{samples.hall_text()}\n"
  expect io.read_text("hall.txt.unsaved") == hall_with_wall(1, 0)
}

test "a map that can't be saved takes the next name if the first is taken, and is still printed" {
  run_as_written()
  io.save("hall.txt.unsaved", "mine")
  exit_code = edit_hall(() => {
    paint_on_changed_hall()
    end_by(:q)
  })

  expect exit_code == 1 and Stdout.out.ends_with("{hall_with_wall(1, 0)}\n")
  expect Log.lines == [
    "lanes: the map is printed above and kept in hall.txt.unsaved2, since it can't be saved: another program has changed hall.txt",
  ]

  expect io.read_text("hall.txt.unsaved2") == hall_with_wall(1, 0)
  expect io.read_text("hall.txt.unsaved") == "mine"
  expect io.read_text("hall.txt") == "{samples.hall_text()}\n"
}

test "the last line says so if a map can't be kept in a new file either" {
  run_as_written()
  exit_code = edit_hall(() => {
    Fs.free_bytes = 0
    _ = press("lwq")
  })

  expect exit_code == 1 and Stdout.out.ends_with("{hall_with_wall(1, 0)}\n")
  expect io.list_names(".") == ["hall.txt"]
  expect Log.lines.last() is some(line)
    and line.contains("hall.txt.unsaved can't be written either")
}

// Every way to end

test "however it ends, the map is in its file or else in the first free one, and nothing else changes" {
  run_as_written()
  (way, trouble, taken) = (each(Way.all), each("none", "changed", "read-only"), each(0, 1, 5))
  names: List<Text> = ["", "2", "3", "4", "5", "6"]
  file_details.make_symlink("hall.txt", "link")
  io.save("hall.txt.unsaved7", "mine")
  if taken > 0 { io.save("hall.txt.unsaved", "") }
  if taken > 1 {
    io.make_folders("hall.txt.unsaved2")
    file_details.make_symlink("nowhere", "hall.txt.unsaved3")
    file_details.make_symlink("hall.txt", "hall.txt.unsaved4")
    io.save("hall.txt.unsaved5", hall_with_wall(1, 0))
  }

  var expected = copy Fs.files
  exit_code = edit_hall(() => {
    if trouble == "changed" { write_map(" S\n") }
    if trouble == "read-only" { file_details.chmod("hall.txt", 0o444) }
    paint_a_wall()
    wait(each(0s, 2s))
    end_by(way)
  })

  if trouble == "none" {
    expected["hall.txt"] = copy hall_with_wall(1, 0).bytes
    expect Log.lines.is_empty()
  } else {
    unsaved_file = "hall.txt.unsaved{names[taken]}"
    expected["hall.txt"] = if trouble == "changed" {
      copy " S\n".bytes
    } else {
      copy samples.hall_text().bytes
    }

    expected[unsaved_file] = copy hall_with_wall(1, 0).bytes
    expect exit_code == 1 and Stdout.out.ends_with("{hall_with_wall(1, 0)}\n")
    expect Log.lines.last() is some(line) and line.contains(" kept in {unsaved_file}, ")
  }

  expect Fs.files == expected
  expect (Signals.exit_signal is not none) == (way is :term | :hup)
}
