// The program while it runs. Exports are in src/exporting.tests.
import io
import ./grid { Cell }
import ./map_file
import ./samples
import ./technician {
  edit_hall, edit_map, end_by, escape, hall_with_wall, paint_on_changed_hall, press, run_program,
  screen, send, wait, write_map,
}

with technician

// Keys, with the real check and timers behind them

test "the hall goes from a fault to its mend and the export, as README.md shows" {
  run_as_written()
  exit_code = edit_hall(() => {
    expect screen().contains("PASSES, 4 warnings")
    expect press("jlt").contains("FAILS: 1 fault, 4 warnings")
    expect press("n").contains("1 of 5: Trap: a loaded robot can get in and never leave.")
    expect press("t").contains("PASSES, 4 warnings")
    expect press("e").contains("Exported 154 moves to moves.csv.")
    end_by(:q)
  })

  expect exit_code == 0 and io.read_text("hall.txt") == samples.hall_text()
}

test "the verdict appears without a key being pressed" {
  run_as_written()
  write_map(samples.small_loop)

  // That's before the first save, which would redraw the screen anyway.
  _ = run_program(arrives_after: 100ms, () => {
    expect screen().contains("PASSES")
    end_by(:term)
  })
}

test "Tab ends a block and goes to a finding, F1 opens the help, and the key that closes it doesn't paint" {
  run_as_written()
  exit_code = edit_hall(() => {
    found = press("vl\t")
    expect not found.contains("Block from") and found.contains("1,1 floor")
    expect found.contains("1 of 4: One breakdown here cuts off the station at 16,2.")
    expect press("{escape}OP").contains("Help (any key closes it)")
    expect not press("w").contains("Help (any key closes it)")
    end_by(:q)
  })

  expect exit_code == 0 and io.read_text("hall.txt") == samples.hall_text()
}

test "Delete and Backspace each clear a shelf with its arrows" {
  run_as_written()
  _ = edit_hall(() => {
    expect press("lll{escape}[3~l\x7f").contains("PASSES, 4 warnings")
    expect press("e").contains("Exported 150 moves")
    end_by(:q)
  })

  expect io.read_text("hall.txt").lines()[..2] == [
    " #   .   .   .   .   S   S   S   S   S   S   .   .   .   .   .   .   .",
    "                     |   |   |   |   |   |",
  ]
}

test "a route plays by itself" {
  run_as_written()
  exit_code = edit_map(samples.small_loop, () => {
    send("llr")
    wait(8s)
    send("qq")
  })

  expect exit_code == 0 and Stdout.out.contains("[◄]")
}

test "a route can be paused, stepped and played on, and q closes only the route" {
  run_as_written()
  exit_code = edit_hall(() => {
    paused = press("lllr ")
    expect paused.contains("Step 1 of 87") and paused.contains("Space play")
    wait(1s)
    expect screen() == paused
    stepped = press("lll")
    expect stepped.contains("Step 4 of 87") and stepped.contains("At 1,3, facing north")
    _ = press(" ")
    wait(15s)
    expect screen().contains("Step 87 of 87")
    expect press("q").contains("3,0 shelf") and Terminal.mode is not :normal
    end_by(:q)
  })

  expect exit_code == 0
}

test "q cancels resizing, and only a second q quits" {
  run_as_written()
  exit_code = edit_hall(() => {
    expect press("gl").contains("Floor size: 19 by 8")
    expect press("q").contains("0,0 wall") and Terminal.mode is not :normal
    end_by(:q)
  })

  expect exit_code == 0 and io.read_text("hall.txt") == samples.hall_text()
}

test "a paste is checked, exported and saved, and the copy is gone after quitting" {
  run_as_written()
  pasting = edit_hall(() => {
    expect press("llld{"l".repeat(8)}ie").contains("Exported 156 moves to moves.csv.")
    end_by(:q)
  })

  saved = io.read_text("hall.txt")
  expect pasting == 0 and samples.drawn(saved).kind(Cell(11, 0)) == :shelf

  reopening = run_program(() => {
    expect press("i").contains("Nothing has been copied.")
    end_by(:q)
  })

  expect reopening == 0 and io.read_text("hall.txt") == saved
}

// Saving as it goes

test "a new map is created only once something is painted" {
  run_as_written()
  expect run_program(() => send("lq")) == 0 and not Fs.files.has("hall.txt")
  expect run_program(() => send("sq")) == 0 and Fs.files["hall.txt"].starts_with(" S   .")
}

test "the map is saved while the editor is still open" {
  run_as_written()
  _ = edit_map(" .\n", () => {
    send("s")
    wait(2s)
    expect Fs.files["hall.txt"] == " S\n"
    end_by(:q)
  })
}

test "markings are saved, and the map opens again with them" {
  run_as_written()
  exit_code = edit_map(map_file.encode(samples.forked_loop()), () => send("jlmaazzzvlmq"))
  expect exit_code == 0 and io.read_text("hall.txt").lines()[2].starts_with(` .  {.}>{.}>(.)`)
  opened = storage.open("hall.txt", "moves.csv").saved
  expect opened.cells().filter(cell => opened.marking(cell) == :empty_only)
    == [Cell(1, 1), Cell(2, 1)]
}

test "a held key doesn't wait for a save each time it repeats" {
  run_as_written()
  _ = edit_hall(() => {
    var versions = Set<List<u8>>()
    for repeat in 0..20 {
      if repeat < 17 { send("L") }
      wait(30ms)
      versions.add(Fs.files["hall.txt"])
    }

    expect screen().contains("17,0 floor") and versions.size <= 3
    end_by(:q)
  })
}

test "saving goes on by itself once another program puts the file back" {
  run_as_written()
  exit_code = edit_hall(() => {
    paint_on_changed_hall()
    write_map(samples.hall_text())
    wait(2s)
    expect not screen().contains("NOT SAVED") and io.read_text("hall.txt") == hall_with_wall(1, 0)
    end_by(:q)
  })

  expect exit_code == 0 and io.list_names(".") == ["hall.txt"]
}

test "Ctrl-Z saves the map before it suspends, whatever is open" {
  run_as_written()
  _ = edit_hall(() => {
    // All of this comes between two of the regular saves.
    wait(100ms)
    send("lw{each("", "v", "?", "g", "e", "llr")}\x1a")
    wait(200ms)
    expect io.read_text("hall.txt") == hall_with_wall(1, 0)
    end_by(:ctrl_c)
  })
}
