// Exporting with e, in the whole program. src/storage.tests has more on the export's file.
import io
import ./grid { Cell }
import ./map_file
import ./moves
import ./samples
import ./technician { edit_hall, edit_map, end_by, press, send, wait }

with technician

// When it goes ahead

test "e exports a map that passes" {
  run_as_written()
  expect edit_map(samples.small_loop, () => send("eq")) == 0
  expect Fs.files["moves.csv"].count(byte => byte == '\n') == 1 + 12
  expect Fs.files["moves.csv"].contains("\n3,3,2,3,west,any_shelf,no_shelf\n")
}

test "an export straight after a change waits for the check, and has that change" {
  run_as_written()
  exit_code = edit_map(samples.small_loop, () => {
    expect press("Le").contains("Exported 13 moves to moves.csv.")
    end_by(:q)
  })

  expect exit_code == 0
}

test "a map that has just stopped passing is exported only after y" {
  run_as_written()
  answer = each("y", "n")
  exit_code = edit_map(samples.small_loop, () => {
    expect press("jlte").contains("This map doesn't pass")
    send("{answer}q")
  })

  expect exit_code == 0 and Fs.files.has("moves.csv") == (answer == "y")
}

test "a yes is good for one export, and y by itself exports nothing" {
  run_as_written()
  exit_code = edit_map(" . > .   .\n", () => {
    for typed in ["ey", "lLye", "nq"] { _ = press(typed) }
  })

  expect exit_code == 0 and Fs.files["hall.txt"] == " . > . > .\n"
  expect Fs.files["moves.csv"].count(byte => byte == '\n') == 1 + 1
}

test "a y straight after e doesn't redo, however late it is, but one more does" {
  run_as_written()
  (pause, typed) = (each(0ms, 1s), each("jltzey", "jltzeyy"))
  exit_code = edit_hall(() => {
    for key in typed.chars {
      send("{key}")
      if pause > 0ms { wait(pause) }
    }

    wait(1s)
    end_by(:q)
  })

  expect exit_code == 0 and Fs.files["moves.csv"].count(byte => byte == '\n') == 1 + 154

  var expected = samples.hall()
  if typed == "jltzeyy" { expected.set_marking(Cell(1, 1), :bare) }
  expect io.read_text("hall.txt") == map_file.encode(expected)
  if typed == "jltzey" {
    expect Stdout.out.contains("Exported 154 moves to moves.csv.")
  }
}

// Which files it replaces

test "an export creates its file, or replaces an empty one or an earlier export" {
  run_as_written()
  earlier = moves.to_csv(moves.allowed(samples.drawn(samples.queue_loop)))
  if each(false, true) { io.save("b.txt", each("", earlier, "\u{feff}{earlier}")) }
  Env.arguments = ["hall.txt", "--moves", "b.txt"]
  exit_code = edit_hall(() => {
    expect press("e").contains("Exported 154 moves to b.txt.")
    end_by(:q)
  })

  expect exit_code == 0 and Fs.files["b.txt"].count(byte => byte == '\n') == 1 + 154
}

test "an export never overwrites the map" {
  run_as_written()
  Env.arguments = ["hall.txt", "--moves", "./hall.txt"]
  exit_code = edit_map(samples.small_loop, () => {
    expect press("e").contains("that would overwrite the map")
    end_by(:q)
  })

  expect exit_code == 0 and Fs.files["hall.txt"] == samples.small_loop
}

test "an export leaves another map, or any other file, alone, even after a yes" {
  run_as_written()
  others: List<List<u8>> = [copy samples.queue_loop.bytes, copy "sku,count".bytes, [0xff, 0]]
  other = others[each(0..others.size)]
  Fs.files["b.txt"] = other
  Env.arguments = ["hall.txt", "--moves", "b.txt"]
  exit_code = edit_hall(() => {
    expect press(each("e", "jltey")).contains("Not exported: b.txt isn't an export.")
    end_by(:q)
  })

  expect exit_code == 0 and Fs.files["b.txt"] == other
}

test "an export that fails says so" {
  run_as_written()
  Fs.free_bytes = 0
  exit_code = edit_map(samples.small_loop, () => {
    expect press("e").contains("Not exported: moves.csv")
    end_by(:q)
  })

  expect exit_code == 0
}
