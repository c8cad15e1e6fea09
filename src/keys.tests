// What the keys do. Copying and pasting are in src/pasting.tests.
import ./floors { Floor }
import ./grid { Cell }
import ./map_file
import ./samples { drawn }
import ./typing { escape, floor_after, press, row_after, screen_after }

fn any_key(choice: u8) -> Text {
  choices = "hjklHJKL012fwspcubtmaxvdizynNrge? o\r".char_list().map(key => "{key}") + [escape]
  choices[Int(choice) % choices.size]
}

// Moving, painting and stamping

test "the cursor stops at the edge" {
  expect screen_after(Floor(6, 2), "hk").contains("0,0 floor")
  expect screen_after(Floor(6, 2), "jjj\x1b[C").contains("1,1 floor")
}

test "each stamp has a key" {
  expect screen_after(Floor(7, 1), "slplclulblwlsf").contains("!S  !P  !C  !Q  !B  ▒▒▒  ·")
}

test "Shift paints a lane, as far as the edge" {
  expect row_after(each("LLLL", "\x1b[1;2C\x1b[1;2C")) == " . > . > ."
  expect screen_after(Floor(3, 1), "Lt2L").contains("· →(?)↔ ·")
}

test "painting against a lane reverses it, unless the pen is two-way" {
  expect row_after("LLH") == " . > . < ."
  expect row_after("LL2H") == " . > . = ."
  expect row_after("LL0H") == " . > .   ."
}

test "clearing a cell takes its stamp, its spot and the arrows both in and out" {
  expect row_after("LstLhx") == " .   .   ."
}

test "the small loop can be painted from the keyboard" {
  expect floor_after(Floor(5, 5), "lls2J1tLtJJtHpHtKKtLhj2Hc") == drawn(samples.small_loop)
}

// Markings

test "m, a and t each add their marking in place of another, or remove it" {
  (floor, cell) = (samples.forked_loop(), Cell(1, 1))
  expect floor_after(floor, "jlm") == samples.marked(floor, cell, :empty_only)
  expect floor_after(floor, "jlma") == samples.marked(floor, cell, :narrow)
  expect floor_after(floor, each("jlmaa", "jlmm")) == samples.marked(floor, cell, :bare)
  expect floor_after(floor, each("jlmaazzz", "jlmt", "jlat")) == floor
}

test "stamping and resizing keep a marking, and x clears it" {
  expect row_after("mclawgh\r") == `{C} ]#[` and row_after("mclawvhx") == " .   .   ."
}

// Blocks

test "a key applies to the whole block, as one step to undo" {
  expect row_after("llvhs") == " .   S   S"
  expect row_after("tvllt") == "(.) (.) (.)" and row_after("tvlltt") == " .   .   ."
  expect row_after("vllL{escape}s") == " . > . > S"
  expect row_after("cvllsz") == " C   .   ."
}

test "a marking applies to the whole block, as one step to undo" {
  expect row_after("mlalvhhm") == `{.} {.} {.}` and row_after("mlalvhha") == "].[ ].[ ].["
  expect row_after(each("mlalvhhmm", "mlalvhhaa")) == " .   .   ."
  expect row_after(each("mlalvhhmz", "mlalvhhaz")) == `{.} ].[  .`
}

// Resizing

test "g resizes the floor, and cuts nothing off until Enter" {
  expect row_after("LLgl\r") == " . > . > .   ." and row_after("LLgh\rs") == " . > S"
  expect row_after(each("LLghhll\r", "LLgH{escape}", "LLgH\rz")) == " . > . > ."
  expect screen_after(Floor(3, 1), "gLJk").contains("Floor size: 13 by 10")
}

// Undo and redo

test "undo skips keys that changed nothing, and a new change ends redo" {
  expect row_after("sssz") == " .   .   ." and row_after("slpzzzyy") == " S   P   ."
  expect row_after("slpzcy") == " S   C   ."
}

test "undoing a larger floor brings the cursor back onto it" {
  expect row_after("gL\rllllvlzs") == " .   .   S"
}

test "after any keys, on any screen, the map can be saved and all of it undone" (
  choices: List<u8>,
  columns: u8,
  rows: u8,
) {
  start = drawn(samples.small_loop)
  var app = App(start)
  for choice in choices.first_items(30) {
    _ = press(edit app, any_key(choice), (Int(columns) / 2, Int(rows) / 8))
    expect app.draft.floor.has(app.cursor)
  }

  expect map_file.decode(map_file.encode(app.draft.floor)) == app.draft.floor
  for _ in choices { app.undo() }
  expect app.draft.floor == start
}

// Findings and the help

test "n and N go round the findings" {
  floor = floor_after(drawn(samples.small_loop), "jlt")
  first = screen_after(floor, each("n", "nnN", "nnnnn"))
  expect first.contains("1 of 4: Trap: a loaded robot") and first.contains("1,1 floor")
  expect screen_after(floor, "N")
    .contains("4 of 4: One breakdown here cuts off the charger at 0,2.")
}

test "the key that closes the help does no more" { expect row_after("?sls") == " .   S   ." }

// The export's question

test "whatever keys came before, a y straight after e changes neither the map nor the message" (
  choices: List<u8>,
) {
  var app = App(drawn(samples.small_loop))
  earlier = choices.first_items(6).map(choice => any_key(choice))
  _ = press(edit app, "sz{earlier.join("")}{each("", "?", "e")}e")

  // This is what main does if the check finishes before the y. A change of focus isn't a key.
  if each(false, true) and app.take_export() { app.say("Exported.") }
  (floor, notice) = (copy app.draft.floor, copy app.notice)
  was_asking = app.mode is :exporting(_)
  _ = press(edit app, each("y", "\x1b[O\x1b[Iy"))
  expect app.draft.floor == floor and app.notice == notice
  expect (app.mode is :exporting(true)) == was_asking
}

test "after an export, any other key works as usual, and so does a later y" {
  var app = App(drawn(samples.small_loop))
  _ = press(edit app, "sze")
  expect app.take_export()
  app.say("Exported.")
  screen = press(edit app, "{each("y", "k", escape, "\x01", "\x0c")}y")
  expect screen.contains("0,0 shelf") and not screen.contains("Exported.")
}
