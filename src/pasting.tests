// Copying with d and pasting with i. src/clippings.tests has what a paste does to each cell.
import ./app { App }
import ./floors { Floor }
import ./grid { Cell }
import ./map_file
import ./samples { drawn, exported_rows, hall, showing }
import ./typing { floor_after, go_to, press, row_after, screen_after }

fn hall_with_ninth_shelf() -> Floor { floor_after(hall(), "{go_to(11, 0)}s2J") }

// What gets pasted

test "a shelf is pasted with the arrow that joins it to its lane, at either zoom" {
  var app = App(hall())
  expect press(edit app, "{each("", "o")}{go_to(3, 0)}d").contains("Copied 1 by 1.")
  _ = press(edit app, "{go_to(11, 0)}i")
  expect press(edit app, "").contains("PASSES") and app.draft.floor == hall_with_ninth_shelf()
  rows = exported_rows(app.draft.floor)
  expect rows.size == 156 and rows.has("11,0,11,1,south,own_shelf,own_shelf")
  expect rows.has("11,1,11,0,north,own_shelf,no_shelf")
}

test "a charger is pasted with its marking" {
  floor = floor_after(hall(), "{go_to(0, 3)}md{go_to(0, 2)}i")
  expect screen_after(floor, "").contains("PASSES")
  expect map_file.encode(floor).lines()[4].starts_with(`{C}=(.)<`)
  expect exported_rows(floor).has("0,2,1,2,east,no_shelf,no_shelf")
  expect exported_rows(floor).has("1,2,0,2,west,no_shelf,no_shelf")
}

test "pasting bare floor is like clearing the cell" {
  floor = floor_after(hall(), "{go_to(1, 0)}d{go_to(5, 1)}i")
  expect floor == floor_after(hall(), "{go_to(5, 1)}x")
  expect screen_after(floor, "").contains("FAILS") and exported_rows(floor).size == 150
}

test "a block can be pasted over the place that it came from" {
  var app = App(hall())
  expect press(edit app, "{go_to(15, 2)}v{go_to(13, 1)}d").contains("Copied 3 by 2.")
  _ = press(edit app, "{go_to(12, 1)}i")
  floor = app.draft.floor
  expect map_file.encode(floor).lines()[2].ends_with("(.)> . > Q > Q > Q >(Q)  .")
  expect not floor.has_arrow(Cell(12, 1), :south) and not floor.has_arrow(Cell(12, 2), :south)
  expect screen_after(floor, "").contains("FAILS") and exported_rows(floor).size == 152
  expect showing(floor, "!") == [Cell(13, 3), Cell(13, 4)]
}

test "a copy that doesn't fit changes nothing, and can still be pasted where it does" {
  var app = App(hall())
  expect press(edit app, "{go_to(3, 0)}v{go_to(10, 0)}d").contains("Copied 8 by 1.")
  expect press(edit app, "{go_to(11, 0)}i").contains("The copy doesn't fit here.")
  expect app.draft.floor == hall()
  _ = press(edit app, "{go_to(4, 0)}i")
  expect app.draft.floor == hall_with_ninth_shelf()
}

test "a copy keeps an arrow that one paste had to leave out at the edge" {
  expect row_after("sLhdlli") == " S > .   S" and row_after("sLhdllihi") == " S   S > S"
}

// How long a copy lasts

test "there's nothing to paste before d, and then a cleared cell can be put back" {
  var app = App(hall())
  expect press(edit app, "i").contains("Nothing has been copied.") and app.draft.floor == hall()
  _ = press(edit app, "{go_to(3, 0)}dx")
  expect app.draft.floor != hall()
  _ = press(edit app, "i")
  expect app.draft.floor == hall()
}

test "a copy outlasts undoing or cutting off its cells, until the next d" {
  expect row_after("sdzli") == " .   S   ." and row_after("llsdgh\ri") == " .   S"
  expect row_after("sdlpdli") == " S   P   P"
  expect screen_after(Floor(3, 1), "svlldgh\rhi").contains("The copy doesn't fit here.")
  expect row_after("svlldgh\rhxgl\ri") == " S   .   ."
}

// Undo and redo

test "a copy can be pasted again, and each paste is one step to undo" {
  typed = "{go_to(3, 0)}d{go_to(11, 0)}i{go_to(13, 0)}i"
  floor = floor_after(hall(), typed)
  expect screen_after(floor, "").contains("FAILS")
  expect showing(floor, "!") == [Cell(13, 0)] and showing(floor, "X") == [Cell(13, 1)]
  expect floor_after(hall(), "{typed}z") == hall_with_ninth_shelf()
  expect floor_after(hall(), "{typed}zz") == hall()
}

test "a paste that changes nothing isn't a step to undo" {
  expect row_after("sdiz") == " .   .   ." and row_after("dszily") == " S   .   ."
}

test "copying keeps what can be redone" {
  walled = floor_after(hall(), "lw")
  expect walled.kind(Cell(1, 0)) == :wall
    and floor_after(hall(), each("lwzdy", "lwzdyiz")) == walled
  expect floor_after(hall(), "lwzdyi") == hall()
}

// What else is open

test "d ends the block, and i leaves the cursor and a block as they were" {
  var app = App(drawn(" S   P   .   .   ."))
  _ = press(edit app, "vld")
  expect app.anchor is none and app.cursor == Cell(1, 0)
  _ = press(edit app, "vlli")
  expect app.draft.floor == drawn(" S   P   .   S   P")
  expect app.anchor == Cell(1, 0) and app.cursor == Cell(3, 0)
}

test "d and i do no more than other keys in the help, the question, a route or resizing" {
  floor = drawn(samples.small_loop)
  (opening, closing) = each(("?", ""), ("e", ""), ("r", "r"), ("g", "\r"))
  expect floor_after(floor, "dll{opening}i{closing}") == floor
  expect screen_after(floor, "ll{opening}d{closing}i").contains("Nothing has been copied.")
}
