import ./floors { Floor }
import ./map_file
import ./samples { drawn }

const escape = "\x1b"

// Types the keys, and returns the text on the screen.
fn press(edit app: App, typed: Str, size: (Int, Int) = (80, 24)) -> Text {
  var session = ui.Session.new(size)
  session.send_keys(typed, uses_alt: false)
  session.render((edit provider) => with ui.View = edit provider { show(edit app) }).text()
}

fn screen_after(floor: Floor, typed: Str) -> Text {
  var app = App(floor)
  press(edit app, typed)
}

fn floor_after(floor: Floor, typed: Str) -> Floor {
  var app = App(floor)
  _ = press(edit app, typed)
  app.draft.floor
}

fn row_after(typed: Str) -> Text { map_file.encode(floor_after(Floor(3, 1), typed)).trim_end() }

test "each stamp has a key" {
  expect screen_after(Floor(7, 1), "slplclulblwlsf").contains("S   P   C   Q   B  ▒▒▒  ·")
}

test "the cursor stops at the edge" {
  expect screen_after(Floor(6, 2), "hk").contains("0,0 floor")
  expect screen_after(Floor(6, 2), "jjj\x1b[C").contains("1,1 floor")
}

test "Shift paints a lane, as far as the edge" {
  expect row_after(each("LLLL", "\x1b[1;2C\x1b[1;2C")) == " . > . > ."
  expect screen_after(Floor(3, 1), "Lt2L").contains("· →(·)↔ ·")
}

test "painting against a lane reverses it, unless the pen is two-way" {
  expect row_after("LLH") == " . > . < ."
  expect row_after("LL2H") == " . > . = ."
  expect row_after("LL0H") == " . > .   ."
}

test "clearing a cell takes its stamp, its spot and the arrows both in and out" {
  expect row_after("LstLhx") == " .   .   ."
}

test "a key applies to the whole block, as one step to undo" {
  expect row_after("llvhs") == " .   S   S"
  expect row_after("tvllt") == "(.) (.) (.)" and row_after("tvlltt") == " .   .   ."
  expect row_after("vllL{escape}s") == " . > . > S"
  expect row_after("cvllsz") == " C   .   ."
}

test "undo skips keys that changed nothing, and a new change ends redo" {
  expect row_after("sssz") == " .   .   ." and row_after("slpzzzyy") == " S   P   ."
  expect row_after("slpzcy") == " S   C   ."
}

test "the small loop can be painted from the keyboard" {
  expect floor_after(Floor(5, 5), "lls2J1tLtJJtHpHtKKtLhj2Hc") == drawn(samples.small_loop)
}

test "a large floor scrolls to keep the cursor in sight" {
  expect screen_after(Floor(90, 90), "{"\x1b[F\x1b[6~".repeat(9)}p").contains("·   P\n")
}
