import ./floors { Floor }
import ./map_file
import ./reports
import ./samples { check_floor, drawn, exported_rows, hall, showing }
import ./grid { Cell }

// Esc in a form that a key can follow at once, without being read as Alt.
const escape = "\x1b[27u"

// Types the keys, and returns the text on the screen. Each change is checked at once.
fn press(edit app: App, typed: Str, size: (Int, Int) = (80, 24)) -> Text {
  var session = ui.Session.new(size)
  session.send_keys(typed)
  session
    .render((edit provider) => with ui.View = edit provider {
      if app.current_report() is none { app.receive(Frozen.of(check_floor(app.draft.floor))) }

      show(edit app)
    })
    .text()
}

fn screen_after(floor: Floor, typed: Str) -> Text {
  var app = App(floor)
  press(edit app, typed)
}

fn floor_after(floor: Floor, typed: Str) -> Floor {
  var app = App(floor)
  _ = press(edit app, typed)
  app.draft.floor
}

fn row_after(typed: Str) -> Text { map_file.encode(floor_after(Floor(3, 1), typed)).trim_end() }

test "each stamp has a key" {
  expect screen_after(Floor(7, 1), "slplclulblwlsf").contains("!S  !P  !C  !Q  !B  ▒▒▒  ·")
}

test "the cursor stops at the edge" {
  expect screen_after(Floor(6, 2), "hk").contains("0,0 floor")
  expect screen_after(Floor(6, 2), "jjj\x1b[C").contains("1,1 floor")
}

test "Shift paints a lane, as far as the edge" {
  expect row_after(each("LLLL", "\x1b[1;2C\x1b[1;2C")) == " . > . > ."
  expect screen_after(Floor(3, 1), "Lt2L").contains("· →(?)↔ ·")
}

test "painting against a lane reverses it, unless the pen is two-way" {
  expect row_after("LLH") == " . > . < ."
  expect row_after("LL2H") == " . > . = ."
  expect row_after("LL0H") == " . > .   ."
}

test "clearing a cell takes its stamp, its spot and the arrows both in and out" {
  expect row_after("LstLhx") == " .   .   ."
}

test "a key applies to the whole block, as one step to undo" {
  expect row_after("llvhs") == " .   S   S"
  expect row_after("tvllt") == "(.) (.) (.)" and row_after("tvlltt") == " .   .   ."
  expect row_after("vllL{escape}s") == " . > . > S"
  expect row_after("cvllsz") == " C   .   ."
}

test "undo skips keys that changed nothing, and a new change ends redo" {
  expect row_after("sssz") == " .   .   ." and row_after("slpzzzyy") == " S   P   ."
  expect row_after("slpzcy") == " S   C   ."
}

test "the small loop can be painted from the keyboard" {
  expect floor_after(Floor(5, 5), "lls2J1tLtJJtHpHtKKtLhj2Hc") == drawn(samples.small_loop)
}

test "a large floor scrolls to keep the cursor in sight" {
  expect screen_after(Floor(90, 90), "{"\x1b[F\x1b[6~".repeat(9)}p").contains("·  !P\n")
}

test "the verdict follows each change" {
  floor = drawn(samples.small_loop)
  expect screen_after(floor, each("", "jltz")).contains("PASSES, 2 warnings")
  expect screen_after(floor, "jlt").contains("FAILS: 3 faults, 1 warning")
  expect screen_after(Floor(3, 3), "").contains("! There's no shelf.")
}

test "a report on an earlier floor gives no verdict" {
  var app = App(drawn(samples.small_loop)), session = ui.Session.new((80, 24))
  expect press(edit app, "").contains("PASSES")
  session.send_keys("s")
  screen = session.render((edit provider) => with ui.View = edit provider { show(edit app) }).text()
  expect screen.contains("Checking…") and not screen.contains("PASSES")
}

test "traps and weak cells are marked, and explained under the cursor" {
  trapped = screen_after(drawn(" C > . > ."), "ll")
  expect trapped.contains("!C → · → X") and trapped.contains("X Trap: an empty robot")
  weak = screen_after(drawn(samples.small_loop), "jl")
  expect weak.contains("(*)→(*)→(*)")
    and weak.contains("* One breakdown here cuts off the station at 2,3.")
}

test "each cell shows its finding's sign and no other, at either zoom" {
  is_zoomed_out = each(false, true)
  (columns, rows) = if is_zoomed_out { (2, 1) } else { (4, 2) }
  for floor in each(samples.assorted_floors(30), samples.marked_floors(15)) {
    report = check_floor(floor)
    screen = screen_after(floor, if is_zoomed_out { "o" } else { "" })
    lines = screen.lines().map(line => line.pad_end(80).char_list())
    expect screen.contains("PASSES") == report.passes()
    for cell in floor.cells() {
      // The title and a ruler are above the floor, and the rows' numbers are on its left.
      face = lines[2 + cell.y * rows][2 + cell.x * columns..][..columns]
      signs = face.filter(symbol => symbol is 'X' | '!' | '?' | '*').map(symbol => "{symbol}")
      expect signs.join("")
        == if report.finding_at(cell) is some(finding) {
          plan.mark_of(finding.problem).sign
        } else {
          ""
        }
    }
  }
}

test "n and N go round the findings" {
  floor = floor_after(drawn(samples.small_loop), "jlt")
  first = screen_after(floor, each("n", "nnN", "nnnnn"))
  expect first.contains("1 of 4: Trap: a loaded robot") and first.contains("1,1 floor")
  expect screen_after(floor, "N")
    .contains("4 of 4: One breakdown here cuts off the charger at 0,2.")
}

test "r shows a shelf's route step by step, with the robot's heading and load" {
  floor = drawn(samples.small_loop)
  expect screen_after(floor, "llrh").contains("Step 1 of 42: empty, to the shelf")
  lifted = screen_after(floor, "llr{"l".repeat(9)}")
  expect lifted.contains("[▼]") and lifted.contains("loaded, to the station")
  expect screen_after(floor, "llr{"l".repeat(50)}")
    .contains("Step 42 of 42: empty, back to the charger")
  expect floor_after(floor, "llrw{escape}") == floor
}

test "r says why there's no route" {
  expect screen_after(Floor(3, 3), "r").contains("Put the cursor on a shelf")
  expect screen_after(Floor(3, 3), "sr").contains("This shelf has no round trip.")
}

test "g resizes the floor, and cuts nothing off until Enter" {
  expect row_after("LLgl\r") == " . > . > .   ." and row_after("LLgh\rs") == " . > S"
  expect row_after(each("LLghhll\r", "LLgH{escape}", "LLgH\rz")) == " . > . > ."
  expect screen_after(Floor(3, 1), "gLJk").contains("Floor size: 13 by 10")
}

test "undoing a larger floor brings the cursor back onto it" {
  expect row_after("gL\rllllvlzs") == " .   .   S"
}

fn any_key(choice: u8) -> Text {
  choices = "hjklHJKL012fwspcubtmaxvdizynNrge? o\r".char_list().map(key => "{key}") + [escape]
  choices[Int(choice) % choices.size]
}

test "after any keys, on any screen, the map can be saved and all of it undone" (
  choices: List<u8>,
  columns: u8,
  rows: u8,
) {
  start = drawn(samples.small_loop)
  var app = App(start)
  for choice in choices.first_items(30) {
    _ = press(edit app, any_key(choice), (Int(columns) / 2, Int(rows) / 8))
    expect app.draft.floor.has(app.cursor)
  }

  expect map_file.decode(map_file.encode(app.draft.floor)) == app.draft.floor
  for _ in choices { app.undo() }
  expect app.draft.floor == start
}

test "zoomed out, a cell shows its mark and its ways out" {
  screen = screen_after(drawn(samples.small_loop), "o")
  expect screen.contains("1  ·*→*→*↓ ·\n2 *C*↖ ·*↓ ·\n3  ·*↑*P*← ·")
}

test "the help and the hints fit a screen of 80 by 24, and the key that closes it does no more" {
  screen = screen_after(Floor(3, 1), "?")
  expect screen.contains("arrows, hjkl") and screen.contains("in and out.")
  expect not screen_after(Floor(3, 1), "").contains("…")
  expect row_after("?sls") == " .   S   ."
}

test "the example does what README.md says" {
  floor = hall()
  expect screen_after(floor, each("", "jltz")).contains("PASSES")
  expect screen_after(floor, "jlt").contains("X Trap: a loaded robot")
}

test "a turning spot with no room doesn't hide that a breakdown there cuts off the station" {
  screen = screen_after(drawn(samples.small_loop), "jjllllwht")
  expect screen.contains("PASSES") and screen.contains("(*) ▒▒▒")
  expect screen.contains("One breakdown here cuts off the station at 2,3.")
}

test "a station's queue that no loaded robot can turn into fails the map" {
  screen = screen_after(drawn(samples.queue_loop), "jjlll")
  expect screen.contains("FAILS: 1 fault,") and screen.contains("!Q")
  expect screen.contains("! No shelf can be carried through this queue to a station and back.")
  expect screen_after(drawn(samples.queue_loop), "jlllt").contains("PASSES")
}

test "whatever keys came before, a y straight after e changes neither the map nor the message" (
  choices: List<u8>,
) {
  var app = App(drawn(samples.small_loop))
  earlier = choices.first_items(6).map(choice => any_key(choice))
  _ = press(edit app, "sz{earlier.join("")}{each("", "?", "e")}e")

  // This is what main does if the check finishes before the y. A change of focus isn't a key.
  if each(false, true) and app.take_export() { app.say("Exported.") }
  (floor, notice) = (copy app.draft.floor, copy app.notice)
  was_asking = app.mode is :exporting(_)
  _ = press(edit app, each("y", "\x1b[O\x1b[Iy"))
  expect app.draft.floor == floor and app.notice == notice
  expect (app.mode is :exporting(true)) == was_asking
}

test "after an export, any other key works as usual, and so does a later y" {
  var app = App(drawn(samples.small_loop))
  _ = press(edit app, "sze")
  expect app.take_export()
  app.say("Exported.")
  screen = press(edit app, "{each("y", "k", escape, "\x01", "\x0c")}y")
  expect screen.contains("0,0 shelf") and not screen.contains("Exported.")
}

test "m, a and t each add their marking in place of another, or remove it" {
  (floor, cell) = (samples.forked_loop(), Cell(1, 1))
  expect floor_after(floor, "jlm") == samples.marked(floor, cell, :empty_only)
  expect floor_after(floor, "jlma") == samples.marked(floor, cell, :narrow)
  expect floor_after(floor, each("jlmaa", "jlmm")) == samples.marked(floor, cell, :bare)
  expect floor_after(floor, each("jlmaazzz", "jlmt", "jlat")) == floor
}

test "a marking applies to the whole block, as one step to undo" {
  expect row_after("mlalvhhm") == `{.} {.} {.}` and row_after("mlalvhha") == "].[ ].[ ].["
  expect row_after(each("mlalvhhmm", "mlalvhhaa")) == " .   .   ."
  expect row_after(each("mlalvhhmz", "mlalvhhaz")) == `{.} ].[  .`
}

test "stamping and resizing keep a marking, and x clears it" {
  expect row_after("mclawgh\r") == `{C} ]#[` and row_after("mclawvhx") == " .   .   ."
}

test "a marking is drawn in its brackets, and the cursor's line names it" {
  floor = drawn(`{.} ].[ {#} ]#[`)
  expect screen_after(floor, "").contains(`0 {·} ]·[ ▒▒▒ ▒▒▒`)
  expect screen_after(floor, "").contains("0,0 floor, empty only")
  expect screen_after(floor, "lll").contains("3,0 wall, narrow")
  expect screen_after(hall(), "jjjmja").contains(`3 {C}↔`)
  expect screen_after(hall(), "jjjmja").contains("4 ]C[↔")
}

test "zoomed out, a marking's opening bracket comes first, unless a sign does" {
  expect screen_after(drawn(`{.}>].[ {#} ]#[ {B} ]B[`), "o").contains(`0 {→]·▒▒▒▒!B!B`)
  screen = screen_after(hall(), "jjjmjao")
  expect screen.contains(`3 {C`) and screen.contains("4 ]C")
}

test "the help and the hints give m and a, on a screen of 80 by 24" {
  screen = screen_after(Floor(3, 1), "?")
  expect screen.contains("m, a") and screen.contains(`empty only {·}, narrow ]·[`)
  expect screen_after(Floor(3, 1), "").contains("t turn  m empty only  a narrow")
}

// The keys that take the cursor to this cell from anywhere in the hall.
fn go_to(x: Size, y: Size) -> Text { "\x1b[H\x1b[H\x1b[5~{"l".repeat(x)}{"j".repeat(y)}" }

fn hall_with_ninth_shelf() -> Floor { floor_after(hall(), "{go_to(11, 0)}s2J") }

test "a shelf is pasted with the arrow that joins it to its lane, at either zoom" {
  var app = App(hall())
  expect press(edit app, "{each("", "o")}{go_to(3, 0)}d").contains("Copied 1 by 1.")
  _ = press(edit app, "{go_to(11, 0)}i")
  expect press(edit app, "").contains("PASSES") and app.draft.floor == hall_with_ninth_shelf()
  rows = exported_rows(app.draft.floor)
  expect rows.size == 156 and rows.has("11,0,11,1,south,own_shelf,own_shelf")
  expect rows.has("11,1,11,0,north,own_shelf,no_shelf")
}

test "a copy can be pasted again, and each paste is one step to undo" {
  typed = "{go_to(3, 0)}d{go_to(11, 0)}i{go_to(13, 0)}i"
  floor = floor_after(hall(), typed)
  expect screen_after(floor, "").contains("FAILS")
  expect showing(floor, "!") == [Cell(13, 0)] and showing(floor, "X") == [Cell(13, 1)]
  expect floor_after(hall(), "{typed}z") == hall_with_ninth_shelf()
  expect floor_after(hall(), "{typed}zz") == hall()
}

test "a charger is pasted with its marking" {
  floor = floor_after(hall(), "{go_to(0, 3)}md{go_to(0, 2)}i")
  expect screen_after(floor, "").contains("PASSES")
  expect map_file.encode(floor).lines()[4].starts_with(`{C}=(.)<`)
  expect exported_rows(floor).has("0,2,1,2,east,no_shelf,no_shelf")
  expect exported_rows(floor).has("1,2,0,2,west,no_shelf,no_shelf")
}

test "pasting bare floor is like clearing the cell" {
  floor = floor_after(hall(), "{go_to(1, 0)}d{go_to(5, 1)}i")
  expect floor == floor_after(hall(), "{go_to(5, 1)}x")
  expect screen_after(floor, "").contains("FAILS") and exported_rows(floor).size == 150
}

test "a block can be pasted over the place that it came from" {
  var app = App(hall())
  expect press(edit app, "{go_to(15, 2)}v{go_to(13, 1)}d").contains("Copied 3 by 2.")
  _ = press(edit app, "{go_to(12, 1)}i")
  floor = app.draft.floor
  expect map_file.encode(floor).lines()[2].ends_with("(.)> . > Q > Q > Q >(Q)  .")
  expect not floor.has_arrow(Cell(12, 1), :south) and not floor.has_arrow(Cell(12, 2), :south)
  expect screen_after(floor, "").contains("FAILS") and exported_rows(floor).size == 152
  expect showing(floor, "!") == [Cell(13, 3), Cell(13, 4)]
}

test "a copy that doesn't fit changes nothing, and can still be pasted where it does" {
  var app = App(hall())
  expect press(edit app, "{go_to(3, 0)}v{go_to(10, 0)}d").contains("Copied 8 by 1.")
  expect press(edit app, "{go_to(11, 0)}i").contains("The copy doesn't fit here.")
  expect app.draft.floor == hall()
  _ = press(edit app, "{go_to(4, 0)}i")
  expect app.draft.floor == hall_with_ninth_shelf()
}

test "there's nothing to paste before d, and then a cleared cell can be put back" {
  var app = App(hall())
  expect press(edit app, "i").contains("Nothing has been copied.") and app.draft.floor == hall()
  _ = press(edit app, "{go_to(3, 0)}dx")
  expect app.draft.floor != hall()
  _ = press(edit app, "i")
  expect app.draft.floor == hall()
}

test "copying keeps what can be redone" {
  walled = floor_after(hall(), "lw")
  expect walled.kind(Cell(1, 0)) == :wall
    and floor_after(hall(), each("lwzdy", "lwzdyiz")) == walled
  expect floor_after(hall(), "lwzdyi") == hall()
}

test "d ends the block, and i leaves the cursor and a block as they were" {
  var app = App(drawn(" S   P   .   .   ."))
  _ = press(edit app, "vld")
  expect app.anchor is none and app.cursor == Cell(1, 0)
  _ = press(edit app, "vlli")
  expect app.draft.floor == drawn(" S   P   .   S   P")
  expect app.anchor == Cell(1, 0) and app.cursor == Cell(3, 0)
}

test "a copy outlasts undoing or cutting off its cells, until the next d" {
  expect row_after("sdzli") == " .   S   ." and row_after("llsdgh\ri") == " .   S"
  expect row_after("sdlpdli") == " S   P   P"
  expect screen_after(Floor(3, 1), "svlldgh\rhi").contains("The copy doesn't fit here.")
  expect row_after("svlldgh\rhxgl\ri") == " S   .   ."
}

test "a copy keeps an arrow that one paste had to leave out at the edge" {
  expect row_after("sLhdlli") == " S > .   S" and row_after("sLhdllihi") == " S   S > S"
}

test "a paste that changes nothing isn't a step to undo" {
  expect row_after("sdiz") == " .   .   ." and row_after("dszily") == " S   .   ."
}

test "d and i do no more than other keys in the help, the question, a route or resizing" {
  floor = drawn(samples.small_loop)
  (opening, closing) = each(("?", ""), ("e", ""), ("r", "r"), ("g", "\r"))
  expect floor_after(floor, "dll{opening}i{closing}") == floor
  expect screen_after(floor, "ll{opening}d{closing}i").contains("Nothing has been copied.")
}

test "the help and the hints give d and i, and leave eight rows of the floor at 80 by 24" {
  expect screen_after(Floor(3, 1), "?").contains("d, i           copy the block or the cell, paste")
  screen = screen_after(hall(), each("", "d", "i", "vld{go_to(17, 0)}i"))
  expect screen.contains("a narrow  d copy  i paste")
  expect screen.contains("\n0 ▒▒▒") and screen.contains("\n7 ▒▒▒")
}

// The editor once it has the floor's verdict, and before it has the breakdowns.
fn with_verdict(floor: Floor) -> App {
  var app = App(floor)
  app.receive(Frozen.of(reports.judge(floor)))
  app
}

test "a verdict is shown with its marks, and with no count of warnings until that's final" {
  var app = with_verdict(floor_after(hall(), "jlt"))
  early = press(edit app, "")
  expect early.contains("FAILS: 1 fault, checking breakdowns…") and early.contains(" X →(·)→")
  expect not early.contains("warning") and not early.contains("*")

  app.receive(Frozen.of(check_floor(app.draft.floor)))
  expect press(edit app, "") == screen_after(app.draft.floor, "")
  expect press(edit app, "").contains("FAILS: 1 fault, 4 warnings")
}

test "e goes by the verdict, without waiting for the breakdowns" {
  var passing = with_verdict(hall()), failing = with_verdict(floor_after(hall(), "jlt"))
  expect press(edit passing, "").contains("PASSES, checking breakdowns…")
  _ = press(edit passing, "e")
  expect passing.take_export()
  expect press(edit failing, "e").contains("This map doesn't pass") and not failing.take_export()
}

test "n visits what has been found so far, and goes on from there once the breakdowns are in" {
  var app = with_verdict(hall())
  expect press(edit app, "n").contains("Nothing has been found so far.")

  // These turning spots on the edge have no room, and come after the breakdowns.
  app = with_verdict(floor_after(hall(), "{go_to(13, 0)}tlt"))
  expect press(edit app, "n").contains("So far, 1 of 2: This turning spot has no room")
  app.receive(Frozen.of(check_floor(app.draft.floor)))
  expect press(edit app, "n").contains("\n6 of 6: This turning spot") and app.cursor == Cell(14, 0)
}

test "a floor that's checked again after an undo keeps the breakdowns that it had" {
  var app = App(hall())
  _ = press(edit app, "")
  app.receive(Frozen.of(reports.judge(hall())))
  expect press(edit app, "").contains("PASSES, 4 warnings")
}

test "on a low screen, PgDn scrolls the help to its end and leaves it open" {
  last_sentence = "A shelf needs arrows in and out."
  var opened = App(hall()), scrolled = App(hall())
  top = press(edit opened, "?", (80, 12))
  expect top.contains("arrows, hjkl") and not top.contains(last_sentence)
  expect press(edit scrolled, "?\x1b[6~\x1b[6~", (80, 12)).contains(last_sentence)
  expect scrolled.mode is :reading_help
}

test "a map with no weak cell has no warnings, and n finds nothing" {
  floor = drawn("""
    \{C}=\{.}=\{.}  .   .
     |       |
    \{.} \{C}= S   .   .
     |   |   |
    \{.}= S = P =(.)  .
             |
     .   .  (.)  .   .

     .   .   .   .   .
    """)
  screen = screen_after(floor, "n")
  expect screen.contains("PASSES, 0 warnings") and screen.contains("The check found nothing.")
}
