// What the screen shows.
import ./samples { check_floor, drawn, hall }
import ./typing { escape, floor_after, go_to, press, screen_after }

// The floor

test "a large floor scrolls to keep the cursor in sight" {
  expect screen_after(Floor(90, 90), "{"\x1b[F\x1b[6~".repeat(9)}p").contains("·  !P\n")
}

test "zoomed out, a cell shows its mark and its ways out" {
  screen = screen_after(drawn(samples.small_loop), "o")
  expect screen.contains("1  ·*→*→*↓ ·\n2 *C*↖ ·*↓ ·\n3  ·*↑*P*← ·")
}

test "a marking is drawn in its brackets, and the cursor's line names it" {
  floor = drawn(`{.} ].[ {#} ]#[`)
  expect screen_after(floor, "").contains(`0 {·} ]·[ ▒▒▒ ▒▒▒`)
  expect screen_after(floor, "").contains("0,0 floor, empty only")
  expect screen_after(floor, "lll").contains("3,0 wall, narrow")
  expect screen_after(hall(), "jjjmja").contains(`3 {C}↔`)
  expect screen_after(hall(), "jjjmja").contains("4 ]C[↔")
}

test "zoomed out, a marking's opening bracket comes first, unless a sign does" {
  expect screen_after(drawn(`{.}>].[ {#} ]#[ {B} ]B[`), "o").contains(`0 {→]·▒▒▒▒!B!B`)
  screen = screen_after(hall(), "jjjmjao")
  expect screen.contains(`3 {C`) and screen.contains("4 ]C")
}

// The verdict

test "the verdict follows each change" {
  floor = drawn(samples.small_loop)
  expect screen_after(floor, each("", "jltz")).contains("PASSES, 2 warnings")
  expect screen_after(floor, "jlt").contains("FAILS: 3 faults, 1 warning")
  expect screen_after(Floor(3, 3), "").contains("! There's no shelf.")
}

test "a report on an earlier floor gives no verdict" {
  var app = App(drawn(samples.small_loop)), session = ui.Session.new((80, 24))
  expect press(edit app, "").contains("PASSES")
  session.send_keys("s")
  screen = session.render((edit provider) => with ui.View = edit provider { show(edit app) }).text()
  expect screen.contains("Checking…") and not screen.contains("PASSES")
}

test "a map with no weak cell has no warnings, and n finds nothing" {
  floor = drawn("""
    \{C}=\{.}=\{.}  .   .
     |       |
    \{.} \{C}= S   .   .
     |   |   |
    \{.}= S = P =(.)  .
             |
     .   .  (.)  .   .

     .   .   .   .   .
    """)
  screen = screen_after(floor, "n")
  expect screen.contains("PASSES, 0 warnings") and screen.contains("The check found nothing.")
}

test "the hall has a trap without the turning spot at 1,1, until that's undone" {
  floor = hall()
  expect screen_after(floor, each("", "jltz")).contains("PASSES")
  expect screen_after(floor, "jlt").contains("X Trap: a loaded robot")
}

// The marks of findings

test "traps and weak cells are marked, and explained under the cursor" {
  trapped = screen_after(drawn(" C > . > ."), "ll")
  expect trapped.contains("!C → · → X") and trapped.contains("X Trap: an empty robot")
  weak = screen_after(drawn(samples.small_loop), "jl")
  expect weak.contains("(*)→(*)→(*)")
    and weak.contains("* One breakdown here cuts off the station at 2,3.")
}

test "each cell shows its finding's sign and no other, at either zoom" {
  is_zoomed_out = each(false, true)
  (columns, rows) = if is_zoomed_out { (2, 1) } else { (4, 2) }
  for floor in each(samples.assorted_floors(30), samples.marked_floors(15)) {
    report = check_floor(floor)
    screen = screen_after(floor, if is_zoomed_out { "o" } else { "" })
    lines = screen.lines().map(line => line.pad_end(80).char_list())
    expect screen.contains("PASSES") == report.passes()
    for cell in floor.cells() {
      // The title and a ruler are above the floor, and the rows' numbers are on its left.
      face = lines[2 + cell.y * rows][2 + cell.x * columns..][..columns]
      signs = face.filter(symbol => symbol is 'X' | '!' | '?' | '*').map(symbol => "{symbol}")
      expect signs.join("")
        == if report.finding_at(cell) is some(finding) {
          floor_view.mark_of(finding.problem).sign
        } else {
          ""
        }
    }
  }
}

test "a turning spot with no room doesn't hide that a breakdown there cuts off the station" {
  screen = screen_after(drawn(samples.small_loop), "jjllllwht")
  expect screen.contains("PASSES") and screen.contains("(*) ▒▒▒")
  expect screen.contains("One breakdown here cuts off the station at 2,3.")
}

test "a station's queue that no loaded robot can turn into fails the map" {
  screen = screen_after(drawn(samples.queue_loop), "jjlll")
  expect screen.contains("FAILS: 1 fault,") and screen.contains("!Q")
  expect screen.contains("! No shelf can be carried through this queue to a station and back.")
  expect screen_after(drawn(samples.queue_loop), "jlllt").contains("PASSES")
}

// Routes

test "r shows a shelf's route step by step, with the robot's heading and load" {
  floor = drawn(samples.small_loop)
  expect screen_after(floor, "llrh").contains("Step 1 of 42: empty, to the shelf")
  lifted = screen_after(floor, "llr{"l".repeat(9)}")
  expect lifted.contains("[▼]") and lifted.contains("loaded, to the station")
  expect screen_after(floor, "llr{"l".repeat(50)}")
    .contains("Step 42 of 42: empty, back to the charger")
  expect floor_after(floor, "llrw{escape}") == floor
}

test "r says why there's no route" {
  expect screen_after(Floor(3, 3), "r").contains("Put the cursor on a shelf")
  expect screen_after(Floor(3, 3), "sr").contains("This shelf has no round trip.")
}

// The help and the hints

test "the help and the hints fit a screen of 80 by 24, and leave eight rows of the floor" {
  opened = screen_after(Floor(3, 1), "?")
  expect opened.contains("arrows, hjkl") and opened.contains("in and out.")
  expect opened.contains("m, a") and opened.contains(`empty only {·}, narrow ]·[`)
  expect opened.contains("d, i           copy the block or the cell, paste")

  closed = screen_after(Floor(3, 1), "")
  expect closed.contains("t turn  m empty only  a narrow") and not closed.contains("…")

  // A message under the floor takes none of its rows.
  screen = screen_after(hall(), each("", "d", "i", "vld{go_to(17, 0)}i"))
  expect screen.contains("a narrow  d copy  i paste")
  expect screen.contains("\n0 ▒▒▒") and screen.contains("\n7 ▒▒▒")
}

test "on a low screen, PgDn scrolls the help to its end and leaves it open" {
  last_sentence = "A shelf needs arrows in and out."
  var opened = App(hall()), scrolled = App(hall())
  top = press(edit opened, "?", (80, 12))
  expect top.contains("arrows, hjkl") and not top.contains(last_sentence)
  expect press(edit scrolled, "?\x1b[6~\x1b[6~", (80, 12)).contains(last_sentence)
  expect scrolled.mode is :reading_help
}
