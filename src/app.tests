// Taking in the check's reports, where a verdict can come before its breakdowns.
import ./samples { check_floor, hall }
import ./typing { floor_after, go_to, press, screen_after }

// The editor once it has the floor's verdict, and before it has the breakdowns.
fn with_verdict(floor: Floor) -> App {
  var app = App(floor)
  app.receive(Frozen.of(reports.judge(floor)))
  app
}

test "a verdict is shown with its marks, and with no count of warnings until that's final" {
  var app = with_verdict(floor_after(hall(), "jlt"))
  early = press(edit app, "")
  expect early.contains("FAILS: 1 fault, checking breakdowns…") and early.contains(" X →(·)→")
  expect not early.contains("warning") and not early.contains("*")

  app.receive(Frozen.of(check_floor(app.draft.floor)))
  expect press(edit app, "") == screen_after(app.draft.floor, "")
  expect press(edit app, "").contains("FAILS: 1 fault, 4 warnings")
}

test "e goes by the verdict, without waiting for the breakdowns" {
  var passing = with_verdict(hall()), failing = with_verdict(floor_after(hall(), "jlt"))
  expect press(edit passing, "").contains("PASSES, checking breakdowns…")
  _ = press(edit passing, "e")
  expect passing.take_export()
  expect press(edit failing, "e").contains("This map doesn't pass") and not failing.take_export()
}

test "n visits what has been found so far, and goes on from there once the breakdowns are in" {
  var app = with_verdict(hall())
  expect press(edit app, "n").contains("Nothing has been found so far.")

  // These turning spots on the edge have no room, and come after the breakdowns.
  app = with_verdict(floor_after(hall(), "{go_to(13, 0)}tlt"))
  expect press(edit app, "n").contains("So far, 1 of 2: This turning spot has no room")
  app.receive(Frozen.of(check_floor(app.draft.floor)))
  expect press(edit app, "n").contains("\n6 of 6: This turning spot") and app.cursor == Cell(14, 0)
}

test "a floor that's checked again after an undo keeps the breakdowns that it had" {
  var app = App(hall())
  _ = press(edit app, "")
  app.receive(Frozen.of(reports.judge(hall())))
  expect press(edit app, "").contains("PASSES, 4 warnings")
}
