import ./grid { Cell }

test "the last floor gets its report, however the edits and the checks overlap" (pauses: [u8; 4]) {
  on_request = Notify()
  var floor = Floor(4, 1)
  with Checks = Handoff(on_request, Notify()) {
    tasks.cancel_when(
      () => {
        for x, pause in pauses {
          floor.stamp(Cell(x, 0), :shelf)
          Checks.submit(floor)
          if pause % 3 > 0 { _ = tasks.sleep(1ms * Int(pause % 3 - 1)) }
        }

        _ = tasks.sleep(1s)
      },
      () => run(on_request),
    )
    expect Checks.latest() is some(report) and report.floor == floor and report.has_breakdowns
  }
}
