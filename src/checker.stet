// Checks the map in the background, so that the keys never wait for a large floor.
import cores
import tasks { Notify }
import ./floors { Floor }
import ./reports { Report }

// The view leaves floors here, and `run` leaves their reports.
pub shared port Checks = Handoff { submit, has_request, take_request, publish, latest }

pub type Handoff {
  on_request: Notify,
  on_report: Notify,
  submitted: Floor? = none,
  is_requested: Bool = false,
  report: Frozen<Report>? = none,
}

pub fn Handoff.new(on_request: Notify, on_report: Notify) -> Handoff {
  Handoff { on_request, on_report }
}

// Submitting the same floor again does nothing.
fn Handoff.submit(edit self, floor: Floor) {
  if @submitted == floor { return }

  @submitted = floor
  @is_requested = true
  @on_request.wake_all()
}

fn Handoff.has_request(self) -> Bool { @is_requested }

fn Handoff.take_request(edit self) -> Floor? {
  if replace(edit @is_requested, false) { @submitted } else { none }
}

fn Handoff.publish(edit self, report: Frozen<Report>) {
  @report = report
  @on_report.wake_all()
}

fn Handoff.latest(self) -> Frozen<Report>? { @report }

// Runs until it's canceled. A newer floor cancels the check that's under way.
pub fn run(on_request: Notify) {
  while not tasks.is_canceled() and on_request.wait_until(() => Checks.has_request()) {
    floor = Checks.take_request() else continue
    tasks.cancel_when(
      () => check(floor),
      () => { _ = on_request.wait_until(() => Checks.has_request()) },
    )
  }
}

// A check that ends this soon is shown all at once, so that its warnings don't flicker at every
// key.
const quick_check = 300ms

// Publishes the whole report, and before it the verdict alone if the breakdowns are slow to follow.
fn check(floor: Floor) {
  due = Clock.monotonic() + quick_check
  verdict = cores.compute(() => Frozen.of(reports.judge(floor))) else return
  whole = tasks.cancel_when(
    () => cores.compute(() => Frozen.of(verdict.value.with_breakdowns())),
    () => {
      if tasks.sleep(due - Clock.monotonic()) is :woke { Checks.publish(verdict) }
      _ = tasks.sleep(forever)
    },
  )
  if whole is some(report) { Checks.publish(report) }
}
