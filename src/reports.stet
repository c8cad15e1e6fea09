// Checks a whole map, and says whether it passes.
import ./breakdowns
import ./driving { Load }
import ./findings { Finding, Problem, has_every_route_fault, is_reported }
import ./floors { Floor, Kind }
import ./grid { Cell, Pose }
import ./queues
import ./rules { Scene, is_sound }
import ./traps
import ./trips
import ./waiting

pub type Report {
  pub readonly floor: Floor,
  pub readonly findings: List<Finding>,
  // Until this is true, the findings lack the warnings about breakdowns.
  pub readonly has_breakdowns: Bool,
  // For each marked cell, the position of the first finding that has it.
  marks: Map<Cell, Size>,
}
  claim every finding in @findings { finding.is_true(@floor) }
  claim every load: Load { has_every_route_fault(@findings, Scene(@floor, load)) }
  claim findings.has_every_unusable_queue(@findings, @floor)
  claim every load: Load {
    if @has_breakdowns {
      findings.has_every_stop_at_risk(@findings, Scene(@floor, load))
    }
  }
  claim every j in 0..@findings.size {
    every i in 0..j { Int(@findings[i].problem) <= Int(@findings[j].problem) }
  }
  claim has_first_positions(@marks, @findings, 0)

spec fn has_first_positions(marks: Map<Cell, Size>, found: [Finding], from: Size) -> Bool {
  (every cell, first in marks { from <= first < found.size and found[first].cells.has(cell) })
    and every at in from..found.size {
      every cell in found[at].cells { marks.get(cell) is some(first) and first <= at }
    }
}

pub fn Report.passes(self) -> Bool {
  claim if result { is_sound(@floor) }
  claim result == not findings.has_fault(@findings)

  // Loaded robots are let into every shelf's place, packing station and station's queue.
  claim every cell: Cell {
    if result and (@floor.kind(cell) is :shelf | :station or rules.is_station_queue(@floor, cell)) {
      not rules.is_closed_to_loads(@floor, cell)
    }
  }

  not @findings.any(finding => finding.problem.is_fault)
}

// The most serious finding that has this cell.
pub fn Report.finding_at(self, cell: Cell) -> read Finding? {
  claim if result is some(shown) { @findings.has(shown) and shown.cells.has(cell) }
  claim every finding in @findings {
    if finding.cells.has(cell) {
      result is some(shown) and Int(shown.problem) <= Int(finding.problem)
    }
  }

  // A queue cell that has another fault as well shows that one.
  claim every finding in @findings {
    if finding.cells.has(cell) and finding.problem.is_fault and finding.problem != :unusable_queue {
      result is some(shown) and shown.problem != :unusable_queue
    }
  }

  // Nothing but a fault hides that a breakdown here would cut off a stop.
  claim every load: Load, stop: Cell {
    if @has_breakdowns
        and @floor.kind(stop) == trips.stop_kind(load)
        and Scene(@floor, load).cuts_off(cell, stop) {
      result is some(shown)
        and (shown.problem.is_fault
          or shown.problem == :weak_for_station
          or shown.problem == findings.weak_problem(load))
    }
  }

  @findings[try @marks.get(cell)]
}

pub fn Report.fault_count(self) -> Size { @findings.count(finding => finding.problem.is_fault) }

// It's none until the count is final.
pub fn Report.warning_count(self) -> Size? {
  if @has_breakdowns { @findings.count(finding => not finding.problem.is_fault) } else { none }
}

// Finds all but the breakdowns, which can take far longer and can't change the verdict.
pub fn judge(floor: Floor) -> Report {
  claim identical(result.floor, floor) and not result.has_breakdowns

  (empty, loaded) = (route_findings(floor, :empty), route_findings(floor, :loaded))
  others = joined(stamp_findings(floor), turning_spot_findings(floor))
  sorted = in_order(joined(joined(empty, loaded), others))
  proof findings.keeps_every_route_fault(empty, sorted, Scene(floor, :empty))
  proof findings.keeps_every_route_fault(loaded, sorted, Scene(floor, :loaded))
  Report { floor, findings: sorted, has_breakdowns: false, marks: first_positions(sorted) }
}

pub fn Report.with_breakdowns(self) -> Report {
  require not @has_breakdowns
  claim identical(result.floor, @floor) and result.has_breakdowns

  // The verdict and its faults were final already, and nothing that was found is dropped.
  claim result.passes() == @passes() and result.fault_count() == @fault_count()
  claim every finding in @findings { result.findings.has(finding) }

  (empty, loaded) = (weak_findings(@floor, :empty), weak_findings(@floor, :loaded))
  sorted = in_order(joined(@findings, joined(empty, loaded)))
  proof findings.keeps_every_stop_at_risk(empty, sorted, Scene(@floor, :empty))
  proof findings.keeps_every_stop_at_risk(loaded, sorted, Scene(@floor, :loaded))
  proof findings.keeps_every_route_fault(@findings, sorted, Scene(@floor, :empty))

  // The loaded robots' faults carry over just as the empty ones' do.
  proof findings.keeps_every_route_fault(@findings, sorted, Scene(@floor, :loaded))
  Report { floor: @floor, findings: sorted, has_breakdowns: true, marks: first_positions(sorted) }
}

// The order of `Problem` has causes before their effects.
fn in_order(found: [Finding]) -> List<Finding> { found.sorted_by(finding => Int(finding.problem)) }

fn first_positions(found: [Finding]) -> Map<Cell, Size> {
  claim has_first_positions(result, found, 0)

  var positions = Map<Cell, Size>()
  for position, finding in reverse found {
    invariant has_first_positions(positions, found, position)

    spec before = positions
    for at, cell in finding.cells {
      invariant every other: Cell {
        positions.get(other)
          == if finding.cells[..at].has(other) { position } else { before.get(other) }
      }

      positions[cell] = position
    }
  }

  positions
}

fn route_findings(floor: Floor, load: Load) -> List<Finding> {
  claim every finding in result { finding.is_true(floor) }
  claim has_every_route_fault(result, Scene(floor, load))

  known = unserved_findings(floor, load)
  joined(known, trap_findings(floor, load, reported_cells(known, findings.home_problem(load))))
}

fn joined(first: [Finding], second: [Finding]) -> List<Finding> {
  claim every finding: Finding {
    result.has(finding) == (first.has(finding) or second.has(finding))
  }

  claim every problem: Problem, cell: Cell {
    is_reported(result, problem, cell)
      == (is_reported(first, problem, cell) or is_reported(second, problem, cell))
  }

  first + second
}

fn reported_cells(found: [Finding], problem: Problem) -> Set<Cell> {
  claim every cell: Cell { result.has(cell) == is_reported(found, problem, cell) }

  Set.of(found.filter(finding => finding.problem == problem).flat_map(finding => finding.cells))
}

fn one_for_each(problem: Problem, cells: [Cell]) -> List<Finding> {
  claim every cell in cells { is_reported(result, problem, cell) }
  claim every finding in result {
    finding.problem == problem and every cell in finding.cells { cells.has(cell) }
  }

  cells.map(cell => Finding { problem, cells: [cell] })
}

// Stamps that are missing, and bays and queues that can't do their job.
fn stamp_findings(floor: Floor) -> List<Finding> {
  claim every finding in result { finding.is_true(floor) }
  claim findings.has_every_unusable_queue(result, floor)

  missing_stamps(floor)
    + one_for_each(:unreachable_place, waiting.unreachable_places(floor))
    + one_for_each(:stray_queue, waiting.stray_queues(floor))
    + one_for_each(:unusable_queue, queues.unusable_cells(floor))
}

const needed_stamps: List<(Kind, Problem)> = [
  (:shelf, :no_shelf),
  (:station, :no_station),
  (:charger, :no_charger),
]

fn missing_stamps(floor: Floor) -> List<Finding> {
  needed_stamps
    .filter(((kind, _)) => floor.cells_of(kind).is_empty())
    .map(((_, problem)) => Finding { problem })
}

fn turning_spot_findings(floor: Floor) -> List<Finding> {
  claim every finding in result { finding.is_true(floor) }

  cramped = floor.cells()
    .filter(cell => floor.is_turning_spot(cell) and not driving.can_turn_some_shelf(floor, cell))
  one_for_each(:cramped_turn, cramped)
}

fn unserved_findings(floor: Floor, load: Load) -> List<Finding> {
  claim every finding in result { finding.is_true(floor) }
  claim findings.has_every_unserved_shelf(result, Scene(floor, load))
  claim findings.has_every_idle_stop(result, Scene(floor, load))

  served = trips.served(floor, load)
  shelves = floor.cells_of(:shelf).filter(shelf => not served.shelves.has(shelf))
  stops = floor.cells_of(trips.stop_kind(load)).filter(stop => not served.stops.has(stop))
  joined(
    one_for_each(findings.shelf_problem(load), shelves),
    one_for_each(findings.idle_problem(load), stops),
  )
}

fn trap_findings(floor: Floor, load: Load, faulty_homes: Set<Cell>) -> List<Finding> {
  spec scene = Scene(floor, load)
  claim every finding in result { finding.is_true(floor) }
  claim every pose: Pose {
    if traps.is_to_blame(scene, faulty_homes, pose) {
      is_reported(result, findings.trap_problem(load), pose.cell)
    }
  }

  claim findings.has_fault(result)
    or every home: Cell { faulty_homes.has(home) or scene.always_gets_home(home) }

  traps.find(floor, load, faulty_homes)
    .map(cells => Finding { problem: findings.trap_problem(load), cells })
}

fn weak_findings(floor: Floor, load: Load) -> List<Finding> {
  claim every finding in result { finding.is_true(floor) and not finding.problem.is_fault }
  claim findings.has_every_stop_at_risk(result, Scene(floor, load))

  survey = breakdowns.Survey(floor, load)
  stops = floor.cells_of(trips.stop_kind(load))
  var found = List<Finding>()
  for at, stop in stops {
    invariant every done in stops[..at] {
      if findings.is_at_risk(survey.scene(), done) {
        found.any(finding => finding.covers(survey.scene(), done))
      }
    }

    if weak_finding(survey, stop) is some(finding) { found.push(finding) }
  }

  found
}

fn weak_finding(survey: breakdowns.Survey, stop: Cell) -> Finding? {
  proved require survey.scene().floor.kind(stop) == trips.stop_kind(survey.scene().load)
  claim if result is some(finding) {
    finding.is_true(survey.scene().floor) and finding.covers(survey.scene(), stop)
  } else {
    not findings.is_at_risk(survey.scene(), stop)
  }

  cells = survey.weak_cells(stop)
  if cells.is_empty() { return none }

  Finding { problem: findings.weak_problem(survey.load), cells, cut_off: stop }
}
