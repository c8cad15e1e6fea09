// Checks a whole map, and says whether it passes.
import ./breakdowns
import ./driving { Load }
import ./findings { Finding, Problem, is_complete, is_marked }
import ./floors { Floor, Kind }
import ./grid { Cell, Pose }
import ./queues
import ./rules { Scene, is_sound }
import ./traps
import ./trips
import ./waiting

pub type Report {
  pub readonly floor: Floor,
  pub readonly findings: List<Finding>,
  // For each marked cell, the position of the first finding that has it.
  marks: Map<Cell, Size>,
}
  claim every finding in @findings { finding.is_true(@floor) }
  claim every load: Load { is_complete(@findings, Scene(@floor, load)) }
  claim findings.has_every_unusable_queue(@findings, @floor)
  claim every j in 0..@findings.size {
    every i in 0..j { Int(@findings[i].problem) <= Int(@findings[j].problem) }
  }
  claim has_first_positions(@marks, @findings, 0)

spec fn has_first_positions(marks: Map<Cell, Size>, found: [Finding], from: Size) -> Bool {
  (every cell, first in marks { from <= first < found.size and found[first].cells.has(cell) })
    and every at in from..found.size {
      every cell in found[at].cells { marks.get(cell) is some(first) and first <= at }
    }
}

pub fn Report.passes(self) -> Bool {
  claim if result { is_sound(@floor) }
  claim result == not findings.has_fault(@findings)

  // Loaded robots are let into every shelf's place, packing station and station's queue.
  claim every cell: Cell {
    if result and (@floor.kind(cell) is :shelf | :station or rules.is_station_queue(@floor, cell)) {
      not rules.is_closed_to_loads(@floor, cell)
    }
  }

  not @findings.any(finding => finding.problem.is_fault)
}

// The most serious finding that has this cell.
pub fn Report.finding_at(self, cell: Cell) -> read Finding? {
  claim if result is some(shown) { @findings.has(shown) and shown.cells.has(cell) }
  claim every finding in @findings {
    if finding.cells.has(cell) {
      result is some(shown) and Int(shown.problem) <= Int(finding.problem)
    }
  }

  // A queue cell that has another fault as well shows that one.
  claim every finding in @findings {
    if finding.cells.has(cell) and finding.problem.is_fault and finding.problem != :unusable_queue {
      result is some(shown) and shown.problem != :unusable_queue
    }
  }

  // Nothing but a fault hides that a breakdown here would cut off a stop.
  claim every load: Load, stop: Cell {
    if @floor.kind(stop) == trips.stop_kind(load) and Scene(@floor, load).cuts_off(cell, stop) {
      result is some(shown)
        and (shown.problem.is_fault
          or shown.problem == :weak_for_station
          or shown.problem == findings.weak_problem(load))
    }
  }

  @findings[try @marks.get(cell)]
}

// The findings are in the order of `Problem`, which has causes before their effects.
pub fn check_floor(floor: Floor) -> Report {
  claim identical(result.floor, floor)

  (empty, loaded) = (route_findings(floor, :empty), route_findings(floor, :loaded))
  sorted =
    joined(joined(empty, loaded), stamp_findings(floor)).sorted_by(finding => Int(finding.problem))
  proof findings.stays_complete(empty, sorted, Scene(floor, :empty))
  proof findings.stays_complete(loaded, sorted, Scene(floor, :loaded))
  Report { floor, findings: sorted, marks: first_positions(sorted) }
}

fn first_positions(found: [Finding]) -> Map<Cell, Size> {
  claim has_first_positions(result, found, 0)

  var positions = Map<Cell, Size>()
  for position, finding in reverse found {
    invariant has_first_positions(positions, found, position)

    spec before = positions
    for at, cell in finding.cells {
      invariant every other: Cell {
        positions.get(other)
          == if finding.cells[..at].has(other) { position } else { before.get(other) }
      }

      positions[cell] = position
    }
  }

  positions
}

fn route_findings(floor: Floor, load: Load) -> List<Finding> {
  claim every finding in result { finding.is_true(floor) }
  claim is_complete(result, Scene(floor, load))

  known = joined(stop_findings(floor, load), shelf_findings(floor, load))
  joined(known, trap_findings(floor, load, marked_cells(known, findings.home_problem(load))))
}

fn joined(first: [Finding], second: [Finding]) -> List<Finding> {
  claim every finding: Finding {
    result.has(finding) == (first.has(finding) or second.has(finding))
  }

  claim every problem: Problem, cell: Cell {
    is_marked(result, problem, cell)
      == (is_marked(first, problem, cell) or is_marked(second, problem, cell))
  }

  first + second
}

fn marked_cells(found: [Finding], problem: Problem) -> Set<Cell> {
  claim every cell: Cell { result.has(cell) == is_marked(found, problem, cell) }

  Set.of(found.filter(finding => finding.problem == problem).flat_map(finding => finding.cells))
}

fn one_for_each(problem: Problem, cells: [Cell]) -> List<Finding> {
  claim every cell in cells { is_marked(result, problem, cell) }
  claim every finding in result {
    finding.problem == problem and every cell in finding.cells { cells.has(cell) }
  }

  cells.map(cell => Finding { problem, cells: [cell] })
}

fn stamp_findings(floor: Floor) -> List<Finding> {
  claim every finding in result { finding.is_true(floor) }
  claim findings.has_every_unusable_queue(result, floor)

  missing_stamps(floor)
    + one_for_each(:unreachable_place, waiting.unreachable_places(floor))
    + one_for_each(:stray_queue, waiting.stray_queues(floor))
    + one_for_each(:unusable_queue, queues.unusable_cells(floor))
    + one_for_each(:cramped_turn, cramped_turning_spots(floor))
}

const needed_stamps: List<(Kind, Problem)> = [
  (:shelf, :no_shelf),
  (:station, :no_station),
  (:charger, :no_charger),
]

fn missing_stamps(floor: Floor) -> List<Finding> {
  needed_stamps
    .filter(((kind, _)) => floor.cells_of(kind).is_empty())
    .map(((_, problem)) => Finding { problem })
}

fn shelf_findings(floor: Floor, load: Load) -> List<Finding> {
  claim every finding in result { finding.is_true(floor) }
  claim findings.has_every_unserved_shelf(result, Scene(floor, load))

  served = trips.served_shelves(floor, load)
  one_for_each(
    findings.shelf_problem(load),
    floor.cells_of(:shelf).filter(shelf => not served.has(shelf)),
  )
}

fn trap_findings(floor: Floor, load: Load, faulty_homes: Set<Cell>) -> List<Finding> {
  spec scene = Scene(floor, load)
  claim every finding in result { finding.is_true(floor) }
  claim every pose: Pose {
    if traps.is_to_blame(scene, faulty_homes, pose) {
      is_marked(result, findings.trap_problem(load), pose.cell)
    }
  }

  claim findings.has_fault(result)
    or every home: Cell { faulty_homes.has(home) or scene.always_gets_home(home) }

  traps.find(floor, load, faulty_homes)
    .map(cells => Finding { problem: findings.trap_problem(load), cells })
}

fn stop_findings(floor: Floor, load: Load) -> List<Finding> {
  claim every finding in result { finding.is_true(floor) }
  claim findings.has_every_stop_at_risk(result, Scene(floor, load))

  survey = breakdowns.Survey(floor, load)
  stops = floor.cells_of(trips.stop_kind(load))
  var found = List<Finding>()
  for at, stop in stops {
    invariant every done in stops[..at] {
      if findings.is_at_risk(survey.scene(), done) {
        found.any(finding => finding.covers(survey.scene(), done))
      }
    }

    if stop_finding(survey, load, stop) is some(finding) { found.push(finding) }
  }

  found
}

fn stop_finding(survey: breakdowns.Survey, load: Load, stop: Cell) -> Finding? {
  proved require survey.scene().load == load,
    survey.scene().floor.kind(stop) == trips.stop_kind(load)
  claim if result is some(finding) {
    finding.is_true(survey.scene().floor) and finding.covers(survey.scene(), stop)
  } else {
    not findings.is_at_risk(survey.scene(), stop)
  }

  cells = survey.weak_cells(stop)
    else return Finding { problem: findings.idle_problem(load), cells: [stop] }
  if cells.is_empty() { return none }

  Finding { problem: findings.weak_problem(load), cells, cut_off: stop }
}

fn cramped_turning_spots(floor: Floor) -> List<Cell> {
  floor.cells()
    .filter(cell => floor.is_turning_spot(cell) and not driving.can_turn_some_shelf(floor, cell))
}
