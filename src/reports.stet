// Checks a whole map, and says whether it passes.
import ./breakdowns
import ./driving { Load }
import ./floors { Floor, Kind }
import ./grid { Cell, Heading, Pose }
import ./rules { Scene, serves_every_shelf }
import ./traps
import ./trips
import ./waiting

// A fault fails the map. The others are warnings.
pub table Problem   | is_fault: Bool | message: Str {
  no_shelf          | true           | "There's no shelf."
  no_station        | true           | "There's no packing station."
  no_charger        | true           | "There's no charger for robots to start from."
  empty_trap        | true           | "Trap: an empty robot can get in and never leave."
  loaded_trap       | true           | "Trap: a loaded robot can get in and never leave."
  unfetched_shelf   | true           | "No robot can get to this shelf from a charger and back."
  stranded_shelf    | true           | "This shelf can't be carried to a packing station and back."
  idle_station      | true           | "No shelf can be carried to this station and back."
  idle_charger      | true           | "No robot can get from this charger to a shelf and back."
  unreachable_place | true           | "No robot can come to wait here and get back to its charger."
  stray_queue       | true           | "This queue doesn't lead to a packing station or a charger."
  cramped_turn      | false          | "This turning spot has no room to turn a shelf."
  weak_for_station  | false          | "One breakdown here cuts off the station"
  weak_for_charger  | false          | "One breakdown here cuts off the charger"
}

// `cut_off` is the station or charger that depends on these cells.
pub data Finding { problem: Problem, cells: List<Cell> = [], cut_off: Cell? = none }

pub fn Finding.message(self) -> Text {
  if @cut_off is some(stop) { "{@problem.message} at {stop.label()}." } else { @problem.message }
}

pub type Report {
  pub readonly floor: Floor,
  pub readonly findings: List<Finding>,
  // For each marked cell, the position of the first finding that has it.
  marks: Map<Cell, Size>,
}
  claim @findings.any(finding => finding.problem.is_fault) or serves_every_shelf(@floor)

pub fn Report.passes(self) -> Bool {
  claim if result { serves_every_shelf(@floor) }

  not @findings.any(finding => finding.problem.is_fault)
}

// The most serious finding that has this cell.
pub fn Report.finding_at(self, cell: Cell) -> read Finding? { @findings[try @marks.get(cell)] }

// The findings are in the order of `Problem`, which has causes before their effects.
pub fn check_floor(floor: Floor) -> Report {
  claim identical(result.floor, floor)

  stops = stop_findings(floor, :loaded, :idle_station, :weak_for_station)
    + stop_findings(floor, :empty, :idle_charger, :weak_for_charger)
  idle_chargers =
    stops.filter(finding => finding.problem == :idle_charger).flat_map(finding => finding.cells)
  unfetched = unserved_shelves(floor, :empty)
  stranded = unserved_shelves(floor, :loaded)

  findings = missing_stamps(floor)
    + trap_findings(floor, :empty, :empty_trap, idle_chargers)
    + trap_findings(floor, :loaded, :loaded_trap, stranded)
    + one_for_each(:unfetched_shelf, unfetched)
    + one_for_each(:stranded_shelf, stranded)
    + one_for_each(:unreachable_place, waiting.unreachable_places(floor))
    + one_for_each(:stray_queue, waiting.stray_queues(floor))
    + one_for_each(:cramped_turn, cramped_turning_spots(floor))
    + stops
  prove findings.any(finding => finding.problem.is_fault)
    or (unfetched.is_empty() and stranded.is_empty())
  sorted = findings.sorted_by(finding => Int(finding.problem))
  Report { floor, findings: sorted, marks: first_positions(sorted) }
}

fn first_positions(findings: [Finding]) -> Map<Cell, Size> {
  var positions = Map<Cell, Size>()
  for position, finding in reverse findings {
    for cell in finding.cells { positions[cell] = position }
  }

  positions
}

fn one_for_each(problem: Problem, cells: [Cell]) -> List<Finding> {
  claim cells.is_empty() or result.any(finding => finding.problem == problem)

  cells.map(cell => Finding { problem, cells: [cell] })
}

const needed_stamps: List<(Kind, Problem)> = [
  (:shelf, :no_shelf),
  (:station, :no_station),
  (:charger, :no_charger),
]

fn missing_stamps(floor: Floor) -> List<Finding> {
  needed_stamps
    .filter(((kind, _)) => floor.cells_of(kind).is_empty())
    .map(((_, problem)) => Finding { problem })
}

fn unserved_shelves(floor: Floor, load: Load) -> List<Cell> {
  claim every cell: Cell {
    if floor.kind(cell) == :shelf {
      result.has(cell) or Scene(floor, load).has_round_trip(cell, trips.stop_kind(load))
    }
  }

  served = trips.served_shelves(floor, load)
  floor.cells_of(:shelf).filter(shelf => not served.has(shelf))
}

fn trap_findings(
  floor: Floor,
  load: Load,
  problem: Problem,
  faulty_homes: [Cell],
) -> List<Finding> {
  traps.find(floor, load, Set.of(faulty_homes)).map(cells => Finding { problem, cells })
}

fn stop_findings(floor: Floor, load: Load, if_idle: Problem, if_weak: Problem) -> List<Finding> {
  survey = breakdowns.Survey(floor, load)
  floor.cells_of(trips.stop_kind(load)).filter_map(stop => {
    cells = survey.weak_cells(stop) else return Finding { problem: if_idle, cells: [stop] }
    if cells.is_empty() { none } else { Finding { problem: if_weak, cells, cut_off: stop } }
  })
}

fn cramped_turning_spots(floor: Floor) -> List<Cell> {
  floor.cells()
    .filter(cell => floor.is_turning_spot(cell) and driving.who_can_turn(floor, cell) == :no_shelf)
}
