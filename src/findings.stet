// What a check can find, and what it means for its findings to be true and complete.
import ./driving { Load }
import ./floors { Floor }
import ./grid { Cell, Pose }
import ./rules { Scene, is_station_queue, is_usable_queue }
import ./trips { stop_kind }

// A fault fails the map. The others are warnings.
pub table Problem   | is_fault: Bool | message: Str {
  no_shelf          | true           | "There's no shelf."
  no_station        | true           | "There's no packing station."
  no_charger        | true           | "There's no charger for robots to start from."
  empty_trap        | true           | "Trap: an empty robot can get in and never leave."
  loaded_trap       | true           | "Trap: a loaded robot can get in and never leave."
  unfetched_shelf   | true           | "No robot can get to this shelf from a charger and back."
  stranded_shelf    | true           | "This shelf can't be carried to a packing station and back."
  idle_station      | true           | "No shelf can be carried to this station and back."
  idle_charger      | true           | "No robot can get from this charger to a shelf and back."
  unreachable_place | true           | "No robot can come to wait here and get back to its charger."
  stray_queue       | true           | "This queue doesn't lead to a packing station or a charger."
  unusable_queue    | true           | "No shelf can be carried through this queue to a station and back."
  weak_for_station  | false          | "One breakdown here cuts off the station"
  weak_for_charger  | false          | "One breakdown here cuts off the charger"
  cramped_turn      | false          | "This turning spot has no room to turn a shelf."
}

pub table trap_problem(load: Load) -> Problem {
  :empty  => :empty_trap
  :loaded => :loaded_trap
}

pub table shelf_problem(load: Load) -> Problem {
  :empty  => :unfetched_shelf
  :loaded => :stranded_shelf
}

pub table idle_problem(load: Load) -> Problem {
  :empty  => :idle_charger
  :loaded => :idle_station
}

pub table weak_problem(load: Load) -> Problem {
  :empty  => :weak_for_charger
  :loaded => :weak_for_station
}

// What's wrong with a robot's home, if that has no round trip.
pub table home_problem(load: Load) -> Problem {
  :empty  => :idle_charger
  :loaded => :stranded_shelf
}

// `cut_off` is the station or charger that depends on these cells.
pub data Finding { problem: Problem, cells: List<Cell> = [], cut_off: Cell? = none }

pub fn Finding.message(self) -> Text {
  if @cut_off is some(stop) { "{@problem.message} at {stop.label()}." } else { @problem.message }
}

spec fn is_trap(scene: Scene, cell: Cell) -> Bool {
  opaque
  any home: Cell, pose: Pose { pose.cell == cell and scene.is_trapped(home, pose) }
}

// The finding is no false alarm.
pub spec fn Finding.is_true(self, floor: Floor) -> Bool {
  opaque
  (empty, loaded) = (Scene(floor, :empty), Scene(floor, :loaded))
  every cell in @cells {
    match @problem {
      // These are about the whole map, so they have no cells.
      :no_shelf | :no_station | :no_charger => false
      :empty_trap => is_trap(empty, cell)
      :loaded_trap => is_trap(loaded, cell)
      :unfetched_shelf => floor.kind(cell) == :shelf and not empty.has_round_trip(cell, :charger)
      :stranded_shelf => floor.kind(cell) == :shelf and not loaded.has_round_trip(cell, :station)
      :idle_station => floor.kind(cell) == :station and not loaded.is_in_use(cell)
      :idle_charger => floor.kind(cell) == :charger and not empty.is_in_use(cell)
      :unusable_queue => is_station_queue(floor, cell) and not is_usable_queue(floor, cell)
      :weak_for_station =>
        @cut_off is some(stop) and floor.kind(stop) == :station and loaded.cuts_off(cell, stop)
      :weak_for_charger =>
        @cut_off is some(stop) and floor.kind(stop) == :charger and empty.cuts_off(cell, stop)
      // What's wrong with these places is only tested.
      :unreachable_place => floor.kind(cell) is :bay | :queue
      :stray_queue => floor.kind(cell) == :queue
      :cramped_turn => floor.is_turning_spot(cell)
    }
  }
}

pub spec fn is_reported(found: [Finding], problem: Problem, cell: Cell) -> Bool {
  found.any(finding => finding.problem == problem and finding.cells.has(cell))
}

pub spec fn has_fault(found: [Finding]) -> Bool { found.any(finding => finding.problem.is_fault) }

pub spec fn has_every_unserved_shelf(found: [Finding], scene: Scene) -> Bool {
  every cell: Cell {
    if scene.floor.kind(cell) == :shelf and not scene.has_round_trip(cell, stop_kind(scene.load)) {
      is_reported(found, shelf_problem(scene.load), cell)
    }
  }
}

pub spec fn has_every_unusable_queue(found: [Finding], floor: Floor) -> Bool {
  every cell: Cell {
    if is_station_queue(floor, cell) and not is_usable_queue(floor, cell) {
      is_reported(found, :unusable_queue, cell)
    }
  }
}

// On a circuit where others are at home, it may be the robot's own home that's marked instead.
pub spec fn has_every_trap(found: [Finding], scene: Scene) -> Bool {
  every home: Cell, pose: Pose {
    if scene.is_trapped(home, pose) {
      is_reported(found, trap_problem(scene.load), pose.cell)
        or (scene.is_on_home_circuit(pose) and is_reported(found, home_problem(scene.load), home))
    }
  }
}

pub spec fn has_every_idle_stop(found: [Finding], scene: Scene) -> Bool {
  every stop: Cell {
    if scene.floor.kind(stop) == stop_kind(scene.load) and not scene.is_in_use(stop) {
      is_reported(found, idle_problem(scene.load), stop)
    }
  }
}

// The finding has every cell that would cut off the stop.
pub spec fn Finding.covers(self, scene: Scene, stop: Cell) -> Bool {
  opaque
  @problem == weak_problem(scene.load) and @cut_off == stop and every cell: Cell {
    if scene.cuts_off(cell, stop) { @cells.has(cell) }
  }
}

pub spec fn is_at_risk(scene: Scene, stop: Cell) -> Bool {
  opaque
  any cell: Cell { scene.cuts_off(cell, stop) }
}

pub spec fn has_every_stop_at_risk(found: [Finding], scene: Scene) -> Bool {
  opaque
  every stop: Cell {
    if scene.floor.kind(stop) == stop_kind(scene.load) and is_at_risk(scene, stop) {
      found.any(finding => finding.covers(scene, stop))
    }
  }
}

// These are the faults of round trips and traps, and not those of queues, bays or missing stamps.
pub spec fn has_every_route_fault(found: [Finding], scene: Scene) -> Bool {
  opaque
  has_every_unserved_shelf(found, scene)
    and has_every_trap(found, scene)
    and has_every_idle_stop(found, scene)
    and (has_fault(found) or every home: Cell { scene.always_gets_home(home) })
}

pub proof fn keeps_every_route_fault(fewer: [Finding], more: [Finding], scene: Scene) {
  require has_every_route_fault(fewer, scene), every finding in fewer { more.has(finding) }
  claim has_every_route_fault(more, scene)
}

pub proof fn keeps_every_stop_at_risk(fewer: [Finding], more: [Finding], scene: Scene) {
  require has_every_stop_at_risk(fewer, scene), every finding in fewer { more.has(finding) }
  claim has_every_stop_at_risk(more, scene)
}
