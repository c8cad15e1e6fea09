// One robot's whole job: it leaves a charger, carries a shelf to a packing station and back, and
// returns to its charger.
import ./driving { Load }
import ./floors { Floor }
import ./grid { Cell, Pose }
import ./rules { Scene }
import ./trips { Trip }

pub table Stage | load: Load | title: Str {
  fetching      | :empty     | "empty, to the shelf"
  delivering    | :loaded    | "loaded, to the station"
  returning     | :loaded    | "loaded, back to the shelf's place"
  leaving       | :empty     | "empty, back to the charger"
}

pub data Waypoint { stage: Stage, pose: Pose }

// The step to this waypoint is within two of lifting the shelf or of setting it down.
spec fn is_docking(job: [Waypoint], at: Int) -> Bool {
  (3 <= at < job.size and job[at - 3].stage == :fetching)
    or (0 <= at < job.size - 2 and job[at + 2].stage == :leaving)
}

// The load changes only under the shelf, where a robot can turn freely while it's empty.
spec fn may_follow(
  floor: Floor,
  shelf: Cell,
  before: Waypoint,
  after: Waypoint,
  may_dock: Bool,
) -> Bool {
  scene = Scene(floor, after.stage.load)
  if before.stage.load != after.stage.load {
    before.pose.cell == shelf and after.pose.cell == shelf
  } else if before.stage != after.stage {
    before.pose == after.pose and floor.kind(after.pose.cell) == :station
  } else {
    scene.is_legal_step(before.pose, after.pose)
      or (may_dock and scene.without(shelf).is_legal_step(before.pose, after.pose))
  }
}

spec fn is_legal(floor: Floor, shelf: Cell, job: [Waypoint]) -> Bool {
  every i in 1..job.size {
    may_follow(floor, shelf, job[i - 1], job[i], is_docking(job, i))
  }
}

// The job starts and ends at one charger, and has each of the stages in turn.
spec fn is_whole(floor: Floor, job: [Waypoint]) -> Bool {
  start = job.first() else return false
  end = job.last() else return false
  start.stage == :fetching
    and floor.kind(start.pose.cell) == :charger
    and end.stage == :leaving
    and end.pose.cell == start.pose.cell
    and every i in 1..job.size { 0 <= Int(job[i].stage) - Int(job[i - 1].stage) <= 1 }
}

// Tries the closest stops first, as the crow flies, so this may not be the shortest trip.
fn nearby_trip(floor: Floor, load: Load, shelf: Cell) -> Trip? {
  claim if result is some(trip) {
    any stop: Cell {
      floor.kind(stop) == trips.stop_kind(load) and trip.is_legal(Scene(floor, load), shelf, stop)
    }
  }

  claim (result is not none) == Scene(floor, load).has_round_trip(shelf, trips.stop_kind(load))

  // This is much quicker than searching from every stop in vain.
  if not trips.served_shelves(floor, load).has(shelf) { return none }

  stops = floor.cells_of(trips.stop_kind(load))
  for stop in stops.sorted_by(cell => (cell.x - shelf.x).pow(2) + (cell.y - shelf.y).pow(2)) {
    if trips.find(floor, load, stop, shelf) is some(trip) { return trip }
  }

  none
}

fn add_stage(edit job: List<Waypoint>, stage: Stage, route: [Pose]) {
  job.append(route.map(pose => Waypoint { stage, pose }))
}

pub fn plan(floor: Floor, shelf: Cell) -> List<Waypoint>? {
  // The route respects heading, turning room and load at every step.
  claim if result is some(job) { is_legal(floor, shelf, job) }

  // It does the whole job: it lifts a shelf, brings it to a packing station and goes back.
  claim if result is some(job) {
    is_whole(floor, job)
      and floor.kind(shelf) == :shelf
      and job.any(stop => stop.stage == :delivering and floor.kind(stop.pose.cell) == :station)
  }

  // There's a job whenever the rules allow one.
  claim (result is not none) == rules.is_served(floor, shelf)

  empty = try nearby_trip(floor, :empty, shelf)
  loaded = try nearby_trip(floor, :loaded, shelf)
  var job = List<Waypoint>()
  add_stage(edit job, :fetching, empty.homeward)
  add_stage(edit job, :delivering, loaded.outward)
  add_stage(edit job, :returning, loaded.homeward)
  add_stage(edit job, :leaving, empty.outward)
  job
}
