// One robot's whole job: it leaves a charger, carries a shelf to a packing station and back, and
// returns to its charger.
import ./driving { Load }
import ./floors { Floor }
import ./grid { Cell, Pose }
import ./rules { Scene }
import ./trips { Trip }

pub table Stage | load: Load | title: Str {
  fetching      | :empty     | "empty, to the shelf"
  delivering    | :loaded    | "loaded, to the station"
  returning     | :loaded    | "loaded, back to the shelf's place"
  leaving       | :empty     | "empty, back to the charger"
}

pub data Waypoint { stage: Stage, pose: Pose }

// The step to this waypoint is within two of lifting the shelf or of setting it down.
spec fn is_docking(job: [Waypoint], at: Int) -> Bool {
  (3 <= at < job.size and job[at - 3].stage == :fetching)
    or (0 <= at < job.size - 2 and job[at + 2].stage == :leaving)
}

// The load changes only under the shelf, where a robot can turn freely while it's empty.
spec fn may_follow(
  floor: Floor,
  shelf: Cell,
  before: Waypoint,
  after: Waypoint,
  may_dock: Bool,
) -> Bool {
  scene = Scene(floor, after.stage.load)
  if before.stage.load != after.stage.load {
    before.pose.cell == shelf and after.pose.cell == shelf
  } else if before.stage != after.stage {
    before.pose == after.pose and floor.kind(after.pose.cell) == :station
  } else {
    scene.is_legal_step(before.pose, after.pose)
      or (may_dock and scene.without(shelf).is_legal_step(before.pose, after.pose))
  }
}

spec fn is_legal(floor: Floor, shelf: Cell, job: [Waypoint]) -> Bool {
  opaque
  every i in 1..job.size {
    may_follow(floor, shelf, job[i - 1], job[i], is_docking(job, i))
  }
}

// The job starts and ends at one charger, has each of the stages in turn, and brings a shelf to a
// packing station.
spec fn is_whole(floor: Floor, shelf: Cell, job: [Waypoint]) -> Bool {
  opaque
  start = job.first() else return false
  end = job.last() else return false
  start.stage == :fetching
    and floor.kind(start.pose.cell) == :charger
    and floor.kind(shelf) == :shelf
    and job.any(stop => stop.stage == :delivering and floor.kind(stop.pose.cell) == :station)
    and end.stage == :leaving
    and end.pose.cell == start.pose.cell
    and every i in 1..job.size { 0 <= Int(job[i].stage) - Int(job[i - 1].stage) <= 1 }
}

spec fn is_round_trip(floor: Floor, load: Load, shelf: Cell, trip: Trip) -> Bool {
  opaque
  middle = trip.outward.last() else return false
  floor.kind(middle.cell) == trips.stop_kind(load)
    and trip.is_legal(Scene(floor, load), shelf, middle.cell)
}

// Tries the closest stops first, as the crow flies, so this may not be the shortest trip.
fn nearby_trip(floor: Floor, load: Load, shelf: Cell) -> Trip? {
  claim if result is some(trip) { is_round_trip(floor, load, shelf, trip) }
  claim (result is not none) == Scene(floor, load).has_round_trip(shelf, trips.stop_kind(load))

  // This is much quicker than searching from every stop in vain.
  if not trips.served(floor, load).shelves.has(shelf) { return none }

  stops = floor.cells_of(trips.stop_kind(load))
  for stop in stops.sorted_by(cell => cell.distance_squared(shelf)) {
    if trips.find(floor, load, stop, shelf) is some(trip) { return trip }
  }

  none
}

fn add_stage(edit job: List<Waypoint>, stage: Stage, route: [Pose]) {
  job.append(route.map(pose => Waypoint { stage, pose }))
}

fn job_of(empty: Trip, loaded: Trip) -> List<Waypoint> {
  claim every floor: Floor, shelf: Cell {
    if is_round_trip(floor, :empty, shelf, empty) and is_round_trip(floor, :loaded, shelf, loaded) {
      is_legal(floor, shelf, result) and is_whole(floor, shelf, result)
    }
  }

  var job = List<Waypoint>()
  add_stage(edit job, :fetching, empty.homeward)
  add_stage(edit job, :delivering, loaded.outward)
  add_stage(edit job, :returning, loaded.homeward)
  add_stage(edit job, :leaving, empty.outward)
  job
}

pub fn plan(floor: Floor, shelf: Cell) -> List<Waypoint>? {
  // The route respects heading, turning room and load at every step, and does the whole job.
  claim if result is some(job) { is_legal(floor, shelf, job) and is_whole(floor, shelf, job) }

  // No shelf is taken into or out of an empty-only or narrow cell, or turned beside a narrow one.
  claim if result is some(job) {
    every i in 1..job.size {
      if job[i - 1].stage == job[i].stage and job[i].stage is :delivering | :returning {
        not rules.breaks_a_marking(floor, job[i - 1].pose, job[i].pose)
      }
    }
  }

  // There's a job whenever the rules allow one.
  claim (result is not none) == rules.is_served(floor, shelf)

  empty = try nearby_trip(floor, :empty, shelf)
  loaded = try nearby_trip(floor, :loaded, shelf)
  job_of(empty, loaded)
}
