// What a legal route, a trap and a breakdown are, in the terms that the claims use. None of this
// runs in the program, and it's kept apart from the searches so that one slip can't change both.
import ./driving { Direction, Load }
import ./floors { Floor, Kind }
import ./grid { Cell, Heading, Pose }

part proofs/rules

// `to` is the cell next to `from` in this direction, and an arrow is painted that way.
pub spec fn follows_arrow(floor: Floor, from: Cell, heading: Heading, to: Cell) -> Bool {
  is_adjacent = match heading {
    :north => to.x == from.x and to.y == from.y - 1
    :east => to.x == from.x + 1 and to.y == from.y
    :south => to.x == from.x and to.y == from.y + 1
    :west => to.x == from.x - 1 and to.y == from.y
  }

  is_adjacent and floor.has(from) and floor.has(to) and floor.has_arrow(from, heading)
}

pub spec fn is_closed_to_loads(floor: Floor, cell: Cell) -> Bool {
  floor.marking(cell) is :empty_only | :narrow
}

// One robot on a floor. `vacant` is the place of its own shelf, while it pulls out or parks there.
// `stalled` is where another robot has broken down.
pub spec data Scene { floor: Floor, load: Load, vacant: Cell?, stalled: Cell? }

pub spec fn Scene.new(floor: Floor, load: Load) -> Scene {
  Scene { floor, load, vacant: none, stalled: none }
}

pub spec fn Scene.without(self, shelf: Cell) -> Scene { Scene { ..self, vacant: shelf } }

pub spec fn Scene.with_stalled(self, stalled: Cell?) -> Scene { Scene { ..self, stalled } }

// A wall or a stalled robot stops every robot. A shelf stops a loaded one, unless its place is
// vacant, and so does an empty-only or narrow cell.
pub spec fn Scene.fits(self, cell: Cell) -> Bool {
  @floor.kind(cell) != :wall
    and @stalled != cell
    and (@load == :empty or @floor.kind(cell) != :shelf or @vacant == cell)
    and (@load == :empty or not is_closed_to_loads(@floor, cell))
}

// The cell keeps a shelf from being turned beside it. A stalled robot does so only where it may be
// a loaded one.
spec fn Scene.takes_room(self, cell: Cell) -> Bool {
  @floor.kind(cell) == :wall
    or @floor.marking(cell) == :narrow
    or (@floor.kind(cell) == :shelf and (@vacant != cell or is_closed_to_loads(@floor, cell)))
    or (@stalled == cell and not is_closed_to_loads(@floor, cell))
}

pub spec fn Scene.has_turning_room(self, cell: Cell) -> Bool {
  @load == :empty
    or (@floor.is_turning_spot(cell)
      and @floor.kind(cell) != :shelf
      and every side in Heading.all { not @takes_room(cell.toward(side)) })
}

// A robot either turns where it stands, or drives one cell straight ahead.
pub spec fn Scene.is_legal_step(self, from: Pose, to: Pose) -> Bool {
  if not @fits(from.cell) or not @fits(to.cell) {
    false
  } else if from.heading == to.heading {
    follows_arrow(@floor, from.cell, from.heading, to.cell)
  } else {
    from.cell == to.cell and @has_turning_room(from.cell)
  }
}

pub spec fn Scene.is_step_toward(self, direction: Direction, pose: Pose, other: Pose) -> Bool {
  match direction {
    :onward => @is_legal_step(pose, other)
    :backward => @is_legal_step(other, pose)
  }
}

pub spec fn Scene.is_route(self, from: Pose, to: Pose, route: [Pose]) -> Bool {
  route.size > 0
    and route[0] == from
    and route[route.size - 1] == to
    and every i in 1..route.size { @is_legal_step(route[i - 1], route[i]) }
}

// A proof joins routes, so it needs ones that can be of any length.
spec data Route { poses: List<Pose> }

pub spec fn Scene.has_route(self, from: Pose, to: Pose) -> Bool {
  opaque
  any route: Route { @is_route(from, to, route.poses) }
}

pub spec fn Scene.is_joined(self, direction: Direction, pose: Pose, other: Pose) -> Bool {
  match direction {
    :onward => @has_route(pose, other)
    :backward => @has_route(other, pose)
  }
}

// Parking is a turn in the lane, if that's needed, and a drive of one cell into a shelf's place.
// Pulling out is the same, backward. These are the only steps for which that place is vacant.
pub spec fn Scene.can_dock(self, direction: Direction, in_lane: Pose, parked: Pose) -> Bool {
  (shelf, lined_up) = (parked.cell, Pose(in_lane.cell, parked.heading))
  @floor.kind(shelf) == :shelf
    and (in_lane == lined_up or @without(shelf).is_step_toward(direction, in_lane, lined_up))
    and @without(shelf).is_step_toward(direction, lined_up, parked)
}

// A robot in this pose can go on to park at the shelf, or, backward, can have come from there.
pub spec fn Scene.has_leg(self, direction: Direction, pose: Pose, shelf: Cell) -> Bool {
  opaque
  any in_lane: Pose, parked: Pose {
    parked.cell == shelf
      and @is_joined(direction, pose, in_lane)
      and @can_dock(direction, in_lane, parked)
  }
}

// A leg's poses, written out. Only its first two steps can be part of pulling out.
pub spec fn Scene.is_way_out(self, shelf: Cell, stop: Pose, way: [Pose]) -> Bool {
  way.size > 1 and way[0].cell == shelf and way[way.size - 1] == stop and every i in 1..way.size {
    @is_legal_step(way[i - 1], way[i])
      or (i <= 2 and @without(shelf).is_legal_step(way[i - 1], way[i]))
  }
}

// Only the last two steps can be part of parking.
pub spec fn Scene.is_way_back(self, stop: Pose, shelf: Cell, way: [Pose]) -> Bool {
  way.size > 1 and way[0] == stop and way[way.size - 1].cell == shelf and every i in 1..way.size {
    @is_legal_step(way[i - 1], way[i])
      or (i >= way.size - 2 and @without(shelf).is_legal_step(way[i - 1], way[i]))
  }
}

pub spec fn Scene.has_trip_through(self, stop: Pose, shelf: Cell) -> Bool {
  @has_leg(:backward, stop, shelf) and @has_leg(:onward, stop, shelf)
}

// A robot can drive from under this shelf to a cell of the kind `goal`, and from there back again.
pub spec fn Scene.has_round_trip(self, shelf: Cell, goal: Kind) -> Bool {
  opaque
  any stop: Pose {
    @floor.kind(stop.cell) == goal and @has_trip_through(stop, shelf)
  }
}

// The shelf can be fetched by an empty robot, and carried to a packing station and back.
pub spec fn is_served(floor: Floor, shelf: Cell) -> Bool {
  Scene(floor, :empty).has_round_trip(shelf, :charger)
    and Scene(floor, :loaded).has_round_trip(shelf, :station)
}

pub spec fn serves_every_shelf(floor: Floor) -> Bool {
  every cell: Cell {
    if floor.kind(cell) == :shelf { is_served(floor, cell) }
  }
}

// An empty robot's home is a charger, and a loaded one's is its shelf's place. The robot is at that
// home, or can park there from this pose, or, backward, can have pulled out from there.
pub spec fn Scene.is_by_home(self, direction: Direction, pose: Pose, home: Cell) -> Bool {
  opaque
  match @load {
    :empty => pose.cell == home and @floor.kind(home) == :charger
    :loaded => any parked: Pose { parked.cell == home and @can_dock(direction, pose, parked) }
  }
}

pub spec fn Scene.can_drive_on(self, pose: Pose) -> Bool {
  any next: Pose { next.heading == pose.heading and @is_legal_step(pose, next) }
}

// As it pulls out, a robot doesn't stop facing nowhere if it can turn on to a way out.
pub spec fn Scene.sets_off(self, home: Cell, pose: Pose) -> Bool {
  opaque
  @is_by_home(:backward, pose, home)
    and (@load == :empty
      or @can_drive_on(pose)
      or not @without(home).has_turning_room(pose.cell)
      or every heading in Heading.all { not @can_drive_on(Pose(pose.cell, heading)) })
}

pub spec fn Scene.can_get_to(self, home: Cell, pose: Pose) -> Bool {
  any start: Pose { @sets_off(home, start) and @has_route(start, pose) }
}

pub spec fn Scene.can_get_home(self, pose: Pose, home: Cell) -> Bool {
  any end: Pose { @has_route(pose, end) and @is_by_home(:onward, end, home) }
}

// The pose is in a dead end or on a closed circuit: wherever it leads, that leads back to it.
pub spec fn Scene.is_shut_in(self, pose: Pose) -> Bool {
  opaque
  every later: Pose {
    if @has_route(pose, later) { @has_route(later, pose) }
  }
}

pub spec fn Scene.is_trapped(self, home: Cell, pose: Pose) -> Bool {
  @can_get_to(home, pose) and not @can_get_home(pose, home) and @is_shut_in(pose)
}

// From this pose a robot can drive to another cell, and to some robot's home.
pub spec fn Scene.is_on_home_circuit(self, pose: Pose) -> Bool {
  (any later: Pose { @has_route(pose, later) and later.cell != pose.cell })
    and any home: Cell { @can_get_home(pose, home) }
}

// The robot from this home can get back there from wherever it can go.
pub spec fn Scene.always_gets_home(self, home: Cell) -> Bool {
  opaque
  every pose: Pose {
    if @can_get_to(home, pose) { @can_get_home(pose, home) }
  }
}

// Some shelf has a round trip through this station or charger.
pub spec fn Scene.is_in_use(self, stop: Cell) -> Bool {
  opaque
  any pose: Pose, shelf: Cell { pose.cell == stop and @has_trip_through(pose, shelf) }
}

// A whole job can be done at this station: there's a shelf that a robot can fetch from a charger,
// and carry there and back.
pub spec fn Scene.has_job(self, station: Cell) -> Bool {
  opaque
  @load == :loaded and any pose: Pose, shelf: Cell {
    pose.cell == station
      and @has_trip_through(pose, shelf)
      and Scene { ..self, load: :empty }.has_round_trip(shelf, :charger)
  }
}

pub spec fn can_be_entered(floor: Floor, cell: Cell) -> Bool {
  opaque
  any from: Pose {
    Scene(floor, :empty).is_legal_step(from, Pose(cell, from.heading))
  }
}

// A robot could break down in this cell, and would leave the stop with no round trip, or would
// leave a station with no job because no robot could fetch its shelves.
pub spec fn Scene.cuts_off(self, cell: Cell, stop: Cell) -> Bool {
  @is_in_use(stop)
    and cell != stop
    and can_be_entered(@floor, cell)
    and (not @with_stalled(cell).is_in_use(stop)
      or (@has_job(stop) and not @with_stalled(cell).has_job(stop)))
}

// A robot in this pose can go on through queue cells alone, and arrive at a packing station in the
// pose `stop`.
pub spec fn Scene.queues_into(self, pose: Pose, stop: Pose) -> Bool {
  opaque
  any route: Route { @is_queue_route(pose, stop, route.poses) }
}

spec fn Scene.is_queue_route(self, from: Pose, stop: Pose, route: [Pose]) -> Bool {
  @is_route(from, stop, route)
    and @floor.kind(stop.cell) == :station
    and every i in 0..route.size - 1 { @floor.kind(route[i].cell) == :queue }
}

// Arrows lead from this queue cell to a packing station through queue cells alone. An empty robot
// can follow any such arrows.
pub spec fn is_station_queue(floor: Floor, cell: Cell) -> Bool {
  opaque
  floor.kind(cell) == :queue and any pose: Pose, stop: Pose {
    pose.cell == cell and Scene(floor, :empty).queues_into(pose, stop)
  }
}

// The shelf can be carried from its place to this pose, on along the queue to the stop, and back.
pub spec fn Scene.has_trip_by_queue(self, pose: Pose, stop: Pose, shelf: Cell) -> Bool {
  @has_leg(:backward, pose, shelf) and @queues_into(pose, stop) and @has_leg(:onward, stop, shelf)
}

pub spec fn is_usable_queue(floor: Floor, cell: Cell) -> Bool {
  opaque
  any pose: Pose, stop: Pose, shelf: Cell {
    pose.cell == cell and Scene(floor, :loaded).has_trip_by_queue(pose, stop, shelf)
  }
}

pub spec fn is_beside_narrow(floor: Floor, cell: Cell) -> Bool {
  any side in Heading.all { floor.marking(cell.toward(side)) == :narrow }
}

// This step takes a shelf into or out of an empty-only or narrow cell, or turns it beside a narrow
// one. It's the harm that the markings are there to prevent, so it doesn't use the rules above.
pub spec fn breaks_a_marking(floor: Floor, from: Pose, to: Pose) -> Bool {
  floor.marking(from.cell) is :empty_only | :narrow
    or floor.marking(to.cell) is :empty_only | :narrow
    or (from.heading != to.heading and is_beside_narrow(floor, from.cell))
}

// Every round trip is made of legal steps, so this covers pulling out, parking and detours too.
pub proof fn loads_keep_to_markings(scene: Scene, from: Pose, to: Pose) {
  require scene.load == :loaded, scene.is_legal_step(from, to)
  claim not breaks_a_marking(scene.floor, from, to)
}

pub spec fn is_same_for_empty_robots(floor: Floor, other: Floor) -> Bool {
  every from: Pose, to: Pose {
    Scene(floor, :empty).is_legal_step(from, to) == Scene(other, :empty).is_legal_step(from, to)
  }
}

// What a map that passes promises.
pub spec fn is_sound(floor: Floor) -> Bool {
  serves_every_shelf(floor)
    and (every load: Load, home: Cell { Scene(floor, load).always_gets_home(home) })
    and every cell: Cell {
      if is_station_queue(floor, cell) { is_usable_queue(floor, cell) }
    }
}
