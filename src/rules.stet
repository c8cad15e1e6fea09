// What a legal route is, in the terms that the claims use. None of this runs in the program, and
// it's kept apart from driving.stet so that one slip can't change both.
import ./driving { Load }
import ./floors { Floor, Kind }
import ./grid { Cell, Heading, Pose }

// `to` is the cell next to `from` in this direction, and an arrow is painted that way.
pub spec fn follows_arrow(floor: Floor, from: Cell, heading: Heading, to: Cell) -> Bool {
  is_adjacent = match heading {
    :north => to.x == from.x and to.y == from.y - 1
    :east => to.x == from.x + 1 and to.y == from.y
    :south => to.x == from.x and to.y == from.y + 1
    :west => to.x == from.x - 1 and to.y == from.y
  }

  is_adjacent and floor.has(from) and floor.has(to) and floor.has_arrow(from, heading)
}

// A wall stops every robot. A shelf stops a loaded one, unless it's the shelf that it carries.
pub spec fn fits(floor: Floor, load: Load, own_shelf: Cell?, cell: Cell) -> Bool {
  floor.kind(cell) != :wall and (load == :empty or floor.kind(cell) != :shelf or own_shelf == cell)
}

pub spec fn has_turning_room(floor: Floor, load: Load, own_shelf: Cell?, cell: Cell) -> Bool {
  load == :empty
    or (floor.is_turning_spot(cell)
      and every side in Heading.all { fits(floor, load, own_shelf, cell.toward(side)) })
}

// A robot either turns where it stands, or drives one cell straight ahead.
pub spec fn is_legal_step(
  floor: Floor,
  load: Load,
  own_shelf: Cell?,
  from: Pose,
  to: Pose,
) -> Bool {
  if not fits(floor, load, own_shelf, from.cell) or not fits(floor, load, own_shelf, to.cell) {
    false
  } else if from.heading == to.heading {
    follows_arrow(floor, from.cell, from.heading, to.cell)
  } else {
    from.cell == to.cell and has_turning_room(floor, load, own_shelf, from.cell)
  }
}

pub spec fn is_route(
  floor: Floor,
  load: Load,
  own_shelf: Cell?,
  from: Pose,
  to: Pose,
  route: [Pose],
) -> Bool {
  route.size > 0 and route[0] == from and route[route.size - 1] == to and every i in 1..route.size {
    is_legal_step(floor, load, own_shelf, route[i - 1], route[i])
  }
}

// A proof joins routes, so it needs ones that can be of any length.
spec data Route { poses: List<Pose> }

pub spec fn has_route(floor: Floor, load: Load, own_shelf: Cell?, from: Pose, to: Pose) -> Bool {
  opaque
  any route: Route { is_route(floor, load, own_shelf, from, to, route.poses) }
}

proof fn shown_by(floor: Floor, load: Load, own_shelf: Cell?, from: Pose, to: Pose, route: Route) {
  require is_route(floor, load, own_shelf, from, to, route.poses)
  claim has_route(floor, load, own_shelf, from, to)
}

pub proof fn staying_is_a_route(floor: Floor, load: Load, own_shelf: Cell?, pose: Pose) {
  claim has_route(floor, load, own_shelf, pose, pose)

  shown_by(floor, load, own_shelf, pose, pose, Route { poses: [pose] })
}

pub proof fn a_step_is_a_route(floor: Floor, load: Load, own_shelf: Cell?, from: Pose, to: Pose) {
  require is_legal_step(floor, load, own_shelf, from, to)
  claim has_route(floor, load, own_shelf, from, to)

  shown_by(floor, load, own_shelf, from, to, Route { poses: [from, to] })
}

pub proof fn routes_join(
  floor: Floor,
  load: Load,
  own_shelf: Cell?,
  from: Pose,
  via: Pose,
  to: Pose,
) {
  require has_route(floor, load, own_shelf, from, via), has_route(floor, load, own_shelf, via, to)
  claim has_route(floor, load, own_shelf, from, to)

  prove every first: Route, second: Route {
    if is_route(floor, load, own_shelf, from, via, first.poses)
        and is_route(floor, load, own_shelf, via, to, second.poses) {
      has_route(floor, load, own_shelf, from, to)
    }
  } by {
    shown_by(floor, load, own_shelf, from, to, Route { poses: first.poses + second.poses[1..] })
  }
}

// A route that's legal with every shelf in its place is still legal with one lifted.
pub proof fn suits_any_shelf(floor: Floor, load: Load, shelf: Cell, from: Pose, to: Pose) {
  require has_route(floor, load, none, from, to)
  claim has_route(floor, load, shelf, from, to)

  prove every route: Route {
    if is_route(floor, load, none, from, to, route.poses) {
      has_route(floor, load, shelf, from, to)
    }
  } by {
    shown_by(floor, load, shelf, from, to, route)
  }
}

// A robot can drive from under this shelf to a cell of the kind `goal`, and from there back again.
pub spec fn has_round_trip(floor: Floor, load: Load, shelf: Cell, goal: Kind) -> Bool {
  opaque
  any start: Pose, stop: Pose, end: Pose {
    start.cell == shelf
      and floor.kind(stop.cell) == goal
      and end.cell == shelf
      and has_route(floor, load, shelf, start, stop)
      and has_route(floor, load, shelf, stop, end)
  }
}

// Every shelf can be fetched by an empty robot, and carried to a packing station and back.
pub spec fn serves_every_shelf(floor: Floor) -> Bool {
  every cell: Cell {
    if floor.kind(cell) == :shelf {
      has_round_trip(floor, :empty, cell, :charger)
        and has_round_trip(floor, :loaded, cell, :station)
    }
  }
}
