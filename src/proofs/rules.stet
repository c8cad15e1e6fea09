// Facts about routes that the searches' proofs share.
part of rules

proof fn shown_by(scene: Scene, from: Pose, to: Pose, route: Route) {
  require scene.is_route(from, to, route.poses)
  claim scene.has_route(from, to)
}

pub proof fn staying_is_a_route(scene: Scene, pose: Pose) {
  claim scene.has_route(pose, pose)

  shown_by(scene, pose, pose, Route { poses: [pose] })
}

proof fn a_step_is_a_route(scene: Scene, from: Pose, to: Pose) {
  require scene.is_legal_step(from, to)
  claim scene.has_route(from, to)

  shown_by(scene, from, to, Route { poses: [from, to] })
}

pub proof fn routes_join(scene: Scene, from: Pose, via: Pose, to: Pose) {
  require scene.has_route(from, via), scene.has_route(via, to)
  claim scene.has_route(from, to)

  prove every first: Route, second: Route {
    if scene.is_route(from, via, first.poses) and scene.is_route(via, to, second.poses) {
      scene.has_route(from, to)
    }
  } by {
    shown_by(scene, from, to, Route { poses: first.poses + second.poses[1..] })
  }
}

pub proof fn all_routes_join(scene: Scene) {
  claim every from: Pose, via: Pose, to: Pose {
    if scene.has_route(from, via) and scene.has_route(via, to) { scene.has_route(from, to) }
  } by {
    routes_join(scene, from, via, to)
  }
}

pub proof fn one_step_further(
  scene: Scene,
  direction: Direction,
  root: Pose,
  pose: Pose,
  other: Pose,
) {
  require scene.is_joined(direction, root, pose), scene.is_step_toward(direction, pose, other)
  claim scene.is_joined(direction, root, other)

  // The step goes after the route, or, backward, before it.
  if direction == :onward {
    a_step_is_a_route(scene, pose, other)
    routes_join(scene, root, pose, other)
  } else {
    a_step_is_a_route(scene, other, pose)
    routes_join(scene, other, pose, root)
  }
}

// If no step leads out of some set of poses, no route does.
pub proof fn no_way_out(
  scene: Scene,
  direction: Direction,
  root: Pose,
  pose: Pose,
  is_inside: fn(Pose) -> Bool,
) {
  require is_inside(root), scene.is_joined(direction, root, pose)
  require every near: Pose, far: Pose {
    if is_inside(near) and scene.is_step_toward(direction, near, far) { is_inside(far) }
  }

  claim is_inside(pose)

  if direction == :onward {
    prove every route: Route {
      if scene.is_route(root, pose, route.poses) { is_inside(pose) }
    } by {
      stays_inside(scene, root, pose, route.poses, is_inside)
    }
  } else {
    prove every route: Route {
      if scene.is_route(pose, root, route.poses) { is_inside(pose) }
    } by {
      stays_inside(scene, pose, root, route.poses, other => not is_inside(other))
    }
  }
}

proof fn stays_inside(
  scene: Scene,
  from: Pose,
  to: Pose,
  route: [Pose],
  is_inside: fn(Pose) -> Bool,
) {
  require scene.is_route(from, to, route)
  require every near: Pose, far: Pose {
    if is_inside(near) and scene.is_legal_step(near, far) { is_inside(far) }
  }

  decreases route.size
  claim if is_inside(from) { is_inside(to) }

  if route.size > 1 {
    stays_inside(scene, from, route[route.size - 2], route[..route.size - 1], is_inside)
  }
}

// A leg can begin with any route that leads to its start.
pub proof fn legs_extend(scene: Scene, direction: Direction, root: Pose, pose: Pose, shelf: Cell) {
  require scene.is_joined(direction, root, pose), scene.has_leg(direction, pose, shelf)
  claim scene.has_leg(direction, root, shelf)

  // The leg keeps its dock, and the two routes join in driving order.
  prove every in_lane: Pose {
    if scene.is_joined(direction, pose, in_lane) { scene.is_joined(direction, root, in_lane) }
  } by {
    if direction == :onward {
      routes_join(scene, root, pose, in_lane)
    } else {
      // Going home, the same routes are driven in the other order.
      routes_join(scene, in_lane, pose, root)
    }
  }
}

pub proof fn a_circuit_shares_its_trips(scene: Scene, one: Pose, other: Pose, shelf: Cell) {
  require scene.has_route(one, other), scene.has_route(other, one)
  claim scene.has_trip_through(one, shelf) == scene.has_trip_through(other, shelf)

  prove every direction: Direction {
    scene.has_leg(direction, one, shelf) == scene.has_leg(direction, other, shelf)
  } by {
    if scene.has_leg(direction, one, shelf) { legs_extend(scene, direction, other, one, shelf) }
    if scene.has_leg(direction, other, shelf) { legs_extend(scene, direction, one, other, shelf) }
  }
}

pub proof fn a_step_extends_a_leg(
  scene: Scene,
  direction: Direction,
  pose: Pose,
  next: Pose,
  shelf: Cell,
) {
  require scene.is_step_toward(direction, pose, next), scene.has_leg(direction, next, shelf)
  claim scene.has_leg(direction, pose, shelf)

  staying_is_a_route(scene, pose)
  one_step_further(scene, direction, pose, pose, next)

  // The step is a route, which the leg can begin with.
  legs_extend(scene, direction, pose, next, shelf)
}

proof fn queue_shown_by(scene: Scene, from: Pose, stop: Pose, route: Route) {
  require scene.is_queue_route(from, stop, route.poses)
  claim scene.queues_into(from, stop)
}

pub proof fn a_station_ends_a_queue(scene: Scene, stop: Pose) {
  require scene.floor.kind(stop.cell) == :station
  claim scene.queues_into(stop, stop)

  queue_shown_by(scene, stop, stop, Route { poses: [stop] })
}

pub proof fn a_step_extends_a_queue(scene: Scene, behind: Pose, pose: Pose, stop: Pose) {
  require scene.floor.kind(behind.cell) == :queue, scene.is_legal_step(behind, pose)
  require scene.queues_into(pose, stop)
  claim scene.queues_into(behind, stop)

  prove every route: Route {
    if scene.is_queue_route(pose, stop, route.poses) { scene.queues_into(behind, stop) }
  } by {
    queue_shown_by(scene, behind, stop, Route { poses: [behind] + route.poses })
  }
}

// If no step from a queue cell leads into some set of poses, no queue does.
pub proof fn no_queue_leads_in(scene: Scene, pose: Pose, stop: Pose, is_inside: fn(Pose) -> Bool) {
  require is_inside(stop), scene.queues_into(pose, stop)
  require every behind: Pose, ahead: Pose {
    if is_inside(ahead)
        and scene.floor.kind(behind.cell) == :queue
        and scene.is_legal_step(behind, ahead) {
      is_inside(behind)
    }
  }

  claim is_inside(pose)
}
