// Why it's enough to look at one pose of each dead end or closed circuit.
part of traps

// These are the cells that a robot can get to from `end`.
spec fn is_cells_beyond(scene: Scene, end: Pose, cells: [Cell]) -> Bool {
  opaque
  (every pose: Pose {
    if scene.has_route(end, pose) { cells.has(pose.cell) }
  })
    and every cell in cells {
      any pose: Pose { pose.cell == cell and scene.has_route(end, pose) }
    }
}

proof fn blame_goes_round(scene: Scene, faulty_homes: Set<Cell>, pose: Pose, later: Pose) {
  require is_to_blame(scene, faulty_homes, pose), scene.has_route(pose, later)
  claim is_to_blame(scene, faulty_homes, later) and scene.has_route(later, pose)

  rules.all_routes_join(scene)
}

proof fn ends_take_the_blame(scene: Scene, faulty_homes: Set<Cell>, ends: [Pose]) {
  require every end in ends { scene.is_shut_in(end) }
  require every home: Cell, pose: Pose {
    if scene.can_get_to(home, pose) { ends.any(end => scene.has_route(pose, end)) }
  }

  claim every pose: Pose {
    is_to_blame(scene, faulty_homes, pose)
      == ends.any(end => is_to_blame(scene, faulty_homes, end) and scene.has_route(end, pose))
  }

  claim every home: Cell {
    faulty_homes.has(home)
      or scene.always_gets_home(home)
      or ends.any(end => is_to_blame(scene, faulty_homes, end))
  }

  prove every pose: Pose, later: Pose {
    if is_to_blame(scene, faulty_homes, pose) and scene.has_route(pose, later) {
      is_to_blame(scene, faulty_homes, later) and scene.has_route(later, pose)
    }
  } by {
    blame_goes_round(scene, faulty_homes, pose, later)
  }

  // A robot that can't get home can drive on to an end, and can't get home from there either.
  prove every home: Cell, pose: Pose {
    if scene.can_get_to(home, pose) and not scene.can_get_home(pose, home) {
      ends.any(end => scene.is_trapped(home, end))
    }
  } by {
    rules.all_routes_join(scene)
  }
}
