// Facts about routes that the searches' proofs share.
part of rules

proof fn shown_by(scene: Scene, from: Pose, to: Pose, route: Route) {
  require scene.is_route(from, to, route.poses)
  claim scene.has_route(from, to)
}

pub proof fn staying_is_a_route(scene: Scene, pose: Pose) {
  claim scene.has_route(pose, pose)

  shown_by(scene, pose, pose, Route { poses: [pose] })
}

proof fn a_step_is_a_route(scene: Scene, from: Pose, to: Pose) {
  require scene.is_legal_step(from, to)
  claim scene.has_route(from, to)

  shown_by(scene, from, to, Route { poses: [from, to] })
}

pub proof fn routes_join(scene: Scene, from: Pose, via: Pose, to: Pose) {
  require scene.has_route(from, via), scene.has_route(via, to)
  claim scene.has_route(from, to)

  prove every first: Route, second: Route {
    if scene.is_route(from, via, first.poses) and scene.is_route(via, to, second.poses) {
      scene.has_route(from, to)
    }
  } by {
    shown_by(scene, from, to, Route { poses: first.poses + second.poses[1..] })
  }
}

pub proof fn one_step_further(
  scene: Scene,
  direction: Direction,
  root: Pose,
  pose: Pose,
  other: Pose,
) {
  require scene.is_joined(direction, root, pose), scene.is_step_toward(direction, pose, other)
  claim scene.is_joined(direction, root, other)

  if direction == :onward {
    a_step_is_a_route(scene, pose, other)
    routes_join(scene, root, pose, other)
  } else {
    a_step_is_a_route(scene, other, pose)
    routes_join(scene, other, pose, root)
  }
}
