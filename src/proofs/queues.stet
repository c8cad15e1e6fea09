// Ties the searches along queues to the rules.
part of queues

spec fn is_queued_behind(scene: Scene, behind: Pose, pose: Pose) -> Bool {
  scene.floor.kind(behind.cell) == :queue and scene.is_legal_step(behind, pose)
}

proof fn finds_only_queues(scene: Scene, stops: [Pose], found: [Pose]) {
  require every stop in stops { scene.floor.kind(stop.cell) == :station }
  require every at, pose in found {
    stops.has(pose) or any earlier in 0..at { is_queued_behind(scene, pose, found[earlier]) }
  }

  decreases found.size
  claim every pose in found { stops.any(stop => scene.queues_into(pose, stop)) }

  if found.last() is some(last) {
    finds_only_queues(scene, stops, found[..found.size - 1])
    if stops.has(last) { rules.a_station_ends_a_queue(scene, last) }
    prove every ahead: Pose, stop: Pose {
      if is_queued_behind(scene, last, ahead) and scene.queues_into(ahead, stop) {
        scene.queues_into(last, stop)
      }
    } by {
      rules.a_step_extends_a_queue(scene, last, ahead, stop)
    }
  }
}

proof fn a_queue_has_a_last_step(scene: Scene, pose: Pose, stop: Pose) {
  require scene.floor.kind(pose.cell) == :queue, scene.queues_into(pose, stop)
  claim scene.floor.kind(stop.cell) == :station
  claim any behind: Pose { is_queued_behind(scene, behind, stop) }
}

proof fn a_queue_extends_a_leg(scene: Scene, pose: Pose, stop: Pose, shelf: Cell) {
  claim if scene.has_leg(:backward, pose, shelf) and scene.queues_into(pose, stop) {
    scene.has_leg(:backward, stop, shelf) and scene.floor.kind(stop.cell) == :station
  } by {
    rules.legs_extend(scene, :backward, stop, pose, shelf)
  }
}
