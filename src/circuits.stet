// Where robots can get to, and the dead ends and closed circuits that they end up in.
import ./driving { Direction, Load }
import ./floors { Floor }
import ./grid { Heading, Pose }
import ./rules { Scene }

// Poses that no step in this direction leads out of, each with the root that it was reached from.
type Region { floor: Floor, load: Load, direction: Direction, poses: Map<Pose, Pose> = Map() }
  claim every pose, root in @poses { @scene().is_joined(@direction, root, pose) }
  claim every pose: Pose, other: Pose {
    if @poses.has(pose) and @scene().is_step_toward(@direction, pose, other) { @poses.has(other) }
  }

spec fn Region.scene(self) -> Scene { Scene(@floor, @load) }

// This only takes time for the poses that it adds.
fn Region.spread_from(edit self, root: Pose) {
  claim every pose: Pose {
    @poses.has(pose) == ((old @poses).has(pose) or @scene().is_joined(@direction, root, pose))
  }

  proof rules.staying_is_a_route(@scene(), root)
  var waiting = List<Pose>()
  if not @poses.has(root) {
    @poses[root] = root
    waiting.push(root)
  }

  while waiting.pop() is some(pose) {
    invariant every near in waiting {
      @poses.has(near) and @scene().is_joined(@direction, root, near)
    }

    invariant every near, _ in @poses {
      (old @poses).has(near) or @scene().is_joined(@direction, root, near)
    }

    invariant every near, start in @poses { @scene().is_joined(@direction, start, near) }
    invariant @poses.has(root) and every near, _ in old @poses { @poses.has(near) }
    invariant every near: Pose, far: Pose {
      if @poses.has(near) and @scene().is_step_toward(@direction, near, far) {
        @poses.has(far) or waiting.has(near)
      }
    }

    added = driving.steps(@floor, @load, @direction, pose).filter(other => not @poses.has(other))
    prove every other in added { @scene().is_joined(@direction, root, other) } by {
      rules.one_step_further(@scene(), @direction, root, pose, other)
    }

    spec before = @poses
    for at, other in added {
      invariant every near: Pose {
        @poses.get(near) == if added[..at].has(near) { root } else { before.get(near) }
      }

      @poses[other] = root
    }

    waiting.extend(added)
  }

  prove every pose: Pose {
    if @scene().is_joined(@direction, root, pose) { @poses.has(pose) }
  } by {
    rules.no_way_out(@scene(), @direction, root, pose, other => @poses.has(other))
  }
}

// Each pose that a robot can get to, with one of the starts that lead there.
pub fn reachable(floor: Floor, load: Load, starts: [Pose]) -> Map<Pose, Pose> {
  claim every pose, start in result { Scene(floor, load).has_route(start, pose) }
  claim every pose: Pose {
    result.has(pose) == starts.any(start => Scene(floor, load).has_route(start, pose))
  }

  var region = Region { floor, load, direction: :onward }
  for start in starts { region.spread_from(start) }

  region.poses
}

pub fn poses_beyond(floor: Floor, load: Load, start: Pose) -> List<Pose> {
  claim every pose: Pose {
    result.has(pose) == Scene(floor, load).has_route(start, pose)
  }

  reachable(floor, load, [start]).keys()
}

spec fn none_leads_to_a_later(scene: Scene, poses: [Pose]) -> Bool {
  every j in 0..poses.size {
    every i in 0..j { not scene.has_route(poses[i], poses[j]) }
  }
}

spec fn none_leads_to_an_earlier(scene: Scene, poses: [Pose]) -> Bool {
  every j in 0..poses.size {
    every i in 0..j { not scene.has_route(poses[j], poses[i]) }
  }
}

// Leaves out each pose that leads to an earlier one.
fn thinned(floor: Floor, load: Load, poses: [Pose]) -> List<Pose> {
  spec scene = Scene(floor, load)
  claim every pose in result { poses.has(pose) }
  claim every pose in poses { result.any(end => scene.has_route(pose, end)) }
  claim none_leads_to_an_earlier(scene, result)
  claim if none_leads_to_a_later(scene, poses) { none_leads_to_a_later(scene, result) }

  var kept = List<Pose>(), upstream = Region { floor, load, direction: :backward }
  for at, pose in poses {
    invariant every other: Pose {
      upstream.poses.has(other) == kept.any(end => scene.has_route(other, end))
    }

    invariant every end in kept { poses[..at].has(end) }

    if upstream.poses.has(pose) { continue }

    proof rules.staying_is_a_route(scene, pose)
    upstream.spread_from(pose)
    kept.push(pose)
  }

  kept
}

// A pose in each dead end or closed circuit among those that robots can get to.
pub fn ends(floor: Floor, load: Load, reached: [Pose]) -> List<Pose> {
  spec scene = Scene(floor, load)
  proved require every pose: Pose, later: Pose {
    if reached.has(pose) and scene.has_route(pose, later) { reached.has(later) }
  }

  claim every end in result { reached.has(end) and scene.is_shut_in(end) }
  claim every pose in reached { result.any(end => scene.has_route(pose, end)) }

  // After thinning in both orders, every pose still leads to an end, and no end leads to another.
  // So wherever an end leads, the way on goes back to it.
  candidates = thinned(floor, load, reached).reversed()
  found = thinned(floor, load, candidates)

  // The first thinning rules out one order, and the second keeps that as it rules out the other.
  prove none_leads_to_a_later(scene, candidates)
  prove every pose in reached { found.any(end => scene.has_route(pose, end)) } by {
    rules.all_routes_join(scene)
  }

  prove every end: Pose, later: Pose {
    if found.has(end) and scene.has_route(end, later) { scene.has_route(later, end) }
  }

  found
}
