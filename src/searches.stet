// A breadth-first search among a robot's poses, which its caller can stop and resume. Its cost goes
// by the poses that it has found, and not by the size of the floor.
import ./driving { Direction, Load }
import ./floors { Floor }
import ./grid { Heading, Pose }
import ./rules { Scene }

pub type Search {
  pub readonly floor: Floor,
  pub readonly load: Load,
  pub readonly direction: Direction,
  pub readonly root: Pose,
  // Each pose that has been found, with the one that's a step nearer the root.
  pub readonly found: Map<Pose, Pose>,
  waiting: Deque<Pose>,
}
  claim every pose in @waiting { @found.has(pose) }
  claim every pose, nearer in @found {
    pose == @root or (@found.has(nearer) and @scene().is_step_toward(@direction, nearer, pose))
  }
  claim every pose, _ in @found { @scene().is_joined(@direction, @root, pose) }
  claim @found.has(@root)
  claim every pose: Pose, other: Pose {
    if @has_returned(pose) and @scene().is_step_toward(@direction, pose, other) {
      @found.has(other)
    }
  }

pub spec fn Search.scene(self) -> Scene { Scene(@floor, @load) }

pub spec fn Search.has_returned(self, pose: Pose) -> Bool {
  @found.has(pose) and not @waiting.items().has(pose)
}

pub fn Search.new(floor: Floor, load: Load, direction: Direction, root: Pose) -> Search {
  proof rules.staying_is_a_route(Scene(floor, load), root)
  var waiting = Deque<Pose>()
  waiting.push_back(root)
  Search { floor, load, direction, root, found: Map.of_pairs([(root, root)]), waiting }
}

pub fn Search.is_finished(self) -> Bool { @waiting.is_empty() }

// Returns each pose once, the nearest first.
pub fn Search.next(edit self) -> Pose? {
  claim if result is some(pose) { @found.has(pose) }
  claim every pose, _ in old @found { @found.has(pose) }

  claim every pose: Pose {
    if @has_returned(pose) { (old self).has_returned(pose) or result == pose }
  }

  claim if result is none { @is_finished() }

  pose = try @waiting.pop_front()
  for at, heading in Heading.all {
    invariant every other: Pose {
      if Int(other.heading) < at and @scene().is_step_toward(@direction, pose, other) {
        @found.has(other)
      }
    }

    invariant every other, _ in @found {
      @waiting.items().has(other) or other == pose or (old self).has_returned(other)
    }

    other = driving.step(@floor, @load, @direction, pose, heading) else continue
    if @found.has(other) { continue }

    proof rules.one_step_further(@scene(), @direction, @root, pose, other)
    @found[other] = pose
    @waiting.push_back(other)
  }

  pose
}

pub proof fn misses_nothing(search: Search) {
  require search.is_finished()
  claim every pose: Pose {
    if search.scene().is_joined(search.direction, search.root, pose) { search.has_returned(pose) }
  } by {
    rules.no_way_out(
      search.scene(),
      search.direction,
      search.root,
      pose,
      other => search.has_returned(other),
    )
  }
}

// The route between the root and a pose that has been found, in the order that it's driven.
pub fn Search.route(self, pose: Pose) -> List<Pose> {
  require @found.has(pose)
  claim match @direction {
    :onward => @scene().is_route(@root, pose, result)
    :backward => @scene().is_route(pose, @root, result)
  }

  var poses: List<Pose> = [pose], last = pose
  while last != @root {
    invariant poses.size > 0
      and poses[0] == pose
      and poses[poses.size - 1] == last
      and @found.has(last)
    invariant every i in 1..poses.size {
      @scene().is_step_toward(@direction, poses[i], poses[i - 1])
    }

    last = @found[last]
    poses.push(last)
  }

  if @direction == :onward { poses.reversed() } else { poses }
}
