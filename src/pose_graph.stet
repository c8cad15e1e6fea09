// A robot's steps as a graph of numbered poses, for the check that searches the floor many times.
import ./driving { Direction, Load }
import ./floors { Floor }
import ./grid { Cell, Heading, Pose }
import ./legs
import ./rules { Scene }

// `parked` has the poses under shelves that a robot can park in, or, backward, can have pulled out
// from.
pub data Node { pose: Pose, next: List<u32>, parked: List<Pose> }

pub type PoseGraph {
  pub readonly floor: Floor,
  pub readonly load: Load,
  pub readonly direction: Direction,
  pub readonly nodes: List<Node>,
}
  claim @nodes.size == @floor.width * @floor.height * 4
  claim every number, node in @nodes { node.pose == pose_of(@floor, number) }
  // It has the legal steps, and no others.
  claim every node in @nodes {
    every next in node.next {
      next < @nodes.size and @scene().is_step_toward(@direction, node.pose, @nodes[next].pose)
    }
  }
  claim every node in @nodes {
    every other: Pose {
      if @scene().is_step_toward(@direction, node.pose, other) {
        node.next.any(next => next < @nodes.size and @nodes[next].pose == other)
      }
    }
  }
  claim every node in @nodes {
    every parked: Pose {
      node.parked.has(parked) == @scene().can_dock(@direction, node.pose, parked)
    }
  }

pub spec fn PoseGraph.scene(self) -> Scene { Scene(@floor, @load) }

fn pose_of(floor: Floor, node: Size) -> Pose {
  position = node / 4
  Pose(Cell(position % floor.width, position / floor.width), Heading.all[node % 4])
}

pub fn node_of(floor: Floor, pose: Pose) -> u32 {
  require floor.has(pose.cell)
  claim result < floor.width * floor.height * 4 and pose_of(floor, result) == pose

  position = pose.cell.y * floor.width + pose.cell.x
  u32(position * 4 + Int(pose.heading))
}

spec fn is_node_at(scene: Scene, direction: Direction, pose: Pose, node: Node) -> Bool {
  floor = scene.floor
  node.pose == pose
    and (every next in node.next {
      next < floor.width * floor.height * 4
        and scene.is_step_toward(direction, pose, pose_of(floor, next))
    })
    and (every other: Pose {
      if scene.is_step_toward(direction, pose, other) {
        node.next.any(next => pose_of(floor, next) == other)
      }
    })
    and every parked: Pose {
      node.parked.has(parked) == scene.can_dock(direction, pose, parked)
    }
}

fn node_at(floor: Floor, load: Load, direction: Direction, pose: Pose) -> Node {
  claim is_node_at(Scene(floor, load), direction, pose, result)

  Node {
    pose,
    next: driving.steps(floor, load, direction, pose).map(other => node_of(floor, other)),
    parked: legs.parked_poses(floor, load, direction, pose),
  }
}

pub fn PoseGraph.new(floor: Floor, load: Load, direction: Direction) -> PoseGraph {
  nodes = List.filled_by(
    floor.width * floor.height * 4,
    node => node_at(floor, load, direction, pose_of(floor, node)),
  )
  PoseGraph { floor, load, direction, nodes }
}
