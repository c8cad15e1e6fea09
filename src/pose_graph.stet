// A robot's steps as a graph of numbered poses, for the checks that search the floor many times.
import graph { Graph }
import ./driving { Load }
import ./floors { Floor }
import ./grid { Heading, Pose }

pub type PoseGraph {
  pub readonly floor: Floor,
  pub readonly load: Load,
  // The pose that each node stands for, in reading order.
  pub readonly poses: List<Pose>,
  pub readonly onward: Graph,
  pub readonly backward: Graph,
}

pub fn node_of(floor: Floor, pose: Pose) -> Int {
  (pose.cell.y * floor.width + pose.cell.x) * Heading.all.size + Int(pose.heading)
}

pub fn PoseGraph.new(floor: Floor, load: Load) -> PoseGraph {
  poses = floor.cells().flat_map(cell => Heading.all.map(heading => Pose(cell, heading)))
  onward = Graph.of(poses, (edges, pose) => {
    for heading in Heading.all {
      if driving.step(floor, load, :onward, pose, heading) is some(next) {
        edges.add(node_of(floor, next))
      }
    }
  })

  backward = onward.reversed()
  PoseGraph { floor, load, poses, onward, backward }
}
