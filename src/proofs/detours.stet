// Ties the search's quick test of a blocked step to the rules.
part of detours

spec fn is_next_to(cell: Cell, other: Cell) -> Bool {
  (cell.x == other.x and (cell.y == other.y + 1 or cell.y == other.y - 1))
    or (cell.y == other.y and (cell.x == other.x + 1 or cell.x == other.x - 1))
}

spec fn is_in_the_way(scene: Scene, from: Pose, to: Pose, stalled: Cell?) -> Bool {
  cell = stalled else return false
  cell == from.cell
    or cell == to.cell
    or (sweeps_sides(scene.load, from, to)
      and is_next_to(from.cell, cell)
      and not rules.is_closed_to_loads(scene.floor, cell))
}

proof fn blocks_a_step(scene: Scene, direction: Direction, from: Pose, to: Pose, stalled: Cell?) {
  require scene.stalled is none
  claim scene.with_stalled(stalled).is_step_toward(direction, from, to)
    == (scene.is_step_toward(direction, from, to) and not is_in_the_way(scene, from, to, stalled))
}

proof fn blocks_as_the_rules_do(scene: Scene, direction: Direction, from: Pose, stalled: Cell?) {
  require scene.stalled is none
  claim every to: Pose {
    scene.with_stalled(stalled).is_step_toward(direction, from, to)
      == (scene.is_step_toward(direction, from, to) and not is_in_the_way(scene, from, to, stalled))
  }

  claim every parked: Pose {
    scene.with_stalled(stalled).can_dock(direction, from, parked)
      == (scene.can_dock(direction, from, parked)
        and not is_in_the_way(scene, from, parked, stalled))
  }
}

// The tree has every node and shelf that's one step from this node.
spec fn Tree.has_all_beyond(self, graph: PoseGraph, node: u32) -> Bool {
  here = graph.nodes.get(node) else return false
  scene = graph.scene().with_stalled(@stalled)
  (every next in here.next {
    if next < graph.nodes.size
        and scene.is_step_toward(graph.direction, here.pose, graph.nodes[next].pose) {
      @has(next)
    }
  })
    and every parked in here.parked {
      if scene.can_dock(graph.direction, here.pose, parked) { @docks.has(parked.cell) }
    }
}

pub spec fn Tree.is_closed(self, graph: PoseGraph) -> Bool {
  opaque
  every node: u32 {
    if @has(node) { @has_all_beyond(graph, node) }
  }
}

pub spec fn Tree.has_pose(self, graph: PoseGraph, pose: Pose) -> Bool {
  any node: u32 {
    @has(node) and node < graph.nodes.size and graph.nodes[node].pose == pose
  }
}

pub proof fn misses_no_shelf(tree: Tree, graph: PoseGraph) {
  require tree.is_closed(graph)
  claim every pose: Pose, shelf: Cell {
    if tree.has_pose(graph, pose)
        and graph.scene().with_stalled(tree.stalled).has_leg(graph.direction, pose, shelf) {
      tree.docks.has(shelf)
    }
  }

  scene = graph.scene().with_stalled(tree.stalled)
  prove every near: Pose, far: Pose {
    if tree.has_pose(graph, near) and scene.is_step_toward(graph.direction, near, far) {
      tree.has_pose(graph, far)
    }
  } by {
    blocks_a_step(graph.scene(), graph.direction, near, far, tree.stalled)
  }

  prove every stop: Pose, in_lane: Pose, parked: Pose {
    if tree.has_pose(graph, stop)
        and scene.is_joined(graph.direction, stop, in_lane)
        and scene.can_dock(graph.direction, in_lane, parked) {
      tree.docks.has(parked.cell)
    }
  } by {
    rules.no_way_out(scene, graph.direction, stop, in_lane, pose => tree.has_pose(graph, pose))
    blocks_as_the_rules_do(graph.scene(), graph.direction, in_lane, tree.stalled)
  }
}
