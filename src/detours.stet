// The ways between a stop and the shelves that are left open when a robot has stalled.
import ./driving { Direction, Load }
import ./grid { Cell, Heading, Pose }
import ./pose_graph { PoseGraph }
import ./rules { Scene }

part proofs/detours

// Like a `legs.Dock`, but the pose in the lane is given as its node.
pub data Dock { in_lane: u32, parked: Pose }

// The result of a search. `nearer` has each node's neighbor toward the root, and the root's is
// itself. `docks` has one for each shelf that was found.
pub type Tree {
  pub readonly root: u32,
  pub readonly stalled: Cell?,
  nearer: List<u32?>,
  pub readonly docks: Map<Cell, Dock>,
}

spec fn Tree.has(self, node: u32) -> Bool { node < @nearer.size and @nearer[node] is not none }

// Each link and each dock is legal, with the stalled robot where it is.
pub spec fn Tree.is_legal(self, graph: PoseGraph) -> Bool {
  scene = graph.scene().with_stalled(@stalled)
  @nearer.size == graph.nodes.size
    and @has(@root)
    and (every node, link in @nearer {
      if link is some(nearer) and node != @root {
        @has(nearer)
          and scene.is_step_toward(
            graph.direction,
            graph.nodes[nearer].pose,
            graph.nodes[node].pose,
          )
      }
    })
    and every shelf, dock in @docks {
      @has(dock.in_lane)
        and dock.parked.cell == shelf
        and scene.can_dock(graph.direction, graph.nodes[dock.in_lane].pose, dock.parked)
    }
}

// The tree is a finished search from this stop.
pub spec fn Tree.is_whole(self, graph: PoseGraph, stop: Pose, stalled: Cell?) -> Bool {
  @is_legal(graph) and @is_closed(graph) and graph.nodes[@root].pose == stop and @stalled == stalled
}

pub fn Tree.reaches(self, graph: PoseGraph, pose: Pose) -> Bool {
  claim if result { @has_pose(graph, pose) }

  @nearer[pose_graph.node_of(graph.floor, pose)] is not none
}

pub fn explore(graph: PoseGraph, stop: Pose, stalled: Cell?) -> Tree {
  proved require stalled != stop.cell
  claim result.is_whole(graph, stop, stalled)
  claim every shelf: Cell {
    if graph.scene().with_stalled(stalled).has_leg(graph.direction, stop, shelf) {
      result.docks.has(shelf)
    }
  }

  root = pose_graph.node_of(graph.floor, stop)
  var tree = Tree { root, stalled, nearer: List.filled(graph.nodes.size, none), docks: Map() }
  var waiting = Deque<u32>()
  tree.nearer[root] = root
  waiting.push_back(root)
  while waiting.pop_front() is some(node) {
    invariant every other in waiting { tree.has(other) }
    invariant every other: u32 {
      if tree.has(other) {
        waiting.items().has(other) or tree.has_all_beyond(graph, other)
      }
    }

    tree.visit(graph, node, edit waiting)
  }

  proof misses_no_shelf(tree, graph)
  tree
}

fn Tree.visit(edit self, graph: PoseGraph, node: u32, edit waiting: Deque<u32>) {
  proved require @is_legal(graph), @has(node), @stalled != graph.nodes[node].pose.cell
  claim @is_legal(graph) and @has_all_beyond(graph, node)
  claim every other: u32 {
    if (old self).has(other) { @has(other) }
  }

  claim every shelf, _ in old @docks { @docks.has(shelf) }
  claim every other: u32 {
    waiting.items().has(other)
      == ((old waiting).items().has(other) or (@has(other) and not (old self).has(other)))
  }

  here = graph.nodes[node]
  spec scene = graph.scene().with_stalled(@stalled)
  proof blocks_as_the_rules_do(graph.scene(), graph.direction, here.pose, @stalled)
  obstacle = stalled_beside(here.pose, @stalled)
  for at, next in here.next {
    invariant @is_legal(graph)
    invariant every other: u32 {
      if (old self).has(other) { @has(other) }
    }

    invariant every other: u32 {
      waiting.items().has(other)
        == ((old waiting).items().has(other) or (@has(other) and not (old self).has(other)))
    }

    invariant every done in here.next[..at] {
      if scene.is_step_toward(graph.direction, here.pose, graph.nodes[done].pose) { @has(done) }
    }

    if @nearer[next] is none
        and not is_blocked(graph, here.pose, graph.nodes[next].pose, obstacle) {
      @nearer[next] = node
      waiting.push_back(next)
    }
  }

  for at, parked in here.parked {
    invariant @is_legal(graph)
    invariant every shelf, _ in old @docks { @docks.has(shelf) }
    invariant every done in here.parked[..at] {
      if scene.can_dock(graph.direction, here.pose, done) { @docks.has(done.cell) }
    }

    if not is_blocked(graph, here.pose, parked, obstacle) {
      _ = @docks.get_or_insert(parked.cell, Dock { in_lane: node, parked })
    }
  }
}

fn stalled_beside(pose: Pose, stalled: Cell?) -> Cell? {
  claim result == if stalled is some(cell) and is_next_to(pose.cell, cell) { stalled } else { none }

  if stalled is some(cell) and cell.is_beside(pose.cell) { stalled } else { none }
}

// Where no load is admitted, the stalled robot is an empty one, which takes no room from a turn.
fn is_blocked(graph: PoseGraph, from: Pose, to: Pose, obstacle: Cell?) -> Bool {
  cell = obstacle else return false
  to.cell == cell or (sweeps_sides(graph.load, from, to) and graph.floor.marking(cell).admits_loads)
}

fn sweeps_sides(load: Load, from: Pose, to: Pose) -> Bool {
  load == :loaded and from.heading != to.heading
}

// Whether a way gets past a breakdown at `other`, if it uses these cells and was found despite the
// `stalled` robot.
pub spec fn is_avoided(other: Cell?, used: Set<Cell>, stalled: Cell?) -> Bool {
  cell = other else return true
  cell == stalled or not used.has(cell)
}

// The cells that the way to this shelf drives over or sweeps.
pub fn Tree.cells_used(self, graph: PoseGraph, shelf: Cell) -> Set<Cell> {
  proved require @is_legal(graph)
  spec scene = graph.scene()
  claim every cell: Cell? {
    if is_avoided(cell, result, @stalled) {
      scene.with_stalled(cell).has_leg(graph.direction, graph.nodes[@root].pose, shelf)
    }
  }

  Dock { in_lane, parked } = @docks[shelf]
  var node = in_lane, cells = Set<Cell>()
  add_cells_of_step(edit cells, graph, graph.nodes[node].pose, parked)
  prove every cell: Cell? {
    if is_avoided(cell, cells, @stalled) {
      scene.with_stalled(cell).has_leg(graph.direction, graph.nodes[node].pose, shelf)
    }
  } by {
    blocks_as_the_rules_do(scene, graph.direction, graph.nodes[node].pose, @stalled)
    blocks_as_the_rules_do(scene, graph.direction, graph.nodes[node].pose, cell)
    prove scene.with_stalled(cell).can_dock(graph.direction, graph.nodes[node].pose, parked)
    rules.staying_is_a_route(scene.with_stalled(cell), graph.nodes[node].pose)
  }

  while node != @root {
    invariant every cell: Cell? {
      if is_avoided(cell, cells, @stalled) {
        scene.with_stalled(cell).has_leg(graph.direction, graph.nodes[node].pose, shelf)
      }
    }

    nearer = @nearer[node] else panic("the search links every node that it reaches")
    (from, to) = (graph.nodes[nearer].pose, graph.nodes[node].pose)
    add_cells_of_step(edit cells, graph, from, to)
    prove every cell: Cell? {
      if is_avoided(cell, cells, @stalled) {
        scene.with_stalled(cell).has_leg(graph.direction, from, shelf)
      }
    } by {
      blocks_a_step(scene, graph.direction, from, to, @stalled)
      blocks_a_step(scene, graph.direction, from, to, cell)
      rules.a_step_extends_a_leg(scene.with_stalled(cell), graph.direction, from, to, shelf)
    }

    node = nearer
  }

  cells
}

fn add_cells_of_step(edit cells: Set<Cell>, graph: PoseGraph, from: Pose, to: Pose) {
  claim every cell: Cell {
    if (old cells).has(cell) or is_in_the_way(graph.scene(), from, to, cell) { cells.has(cell) }
  }

  cells.extend([to.cell, from.cell])
  if sweeps_sides(graph.load, from, to) {
    cells.extend(Heading.all.map(side => from.cell.toward(side)))
  }
}
