// The ways between a stop and the shelves that are left open when a robot has stalled.
import ./driving { Direction, Load }
import ./grid { Cell, Heading, Pose }
import ./pose_graph { PoseGraph }
import ./rules { Scene }

part proofs/detours

// The result of a search. `nearer` has each node's neighbor toward the root, and the root's is
// itself. `docks` has, for each shelf, a node in the lane and the pose under the shelf.
pub type Tree {
  pub readonly root: u32,
  pub readonly stalled: Cell?,
  nearer: List<u32?>,
  pub readonly docks: Map<Cell, (u32, Pose)>,
}

spec fn Tree.has(self, node: u32) -> Bool { node < @nearer.size and @nearer[node] is not none }

// Each link and each dock is legal, with the stalled robot where it is.
pub spec fn Tree.is_legal(self, roads: PoseGraph) -> Bool {
  scene = roads.scene().with_stalled(@stalled)
  @nearer.size == roads.nodes.size
    and @has(@root)
    and (every node, link in @nearer {
      if link is some(nearer) and node != @root {
        @has(nearer)
          and scene.is_step_toward(
            roads.direction,
            roads.nodes[nearer].pose,
            roads.nodes[node].pose,
          )
      }
    })
    and every shelf, dock in @docks {
      @has(dock.0)
        and dock.1.cell == shelf
        and scene.can_dock(roads.direction, roads.nodes[dock.0].pose, dock.1)
    }
}

// The tree is a finished search from this stop.
pub spec fn Tree.is_whole(self, roads: PoseGraph, stop: Pose, stalled: Cell?) -> Bool {
  @is_legal(roads) and @is_closed(roads) and roads.nodes[@root].pose == stop and @stalled == stalled
}

pub fn Tree.reaches(self, roads: PoseGraph, pose: Pose) -> Bool {
  claim if result { @has_pose(roads, pose) }

  @nearer[pose_graph.node_of(roads.floor, pose)] is not none
}

pub fn explore(roads: PoseGraph, stop: Pose, stalled: Cell?) -> Tree {
  proved require stalled != stop.cell
  claim result.is_whole(roads, stop, stalled)
  claim every shelf: Cell {
    if roads.scene().with_stalled(stalled).has_leg(roads.direction, stop, shelf) {
      result.docks.has(shelf)
    }
  }

  root = pose_graph.node_of(roads.floor, stop)
  var tree = Tree { root, stalled, nearer: List.filled(roads.nodes.size, none), docks: Map() }
  var waiting = Deque<u32>()
  tree.nearer[root] = root
  waiting.push_back(root)
  while waiting.pop_front() is some(node) {
    invariant every other in waiting { tree.has(other) }
    invariant every other: u32 {
      if tree.has(other) {
        waiting.items().has(other) or tree.has_all_beyond(roads, other)
      }
    }

    tree.visit(roads, node, edit waiting)
  }

  proof misses_no_shelf(tree, roads)
  tree
}

fn Tree.visit(edit self, roads: PoseGraph, node: u32, edit waiting: Deque<u32>) {
  proved require @is_legal(roads), @has(node), @stalled != roads.nodes[node].pose.cell
  claim @is_legal(roads) and @has_all_beyond(roads, node)
  claim every other: u32 {
    if (old self).has(other) { @has(other) }
  }

  claim every shelf, _ in old @docks { @docks.has(shelf) }
  claim every other: u32 {
    waiting.items().has(other)
      == ((old waiting).items().has(other) or (@has(other) and not (old self).has(other)))
  }

  here = roads.nodes[node]
  spec scene = roads.scene().with_stalled(@stalled)
  proof blocks_as_the_rules_do(roads.scene(), roads.direction, here.pose, @stalled)
  obstacle = stalled_beside(here.pose, @stalled)
  for at, next in here.next {
    invariant @is_legal(roads)
    invariant every other: u32 {
      if (old self).has(other) { @has(other) }
    }

    invariant every other: u32 {
      waiting.items().has(other)
        == ((old waiting).items().has(other) or (@has(other) and not (old self).has(other)))
    }

    invariant every done in here.next[..at] {
      if scene.is_step_toward(roads.direction, here.pose, roads.nodes[done].pose) { @has(done) }
    }

    if @nearer[next] is none
        and not is_blocked(roads, here.pose, roads.nodes[next].pose, obstacle) {
      @nearer[next] = node
      waiting.push_back(next)
    }
  }

  for at, under in here.parked {
    invariant @is_legal(roads)
    invariant every shelf, _ in old @docks { @docks.has(shelf) }
    invariant every done in here.parked[..at] {
      if scene.can_dock(roads.direction, here.pose, done) { @docks.has(done.cell) }
    }

    if not is_blocked(roads, here.pose, under, obstacle) {
      _ = @docks.get_or_insert(under.cell, (node, under))
    }
  }
}

fn stalled_beside(pose: Pose, stalled: Cell?) -> Cell? {
  claim result == if stalled is some(cell) and is_next_to(pose.cell, cell) { stalled } else { none }

  if stalled is some(cell) and cell.is_beside(pose.cell) { stalled } else { none }
}

// Where no load is admitted, the stalled robot is an empty one, which takes no room from a turn.
fn is_blocked(roads: PoseGraph, from: Pose, to: Pose, obstacle: Cell?) -> Bool {
  cell = obstacle else return false
  to.cell == cell or (sweeps_sides(roads.load, from, to) and roads.floor.marking(cell).admits_loads)
}

fn sweeps_sides(load: Load, from: Pose, to: Pose) -> Bool {
  load == :loaded and from.heading != to.heading
}

// Whether a way gets past a breakdown at `other`, if it uses these cells and was found despite the
// `stalled` robot.
pub spec fn is_avoided(other: Cell?, used: Set<Cell>, stalled: Cell?) -> Bool {
  cell = other else return true
  cell == stalled or not used.has(cell)
}

// The cells that the way to this shelf drives over or sweeps.
pub fn Tree.cells_used(self, roads: PoseGraph, shelf: Cell) -> Set<Cell> {
  proved require @is_legal(roads)
  spec scene = roads.scene()
  claim every cell: Cell? {
    if is_avoided(cell, result, @stalled) {
      scene.with_stalled(cell).has_leg(roads.direction, roads.nodes[@root].pose, shelf)
    }
  }

  (in_lane, under) = @docks[shelf]
  var node = in_lane, cells = Set<Cell>()
  add_cells_of_step(edit cells, roads, roads.nodes[node].pose, under)
  prove every cell: Cell? {
    if is_avoided(cell, cells, @stalled) {
      scene.with_stalled(cell).has_leg(roads.direction, roads.nodes[node].pose, shelf)
    }
  } by {
    blocks_as_the_rules_do(scene, roads.direction, roads.nodes[node].pose, @stalled)
    blocks_as_the_rules_do(scene, roads.direction, roads.nodes[node].pose, cell)
    prove scene.with_stalled(cell).can_dock(roads.direction, roads.nodes[node].pose, under)
    rules.staying_is_a_route(scene.with_stalled(cell), roads.nodes[node].pose)
  }

  while node != @root {
    invariant every cell: Cell? {
      if is_avoided(cell, cells, @stalled) {
        scene.with_stalled(cell).has_leg(roads.direction, roads.nodes[node].pose, shelf)
      }
    }

    nearer = @nearer[node] else panic("the search links every node that it reaches")
    (from, to) = (roads.nodes[nearer].pose, roads.nodes[node].pose)
    add_cells_of_step(edit cells, roads, from, to)
    prove every cell: Cell? {
      if is_avoided(cell, cells, @stalled) {
        scene.with_stalled(cell).has_leg(roads.direction, from, shelf)
      }
    } by {
      blocks_a_step(scene, roads.direction, from, to, @stalled)
      blocks_a_step(scene, roads.direction, from, to, cell)
      rules.a_step_extends_a_leg(scene.with_stalled(cell), roads.direction, from, to, shelf)
    }

    node = nearer
  }

  cells
}

fn add_cells_of_step(edit cells: Set<Cell>, roads: PoseGraph, from: Pose, to: Pose) {
  claim every cell: Cell {
    if (old cells).has(cell) or is_in_the_way(roads.scene(), from, to, cell) { cells.has(cell) }
  }

  cells.extend([to.cell, from.cell])
  if sweeps_sides(roads.load, from, to) {
    cells.extend(Heading.all.map(side => from.cell.toward(side)))
  }
}
