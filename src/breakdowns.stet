// Cells where one breakdown would cut off a packing station or a charger.
//
// This takes a search for each suspect cell, so it doesn't use trips.stet, whose proved searches
// are many times slower.
import graph { Graph }
import ./driving { Direction, Load }
import ./floors { Floor }
import ./grid { Cell, Heading, Pose }
import ./legs
import ./pose_graph { PoseGraph, node_of }

// For each node, `parked_before` has the poses under shelves that a robot can have pulled out from,
// and `parked_after` has those that it can park in.
pub type Survey {
  roads: PoseGraph,
  parked_before: List<List<Pose>>,
  parked_after: List<List<Pose>>,
}

pub fn Survey.new(floor: Floor, load: Load) -> Survey {
  roads = PoseGraph(floor, load)
  Survey {
    parked_before: parked_poses(roads, :backward),
    parked_after: parked_poses(roads, :onward),
    roads,
  }
}

fn parked_poses(roads: PoseGraph, direction: Direction) -> List<List<Pose>> {
  roads.poses.map(pose => {
    Heading.all.filter_map(
      side => legs.dock(roads.floor, roads.load, direction, pose, side)?.parked
    )
  })
}

// The cells where a stalled robot would leave this stop with no round trip to any shelf, in reading
// order, and without the stop itself. It's none if the stop has no round trip to begin with.
pub fn Survey.weak_cells(self, stop: Cell) -> List<Cell>? {
  // Every trip uses a weak cell, so each trip that's found clears the suspects that it avoids.
  var suspects = (try @cells_of_a_trip(stop, stalled: none)).keys(), weak = List<Cell>()
  suspects.retain(cell => cell != stop and not driving.feeders(@roads.floor, cell).is_empty())
  while suspects.pop() is some(cell) {
    if @cells_of_a_trip(stop, stalled: cell) is some(detour) {
      suspects.retain(suspect => detour.has(suspect))
    } else {
      weak.push(cell)
    }
  }

  weak.sorted_by(cell => (cell.y, cell.x))
}

// The cells that one round trip drives over or sweeps, if there's a trip despite the stalled robot.
fn Survey.cells_of_a_trip(self, stop: Cell, stalled: Cell?) -> Set<Cell>? {
  for heading in Heading.all {
    root = node_of(@roads.floor, Pose(stop, heading))
    outward = @explore(@roads.backward, @parked_before, root, stalled)
    if outward.docks.is_empty() { continue }

    homeward = @explore(@roads.onward, @parked_after, root, stalled)
    if outward.docks.keys().first_where(shelf => homeward.docks.has(shelf)) is some(shelf) {
      return @cells_used(outward, shelf).union(@cells_used(homeward, shelf))
    }

    // An empty robot can turn at the stop, so the other headings would do no better.
    if @roads.load == :empty { break }
  }

  none
}

// The result of a search. `nearer` has each node's neighbor toward the root, and the root's is
// itself. `docks` has, for each shelf, a node in the lane and the pose under the shelf.
data Tree { nearer: List<u32?>, docks: Map<Cell, (Int, Pose)> }

fn Survey.explore(self, steps: Graph, parked: [List<Pose>], root: Int, stalled: Cell?) -> Tree {
  var tree = Tree { nearer: List.filled(steps.node_count, none), docks: Map() }
  var waiting = Deque<u32>()
  tree.nearer[root] = u32(root)
  waiting.push_back(u32(root))
  while waiting.pop_front() is some(node) {
    pose = @roads.poses[node]
    obstacle = if stalled is some(cell) and cell.is_beside(pose.cell) { stalled } else { none }
    for next in steps.successors(node) {
      if tree.nearer[next] is none and not @is_blocked(pose, @roads.poses[next], obstacle) {
        tree.nearer[next] = node
        waiting.push_back(next)
      }
    }

    for under in parked[node] {
      if not @is_blocked(pose, under, obstacle) {
        _ = tree.docks.get_or_insert(under.cell, (Int(node), under))
      }
    }
  }

  tree
}

// A robot that has stalled in the next cell may be carrying a shelf, so it takes turning room too.
fn Survey.is_blocked(self, from: Pose, to: Pose, stalled_beside: Cell?) -> Bool {
  cell = stalled_beside else return false
  to.cell == cell or @sweeps_sides(from, to)
}

fn Survey.sweeps_sides(self, from: Pose, to: Pose) -> Bool {
  @roads.load == :loaded and from.heading != to.heading
}

fn Survey.cells_used(self, tree: Tree, shelf: Cell) -> Set<Cell> {
  var node = tree.docks[shelf].0, last = tree.docks[shelf].1, cells = Set.of([shelf])
  loop {
    pose = @roads.poses[node]
    cells.add(pose.cell)
    if @sweeps_sides(pose, last) {
      cells.extend(Heading.all.map(side => pose.cell.toward(side)))
    }

    nearer = tree.nearer[node] else panic("the search links every node that it reaches")
    if nearer == node { return cells }

    node = nearer
    last = pose
  }
}
