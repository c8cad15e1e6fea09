// The round trips that are left open when a robot has stalled, and the cells that they use.
//
// The check for breakdowns searches again for each suspect cell, so it doesn't use trips.stet,
// whose searches are many times slower.
import ./detours { Tree, is_avoided }
import ./driving { Load }
import ./floors { Floor }
import ./grid { Cell, Pose }
import ./pose_graph { PoseGraph }
import ./rules { Scene }

pub type Roads { onward: PoseGraph, backward: PoseGraph }
  claim @onward.direction == :onward and @backward.direction == :backward
  claim identical(@onward.floor, @backward.floor) and @onward.load == @backward.load

pub spec fn Roads.scene(self) -> Scene { @onward.scene() }

pub fn Roads.new(floor: Floor, load: Load) -> Roads {
  Roads { onward: PoseGraph(floor, load, :onward), backward: PoseGraph(floor, load, :backward) }
}

// The ways from the shelves to one pose, and back.
pub type Ways {
  pub readonly stop: Pose,
  pub readonly stalled: Cell?,
  outward: Tree,
  homeward: Tree,
}

pub spec fn Ways.are_on(self, roads: Roads) -> Bool {
  opaque
  @outward.is_whole(roads.backward, @stop, @stalled)
    and @homeward.is_whole(roads.onward, @stop, @stalled)
}

// It's none if no shelf has a way there, which saves the second search.
pub fn Roads.ways(self, stop: Pose, stalled: Cell?) -> Ways? {
  proved require stalled != stop.cell
  claim if result is some(ways) {
    ways.are_on(self) and ways.stop == stop and ways.stalled == stalled
  }

  claim every shelf: Cell {
    if @scene().with_stalled(stalled).has_trip_through(stop, shelf) {
      result is some(ways) and ways.serve(shelf)
    }
  }

  outward = detours.explore(@backward, stop, stalled)
  if outward.docks.is_empty() { return none }

  Ways { stop, stalled, outward, homeward: detours.explore(@onward, stop, stalled) }
}

pub fn Ways.serve(self, shelf: Cell) -> Bool {
  @outward.docks.has(shelf) and @homeward.docks.has(shelf)
}

// The shelves that have a round trip, the closest first.
pub fn Ways.shelves(self) -> List<Cell> {
  claim every shelf: Cell { result.has(shelf) == @serve(shelf) }

  @outward.docks.keys().filter(shelf => @homeward.docks.has(shelf))
}

// Leaves out the poses that are on a circuit with the stop, since they serve no other shelves.
pub fn Ways.off_circuit(self, roads: Roads, poses: [Pose]) -> List<Pose> {
  proved require @are_on(roads)
  claim every pose in result { poses.has(pose) }
  claim every pose: Pose, shelf: Cell {
    if poses.has(pose) and roads.scene().with_stalled(@stalled).has_trip_through(pose, shelf) {
      @serve(shelf) or result.has(pose)
    }
  } by {
    detours.misses_no_shelf(@outward, roads.backward)
    detours.misses_no_shelf(@homeward, roads.onward)
  }

  poses.filter(
    pose => not (@outward.reaches(roads.backward, pose) and @homeward.reaches(roads.onward, pose))
  )
}

// The cells that this shelf's round trip drives over or sweeps.
pub fn Ways.cells_used(self, roads: Roads, shelf: Cell) -> Set<Cell> {
  proved require @are_on(roads)
  claim every other: Cell? {
    if is_avoided(other, result, @stalled) {
      roads.scene().with_stalled(other).has_trip_through(@stop, shelf)
    }
  }

  @outward.cells_used(roads.backward, shelf).union(@homeward.cells_used(roads.onward, shelf))
}
