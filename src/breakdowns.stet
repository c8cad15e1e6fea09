// Cells where one breakdown would cut off a packing station or a charger.
//
// This takes a search for each suspect cell, so it doesn't use trips.stet, whose searches are many
// times slower.
import ./detours
import ./driving { Load }
import ./floors { Floor }
import ./grid { Cell, Heading, Pose }
import ./pose_graph { PoseGraph }
import ./rules { Scene }

pub type Survey { onward: PoseGraph, backward: PoseGraph }
  claim @onward.direction == :onward and @backward.direction == :backward
  claim identical(@onward.floor, @backward.floor) and @onward.load == @backward.load

pub spec fn Survey.scene(self) -> Scene { @onward.scene() }

pub fn Survey.new(floor: Floor, load: Load) -> Survey {
  Survey { onward: PoseGraph(floor, load, :onward), backward: PoseGraph(floor, load, :backward) }
}

// The cells where a stalled robot would leave this stop with no round trip to any shelf, in reading
// order, and without the stop itself. It's none if the stop has no round trip to begin with.
pub fn Survey.weak_cells(self, stop: Cell) -> List<Cell>? {
  proved require @scene().fits(stop)
  claim (result is not none) == @scene().is_in_use(stop)
  claim if result is some(cells) {
    every cell: Cell { cells.has(cell) == @scene().cuts_off(cell, stop) }
  }

  // Every trip uses a weak cell, so each trip that's found clears the suspects that it avoids.
  var suspects = (try @cells_of_a_trip(stop, stalled: none)).keys(), weak = List<Cell>()
  suspects.retain(cell => cell != stop and not driving.feeders(@onward.floor, cell).is_empty())
  while suspects.pop() is some(cell) {
    invariant every other in suspects {
      other != stop and rules.can_be_entered(@onward.floor, other)
    }

    invariant every other in weak { @scene().cuts_off(other, stop) }
    invariant every other: Cell {
      if @scene().cuts_off(other, stop) { weak.has(other) or suspects.has(other) }
    }

    if @cells_of_a_trip(stop, stalled: cell) is some(detour) {
      suspects.retain(suspect => detour.has(suspect))
    } else {
      weak.push(cell)
    }
  }

  grid.in_reading_order(weak)
}

// The cells that one round trip drives over or sweeps, if there's a trip despite the stalled robot.
fn Survey.cells_of_a_trip(self, stop: Cell, stalled: Cell?) -> Set<Cell>? {
  proved require @scene().with_stalled(stalled).fits(stop)
  spec scene = @scene().with_stalled(stalled)
  claim (result is not none) == scene.is_in_use(stop)
  claim if result is some(cells) {
    every cell: Cell {
      cells.has(cell) or @scene().with_stalled(cell).is_in_use(stop)
    }
  }

  for at, heading in Heading.all {
    invariant every tried: Pose, shelf: Cell {
      if tried.cell == stop and Int(tried.heading) < at { not scene.has_trip_through(tried, shelf) }
    }

    if @cells_of_a_trip_through(Pose(stop, heading), stalled) is some(cells) { return cells }

    // An empty robot can turn at the stop, so the other headings would do no better.
    if @onward.load == :empty {
      proof any_heading_will_do(scene, Pose(stop, heading))
      break
    }
  }

  none
}

fn Survey.cells_of_a_trip_through(self, stop: Pose, stalled: Cell?) -> Set<Cell>? {
  proved require stalled != stop.cell
  claim if result is none {
    every shelf: Cell {
      not @scene().with_stalled(stalled).has_trip_through(stop, shelf)
    }
  }

  claim if result is some(cells) {
    every other: Cell? {
      if detours.is_avoided(other, cells, stalled) {
        @scene().with_stalled(other).is_in_use(stop.cell)
      }
    }
  }

  outward = detours.explore(@backward, stop, stalled)
  if outward.docks.is_empty() { return none }

  homeward = detours.explore(@onward, stop, stalled)
  shelf = try outward.docks.keys().first_where(found => homeward.docks.has(found))
  outward.cells_used(@backward, shelf).union(homeward.cells_used(@onward, shelf))
}

proof fn any_heading_will_do(scene: Scene, stop: Pose) {
  require scene.load == :empty, scene.fits(stop.cell)
  claim every pose: Pose, shelf: Cell {
    if pose.cell == stop.cell and scene.has_trip_through(pose, shelf) {
      scene.has_trip_through(stop, shelf)
    }
  } by {
    if pose != stop {
      rules.a_step_extends_a_leg(scene, :backward, stop, pose, shelf)
      rules.a_step_extends_a_leg(scene, :onward, stop, pose, shelf)
    }
  }
}
