// Cells where one breakdown would cut off a packing station or a charger.
//
// This takes a search for each suspect cell, so it doesn't use trips.stet, whose searches are many
// times slower.
import ./detours
import ./driving { Load }
import ./floors { Floor }
import ./grid { Cell, Heading, Pose }
import ./pose_graph { PoseGraph }

pub type Survey { onward: PoseGraph, backward: PoseGraph }

pub fn Survey.new(floor: Floor, load: Load) -> Survey {
  Survey { onward: PoseGraph(floor, load, :onward), backward: PoseGraph(floor, load, :backward) }
}

// The cells where a stalled robot would leave this stop with no round trip to any shelf, in reading
// order, and without the stop itself. It's none if the stop has no round trip to begin with.
pub fn Survey.weak_cells(self, stop: Cell) -> List<Cell>? {
  // Every trip uses a weak cell, so each trip that's found clears the suspects that it avoids.
  var suspects = (try @cells_of_a_trip(stop, stalled: none)).keys(), weak = List<Cell>()
  suspects.retain(cell => cell != stop and not driving.feeders(@onward.floor, cell).is_empty())
  while suspects.pop() is some(cell) {
    if @cells_of_a_trip(stop, stalled: cell) is some(detour) {
      suspects.retain(suspect => detour.has(suspect))
    } else {
      weak.push(cell)
    }
  }

  weak.sorted_by(cell => (cell.y, cell.x))
}

// The cells that one round trip drives over or sweeps, if there's a trip despite the stalled robot.
fn Survey.cells_of_a_trip(self, stop: Cell, stalled: Cell?) -> Set<Cell>? {
  proved require stalled != stop

  for heading in Heading.all {
    outward = detours.explore(@backward, Pose(stop, heading), stalled)
    if outward.docks.is_empty() { continue }

    homeward = detours.explore(@onward, Pose(stop, heading), stalled)
    if outward.docks.keys().first_where(shelf => homeward.docks.has(shelf)) is some(shelf) {
      return outward.cells_used(@backward, shelf).union(homeward.cells_used(@onward, shelf))
    }

    // An empty robot can turn at the stop, so the other headings would do no better.
    if @onward.load == :empty { break }
  }

  none
}
