// Cells where one breakdown would cut off a packing station or a charger.
import ./driving { Load }
import ./floors { Floor }
import ./grid { Cell, Heading }
import ./trips { Trip }

// The cells that a trip drives over, and those that its shelf sweeps as it turns.
fn cells_used(trip: Trip, load: Load) -> Set<Cell> {
  poses = trip.outward + trip.homeward
  var cells = Set.of(poses.map(pose => pose.cell))
  for i in 1..poses.size {
    if load == :loaded and poses[i - 1].heading != poses[i].heading {
      cells.extend(Heading.all.map(side => poses[i].cell.toward(side)))
    }
  }

  cells
}

// The cells where a stalled robot would leave this stop with no round trip to any shelf, in reading
// order, and without the stop itself. It's none if the stop has no round trip to begin with.
//
// The stalled robot may be carrying a shelf, so it counts as a wall.
pub fn weak_cells(floor: Floor, load: Load, stop: Cell) -> List<Cell>? {
  // Every trip uses a weak cell, so each trip that's found clears the suspects that it avoids.
  var suspects = cells_used(try trips.find(floor, load, stop), load).keys(), weak = List<Cell>()
  suspects.retain(cell => cell != stop and not driving.feeders(floor, cell).is_empty())
  while suspects.pop() is some(cell) {
    var blocked = copy floor
    blocked.stamp(cell, :wall)
    if trips.find(blocked, load, stop) is some(detour) {
      used = cells_used(detour, load)
      suspects.retain(suspect => used.has(suspect))
    } else {
      weak.push(cell)
    }
  }

  weak.sorted_by(cell => (cell.y, cell.x))
}
