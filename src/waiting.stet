// Queues and waiting bays that can't do their job.
import graph
import ./driving { feeders }
import ./floors { Floor }
import ./grid { Cell }

// The queue cells whose arrows don't lead along the queue to a packing station or a charger.
pub fn stray_queues(floor: Floor) -> List<Cell> {
  stops = floor.cells_of(:station) + floor.cells_of(:charger)
  lined_up = graph.reachable(
    stops,
    cell => feeders(floor, cell).filter(feeder => floor.kind(feeder) == :queue),
  )
  floor.cells_of(:queue).filter(cell => not lined_up.has(cell))
}

// The bays and queue cells that no robot can get to from a charger and come back from.
pub fn unreachable_places(floor: Floor) -> List<Cell> {
  lanes = floor.cells().flat_map(cell => feeders(floor, cell).map(feeder => (feeder, cell)))
  var served = Set<Cell>()
  for circuit in graph.strongly_connected_components(floor.cells(), lanes) {
    if circuit.any(cell => floor.kind(cell) == :charger) { served.extend(circuit) }
  }

  floor.cells().filter(cell => floor.kind(cell) is :bay | :queue and not served.has(cell))
}
