// The cells of a packing station's queue that no loaded robot can use.
import graph
import ./circuits
import ./driving { Load }
import ./floors { Floor }
import ./grid { Cell, Heading, Pose }
import ./legs
import ./rules { Scene, is_station_queue, is_usable_queue }
import ./trips

part proofs/queues

pub fn unusable_cells(floor: Floor) -> List<Cell> {
  claim every cell: Cell {
    result.has(cell) == (is_station_queue(floor, cell) and not is_usable_queue(floor, cell))
  }

  usable = usable_cells(floor)
  station_queues(floor).filter(cell => not usable.has(cell))
}

fn station_queues(floor: Floor) -> List<Cell> {
  claim every cell: Cell { result.has(cell) == is_station_queue(floor, cell) }

  poses = lined_up(floor, :empty, grid.poses_at(floor.cells_of(:station)))
  prove every pose in poses {
    if floor.kind(pose.cell) == :queue { is_station_queue(floor, pose.cell) }
  }

  queued = Set.of(poses.map(pose => pose.cell))
  floor.cells_of(:queue).filter(cell => queued.has(cell))
}

// The stops on one circuit serve the same shelves, so one search does for all their queues.
fn usable_cells(floor: Floor) -> Set<Cell> {
  spec scene = Scene(floor, :loaded)
  claim every cell in result { is_usable_queue(floor, cell) }
  claim every cell: Cell {
    if floor.kind(cell) == :queue and is_usable_queue(floor, cell) { result.has(cell) }
  }

  stops = grid.poses_at(floor.cells_of(:station))
    .filter(stop => not queued_behind(floor, :loaded, stop).is_empty())
  prove every pose: Pose, stop: Pose {
    if floor.kind(pose.cell) == :queue and scene.queues_into(pose, stop) { stops.has(stop) }
  } by {
    a_queue_has_a_last_step(scene, pose, stop)
    prove floor.has(stop.cell)
    prove not queued_behind(floor, :loaded, stop).is_empty()
  }

  var usable = Set<Cell>(), toured = Set<Pose>()
  for at, stop in stops {
    invariant every cell in usable { is_usable_queue(floor, cell) }
    invariant every done in stops[..at] { toured.has(done) }
    invariant every pose: Pose, done: Pose, shelf: Cell {
      if toured.has(done) and scene.has_trip_by_queue(pose, done, shelf) { usable.has(pose.cell) }
    }

    if toured.has(stop) { continue }

    circuit = trips.circuit_through(floor, :loaded, stop)
    usable.extend(usable_on(floor, circuit))
    toured.extend(circuit.poses)
  }

  usable
}

// The cells through which the circuit's shelves can queue for its stations.
fn usable_on(floor: Floor, circuit: trips.Circuit) -> List<Cell> {
  spec scene = Scene(floor, :loaded)
  proved require circuit.is_in(scene)
  claim every cell in result { is_usable_queue(floor, cell) }
  claim every pose: Pose, stop: Pose, shelf: Cell {
    if circuit.poses.has(stop) and scene.has_trip_by_queue(pose, stop, shelf) {
      result.has(pose.cell)
    }
  }

  carried = carried_to(floor, circuit.shelves.keys())
  stops = circuit.poses.filter(pose => floor.kind(pose.cell) == :station)
  queuing = lined_up(floor, :loaded, stops).filter(pose => carried.has(pose))
  prove every pose: Pose, stop: Pose, shelf: Cell {
    if circuit.poses.has(stop) {
      scene.has_trip_by_queue(pose, stop, shelf)
        == (stops.has(stop)
          and scene.queues_into(pose, stop)
          and circuit.shelves.has(shelf)
          and scene.has_leg(:backward, pose, shelf))
    }
  } by {
    a_queue_extends_a_leg(scene, pose, stop, shelf)
  }

  prove every pose in queuing { is_usable_queue(floor, pose.cell) } by { prove carried.has(pose) }

  prove every pose: Pose, stop: Pose, shelf: Cell {
    if circuit.poses.has(stop) and scene.has_trip_by_queue(pose, stop, shelf) { queuing.has(pose) }
  } by {
    prove stops.has(stop) and circuit.shelves.has(shelf)
    prove carried.has(pose)
  }

  queuing.map(pose => pose.cell)
}

// Each pose that one of these shelves can be carried to.
fn carried_to(floor: Floor, shelves: [Cell]) -> Set<Pose> {
  spec scene = Scene(floor, :loaded)
  claim every pose: Pose {
    result.has(pose) == shelves.any(shelf => scene.has_leg(:backward, pose, shelf))
  }

  starts = shelves.flat_map(shelf => pulled_out(floor, shelf))
  prove every shelf: Cell, start: Pose, pose: Pose {
    if scene.is_by_home(:backward, start, shelf) and scene.has_route(start, pose) {
      scene.has_leg(:backward, pose, shelf)
    }
  }

  reached = circuits.reachable(floor, :loaded, starts)
  prove every shelf: Cell, pose: Pose {
    if shelves.has(shelf) and scene.has_leg(:backward, pose, shelf) { reached.has(pose) }
  } by {
    prove every start: Pose {
      if scene.is_by_home(:backward, start, shelf) { starts.has(start) }
    }
  }

  Set.of(reached.keys())
}

// The poses that a robot can be in once it has pulled this shelf out.
fn pulled_out(floor: Floor, shelf: Cell) -> List<Pose> {
  claim every pose: Pose {
    result.has(pose) == Scene(floor, :loaded).is_by_home(:backward, pose, shelf)
  }

  grid.poses_at(Heading.all.map(side => shelf.toward(side))).filter(pose => {
    legs.parked_poses(floor, :loaded, :backward, pose).any(parked => parked.cell == shelf)
  })
}

// These poses at stations, and those that lead to one of them through queue cells alone.
fn lined_up(floor: Floor, load: Load, stops: [Pose]) -> List<Pose> {
  spec scene = Scene(floor, load)
  proved require every stop in stops { floor.kind(stop.cell) == :station }
  claim every pose: Pose {
    result.has(pose) == stops.any(stop => scene.queues_into(pose, stop))
  }

  found = graph.reachable(stops, pose => queued_behind(floor, load, pose)).keys()
  proof finds_only_queues(scene, stops, found)
  prove every behind: Pose, ahead: Pose {
    if found.has(ahead) and is_queued_behind(scene, behind, ahead) { found.has(behind) }
  } by {
    prove queued_behind(floor, load, ahead).has(behind)
  }

  prove every pose: Pose, stop: Pose {
    if stops.has(stop) and scene.queues_into(pose, stop) { found.has(pose) }
  } by {
    rules.no_queue_leads_in(scene, pose, stop, other => found.has(other))
  }

  found
}

fn queued_behind(floor: Floor, load: Load, pose: Pose) -> List<Pose> {
  claim every behind: Pose {
    result.has(behind) == is_queued_behind(Scene(floor, load), behind, pose)
  }

  driving.steps(floor, load, :backward, pose).filter(behind => floor.kind(behind.cell) == :queue)
}
