// Cells where one breakdown would cut off a packing station or a charger.
import ./detours { is_avoided }
import ./driving { Load }
import ./floors { Floor }
import ./grid { Cell, Heading, Pose }
import ./roads { Roads }
import ./rules { Scene }

// A loaded robot has to fetch its shelf first, which it does on the `empty_roads`.
pub type Survey {
  floor: Floor,
  pub readonly load: Load,
  roads: Roads,
  empty_roads: Roads?,
  chargers: List<Cell>,
}
  claim identical(@floor, @scene().floor) and @load == @scene().load
  claim (@empty_roads is not none) == (@scene().load == :loaded)
  claim if @empty_roads is some(empty) { identical(empty.scene(), Scene(@floor, :empty)) }
  claim every cell: Cell { @chargers.has(cell) == (@floor.kind(cell) == :charger) }

pub spec fn Survey.scene(self) -> Scene { @roads.scene() }

pub fn Survey.new(floor: Floor, load: Load) -> Survey {
  Survey {
    floor,
    load,
    roads: Roads(floor, load),
    empty_roads: if load == :loaded { Roads(floor, :empty) } else { none },
    chargers: floor.cells_of(:charger),
  }
}

// What a stop could lose. Until a station has a whole job, its loaded trips are checked alone.
type Work = trip | job

spec fn can_do(scene: Scene, work: Work, stop: Cell) -> Bool {
  match work {
    :trip => scene.is_in_use(stop)
    :job => scene.has_job(stop)
  }
}

// The cells where a stalled robot would cut off this stop, in reading order, and without the stop
// itself. A stop with no round trip has nothing to lose.
pub fn Survey.weak_cells(self, stop: Cell) -> List<Cell> {
  proved require @scene().floor.kind(stop) != :wall
  claim every cell: Cell { result.has(cell) == @scene().cuts_off(cell, stop) }

  // A job includes a trip, so it needs every cell that the trips do.
  @needed_cells(:job, stop) else @needed_cells(:trip, stop) else []
}

spec fn is_needed(scene: Scene, work: Work, stop: Cell, cell: Cell) -> Bool {
  cell != stop
    and rules.can_be_entered(scene.floor, cell)
    and not can_do(scene.with_stalled(cell), work, stop)
}

// It's none if the work can't be done even with no breakdown.
fn Survey.needed_cells(self, work: Work, stop: Cell) -> List<Cell>? {
  proved require @scene().floor.kind(stop) != :wall
  claim (result is not none) == can_do(@scene(), work, stop)
  claim if result is some(cells) {
    every cell: Cell { cells.has(cell) == is_needed(@scene(), work, stop, cell) }
  }

  // Every route uses a needed cell, so each one that's found clears the suspects that it avoids.
  var suspects = (try @cells_used(work, stop, stalled: none)).keys(), needed = List<Cell>()
  suspects.retain(cell => cell != stop and not driving.feeders(@floor, cell).is_empty())
  while suspects.pop() is some(cell) {
    invariant every other in suspects { other != stop and rules.can_be_entered(@floor, other) }
    invariant every other in needed { is_needed(@scene(), work, stop, other) }
    invariant every other: Cell {
      if is_needed(@scene(), work, stop, other) { needed.has(other) or suspects.has(other) }
    }

    if @cells_used(work, stop, stalled: cell) is some(detour) {
      suspects.retain(suspect => detour.has(suspect))
    } else {
      needed.push(cell)
    }
  }

  grid.in_reading_order(needed)
}

// The cells that one trip or job drives over or sweeps, if there's one despite the stalled robot.
fn Survey.cells_used(self, work: Work, stop: Cell, stalled: Cell?) -> Set<Cell>? {
  proved require @scene().floor.kind(stop) != :wall, stalled != stop
  spec scene = @scene().with_stalled(stalled)
  claim (result is not none) == can_do(scene, work, stop)
  claim if result is some(cells) {
    every cell: Cell {
      cells.has(cell) or can_do(@scene().with_stalled(cell), work, stop)
    }
  }

  match work {
    :trip => @cells_of_a_trip(stop, stalled)
    :job => @cells_of_a_job(stop, stalled)
  }
}

fn Survey.cells_of_a_trip(self, stop: Cell, stalled: Cell?) -> Set<Cell>? {
  proved require @scene().floor.kind(stop) != :wall, stalled != stop
  spec scene = @scene().with_stalled(stalled)
  claim if result is some(cells) {
    every other: Cell? {
      if is_avoided(other, cells, stalled) { @scene().with_stalled(other).is_in_use(stop) }
    }
  } else {
    not scene.is_in_use(stop)
  }

  for at, heading in Heading.all {
    invariant every tried: Pose, shelf: Cell {
      if tried.cell == stop and Int(tried.heading) < at { not scene.has_trip_through(tried, shelf) }
    }

    if @roads.ways(Pose(stop, heading), stalled) is some(ways)
        and ways.shelves().first() is some(shelf) {
      return ways.cells_used(@roads, shelf)
    }

    // An empty robot can turn at the stop, so the other headings would do no better.
    if @load == :empty {
      proof any_heading_will_do(scene)
      break
    }
  }

  none
}

fn Survey.cells_of_a_job(self, station: Cell, stalled: Cell?) -> Set<Cell>? {
  proved require stalled != station
  spec scene = @scene().with_stalled(stalled)
  claim if result is some(cells) {
    every other: Cell? {
      if is_avoided(other, cells, stalled) { @scene().with_stalled(other).has_job(station) }
    }
  } else {
    not scene.has_job(station)
  }

  empty_roads = try @empty_roads
  chargers = @chargers.sorted_by(cell => -cell.distance_squared(station))
  var untried = grid.poses_at([station])
  while untried.pop() is some(stop) {
    invariant every pose in untried { pose.cell == station }
    invariant every pose: Pose, shelf: Cell {
      if pose.cell == station
          and scene.has_trip_through(pose, shelf)
          and empty_roads.scene().with_stalled(stalled).has_round_trip(shelf, :charger) {
        untried.has(pose)
      }
    }

    ways = @roads.ways(stop, stalled) else continue
    if fetch_one(empty_roads, chargers, ways.shelves(), stalled) is some((shelf, fetching)) {
      return ways.cells_used(@roads, shelf).union(fetching)
    }

    untried = ways.off_circuit(@roads, untried)
  }

  none
}

// One of these shelves that an empty robot can get to from a charger and back, and the cells that
// it uses. The last charger is tried first.
fn fetch_one(
  empty_roads: Roads,
  chargers: [Cell],
  shelves: [Cell],
  stalled: Cell?,
) -> (Cell, Set<Cell>)? {
  proved require empty_roads.scene().load == :empty
  proved require every cell: Cell {
    chargers.has(cell) == (empty_roads.scene().floor.kind(cell) == :charger)
  }

  spec scene = empty_roads.scene().with_stalled(stalled)
  claim if result is some((shelf, cells)) {
    shelves.has(shelf) and every other: Cell? {
      if is_avoided(other, cells, stalled) {
        scene.with_stalled(other).has_round_trip(shelf, :charger)
      }
    }
  } else {
    every shelf in shelves { not scene.has_round_trip(shelf, :charger) }
  }

  // This saves a search of the whole floor for each cell that stops the loaded robots.
  if shelves.is_empty() { return none }

  var untried = chargers.filter(cell => stalled != cell).map(cell => Pose(cell, :north))
  while untried.pop() is some(start) {
    invariant every pose in untried { chargers.has(pose.cell) and stalled != pose.cell }
    invariant every cell: Cell, shelf: Cell {
      if chargers.has(cell)
          and stalled != cell
          and shelves.has(shelf)
          and scene.has_trip_through(Pose(cell, :north), shelf) {
        untried.has(Pose(cell, :north))
      }
    }

    ways = empty_roads.ways(start, stalled) else continue
    if shelves.first_where(wanted => ways.serve(wanted)) is some(shelf) {
      return (shelf, ways.cells_used(empty_roads, shelf))
    }

    untried = ways.off_circuit(empty_roads, untried)
  }

  proof no_trip_through_a_stalled_robot(scene)
  proof any_heading_will_do(scene)
  none
}

proof fn any_heading_will_do(scene: Scene) {
  require scene.load == :empty
  claim every pose: Pose, shelf: Cell {
    if scene.fits(pose.cell) and scene.has_trip_through(pose, shelf) {
      scene.has_trip_through(Pose(pose.cell, :north), shelf)
    }
  } by {
    if pose.heading != :north {
      rules.a_step_extends_a_leg(scene, :backward, Pose(pose.cell, :north), pose, shelf)
      rules.a_step_extends_a_leg(scene, :onward, Pose(pose.cell, :north), pose, shelf)
    }
  }
}

proof fn no_trip_through_a_stalled_robot(scene: Scene) {
  claim every pose: Pose, shelf: Cell {
    if scene.has_leg(:onward, pose, shelf) { scene.stalled != pose.cell }
  }
}
