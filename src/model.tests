// A slow, plain model of the rules in README.md, which follows one robot at a time. It reads the
// floor, and calls nothing else of the program's.
import ./floors { Floor, Kind }
import ./grid { Cell, Heading, Pose }

fn ahead(cell: Cell, heading: Heading) -> Cell {
  match heading {
    :north => Cell(cell.x, cell.y - 1)
    :east => Cell(cell.x + 1, cell.y)
    :south => Cell(cell.x, cell.y + 1)
    :west => Cell(cell.x - 1, cell.y)
  }
}

fn all_ways(cell: Cell) -> List<Pose> { Heading.all.map(heading => Pose(cell, heading)) }

pub fn is_empty_only_or_narrow(floor: Floor, cell: Cell) -> Bool {
  floor.marking(cell) is :empty_only | :narrow
}

fn is_obstacle(floor: Floor, cell: Cell) -> Bool {
  floor.kind(cell) is :wall | :shelf or is_empty_only_or_narrow(floor, cell)
}

fn takes_room(floor: Floor, cell: Cell) -> Bool {
  floor.kind(cell) is :wall | :shelf or floor.marking(cell) == :narrow
}

fn can_spin_shelf(floor: Floor, cell: Cell, vacant_places: Int) -> Bool {
  floor.is_turning_spot(cell)
    and Heading.all.count(side => takes_room(floor, ahead(cell, side))) == vacant_places
}

pub fn reach(floor: Floor, is_loaded: Bool, starts: [Pose]) -> List<Pose> {
  var reached = Set<Pose>(), waiting = copy starts
  while waiting.pop() is some(pose) {
    if not reached.add(pose) { continue }

    next = ahead(pose.cell, pose.heading)
    is_blocked = if is_loaded { is_obstacle(floor, next) } else { floor.kind(next) == :wall }
    if floor.has_arrow(pose.cell, pose.heading) and not is_blocked {
      waiting.push(Pose(next, pose.heading))
    }

    if not is_loaded or can_spin_shelf(floor, pose.cell, 0) { waiting.extend(all_ways(pose.cell)) }
  }

  reached.keys()
}

// Everywhere that a robot can get to from its home, which for a loaded one is its shelf's place.
pub fn range_of(floor: Floor, is_loaded: Bool, home: Cell) -> List<Pose> {
  if not is_loaded { return reach(floor, false, all_ways(home)) }
  if is_empty_only_or_narrow(floor, home) { return [] }

  var starts = List<Pose>()
  for heading in Heading.all {
    lane = ahead(home, heading)
    if not floor.has_arrow(home, heading) or is_obstacle(floor, lane) { continue }

    ways_out = all_ways(lane).filter(pose => {
      floor.has_arrow(lane, pose.heading) and not is_obstacle(floor, ahead(lane, pose.heading))
    })

    if can_spin_shelf(floor, lane, 1) and not ways_out.is_empty() {
      starts.extend(ways_out)
    } else {
      starts.push(Pose(lane, heading))
    }
  }

  reach(floor, true, starts)
}

pub fn gets_home(floor: Floor, is_loaded: Bool, from: Pose, home: Cell) -> Bool {
  reached = reach(floor, is_loaded, [from])
  if not is_loaded { return reached.any(pose => pose.cell == home) }
  if is_empty_only_or_narrow(floor, home) { return false }

  reached.any(pose => Heading.all.any(heading => {
    ahead(pose.cell, heading) == home
      and floor.has_arrow(pose.cell, heading)
      and (heading == pose.heading or can_spin_shelf(floor, pose.cell, 1))
  }))
}

pub fn has_trip(floor: Floor, is_loaded: Bool, shelf: Cell, stops: [Cell]) -> Bool {
  range_of(floor, is_loaded, shelf)
    .any(pose => stops.has(pose.cell) and gets_home(floor, is_loaded, pose, shelf))
}

fn homes(floor: Floor, is_loaded: Bool) -> List<Cell> {
  floor.cells_of(if is_loaded { :shelf } else { :charger })
}

// A robot is trapped where it can't get home, and can only go round in circles or not move at all.
// One from a faulty home doesn't count on a circuit where others are at home.
pub fn trapped_cells(floor: Floor, is_loaded: Bool, faulty_homes: [Cell] = []) -> Set<Cell> {
  var cells = Set<Cell>()
  for home in homes(floor, is_loaded) {
    for pose in range_of(floor, is_loaded, home) {
      if cells.has(pose.cell) or gets_home(floor, is_loaded, pose, home) { continue }

      onward = reach(floor, is_loaded, [pose])
      is_excused = faulty_homes.has(home)
        and onward.any(later => later.cell != pose.cell)
        and homes(floor, is_loaded).any(other => gets_home(floor, is_loaded, pose, other))
      if not is_excused and onward.all(later => reach(floor, is_loaded, [later]).has(pose)) {
        cells.add(pose.cell)
      }
    }
  }

  cells
}

pub fn is_served(floor: Floor, is_loaded: Bool, stop: Cell) -> Bool {
  floor.cells_of(:shelf).any(shelf => has_trip(floor, is_loaded, shelf, [stop]))
}

fn has_job(for_loaded: Floor, for_empty: Floor, station: Cell) -> Bool {
  for_loaded.cells_of(:shelf).any(shelf => {
    has_trip(for_loaded, true, shelf, [station])
      and has_trip(for_empty, false, shelf, homes(for_empty, false))
  })
}

pub fn cuts_off(floor: Floor, is_loaded: Bool, stalled: Cell, stop: Cell) -> Bool {
  can_get_there = floor.cells().any(
    cell => floor.kind(cell) != :wall and Heading.all.any(heading => {
      floor.has_arrow(cell, heading) and ahead(cell, heading) == stalled
    })
  )
  var for_empty = copy floor
  for_empty.stamp(stalled, :wall)

  // In an empty-only or narrow cell, it's where no loaded robot goes, and it takes no room.
  for_loaded = if is_empty_only_or_narrow(floor, stalled) { floor } else { for_empty }
  blocked = if is_loaded { for_loaded } else { for_empty }
  loses_its_jobs =
    is_loaded and has_job(floor, floor, stop) and not has_job(for_loaded, for_empty, stop)
  can_get_there and stalled != stop and (loses_its_jobs or not is_served(blocked, is_loaded, stop))
}

pub fn can_wait_at(floor: Floor, place: Cell) -> Bool {
  floor.cells_of(:charger).any(charger => has_trip(floor, false, charger, [place]))
}

pub fn queue_leads_to(floor: Floor, queue: Cell, goals: [Kind]) -> Bool {
  var passed = Set<Cell>(), waiting: List<Cell> = [queue]
  while waiting.pop() is some(cell) {
    if goals.has(floor.kind(cell)) { return true }
    if floor.kind(cell) != :queue or not passed.add(cell) { continue }

    for heading in Heading.all {
      if floor.has_arrow(cell, heading) { waiting.push(ahead(cell, heading)) }
    }
  }

  false
}

// The poses in which a loaded robot can come into a station, keeping to the queue from these.
fn queue_arrivals(floor: Floor, starts: [Pose]) -> List<Pose> {
  var reached = Set<Pose>(), waiting = copy starts
  while waiting.pop() is some(pose) {
    if is_empty_only_or_narrow(floor, pose.cell) { continue }
    if not reached.add(pose) or floor.kind(pose.cell) != :queue { continue }

    if floor.has_arrow(pose.cell, pose.heading) {
      waiting.push(Pose(ahead(pose.cell, pose.heading), pose.heading))
    }

    if can_spin_shelf(floor, pose.cell, 0) { waiting.extend(all_ways(pose.cell)) }
  }

  reached.keys().filter(pose => floor.kind(pose.cell) == :station)
}

pub fn can_carry_through(floor: Floor, queue: Cell) -> Bool {
  floor.cells_of(:shelf).any(shelf => {
    in_queue = range_of(floor, true, shelf).filter(pose => pose.cell == queue)
    queue_arrivals(floor, in_queue).any(pose => gets_home(floor, true, pose, shelf))
  })
}

// Either any shelf has room to turn here, or one that pulls out or parks here has.
pub fn can_turn_some_shelf(floor: Floor, cell: Cell) -> Bool {
  movable = floor.cells_of(:shelf).filter(shelf => not is_empty_only_or_narrow(floor, shelf))
  serves_a_shelf = movable.any(shelf => Heading.all.any(heading => {
    (ahead(cell, heading) == shelf and floor.has_arrow(cell, heading))
      or (ahead(shelf, heading) == cell and floor.has_arrow(shelf, heading))
  }))

  not is_obstacle(floor, cell) and can_spin_shelf(floor, cell, if serves_a_shelf { 1 } else { 0 })
}
