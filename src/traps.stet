// Places that a robot could enter and never leave.
//
// Each robot has a home: an empty one's charger, or the place of the shelf that a loaded one
// carries. A trap is a dead end or a closed circuit that some robot can get into, and can't get
// home from. The lanes that only lead to it aren't part of it, so the mark is where the mend goes.
import ./circuits
import ./driving { Direction, Load }
import ./floors { Floor }
import ./grid { Cell, Heading, Pose }
import ./legs
import ./rules { Scene }
import ./searches { Search }

part proofs/traps

// The homes that a robot in this pose is at, or can park at, or, backward, can have pulled out
// from.
fn homes_by(floor: Floor, load: Load, direction: Direction, pose: Pose) -> List<Cell> {
  claim every home: Cell {
    result.has(home) == Scene(floor, load).is_by_home(direction, pose, home)
  }

  match load {
    :empty => if floor.kind(pose.cell) == :charger { [pose.cell] } else { [] }
    :loaded => legs.parked_poses(floor, load, direction, pose).map(parked => parked.cell)
  }
}

fn can_drive_on(floor: Floor, load: Load, pose: Pose) -> Bool {
  claim result == Scene(floor, load).can_drive_on(pose)

  driving.step(floor, load, :onward, pose, pose.heading) is not none
}

// The homes whose robots can set off in this pose.
fn homes_left(floor: Floor, load: Load, pose: Pose) -> List<Cell> {
  claim every home: Cell { result.has(home) == Scene(floor, load).sets_off(home, pose) }

  homes = homes_by(floor, load, :backward, pose)
  if homes.is_empty() or load == :empty or can_drive_on(floor, load, pose) { return homes }

  // A robot that's still turning to face its way out isn't stuck.
  has_way_out = Heading.all.any(heading => can_drive_on(floor, load, Pose(pose.cell, heading)))
  homes.filter(shelf => not (has_way_out and driving.can_turn(floor, load, pose.cell, shelf)))
}

// `faulty_homes` are those that are reported already. If the robot from one of them ends up on a
// circuit where others are at home, the circuit isn't blamed. Otherwise one shelf that lacks its
// way in would turn the whole floor into a trap.
pub spec fn is_to_blame(scene: Scene, faulty_homes: Set<Cell>, pose: Pose) -> Bool {
  opaque
  any home: Cell {
    scene.is_trapped(home, pose) and not (faulty_homes.has(home) and scene.is_on_home_circuit(pose))
  }
}

// Returns the cells of each trap, in reading order.
pub fn find(floor: Floor, load: Load, faulty_homes: Set<Cell>) -> List<List<Cell>> {
  spec scene = Scene(floor, load)

  // It gives all of every trap, and nothing else.
  claim every pose: Pose {
    if is_to_blame(scene, faulty_homes, pose) { result.any(cells => cells.has(pose.cell)) }
  }

  claim every cells in result {
    every cell in cells {
      any pose: Pose { pose.cell == cell and is_to_blame(scene, faulty_homes, pose) }
    }
  }

  // With no trap, no robot is ever lost, unless its home is faulty.
  claim every home: Cell {
    if result.is_empty() and not faulty_homes.has(home) { scene.always_gets_home(home) }
  }

  starts = grid.poses_at(floor.cells()).filter(pose => not homes_left(floor, load, pose).is_empty())
  prove every home: Cell, start: Pose {
    if scene.sets_off(home, start) { starts.has(start) }
  }

  reached = circuits.reachable(floor, load, starts)
  prove every pose: Pose, later: Pose {
    if reached.has(pose) and scene.has_route(pose, later) { reached.has(later) }
  } by {
    rules.all_routes_join(scene)
  }

  ends = circuits.ends(floor, load, reached.keys())
  proof ends_take_the_blame(scene, faulty_homes, ends)

  var traps = Set<List<Cell>>()
  for at, end in ends {
    invariant every done in ends[..at] {
      if is_to_blame(scene, faulty_homes, done) {
        any cells in traps { is_cells_beyond(scene, done, cells) }
      }
    }

    invariant every cells in traps {
      ends.any(
        done => is_to_blame(scene, faulty_homes, done) and is_cells_beyond(scene, done, cells)
      )
    }

    if trap_at(floor, load, faulty_homes, reached[end], end) is some(cells) { traps.add(cells) }
  }

  traps.keys().sorted_by(cells => (cells[0].y, cells[0].x))
}

// The cells of this dead end or closed circuit, if it's a trap. `start` is a pose that leads to it.
fn trap_at(
  floor: Floor,
  load: Load,
  faulty_homes: Set<Cell>,
  start: Pose,
  end: Pose,
) -> List<Cell>? {
  proved require Scene(floor, load).has_route(start, end), Scene(floor, load).is_shut_in(end)
  claim (result is not none) == is_to_blame(Scene(floor, load), faulty_homes, end)
  claim if result is some(cells) { is_cells_beyond(Scene(floor, load), end, cells) }

  poses = circuits.poses_beyond(floor, load, end)
  homes = Set.of(poses.flat_map(pose => homes_by(floor, load, :onward, pose)))
  prove every home: Cell {
    homes.has(home) == Scene(floor, load).can_get_home(end, home)
  }

  is_home_circuit = poses.any(pose => pose.cell != end.cell) and not homes.is_empty()
  prove is_home_circuit == Scene(floor, load).is_on_home_circuit(end)
  catches_a_robot = any_visitor(
    floor,
    load,
    start,
    end,
    home => not homes.has(home) and not (is_home_circuit and faulty_homes.has(home)),
  )
  if not catches_a_robot { return none }

  cells = grid.in_reading_order(poses.map(pose => pose.cell))
  prove every cell in cells { poses.any(pose => pose.cell == cell) }
  cells
}

// Whether a robot can get to this pose from a home that passes the test.
fn any_visitor(
  floor: Floor,
  load: Load,
  known_start: Pose,
  pose: Pose,
  passes: fn(Cell) -> Bool,
) -> Bool {
  proved require Scene(floor, load).has_route(known_start, pose)
  claim result == any home: Cell { Scene(floor, load).can_get_to(home, pose) and passes(home) }

  // This saves a long search from each of thousands of dead ends.
  if homes_left(floor, load, known_start).any(home => passes(home)) { return true }

  var search = Search(floor, load, :backward, pose)
  while search.next() is some(start) {
    invariant every home: Cell, done: Pose {
      if search.has_returned(done) and Scene(floor, load).sets_off(home, done) { not passes(home) }
    }

    if homes_left(floor, load, start).any(home => passes(home)) { return true }
  }

  proof searches.misses_nothing(search)
  false
}
