// Places that a robot could enter and never leave.
//
// Each robot has a home: an empty one's charger, or the place of the shelf that a loaded one
// carries. A trap is a dead end or a closed circuit that some robot can get into, and can't get
// home from. The lanes that only lead to it aren't part of it, so the mark is where the mend goes.
import ./circuits
import ./driving { Load }
import ./floors { Floor }
import ./grid { Cell, Heading, Pose }
import ./legs
import ./searches { Search }

fn charger_at(floor: Floor, cell: Cell) -> List<Cell> {
  if floor.kind(cell) == :charger { [cell] } else { [] }
}

// The homes that a robot in this pose is at, or can park at.
fn homes_entered(floor: Floor, load: Load, pose: Pose) -> List<Cell> {
  if load == :empty { return charger_at(floor, pose.cell) }

  Heading.all.filter_map(
    side => legs.dock(floor, load, :onward, pose, side).map(dock => dock.parked.cell)
  )
}

// The homes whose robots can set off in this pose.
fn homes_left(floor: Floor, load: Load, pose: Pose) -> List<Cell> {
  if load == :empty { return charger_at(floor, pose.cell) }

  Heading.all.filter_map(side => {
    shelf = (try legs.dock(floor, load, :backward, pose, side)).parked.cell

    // A robot that's still turning to face its way out isn't stuck.
    is_still_turning = not driving.can_drive(floor, load, pose)
      and driving.can_turn(floor, load, pose.cell, shelf)
      and Heading.all.any(heading => driving.can_drive(floor, load, Pose(pose.cell, heading)))
    if is_still_turning { none } else { shelf }
  })
}

// Returns the cells of each trap, in reading order.
//
// `faulty_homes` are those that are reported already. If the robot from one of them ends up on a
// circuit where others are at home, the circuit isn't blamed. Otherwise one shelf that lacks its
// way in would turn the whole floor into a trap.
pub fn find(floor: Floor, load: Load, faulty_homes: Set<Cell>) -> List<List<Cell>> {
  starts = grid.poses_at(floor.cells()).filter(pose => not homes_left(floor, load, pose).is_empty())
  traps =
    circuits.ends(floor, load, starts).filter_map(end => trap_at(floor, load, faulty_homes, end))
  Set.of(traps).keys().sorted_by(cells => (cells[0].y, cells[0].x))
}

// The cells of this dead end or closed circuit, if it's a trap.
fn trap_at(floor: Floor, load: Load, faulty_homes: Set<Cell>, end: Pose) -> List<Cell>? {
  poses = circuits.reachable(floor, load, [end])
  homes = Set.of(poses.flat_map(pose => homes_entered(floor, load, pose)))
  is_home_circuit = poses.any(pose => pose.cell != end.cell) and not homes.is_empty()
  catches_a_robot = any_visitor(
    floor,
    load,
    end,
    home => not homes.has(home) and not (is_home_circuit and faulty_homes.has(home)),
  )
  if not catches_a_robot { return none }

  Set.of(poses.map(pose => pose.cell)).keys().sorted_by(cell => (cell.y, cell.x))
}

// Whether a robot can get to this pose from a home that passes the test.
fn any_visitor(floor: Floor, load: Load, pose: Pose, passes: fn(Cell) -> Bool) -> Bool {
  var search = Search(floor, load, :backward, pose)
  while search.next() is some(start) {
    if homes_left(floor, load, start).any(home => passes(home)) { return true }
  }

  false
}
