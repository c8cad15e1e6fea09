// How a robot can move.
//
// `own_shelf` is the place of the shelf that a loaded robot carries, which is vacant for that robot
// alone. With none, the answer holds whichever shelf it carries.
import ./floors { Floor }
import ./grid { Cell, Heading, Pose }
import ./rules { Scene }

pub type Load = empty | loaded

pub fn is_clear(floor: Floor, load: Load, cell: Cell, own_shelf: Cell? = none) -> Bool {
  if load == :loaded and not floor.marking(cell).admits_loads { return false }

  match floor.kind(cell) {
    :wall => false
    :shelf => load == :empty or own_shelf == cell
    :plain | :station | :charger | :queue | :bay => true
  }
}

// Whether a shelf that's turned beside this cell may swing over it. An empty-only shelf is never
// pulled out, so its place is never vacant.
fn leaves_room(floor: Floor, cell: Cell, own_shelf: Cell?) -> Bool {
  match floor.marking(cell) {
    :bare | :turning_spot => is_clear(floor, :loaded, cell, own_shelf)
    :empty_only => floor.kind(cell) is not :wall | :shelf
    :narrow => false
  }
}

pub fn can_drive(floor: Floor, load: Load, from: Pose, own_shelf: Cell? = none) -> Bool {
  floor.has_arrow(from.cell, from.heading)
    and is_clear(floor, load, from.cell, own_shelf)
    and is_clear(floor, load, from.cell.toward(from.heading), own_shelf)
}

pub fn can_turn(floor: Floor, load: Load, cell: Cell, own_shelf: Cell? = none) -> Bool {
  if not is_clear(floor, load, cell, own_shelf) { return false }

  match load {
    :empty => true
    :loaded => floor.is_turning_spot(cell)
      and Heading.all.all(side => leaves_room(floor, cell.toward(side), own_shelf))
  }
}

// Which loaded robots may do something. With `own_shelf` it's only the carrier of the one shelf
// that's in the way, as it pulls out or parks.
pub type Carriers = any_shelf | own_shelf | no_shelf

pub fn who_can_drive(floor: Floor, from: Pose) -> Carriers {
  if can_drive(floor, :loaded, from) { return :any_shelf }

  ends = [from.cell, from.cell.toward(from.heading)]
  if ends.any(shelf => can_drive(floor, :loaded, from, shelf)) { :own_shelf } else { :no_shelf }
}

// Who may turn once they've driven one cell on from this pose.
pub fn who_can_turn_after(floor: Floor, from: Pose) -> Carriers {
  if not floor.marking(from.cell).admits_loads { return :no_shelf }

  cell = from.cell.toward(from.heading)
  if can_turn(floor, :loaded, cell) { return :any_shelf }

  pulls_out = can_turn(floor, :loaded, cell, from.cell)
  turns_to_park = Heading.all.any(side => {
    side != from.heading
      and floor.has_arrow(cell, side)
      and can_turn(floor, :loaded, cell, cell.toward(side))
  })

  if pulls_out or turns_to_park { :own_shelf } else { :no_shelf }
}

// Either any shelf has room to turn here, or one that pulls out or parks here has.
pub fn can_turn_some_shelf(floor: Floor, cell: Cell) -> Bool {
  can_turn(floor, :loaded, cell) or Heading.all.any(side => {
    shelf = cell.toward(side)
    is_joined = floor.has_arrow(cell, side) or floor.has_arrow(shelf, side.opposite())
    is_joined and can_turn(floor, :loaded, cell, shelf)
  })
}

// Whether to follow a robot on to where it can go, or back to where it can have come from.
pub type Direction = onward | backward

// The pose one step away that faces `heading`. That step is a turn, unless `pose` faces that way
// too.
pub fn step(floor: Floor, load: Load, direction: Direction, pose: Pose, heading: Heading) -> Pose? {
  // It gives the legal steps, and no others.
  claim every other: Pose {
    (result == other)
      == (other.heading == heading and Scene(floor, load).is_step_toward(direction, pose, other))
  }

  if not floor.has(pose.cell) { return none }
  if heading != pose.heading {
    return if can_turn(floor, load, pose.cell) { Pose(pose.cell, heading) } else { none }
  }

  match direction {
    :onward => if can_drive(floor, load, pose) {
      Pose(pose.cell.toward(heading), heading)
    } else {
      none
    }
    :backward => {
      behind = Pose(pose.cell.toward(heading.opposite()), heading)
      if can_drive(floor, load, behind) { behind } else { none }
    }
  }
}

pub fn steps(floor: Floor, load: Load, direction: Direction, pose: Pose) -> List<Pose> {
  claim every other: Pose {
    result.has(other) == Scene(floor, load).is_step_toward(direction, pose, other)
  }

  Heading.all.filter_map(heading => step(floor, load, direction, pose, heading))
}

// The cells from which an empty robot can drive straight into this one.
pub fn feeders(floor: Floor, cell: Cell) -> List<Cell> {
  claim result.is_empty() == not rules.can_be_entered(floor, cell)

  Heading.all.filter_map(
    heading => step(floor, :empty, :backward, Pose(cell, heading), heading)?.cell
  )
}
