// What a legal route is, in the terms that the claims use. None of this runs in the program, and
// it's kept apart from driving.stet so that one slip can't change both.
import ./driving { Load }
import ./floors { Floor }
import ./grid { Cell, Heading, Pose }

// `to` is the cell next to `from` in this direction, and an arrow is painted that way.
pub spec fn follows_arrow(floor: Floor, from: Cell, heading: Heading, to: Cell) -> Bool {
  is_adjacent = match heading {
    :north => to.x == from.x and to.y == from.y - 1
    :east => to.x == from.x + 1 and to.y == from.y
    :south => to.x == from.x and to.y == from.y + 1
    :west => to.x == from.x - 1 and to.y == from.y
  }

  is_adjacent and floor.has(from) and floor.has(to) and floor.has_arrow(from, heading)
}

// A wall stops every robot. A shelf stops a loaded one, unless it's the shelf that it carries.
pub spec fn fits(floor: Floor, load: Load, own_shelf: Cell?, cell: Cell) -> Bool {
  floor.kind(cell) != :wall and (load == :empty or floor.kind(cell) != :shelf or own_shelf == cell)
}

pub spec fn has_turning_room(floor: Floor, load: Load, own_shelf: Cell?, cell: Cell) -> Bool {
  load == :empty
    or (floor.is_turning_spot(cell)
      and every side in Heading.all { fits(floor, load, own_shelf, cell.toward(side)) })
}

// A robot either turns where it stands, or drives one cell straight ahead.
pub spec fn is_legal_step(
  floor: Floor,
  load: Load,
  own_shelf: Cell?,
  from: Pose,
  to: Pose,
) -> Bool {
  if not fits(floor, load, own_shelf, from.cell) or not fits(floor, load, own_shelf, to.cell) {
    false
  } else if from.heading == to.heading {
    follows_arrow(floor, from.cell, from.heading, to.cell)
  } else {
    from.cell == to.cell and has_turning_room(floor, load, own_shelf, from.cell)
  }
}
