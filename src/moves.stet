// The allowed moves, as they're exported.
import csv
import ./driving { Carriers }
import ./floors { Floor }
import ./grid { Cell, Heading, Pose }
import ./rules { Scene, follows_arrow, is_closed_to_loads }

// An empty robot may make every move, and turn after it. `loaded` says which loaded robots may make
// it, and `loaded_turn` says which may turn at its end.
pub data Move { from: Cell, to: Cell, heading: Heading, loaded: Carriers, loaded_turn: Carriers }

// By the rules, a turn at the end of this move is part of pulling a shelf out, or of parking it.
spec fn Move.ends_in_docking_turn(self, scene: Scene) -> Bool {
  any other: Pose {
    other.heading != @heading
      and (scene.can_dock(:backward, other, Pose(@from, @heading))
        or scene.can_dock(:onward, Pose(@to, @heading), other))
  }
}

spec fn Move.is_allowed(self, floor: Floor) -> Bool {
  shelves = [@from, @to].count(cell => floor.kind(cell) == :shelf)
  is_open = not is_closed_to_loads(floor, @from) and not is_closed_to_loads(floor, @to)
  follows_arrow(floor, @from, @heading, @to)
    and Scene(floor, :empty).fits(@from)
    and Scene(floor, :empty).fits(@to)
    and (@loaded == :any_shelf) == (is_open and shelves == 0)
    and (@loaded == :own_shelf) == (is_open and shelves == 1)
    and (@loaded_turn == :any_shelf) == (is_open and Scene(floor, :loaded).has_turning_room(@to))
    and (@loaded_turn == :own_shelf) == (is_open and @ends_in_docking_turn(Scene(floor, :loaded)))
}

// If an empty robot may drive this way, the move is among these.
spec fn covers(moves: [Move], floor: Floor, from: Cell, heading: Heading) -> Bool {
  every to: Cell {
    if Scene(floor, :empty).is_legal_step(Pose(from, heading), Pose(to, heading)) {
      moves.any(move => move.from == from and move.to == to)
    }
  }
}

fn move_from(floor: Floor, from: Cell, heading: Heading) -> Move? {
  claim if result is some(move) { move.is_allowed(floor) }

  pose = Pose(from, heading)
  if not driving.can_drive(floor, :empty, pose) { return none }

  to = from.toward(heading)

  // A robot that has room to pull out and turn has room to turn right round.
  spec scene = Scene(floor, :loaded)
  prove if not driving.can_turn(floor, :loaded, to) and driving.can_turn(floor, :loaded, to, from) {
    scene.can_dock(:backward, Pose(to, heading.opposite()), pose)
  }

  prove every side in Heading.all {
    if not driving.can_turn(floor, :loaded, to)
        and floor.has_arrow(to, side)
        and driving.can_turn(floor, :loaded, to, to.toward(side)) {
      scene.can_dock(:onward, Pose(to, heading), Pose(to.toward(side), side))
    }
  }

  Move {
    from,
    to,
    heading,
    loaded: driving.who_can_drive(floor, pose),
    loaded_turn: driving.who_can_turn_after(floor, pose),
  }
}

fn moves_from(floor: Floor, from: Cell) -> List<Move> {
  claim every move in result { move.is_allowed(floor) }
  claim every heading: Heading { covers(result, floor, from, heading) }
  claim result.all(move => move.from == from) and result.all_distinct(move => move.to)

  Heading.all.filter_map(heading => move_from(floor, from, heading))
}

pub fn allowed(floor: Floor) -> List<Move> {
  // Each move joins adjacent cells and follows the painted direction, and none is left out.
  claim every move in result { move.is_allowed(floor) }
  claim every from: Cell, heading: Heading { covers(result, floor, from, heading) }

  // None is listed twice.
  claim result.all_distinct(move => (move.from, move.to))

  // None takes a shelf into or out of an empty-only or narrow cell, or turns it beside a narrow
  // one.
  claim every move in result {
    if rules.breaks_a_marking(floor, Pose(move.from, move.heading), Pose(move.to, move.heading)) {
      move.loaded == :no_shelf and move.loaded_turn == :no_shelf
    }
  }

  claim every move in result {
    if rules.is_beside_narrow(floor, move.to) { move.loaded_turn == :no_shelf }
  }

  cells = floor.cells()
  var moves = List<Move>()
  for at, from in cells {
    invariant every move in moves { cells[..at].has(move.from) }
    invariant every cell in cells[..at] {
      every heading: Heading { covers(moves, floor, cell, heading) }
    }

    moves.append(moves_from(floor, from))
  }

  moves
}

pub fn to_csv(moves: [Move]) -> Text {
  var writer = csv.Writer.for_programs(',', line_ending: :lf)
  writer.write_row(["from_x", "from_y", "to_x", "to_y", "heading", "loaded", "loaded_turn"])
  for move in moves {
    for number in [move.from.x, move.from.y, move.to.x, move.to.y] { writer.write_cell("{number}") }
    for word in [move.heading.name, move.loaded.name, move.loaded_turn.name] {
      writer.write_cell(word)
    }

    writer.end_row()
  }

  writer.take_text()
}
