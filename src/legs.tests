import ./samples { drawn }

// The second shelf has no turning spot, and the last two take each other's room.
const aisle = """
   .   S   S   S   .
       |   |   |
   . >(.)> . >(.)> .
               |
   .   .   .   S   .
  """

fn finished(load: Load, direction: Direction) -> Leg {
  root = Pose(Cell(if direction == :onward { 0 } else { 4 }, 1), :east)
  var leg = Leg(drawn(aisle), load, direction, root)
  while not leg.search.is_finished() { _ = leg.advance() }
  leg
}

test "a shelf is parked or pulled out only where there's room to turn it" {
  direction = each(Direction.all)
  expect finished(:loaded, direction).docks.keys() == [Cell(1, 0)]
  expect finished(:empty, direction).docks.size == 4
}

test "a robot turns to face the shelf's place before it drives in" {
  expect finished(:loaded, :onward).route(Cell(1, 0)) == [
    Pose(Cell(0, 1), :east),
    Pose(Cell(1, 1), :east),
    Pose(Cell(1, 1), :north),
    Pose(Cell(1, 0), :north),
  ]
}

test "a robot pulls straight out, and then turns into the lane" {
  expect finished(:loaded, :backward).route(Cell(1, 0))[..3]
    == [Pose(Cell(1, 0), :south), Pose(Cell(1, 1), :south), Pose(Cell(1, 1), :east)]
}
