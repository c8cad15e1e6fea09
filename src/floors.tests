test "a new floor is bare, and walled in" {
  floor = Floor(2, 2)
  expect floor.cells_of(:plain) == [Cell(0, 0), Cell(1, 0), Cell(0, 1), Cell(1, 1)]
  expect floor.kind(each(Cell(-1, 0), Cell(2, 0), Cell(0, -1), Cell(0, 2))) == :wall
}

test "a stamp leaves the cell's paint, and earlier copies, alone" {
  var floor = Floor(2, 2)
  floor.set_arrow(Cell(0, 0), :east, true)
  floor.set_marking(Cell(0, 0), :turning_spot)
  before = floor
  floor.stamp(Cell(0, 0), :station)
  expect floor.cells_of(:station) == [Cell(0, 0)] and before.cells_of(:station).is_empty()
  expect floor.has_arrow(Cell(0, 0), :east) and floor.is_turning_spot(Cell(0, 0))
  expect not floor.has_arrow(Cell(1, 0), :west)
}

test "a smaller floor drops the arrows that would point over its edge" {
  var floor = Floor(2, 2)
  heading = each(Heading.east, :south)
  floor.set_arrow(Cell(0, 0), heading, true)
  expect floor.resized(1, 1) == Floor(1, 1) and floor.resized(3, 3).resized(2, 2) == floor
}

test "stamping and resizing keep a cell's marking, and another marking replaces it" {
  var floor = Floor(2, 2)
  (cell, marking) = (Cell(0, 0), each(Marking.all))
  floor.set_marking(cell, each(Marking.all))
  floor.set_marking(cell, marking)
  floor.stamp(cell, each(Kind.all))
  expect floor.marking(cell) == marking and floor.resized(1, 3).marking(cell) == marking
}
