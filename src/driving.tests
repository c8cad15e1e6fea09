import ./floors { Kind }
import ./samples { drawn }

const middle = Cell(1, 1)

fn turning_spot() -> Floor {
  var floor = Floor(3, 3)
  floor.set_marking(middle, :turning_spot)
  floor
}

test "a robot drives only the way that it faces, and with the arrow" {
  floor = drawn(" . > . > #")
  load = each(Load.all)
  (first, second) = (Pose(Cell(0, 0), :east), Pose(Cell(1, 0), :east))
  expect step(floor, load, :onward, first, :east) == second
  expect step(floor, load, :backward, second, :east) == first
  expect not can_drive(floor, load, Pose(second.cell, :west))
  expect not can_drive(floor, load, second)
}

test "only an empty robot, or the shelf's own carrier, goes where a shelf stands" {
  floor = drawn(" . > S > .")
  pose = Pose(Cell(each(0, 1), 0), :east)
  expect can_drive(floor, :empty, pose) and not can_drive(floor, :loaded, pose)
  expect can_drive(floor, :loaded, pose, own_shelf: Cell(1, 0))
}

test "a loaded robot turns only on a turning spot" {
  expect can_turn(Floor(3, 3), :empty, middle) and not can_turn(Floor(3, 3), :loaded, middle)
  expect can_turn(turning_spot(), :loaded, middle)
}

test "a wall or another shelf beside a turning spot takes its room" {
  var floor = turning_spot()
  beside = middle.toward(each(Heading.all))
  floor.stamp(beside, each(:wall, :shelf))
  expect can_turn(floor, :empty, middle) and not can_turn(floor, :loaded, middle)
  expect can_turn(floor, :loaded, middle, own_shelf: beside) == (floor.kind(beside) == :shelf)
}

test "the edge of the floor takes a turning spot's room, but a wall at its corner doesn't" {
  var floor = turning_spot()
  floor.stamp(Cell(0, 0), :wall)
  floor.set_marking(Cell(2, 1), :turning_spot)
  expect can_turn(floor, :loaded, middle) and not can_turn(floor, :loaded, Cell(2, 1))
}

test "only an empty robot drives into or out of an empty-only or narrow cell" {
  var floor = drawn(" . > . > .")
  cell = Cell(1, 0)
  floor.stamp(cell, each(:plain, :shelf, :station, :charger, :queue, :bay))
  floor.set_marking(cell, each(:empty_only, :narrow))
  pose = Pose(Cell(each(0, 1), 0), :east)
  expect can_drive(floor, :empty, pose) and can_turn(floor, :empty, cell)
  expect not can_drive(floor, :loaded, pose, own_shelf: each(none, cell))
}

test "a narrow cell takes a turning spot's room, and an empty-only one only as a wall or a shelf" {
  var floor = turning_spot()
  (beside, kind) = (middle.toward(each(Heading.all)), each(Kind.all))
  own_shelf: Cell? = each(none, beside)
  floor.stamp(beside, kind)
  floor.set_marking(beside, :narrow)
  expect can_turn(floor, :empty, middle) and not can_turn(floor, :loaded, middle, own_shelf)
  floor.set_marking(beside, :empty_only)
  expect can_turn(floor, :loaded, middle, own_shelf) == (kind is not :wall | :shelf)
}

test "a narrow cell at a turning spot's corner takes no room" {
  expect can_turn(samples.marked(turning_spot(), Cell(0, 0), :narrow), :loaded, middle)
}
