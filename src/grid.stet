// Places and directions on a grid. x grows to the east, and y to the south.

pub table Heading | dx: Int | dy: Int {
  north           | 0       | -1
  east            | 1       | 0
  south           | 0       | 1
  west            | -1      | 0
}

pub fn Heading.opposite(self) -> Heading {
  match self {
    :north => :south
    :east => :west
    :south => :north
    :west => :east
  }
}

pub data Cell { x: Int, y: Int }

pub fn Cell.new(x: Int, y: Int) -> Cell { Cell { x, y } }

pub fn Cell.toward(self, heading: Heading) -> Cell { Cell(@x + heading.dx, @y + heading.dy) }

pub fn Cell.is_beside(self, other: Cell) -> Bool {
  (@x - other.x).abs() + (@y - other.y).abs() == 1
}

pub fn Cell.distance_squared(self, other: Cell) -> Int {
  (@x - other.x).pow(2) + (@y - other.y).pow(2)
}

// The cell as the screen names it.
pub fn Cell.label(self) -> Text { "{@x},{@y}" }

// Returns each of the cells once.
pub fn in_reading_order(cells: [Cell]) -> List<Cell> {
  claim every cell: Cell { result.has(cell) == cells.has(cell) }

  Set.of(cells).keys().sorted_by(cell => (cell.y, cell.x))
}

// Where a robot is, and which way it faces.
pub data Pose { cell: Cell, heading: Heading }

pub fn Pose.new(cell: Cell, heading: Heading) -> Pose { Pose { cell, heading } }

// Each of the cells, facing each way.
pub fn poses_at(cells: [Cell]) -> List<Pose> {
  claim every pose: Pose { result.has(pose) == cells.has(pose.cell) }

  cells.flat_map(cell => Heading.all.map(heading => Pose(cell, heading)))
}

test "a step and its opposite cancel out" {
  heading = each(Heading.all)
  expect Cell(3, 5).toward(heading).toward(heading.opposite()) == Cell(3, 5)
}

expect Cell(3, 5).toward(:north) == Cell(3, 4) and Cell(3, 5).toward(:east) == Cell(4, 5)
