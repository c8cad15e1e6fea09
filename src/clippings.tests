import ./map_file
import ./samples { Sketch, drawn }

fn Clipping.pasted_on(self, take floor: Floor, at: Cell) -> Floor {
  @paste(edit floor, at)
  floor
}

const crossing = """
   .   .   .
       v
   . <]Q[= .
       ^
   .   .   .
  """

fn middle_of(picture: Str) -> Clipping { Clipping(drawn(picture), Cell(1, 1), Cell(1, 1)) }

test "any two opposite corners give the same block" {
  (x, other_x) = each((1, 3), (3, 1))
  (y, other_y) = each((2, 3), (3, 2))
  clipping = Clipping(Floor(5, 5), Cell(x, y), Cell(other_x, other_y))
  expect (clipping.top_left, clipping.width, clipping.height) == (Cell(1, 2), 3, 2)
}

test "a copy fits wherever all of its cells are on the floor" {
  floor = Floor(4, 3)
  clipping = Clipping(floor, Cell(0, 0), Cell(2, 1))
  expect floor.cells().filter(at => clipping.fits(floor, at))
    == [Cell(0, 0), Cell(1, 0), Cell(0, 1), Cell(1, 1)]
}

test "a cell comes with its kind, its marking and its arrows, both in and out" {
  expect middle_of(crossing).pasted_on(Floor(3, 3), Cell(1, 1)) == drawn(crossing)
}

test "a bare cell erases all of those" {
  bare = Clipping(Floor(1, 1), Cell(0, 0), Cell(0, 0))
  expect bare.pasted_on(drawn(crossing), Cell(1, 1)) == Floor(3, 3)
}

test "an arrow that would cross the edge is left out" {
  expect middle_of(crossing).pasted_on(Floor(2, 1), Cell(0, 0)) == drawn("]Q[= .")
  expect middle_of(crossing).pasted_on(Floor(2, 1), Cell(1, 0)) == drawn(" . <]Q[")
}

// The map's text, with a blank border. A cell's three characters start at column 4x + 1 of line
// 2y + 1, and its arrows are around them.
fn bordered_picture(floor: Floor) -> List<List<Char>> {
  lines = map_file.encode(floor).lines()
  List.filled_by(2 * floor.height + 1, row => {
    " {lines.get(row - 1) else ""}".pad_end(4 * floor.width + 1).char_list()
  })
}

// A plain model, which glues a rectangle of one map's text onto another's, and trims the border.
fn glued(clipping: Clipping, floor: Floor, at: Cell) -> Floor {
  source = bordered_picture(clipping.source)
  var picture = bordered_picture(floor)
  for row in 0..=2 * clipping.height {
    for column in 0..=4 * clipping.width {
      picture[2 * at.y + row][4 * at.x + column] =
        source[2 * clipping.top_left.y + row][4 * clipping.top_left.x + column]
    }
  }

  inside = picture[1..2 * floor.height].map(line => line[1..4 * floor.width].map(c => "{c}"))
  drawn(inside.map(line => line.join("")).join("\n"))
}

test "a paste is like gluing on a piece of the map's text, even over its own place" (
  from: Sketch,
  onto: Sketch,
  corner: u8,
  opposite: u8,
) {
  source = samples.with_markings(from.floor(), from.seed)
  cells = source.cells()
  clipping = Clipping(source, cells[Int(corner) % cells.size], cells[Int(opposite) % cells.size])
  for floor in [source, samples.with_markings(onto.floor(), onto.seed)] {
    for at in floor.cells().filter(cell => clipping.fits(floor, cell)) {
      expect clipping.pasted_on(floor, at) == glued(clipping, floor, at)
    }
  }
}
