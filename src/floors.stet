// The warehouse floor, and what's painted and stamped on it.
import ./grid { Cell, Heading }

pub table Kind | symbol: Char | title: Str {
  plain        | '.'          | "floor"
  wall         | '#'          | "wall"
  shelf        | 'S'          | "shelf"
  station      | 'P'          | "packing station"
  charger      | 'C'          | "charger"
  queue        | 'Q'          | "queue"
  bay          | 'B'          | "waiting bay"
}

// A cell has one marking at most. Its brackets go round the cell's symbol.
pub table Marking | opening: Char | closing: Char | admits_loads: Bool | title: Str {
  bare            | ' '           | ' '           | true               | ""
  turning_spot    | '('           | ')'           | true               | "turning spot"
  empty_only      | '{'           | '}'           | false              | "empty only"
  narrow          | ']'           | '['           | false              | "narrow"
}

// `arrows` says, for each heading, whether an arrow leaves the tile that way.
data Tile { kind: Kind = :plain, marking: Marking = :bare, arrows: [Bool; 4] = [false; 4] }

pub type Side = Size where it >= 1

// The rows are shared between copies, so keeping a floor for undo costs little.
pub type Floor {
  pub readonly width: Side,
  pub readonly height: Side,
  rows: List<Frozen<List<Tile>>>,
} where rows.size == height, rows.all(row => row.value.size == width)
  // No arrow points over the edge, where a map's file has no place for one.
  claim every cell: Cell, heading: Heading {
    if @has_arrow(cell, heading) { @has(cell.toward(heading)) }
  }

pub fn Floor.new(width: Side, height: Side) -> Floor {
  Floor { width, height, rows: List.filled(height, Frozen.of(List.filled(width, Tile {}))) }
}

pub fn Floor.has(self, cell: Cell) -> Bool { 0 <= cell.x < @width and 0 <= cell.y < @height }

pub fn Floor.nearest(self, cell: Cell) -> Cell {
  Cell(cell.x.clamp(0, @width - 1), cell.y.clamp(0, @height - 1))
}

// Everything beyond the edge is wall.
fn Floor.tile(self, cell: Cell) -> Tile {
  if @has(cell) { @rows[cell.y].value[cell.x] } else { Tile { kind: :wall } }
}

pub fn Floor.kind(self, cell: Cell) -> Kind { @tile(cell).kind }

pub fn Floor.marking(self, cell: Cell) -> Marking { @tile(cell).marking }

pub fn Floor.is_turning_spot(self, cell: Cell) -> Bool { @marking(cell) == :turning_spot }

pub fn Floor.has_arrow(self, from: Cell, heading: Heading) -> Bool {
  @tile(from).arrows[Int(heading)]
}

// Every cell, in reading order.
pub fn Floor.cells(self) -> List<Cell> {
  claim every cell: Cell { result.has(cell) == @has(cell) }
  claim result.all_distinct(cell => cell)

  var cells = List<Cell>()
  for y in 0..@height {
    for x in 0..@width {
      invariant every cell: Cell {
        cells.has(cell) == (@has(cell) and (cell.y < y or (cell.y == y and cell.x < x)))
      }

      cells.push(Cell(x, y))
    }
  }

  cells
}

pub fn Floor.cells_of(self, kind: Kind) -> List<Cell> {
  claim every cell: Cell { result.has(cell) == (@has(cell) and @kind(cell) == kind) }

  @cells().filter(cell => @kind(cell) == kind)
}

fn Floor.set_tile(edit self, cell: Cell, tile: Tile) {
  require @has(cell)
  proved require every heading: Heading {
    if tile.arrows[Int(heading)] { @has(cell.toward(heading)) }
  }

  claim every other: Cell {
    @tile(other) == if other == cell { tile } else { (old self).tile(other) }
  }

  @rows[cell.y].edit_value(row => { row[cell.x] = tile })
}

pub fn Floor.stamp(edit self, cell: Cell, kind: Kind) {
  @set_tile(cell, Tile { ..@tile(cell), kind })
}

pub fn Floor.set_marking(edit self, cell: Cell, marking: Marking) {
  @set_tile(cell, Tile { ..@tile(cell), marking })
}

// An arrow joins two cells of the floor, so none can point over the edge.
pub fn Floor.set_arrow(edit self, from: Cell, heading: Heading, is_painted: Bool) {
  require @has(from), @has(from.toward(heading))

  var tile = @tile(from)
  tile.arrows[Int(heading)] = is_painted
  @set_tile(from, tile)
}

// The top left corner stays where it is. Arrows that would point over the new edge are dropped.
pub fn Floor.resized(self, width: Side, height: Side) -> Floor {
  var floor = Floor(width, height)
  for cell in floor.cells().filter(kept => @has(kept)) {
    var tile = @tile(cell)
    for heading in Heading.all {
      if not floor.has(cell.toward(heading)) { tile.arrows[Int(heading)] = false }
    }

    floor.set_tile(cell, tile)
  }

  floor
}

pub spec fn Floor.has_size_of(self, other: Floor) -> Bool {
  @width == other.width and @height == other.height
}

pub spec fn Floor.agrees_at(self, other: Floor, cell: Cell) -> Bool {
  @kind(cell) == other.kind(cell)
    and @marking(cell) == other.marking(cell)
    and every heading in Heading.all { @has_arrow(cell, heading) == other.has_arrow(cell, heading) }
}

pub proof fn equal_by_cells(floor: Floor, other: Floor) {
  require floor.has_size_of(other),
    every cell: Cell {
      if floor.has(cell) { floor.agrees_at(other, cell) }
    }

  claim floor == other

  prove every y in 0..floor.height { floor.rows[y] == other.rows[y] } by {
    prove every x in 0..floor.width { floor.rows[y].value[x] == other.rows[y].value[x] } by {
      prove floor.agrees_at(other, Cell(x, y))
    }
  }
}
