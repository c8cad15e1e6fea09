// What a floor's picture has in each line and column, for the proof that it reads back.
part of map_file

spec fn gap_between(floor: Floor, cell: Cell, side: Heading, next: Cell) -> Char {
  gap_symbol(side, floor.has_arrow(cell, side), floor.has_arrow(next, side.opposite()))
}

spec fn piece_symbol(floor: Floor, index: LineIndex, x: Size, offset: Int) -> Int {
  opaque

  claim 32 <= result < 127

  cell = Cell(x, index / 2)
  symbol: Char = if index % 2 == 1 {
    if offset == 1 { gap_between(floor, cell, :south, Cell(x, cell.y + 1)) } else { ' ' }
  } else {
    match offset {
      0 => floor.marking(cell).opening
      1 => floor.kind(cell).symbol
      2 => floor.marking(cell).closing
      else => gap_between(floor, cell, :east, Cell(x + 1, cell.y))
    }
  }

  Int(symbol)
}

spec fn pictured(floor: Floor, index: LineIndex, column: Int) -> Int {
  require 0 <= column < floor.width * columns_per_cell

  piece_symbol(floor, index, column / columns_per_cell, column % columns_per_cell)
}

const blank = 32

// A line reads as blank beyond its end.
spec fn padded(line: [u8], column: Int) -> Int {
  if 0 <= column < line.size { Int(line[column]) } else { blank }
}

spec fn shows(line: [u8], floor: Floor, index: LineIndex) -> Bool {
  opaque
  line.size <= floor.width * columns_per_cell
    and (line.size == 0 or line[line.size - 1] != blank)
    and (every byte in line { blank <= byte < 127 })
    and every column in 0..floor.width * columns_per_cell {
      padded(line, column) == pictured(floor, index, column)
    }
}

spec fn shows_piece(line: [u8], floor: Floor, index: LineIndex, x: Size) -> Bool {
  column = x * columns_per_cell
  padded(line, column) == piece_symbol(floor, index, x, 0)
    and padded(line, column + 1) == piece_symbol(floor, index, x, 1)
    and padded(line, column + 3) == piece_symbol(floor, index, x, 3)
}

spec fn is_picture(lines: [List<u8>], floor: Floor) -> Bool {
  opaque
  lines.size == floor.height * 2 - 1 and every index, line in lines { shows(line, floor, index) }
}

// The floors agree on all that one piece of their pictures shows.
spec fn has_same_piece(floor: Floor, other: Floor, index: LineIndex, x: Size) -> Bool {
  cell = Cell(x, index / 2)
  if index % 2 == 1 {
    floor.has_arrow(cell, :south) == other.has_arrow(cell, :south)
      and floor.has_arrow(Cell(x, cell.y + 1), :north)
        == other.has_arrow(Cell(x, cell.y + 1), :north)
  } else {
    floor.kind(cell) == other.kind(cell)
      and floor.marking(cell) == other.marking(cell)
      and floor.has_arrow(cell, :east) == other.has_arrow(cell, :east)
      and floor.has_arrow(Cell(x + 1, cell.y), :west) == other.has_arrow(Cell(x + 1, cell.y), :west)
  }
}

spec fn has_same_lines(floor: Floor, other: Floor, count: Int) -> Bool {
  floor.has_size_of(other) and every index: LineIndex, x: Size {
    if index < count and x < floor.width { has_same_piece(floor, other, index, x) }
  }
}

spec fn ends_a_line(text: [u8]) -> Bool { text.size == 0 or text[text.size - 1] == '\n' }

proof fn adds_a_line(text: [u8], line: [u8]) {
  require ends_a_line(text), every byte in line { byte >= blank }
  decreases text.size
  claim (text + line + "\n").line_list() == text.line_list() + [line]

  if text.size > 0 {
    end = text.find_or_end('\n')
    adds_a_line(text[end + 1..], line)
  }
}

proof fn shows_each_piece(line: [u8], index: LineIndex, x: Size) {
  claim every floor: Floor {
    if shows(line, floor, index) and x < floor.width { shows_piece(line, floor, index, x) }
  }
}

// No kind's symbol is a blank, so the last cell of a row is never trimmed off.
proof fn has_full_width(line: [u8], floor: Floor, index: LineIndex) {
  require shows(line, floor, index), index % 2 == 0
  claim (floor.width - 1) * columns_per_cell < line.size <= floor.width * columns_per_cell

  shows_each_piece(line, index, floor.width - 1)
}

proof fn has_one_spelling(floor: Floor, index: LineIndex, written: [u8], line: [u8]) {
  require shows(written, floor, index)
  claim every drawn: Floor {
    if has_same_lines(floor, drawn, index + 1) and shows(line, drawn, index) { written == line }
  } by {
    prove every column in 0..floor.width * columns_per_cell {
      padded(written, column) == padded(line, column)
    } by {
      prove has_same_piece(floor, drawn, index, column / columns_per_cell)
      prove pictured(floor, index, column) == pictured(drawn, index, column)
    }

    prove padded(written, written.size - 1) == padded(line, written.size - 1)
    prove padded(written, line.size - 1) == padded(line, line.size - 1)
    prove written.size == line.size
    prove every column in 0..line.size { written[column] == line[column] } by {
      prove padded(written, column) == padded(line, column)
    }
  }
}

proof fn equal_by_lines(floor: Floor, other: Floor) {
  require has_same_lines(floor, other, floor.height * 2 - 1)
  claim floor == other

  prove every cell: Cell {
    if floor.has(cell) { floor.agrees_at(other, cell) }
  } by {
    // Its own piece has its kind, its marking and its arrow to the east.
    prove has_same_piece(floor, other, cell.y * 2, cell.x)

    // Its arrows to the west, north and south are drawn in the pieces on those sides.
    prove cell.x == 0 or has_same_piece(floor, other, cell.y * 2, cell.x - 1)
    prove cell.y == 0 or has_same_piece(floor, other, cell.y * 2 - 1, cell.x)
    prove cell.y == floor.height - 1 or has_same_piece(floor, other, cell.y * 2 + 1, cell.x)
  }

  floors.equal_by_cells(floor, other)
}
