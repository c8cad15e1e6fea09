// A floor as a picture in plain text, which can be printed and compared line by line.
//
//      S   S   #
//      |   |
//     (.)>(.)> P
//      ^       v
//     ].[< . <{C}
//
// A cell is its kind's symbol, in the brackets of any marking. Arrows go in the gaps, where = and |
// point both ways.
import ./floors { Floor, Kind, Marking }
import ./grid { Cell, Heading }

part proofs/map_file

const columns_per_cell = 4

// A picture has two lines for each row, and a Size is at most 2^56.
type LineIndex = Int where 0 <= it <= 1 << 57

pub data BadLine { number: Int }

// The gap on a cell's east or south side.
table gap_symbol(side: Heading, leads_out: Bool, leads_in: Bool) -> Char {
  _     | false | false => ' '
  :east | true  | false => '>'
  :east | false | true  => '<'
  :east | true  | true  => '='
  _     | true  | false => 'v'
  _     | false | true  => '^'
  _     | true  | true  => '|'
}

fn gap(floor: Floor, cell: Cell, side: Heading) -> Char {
  gap_symbol(side, floor.has_arrow(cell, side), floor.has_arrow(cell.toward(side), side.opposite()))
}

// Even lines have a row of cells, and odd ones have the gaps below it.
fn line_of(floor: Floor, index: LineIndex) -> Text {
  claim shows(result, floor, index)

  var line = ""
  for x in 0..floor.width {
    invariant line.size == x * columns_per_cell
    invariant every column in 0..line.size { line[column] == pictured(floor, index, column) }

    line.add(piece_of(floor, index, x))
  }

  line.trim_end()
}

// One cell's columns of a line.
fn piece_of(floor: Floor, index: LineIndex, x: Size) -> Text {
  claim result.size == columns_per_cell
  claim every offset in 0..columns_per_cell {
    result[offset] == piece_symbol(floor, index, x, offset)
  }

  cell = Cell(x, index / 2)
  if index % 2 == 1 { return " {gap(floor, cell, :south)}  " }

  marking = floor.marking(cell)
  "{marking.opening}{floor.kind(cell).symbol}{marking.closing}{gap(floor, cell, :east)}"
}

pub fn encode(floor: Floor) -> Text {
  claim is_picture(result.line_list(), floor)

  var text = ""
  for index in 0..floor.height * 2 - 1 {
    invariant ends_a_line(text) and text.line_list().size == index

    line = line_of(floor, index)
    proof adds_a_line(text, line)
    text.add("{line}\n")
  }

  text
}

fn symbol_at(line: Str, column: Int) -> Char? { line.get(column).map(byte => Char(byte)) }

fn read_gap(edit floor: Floor, cell: Cell, side: Heading, symbol: Char?) {
  next = cell.toward(side)
  if not floor.has(next) { return }

  is_two_way = symbol == gap_symbol(side, true, true)
  floor.set_arrow(cell, side, is_two_way or symbol == gap_symbol(side, true, false))
  floor.set_arrow(next, side.opposite(), is_two_way or symbol == gap_symbol(side, false, true))
}

// Returns false if there should be a cell here, and there isn't.
fn read_piece(edit floor: Floor, line: Str, index: LineIndex, x: Size) -> Bool {
  require x < floor.width, index < floor.height * 2
  claim floor.has_size_of(old floor)
  claim every other_index: LineIndex, other_x: Size {
    (other_index == index and other_x == x)
      or has_same_piece(floor, old floor, other_index, other_x)
  }

  claim every drawn: Floor {
    if drawn.has_size_of(floor) and shows_piece(line, drawn, index, x) {
      result and has_same_piece(floor, drawn, index, x)
    }
  }

  cell = Cell(x, index / 2)
  column = x * columns_per_cell
  middle = symbol_at(line, column + 1)
  if index % 2 == 1 {
    read_gap(edit floor, cell, :south, middle)
  } else {
    floor.stamp(cell, Kind.all.first_where(kind => kind.symbol == middle) else return false)
    opening = symbol_at(line, column)
    marking = Marking.all.first_where(known => known.opening == opening) else return false
    floor.set_marking(cell, marking)
    read_gap(edit floor, cell, :east, symbol_at(line, column + 3))
  }

  true
}

// Returns whether all of the line was understood.
fn read_line(edit floor: Floor, line: Str, index: LineIndex) -> Bool {
  require index < floor.height * 2
  claim floor.has_size_of(old floor)
  claim every drawn: Floor {
    if has_same_lines(old floor, drawn, index) and shows(line, drawn, index) {
      result and has_same_lines(floor, drawn, index + 1)
    }
  }

  for x in 0..floor.width {
    invariant every drawn: Floor {
      if has_same_lines(old floor, drawn, index) and shows(line, drawn, index) {
        has_same_lines(floor, drawn, index)
          and every done in 0..x { has_same_piece(floor, drawn, index, done) }
      }
    }

    if not read_piece(edit floor, line, index, x) { return false }
  }

  // Whatever wasn't understood would be lost at the next save, so it's refused.
  written = line_of(floor, index)
  proof has_one_spelling(floor, index, written, line)
  written == line
}

// The lines of a file, without any blanks at their ends or blank lines at its end.
fn trimmed_lines(text: Str) -> List<Str> {
  claim every drawn: Floor {
    if is_picture(text.line_list(), drawn) {
      result.size == drawn.height * 2 - 1
        and every index, line in result { shows(line, drawn, index) }
    }
  }

  var lines = text.lines().map(line => line.trim_end())
  prove every drawn: Floor {
    if is_picture(text.line_list(), drawn) {
      lines.size == drawn.height * 2 - 1
        and (every index, line in lines { shows(line, drawn, index) })
        and lines[lines.size - 1].size > 0
    }
  } by {
    prove shows(text.line_list()[0], drawn, 0)

    has_full_width(lines[lines.size - 1], drawn, lines.size - 1)
  }

  last = lines.find_last_where(line => not line.is_empty()) else return []
  lines.truncate(last + 1)
  lines
}

pub fn decode(text: Str) -> Floor {
  claim every drawn: Floor {
    if is_picture(text.line_list(), drawn) { succeeds and result == drawn }
  }

  lines = trimmed_lines(text)
  first = lines.first() else fail BadLine { number: 1 }
  prove every drawn: Floor {
    if is_picture(text.line_list(), drawn) { first.size.ceil_div(columns_per_cell) == drawn.width }
  } by {
    has_full_width(first, drawn, 0)
  }

  width = floors.Side.of(first.size.ceil_div(columns_per_cell)) else fail BadLine { number: 1 }

  var floor = Floor(width, lines.size.ceil_div(2))
  for index, line in lines {
    invariant every drawn: Floor {
      if is_picture(text.line_list(), drawn) { has_same_lines(floor, drawn, index) }
    }

    if not read_line(edit floor, line, index) { fail BadLine { number: index + 1 } }
  }

  prove every drawn: Floor {
    if is_picture(text.line_list(), drawn) { floor == drawn }
  } by {
    equal_by_lines(floor, drawn)
  }

  floor
}

// Every floor reads back just as it was painted.
pub proof fn reads_back(floor: Floor) { claim decode(encode(floor)) == floor }
