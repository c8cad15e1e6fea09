// A floor as a picture in plain text, which can be printed and compared line by line.
//
//      S   S   #
//      |   |
//     (.)>(.)> P
//      ^       v
//      . < . < C
//
// A cell is its kind's symbol, in parentheses if it's a turning spot. Arrows go in the gaps, where
// = and | point both ways.
import ./floors { Floor, Kind }
import ./grid { Cell, Heading }

const columns_per_cell = 4

pub data BadLine { number: Int }

// The gap on a cell's east or south side.
table gap_symbol(side: Heading, leads_out: Bool, leads_in: Bool) -> Char {
  _     | false | false => ' '
  :east | true  | false => '>'
  :east | false | true  => '<'
  :east | true  | true  => '='
  _     | true  | false => 'v'
  _     | false | true  => '^'
  _     | true  | true  => '|'
}

fn gap(floor: Floor, cell: Cell, side: Heading) -> Char {
  gap_symbol(side, floor.has_arrow(cell, side), floor.has_arrow(cell.toward(side), side.opposite()))
}

// Even lines have a row of cells, and odd ones have the gaps below it.
fn line_of(floor: Floor, index: Int) -> Text {
  var line = ""
  for x in 0..floor.width {
    cell = Cell(x, index / 2)
    if index % 2 == 1 {
      line.add(" {gap(floor, cell, :south)}  ")
    } else {
      symbol = floor.kind(cell).symbol
      line.add(if floor.is_turning_spot(cell) { "({symbol})" } else { " {symbol} " })
      line.push_char(gap(floor, cell, :east))
    }
  }

  line.trim_end()
}

pub fn encode(floor: Floor) -> Text {
  var text = ""
  for index in 0..floor.height * 2 - 1 { text.add("{line_of(floor, index)}\n") }
  text
}

fn symbol_at(line: Str, column: Int) -> Char? { line.get(column).map(byte => Char(byte)) }

fn read_gap(edit floor: Floor, cell: Cell, side: Heading, symbol: Char?) {
  next = cell.toward(side)
  if not floor.has(next) { return }

  is_two_way = symbol == gap_symbol(side, true, true)
  floor.set_arrow(cell, side, is_two_way or symbol == gap_symbol(side, true, false))
  floor.set_arrow(next, side.opposite(), is_two_way or symbol == gap_symbol(side, false, true))
}

pub fn decode(text: Str) -> Floor {
  lines = text.trim_end().lines().map(line => line.trim_end())
  first = lines.first() else fail BadLine { number: 1 }
  width = floors.Side.of(first.size.ceil_div(columns_per_cell)) else fail BadLine { number: 1 }

  var floor = Floor(width, lines.size.ceil_div(2))
  for index, line in lines {
    bad_line = BadLine { number: index + 1 }
    for x in 0..width {
      cell = Cell(x, index / 2)
      column = x * columns_per_cell
      middle = symbol_at(line, column + 1)
      if index % 2 == 1 {
        read_gap(edit floor, cell, :south, middle)
      } else {
        floor.stamp(cell, Kind.all.first_where(kind => kind.symbol == middle) else fail bad_line)
        floor.set_turning_spot(cell, symbol_at(line, column) == '(')
        read_gap(edit floor, cell, :east, symbol_at(line, column + 3))
      }
    }

    // Whatever wasn't understood would be lost at the next save, so it's refused.
    if line_of(floor, index) != line { fail bad_line }
  }

  floor
}
