// Draws the floor from above. A cell is three columns wide, and the arrows go in the gaps.
import extra/tui { Frame, Style }
import ./app { App }
import ./driving
import ./floors { Floor, Kind }
import ./grid { Cell, Heading }

const cell_columns = 4
const cell_rows = 2
const faint = Style { dim: true }

pub table kind_style(kind: Kind) -> Style {
  :plain or :wall => faint
  :shelf          => Style { color: :cyan, bold: true }
  :station        => Style { color: :magenta, bold: true }
  :queue          => Style { color: :magenta }
  :charger        => Style { color: :green, bold: true }
  :bay            => Style { color: :green }
}

// The gap on a cell's east or south side.
table arrow(side: Heading, leads_out: Bool, leads_in: Bool) -> Str {
  _     | false | false => " "
  :east | true  | false => "→"
  :east | false | true  => "←"
  :east | true  | true  => "↔"
  _     | true  | false => "↓"
  _     | false | true  => "↑"
  _     | true  | true  => "↕"
}

// The cells along one axis that are shown, as a range that keeps `focus` near its middle.
fn window(focus: Int, room: Int, total: Int) -> (Int, Int) {
  shown = room.clamp(1, total)
  first = (focus - shown / 2).clamp(0, total - shown)
  (first, first + shown)
}

pub fn draw(edit frame: Frame, app: App) {
  floor = app.draft.floor
  margin = "{floor.height - 1} ".size
  (left, right) = window(app.cursor.x, (frame.columns - margin) / cell_columns, floor.width)
  (top, bottom) = window(app.cursor.y, (frame.rows - 1).ceil_div(cell_rows), floor.height)

  for x in left..right {
    frame.put(margin + (x - left) * cell_columns + 1, 0, "{x}", faint)
  }

  for y in top..bottom {
    row = 1 + (y - top) * cell_rows
    frame.put(0, row, "{y} ".pad_start(margin), faint)
    for x in left..right {
      (cell, column) = (Cell(x, y), margin + (x - left) * cell_columns)
      frame.put(column, row, face(floor, cell), Style {
        ..cell_style(floor, cell),
        reverse: app.is_selected(cell),
      })

      draw_gap(edit frame, column + 3, row, floor, cell, :east)
      draw_gap(edit frame, column + 1, row + 1, floor, cell, :south)
    }
  }
}

fn face(floor: Floor, cell: Cell) -> Text {
  kind = floor.kind(cell)
  if kind == :wall { return "▒▒▒" }

  symbol = if kind == :plain { '·' } else { kind.symbol }
  if floor.is_turning_spot(cell) { "({symbol})" } else { " {symbol} " }
}

fn cell_style(floor: Floor, cell: Cell) -> Style {
  if floor.kind(cell) == :plain and floor.is_turning_spot(cell) {
    Style {}
  } else {
    kind_style(floor.kind(cell))
  }
}

// An arrow that meets a wall does nothing, so it's faint.
fn draw_gap(edit frame: Frame, column: Int, row: Int, floor: Floor, cell: Cell, side: Heading) {
  next = cell.toward(side)
  is_open = driving.is_clear(floor, :empty, cell) and driving.is_clear(floor, :empty, next)
  symbol = arrow(side, floor.has_arrow(cell, side), floor.has_arrow(next, side.opposite()))
  frame.put(column, row, symbol, if is_open { Style { bold: true } } else { faint })
}
