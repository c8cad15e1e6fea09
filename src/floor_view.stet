// Draws the floor from above. A cell is three columns wide, and the arrows go in the gaps.
// Zoomed out, a cell is two columns wide, and a lane's arrows are drawn on the cell itself.
import extra/tui { Frame, Style }
import ./app { App }
import ./driving
import ./findings { Problem }
import ./floors { Floor, Kind }
import ./grid { Cell, Heading }
import ./jobs { Waypoint }

const faint = Style { dim: true }
const highlighted = Style { reverse: true, bold: true }
const on_route = Style { color: :white, background: :blue, bold: true, underline: true }

pub table kind_style(kind: Kind) -> Style {
  :plain or :wall => faint
  :shelf          => Style { color: :cyan, bold: true }
  :station        => Style { color: :magenta, bold: true }
  :queue          => Style { color: :magenta }
  :charger        => Style { color: :green, bold: true }
  :bay            => Style { color: :green }
}

// Each mark has a sign as well as a color, for terminals and eyes that don't have the color.
pub table Mark | sign: Str | color: tui.Color | meaning: Str {
  trap         | "X"       | :red             | "trap"
  fault        | "!"       | :red             | "other fault"
  cramped      | "?"       | :white           | "no room to turn"
  weak         | "*"       | :yellow          | "one breakdown cuts off"
}

pub fn Mark.style(self) -> Style { Style { color: :black, background: @color } }

pub table mark_of(problem: Problem) -> Mark {
  :empty_trap or :loaded_trap            => :trap
  :no_shelf or :no_station or :no_charger or :unfetched_shelf or :stranded_shelf => :fault
  :idle_station or :idle_charger or :unreachable_place or :stray_queue or :unusable_queue => :fault
  :cramped_turn                          => :cramped
  :weak_for_station or :weak_for_charger => :weak
}

// The gap on a cell's east or south side.
table arrow(side: Heading, leads_out: Bool, leads_in: Bool) -> Str {
  _     | false | false => " "
  :east | true  | false => "→"
  :east | false | true  => "←"
  :east | true  | true  => "↔"
  _     | true  | false => "↓"
  _     | false | true  => "↑"
  _     | true  | true  => "↕"
}

// The cells along one axis that are shown, as a range that keeps `focus` near its middle.
fn window(focus: Int, room: Int, total: Int) -> (Int, Int) {
  shown = room.clamp(1, total)
  first = (focus - shown / 2).clamp(0, total - shown)
  (first, first + shown)
}

pub fn draw(edit frame: Frame, app: App) {
  floor = app.shown_floor()
  (cell_columns, cell_rows, ruler_step) = if app.is_zoomed_out { (2, 1, 5) } else { (4, 2, 1) }
  margin = "{floor.height - 1} ".size
  (left, right) = window(app.focus().x, (frame.columns - margin) / cell_columns, floor.width)
  (top, bottom) = window(app.focus().y, (frame.rows - 1).ceil_div(cell_rows), floor.height)
  route = if app.mode is :playing(playback) { playback.stage_cells() } else { Set<Cell>() }

  for x in left.round_up(ruler_step)..right by ruler_step {
    frame.put(margin + (x - left) * cell_columns + 1, 0, "{x}", faint)
  }

  for y in top..bottom {
    row = 1 + (y - top) * cell_rows
    frame.put(0, row, "{y} ".pad_start(margin), faint)
    for x in left..right {
      (cell, column) = (Cell(x, y), margin + (x - left) * cell_columns)
      draw_cell(edit frame, column, row, app, cell, is_on_route: route.has(cell))
      if not app.is_zoomed_out {
        draw_gap(edit frame, column + 3, row, floor, cell, :east)
        draw_gap(edit frame, column + 1, row + 1, floor, cell, :south)
      }
    }
  }
}

fn draw_cell(edit frame: Frame, column: Int, row: Int, app: App, cell: Cell, is_on_route: Bool) {
  if app.mode is :playing(playback) and playback.robot().pose.cell == cell {
    return frame.put(column, row, robot_face(playback.robot(), app.is_zoomed_out), highlighted)
  }

  floor = app.shown_floor()
  mark = mark_at(app, cell)
  style = if app.mode is :editing and app.is_selected(cell) {
    highlighted
  } else if is_on_route {
    on_route
  } else {
    mark?.style() else cell_style(floor, cell)
  }

  frame.put(
    column,
    row,
    if app.is_zoomed_out { small_face(floor, cell) } else { face(floor, cell) },
    style,
  )

  // The sign takes the place of a plain cell's dot, and goes before any other symbol.
  offset = if floor.kind(cell) == :plain and not app.is_zoomed_out { 1 } else { 0 }
  if mark is some(shown) { frame.put(column + offset, row, shown.sign, style) }
}

table robot_symbol(heading: Heading) -> Str {
  :north => "▲"
  :east  => "►"
  :south => "▼"
  :west  => "◄"
}

// A loaded robot is drawn wider.
fn robot_face(robot: Waypoint, is_small: Bool) -> Text {
  symbol = robot_symbol(robot.pose.heading)
  if is_small {
    " {symbol}"
  } else if robot.stage.load == :loaded {
    "[{symbol}]"
  } else {
    " {symbol} "
  }
}

// One character for all the arrows that leave a cell. It's indexed by a bit for each heading.
const exits_symbols: List<Char> = "·↑→↗↓↕↘+←↖↔+↙+++".char_list()

fn small_face(floor: Floor, cell: Cell) -> Text {
  marking = floor.marking(cell)
  bracket = if marking.admits_loads { ' ' } else { marking.opening }
  match floor.kind(cell) {
    :wall => "▒▒"
    :plain => {
      // Arrows into shelves are left out, so that an aisle shows which way it runs.
      exits = Heading.all.filter(
        heading => floor.has_arrow(cell, heading) and floor.kind(cell.toward(heading)) != :shelf
      )
      "{bracket}{exits_symbols[exits.sum(heading => 1 << Int(heading))]}"
    }
    else => "{bracket}{floor.kind(cell).symbol}"
  }
}

// The last report's marks stay up during a check, so that they don't flicker at every key.
fn mark_at(app: App, cell: Cell) -> Mark? {
  report = try app.report
  mark_of((try report.value.finding_at(cell)).problem)
}

fn face(floor: Floor, cell: Cell) -> Text {
  kind = floor.kind(cell)
  if kind == :wall { return "▒▒▒" }

  symbol = if kind == :plain { '·' } else { kind.symbol }
  marking = floor.marking(cell)
  "{marking.opening}{symbol}{marking.closing}"
}

fn cell_style(floor: Floor, cell: Cell) -> Style {
  if floor.kind(cell) == :plain and floor.marking(cell) != :bare {
    Style {}
  } else {
    kind_style(floor.kind(cell))
  }
}

// An arrow that meets a wall does nothing, so it's faint.
fn draw_gap(edit frame: Frame, column: Int, row: Int, floor: Floor, cell: Cell, side: Heading) {
  next = cell.toward(side)
  is_open = driving.is_clear(floor, :empty, cell) and driving.is_clear(floor, :empty, next)
  symbol = arrow(side, floor.has_arrow(cell, side), floor.has_arrow(next, side.opposite()))
  frame.put(column, row, symbol, if is_open { Style { bold: true } } else { faint })
}
