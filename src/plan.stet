// Draws the floor from above. A cell is three columns wide, and the arrows go in the gaps.
import extra/tui { Frame, Style }
import ./app { App, Playback }
import ./driving
import ./floors { Floor, Kind }
import ./grid { Cell, Heading }
import ./reports { Problem }

const cell_columns = 4
const cell_rows = 2
const faint = Style { dim: true }
const highlighted = Style { reverse: true, bold: true }
const on_route = Style { color: :white, background: :blue, bold: true, underline: true }

pub table kind_style(kind: Kind) -> Style {
  :plain or :wall => faint
  :shelf          => Style { color: :cyan, bold: true }
  :station        => Style { color: :magenta, bold: true }
  :queue          => Style { color: :magenta }
  :charger        => Style { color: :green, bold: true }
  :bay            => Style { color: :green }
}

// Each mark has a sign as well as a color, for terminals and eyes that don't have the color.
pub table Mark | sign: Str | color: tui.Color {
  trap         | "X"       | :red
  fault        | "!"       | :red
  cramped      | "?"       | :white
  weak         | "*"       | :yellow
}

pub fn Mark.style(self) -> Style { Style { color: :black, background: @color } }

pub table mark_of(problem: Problem) -> Mark {
  :empty_trap or :loaded_trap            => :trap
  :no_shelf or :no_station or :no_charger or :unfetched_shelf or :stranded_shelf => :fault
  :idle_station or :idle_charger or :unreachable_place or :stray_queue => :fault
  :cramped_turn                          => :cramped
  :weak_for_station or :weak_for_charger => :weak
}

// The gap on a cell's east or south side.
table arrow(side: Heading, leads_out: Bool, leads_in: Bool) -> Str {
  _     | false | false => " "
  :east | true  | false => "→"
  :east | false | true  => "←"
  :east | true  | true  => "↔"
  _     | true  | false => "↓"
  _     | false | true  => "↑"
  _     | true  | true  => "↕"
}

// The cells along one axis that are shown, as a range that keeps `focus` near its middle.
fn window(focus: Int, room: Int, total: Int) -> (Int, Int) {
  shown = room.clamp(1, total)
  first = (focus - shown / 2).clamp(0, total - shown)
  (first, first + shown)
}

pub fn draw(edit frame: Frame, app: App) {
  floor = app.shown_floor()
  focus = app.focus()
  margin = "{floor.height - 1} ".size
  (left, right) = window(focus.x, (frame.columns - margin) / cell_columns, floor.width)
  (top, bottom) = window(focus.y, (frame.rows - 1).ceil_div(cell_rows), floor.height)

  for x in left..right {
    frame.put(margin + (x - left) * cell_columns + 1, 0, "{x}", faint)
  }

  for y in top..bottom {
    row = 1 + (y - top) * cell_rows
    frame.put(0, row, "{y} ".pad_start(margin), faint)
    for x in left..right {
      (cell, column) = (Cell(x, y), margin + (x - left) * cell_columns)
      draw_cell(edit frame, column, row, app, cell)

      draw_gap(edit frame, column + 3, row, floor, cell, :east)
      draw_gap(edit frame, column + 1, row + 1, floor, cell, :south)
    }
  }

  if app.mode is :playing(playback) {
    for cell, (text, style) in route_faces(floor, playback) {
      if left <= cell.x < right and top <= cell.y < bottom {
        frame.put(
          margin + (cell.x - left) * cell_columns,
          1 + (cell.y - top) * cell_rows,
          text,
          style,
        )
      }
    }
  }
}

table robot_symbol(heading: Heading) -> Str {
  :north => "▲"
  :east  => "►"
  :south => "▼"
  :west  => "◄"
}

// The cells of the robot's present stage, and the robot itself. A loaded one is drawn wider.
fn route_faces(floor: Floor, playback: Playback) -> Map<Cell, (Text, Style)> {
  robot = playback.robot()
  var faces = Map<Cell, (Text, Style)>()
  for waypoint in playback.job.filter(other => other.stage == robot.stage) {
    faces[waypoint.pose.cell] = (face(floor, waypoint.pose.cell), on_route)
  }

  symbol = robot_symbol(robot.pose.heading)
  faces[robot.pose.cell] =
    (if robot.stage.load == :loaded { "[{symbol}]" } else { " {symbol} " }, highlighted)
  faces
}

fn draw_cell(edit frame: Frame, column: Int, row: Int, app: App, cell: Cell) {
  floor = app.shown_floor()
  mark = mark_at(app, cell)
  style = if app.mode is :editing and app.is_selected(cell) {
    highlighted
  } else {
    mark?.style() else cell_style(floor, cell)
  }

  frame.put(column, row, face(floor, cell), style)
  if mark is some(shown) { frame.put(column, row, shown.sign, style) }
}

// The last report's marks stay up during a check, so that they don't flicker at every key.
fn mark_at(app: App, cell: Cell) -> Mark? {
  report = try app.report
  mark_of((try report.value.finding_at(cell)).problem)
}

fn face(floor: Floor, cell: Cell) -> Text {
  kind = floor.kind(cell)
  if kind == :wall { return "▒▒▒" }

  symbol = if kind == :plain { '·' } else { kind.symbol }
  if floor.is_turning_spot(cell) { "({symbol})" } else { " {symbol} " }
}

fn cell_style(floor: Floor, cell: Cell) -> Style {
  if floor.kind(cell) == :plain and floor.is_turning_spot(cell) {
    Style {}
  } else {
    kind_style(floor.kind(cell))
  }
}

// An arrow that meets a wall does nothing, so it's faint.
fn draw_gap(edit frame: Frame, column: Int, row: Int, floor: Floor, cell: Cell, side: Heading) {
  next = cell.toward(side)
  is_open = driving.is_clear(floor, :empty, cell) and driving.is_clear(floor, :empty, next)
  symbol = arrow(side, floor.has_arrow(cell, side), floor.has_arrow(next, side.opposite()))
  frame.put(column, row, symbol, if is_open { Style { bold: true } } else { faint })
}
