// The state of the editor, and what the technician can do to it. Nothing here knows the screen.
import ./brushes { Brush, Pen }
import ./clippings { Clipping }
import ./drafts { Draft }
import ./floors { Floor, Marking }
import ./grid { Cell, Heading }
import ./jobs { Waypoint }
import ./reports { Report }
import ./rules

// A job that's being played on the floor.
pub data Playback { job: List<Waypoint>, at: Size = 0, is_paused: Bool = false } where at < job.size

pub fn Playback.robot(self) -> Waypoint { @job[@at] }

pub fn Playback.stage_cells(self) -> Set<Cell> {
  Set.of(
    @job.filter(waypoint => waypoint.stage == @robot().stage).map(waypoint => waypoint.pose.cell)
  )
}

// The robot stops at each end of its job.
pub fn Playback.step(edit self, steps: Int) { @at = (@at + steps).clamp(0, @job.size - 1) }

pub type Mode =
  | editing
  | reading_help
  | playing(Playback)
  // This holds a preview, so that nothing is cut off until the new size is accepted.
  | resizing(Floor)
  // An export waits here until the map passes, or the technician says to go ahead anyway.
  | exporting(has_yes: Bool)

pub data App {
  draft: Draft,
  mode: Mode = :editing,
  cursor: Cell = Cell(0, 0),
  // The other corner of the selected block.
  anchor: Cell? = none,
  // What was last copied. It's no part of the draft, so undo leaves it alone.
  clipping: Clipping? = none,
  pen: Pen = :one_way,
  is_zoomed_out: Bool = false,
  // The latest report, which is for an earlier floor until the check catches up.
  report: Frozen<Report>? = none,
  // The position of the finding that was last jumped to.
  visited: Size? = none,
  // A y now is meant for the export's question, which may have closed or never been asked.
  last_key_was_e: Bool = false,
  // This is shown until the next key, other than such a y.
  notice: Text? = none,
  save_error: Text? = none,
}

pub fn App.new(floor: Floor) -> App {
  claim not result.has_yes()

  App { draft: Draft(floor) }
}

// The cursor stops at the edge of the floor.
pub fn App.move_cursor(edit self, heading: Heading, distance: Int = 1) {
  @cursor =
    @draft.floor.nearest(Cell(@cursor.x + heading.dx * distance, @cursor.y + heading.dy * distance))
}

pub fn App.toggle_selection(edit self) {
  @anchor = if @anchor is none { @cursor } else { none }
}

// With no block, just the cursor's cell is selected.
pub fn App.is_selected(self, cell: Cell) -> Bool {
  corner = @anchor else @cursor
  min(corner.x, @cursor.x) <= cell.x <= max(corner.x, @cursor.x)
    and min(corner.y, @cursor.y) <= cell.y <= max(corner.y, @cursor.y)
}

fn App.selection(self) -> List<Cell> { @draft.floor.cells().filter(cell => @is_selected(cell)) }

pub fn App.apply(edit self, brush: Brush) {
  claim if brush is :mark(_) {
    rules.is_same_for_empty_robots(@draft.floor, old @draft.floor)
  }

  var floor = copy @draft.floor
  for cell in @selection() { brush.apply(edit floor, cell) }
  @draft.change_to(floor)
}

// The cursor follows a single arrow, ready to paint the next.
pub fn App.paint(edit self, heading: Heading) {
  @apply(:stroke(@pen, heading))
  if @anchor is none { @move_cursor(heading) }
}

// The marking is removed if every selected cell has it, and otherwise they all get it.
pub fn App.toggle_marking(edit self, marking: Marking) {
  // Marking a cell never changes where an empty robot may go.
  claim rules.is_same_for_empty_robots(@draft.floor, old @draft.floor)

  is_on = @selection().all(cell => @draft.floor.marking(cell) == marking)
  @apply(:mark(if is_on { :bare } else { marking }))
}

pub fn App.copy_selection(edit self) {
  clipping = Clipping(@draft.floor, @anchor else @cursor, @cursor)
  @say("Copied {clipping.width} by {clipping.height}.")
  @clipping = clipping
  @anchor = none
}

pub fn App.paste(edit self) {
  clipping = @clipping else return @say("Nothing has been copied.")
  if not clipping.fits(@draft.floor, @cursor) { return @say("The copy doesn't fit here.") }

  var floor = copy @draft.floor
  clipping.paste(edit floor, @cursor)
  @draft.change_to(floor)
}

pub fn App.undo(edit self) {
  @draft.undo()
  @keep_cursor_on_floor()
}

pub fn App.redo(edit self) {
  @draft.redo()
  @keep_cursor_on_floor()
}

fn App.keep_cursor_on_floor(edit self) {
  @cursor = @draft.floor.nearest(@cursor)
  @anchor = @anchor.map(corner => @draft.floor.nearest(corner))
}

// Moves the preview's bottom right corner, which stops at the top left one.
pub fn App.move_corner(edit self, heading: Heading, distance: Int) {
  :resizing(preview) = @mode else return
  width = max(preview.width + heading.dx * distance, 1)
  height = max(preview.height + heading.dy * distance, 1)
  @mode = :resizing(@draft.floor.resized(width, height))
}

pub fn App.accept_size(edit self) {
  :resizing(preview) = replace(edit @mode, :editing) else return
  @draft.change_to(preview)
  @keep_cursor_on_floor()
}

pub fn App.shown_floor(self) -> read Floor {
  if @mode is :resizing(preview) { preview } else { @draft.floor }
}

// The cell that has to stay in sight.
pub fn App.focus(self) -> Cell {
  match @mode {
    :editing | :reading_help | :exporting(_) => @cursor
    :playing(playback) => playback.robot().pose.cell
    :resizing(preview) => Cell(preview.width - 1, preview.height - 1)
  }
}

pub fn App.receive(edit self, report: Frozen<Report>) {
  if @report is some(known) and known.floor == report.floor {
    if known.has_breakdowns or not report.has_breakdowns { return }

    // The breakdowns go in among the other findings, and n goes on from the one that it was at.
    if @visited is some(position) { @visited = report.findings.find(known.findings[position]) }
  } else {
    @visited = none
  }

  @report = report
}

// A verdict is only ever given for the floor as it is now.
pub fn App.current_report(self) -> Frozen<Report>? {
  claim if result is some(report) { report.floor == @draft.floor }

  if @report is some(report) and report.floor == @draft.floor { report } else { none }
}

pub fn App.visit_finding(edit self, is_forward: Bool) {
  report = @current_report() else return @say("The map is still being checked.")
  count = report.findings.size
  if count == 0 {
    return @say(
      if report.has_breakdowns {
        "The check found nothing."
      } else {
        "Nothing has been found so far."
      }
    )
  }

  position = if is_forward {
    ((@visited else count - 1) + 1) % count
  } else {
    ((@visited else 0) + count - 1) % count
  }

  finding = report.findings[position]
  @visited = position
  @anchor = none
  @cursor = finding.cells.first() else @cursor
  so_far = if report.has_breakdowns { "" } else { "So far, " }
  @say("{so_far}{position + 1} of {count}: {finding.message()}")
}

pub fn App.play_job(edit self) {
  if @draft.floor.kind(@cursor) != :shelf {
    return @say("Put the cursor on a shelf to see its route.")
  }

  job = jobs.plan(@draft.floor, @cursor) else return @say("This shelf has no round trip.")
  @mode = :playing(Playback { job })
}

// The technician has said to export this map, whatever the check finds.
pub spec fn App.has_yes(self) -> Bool { @mode is :exporting(true) }

pub spec fn App.has_passed(self) -> Bool {
  @report is some(report) and report.floor == @draft.floor and report.value.passes()
}

// Returns true once for each export that should go ahead.
pub fn App.take_export(edit self) -> Bool {
  claim result == ((old self).has_yes() or (old @mode is :exporting(_) and @has_passed()))
  claim not @has_yes()

  :exporting(has_yes) = @mode else return false
  is_due = has_yes or (@current_report() is some(report) and report.value.passes())
  if is_due { @mode = :editing }
  is_due
}

pub fn App.say(edit self, message: Str) { @notice = message }
