// What the screen shows.
import extra/term_ui as ui
import extra/tui { Run, Style }
import ./app { App, Playback }
import ./floors { Floor }
import ./help
import ./key_rules
import ./keys
import ./floor_view

const step_time = 150ms
const alarm = Style { color: :red, bold: true }

pub fn show(edit app: App) {
  claim if app.has_yes() and not (old app).has_yes() {
    any keys.handle(_, event) returned _ { key_rules.is_yes(event) }
  }

  ui.intercept_keys(event => keys.handle(edit app, event))
  ui.row(() => {
    ui.label("Robot Lane Painter", style: Style { bold: true }, width: :fill)
    verdict(app)
  })

  if app.save_error is some(message) { ui.label("NOT SAVED: {message}", style: alarm) }
  ui.canvas((edit frame) => floor_view.draw(edit frame, app))
  ui.separator()
  match app.mode {
    :editing | :reading_help | :exporting(_) => editing_footer(app)
    :playing(playback) => playing_footer(playback)
    :resizing(preview) => resizing_footer(preview)
  }

  if edit app.mode is :playing(playback)
      and not playback.is_paused
      and ui.every("robot", step_time) {
    playback.step(1)
  }

  if app.mode is :reading_help { help.show() }
  if app.mode is :exporting(_) { export_dialog(app) }
}

fn editing_footer(app: App) {
  cursor_line(app)
  message_line(app)
  hints([
    ("⇧arrows", "paint"),
    ("1 2 0", "pen"),
    ("v", "block"),

    ("n", "findings"),
    ("e", "export"),
    ("?", "help"),
    ("q", "quit"),
  ])
  hints([
    ("s", "shelf"),
    ("p", "station"),
    ("c", "charger"),
    ("u", "queue"),
    ("b", "bay"),
    ("w", "wall"),
    ("x", "clear"),
    ("z", "undo"),
  ])
  hints([("t", "turn"), ("m", "empty only"), ("a", "narrow"), ("d", "copy"), ("i", "paste")])
}

fn playing_footer(playback: Playback) {
  robot = playback.robot()
  ui.label("Step {playback.at + 1} of {playback.job.size}: {robot.stage.title}")
  ui.label("At {robot.pose.cell.label()}, facing {robot.pose.heading.name}")

  // It's as high as the editor's footer, so that the floor doesn't shift.
  for _ in 0..2 { ui.label("") }
  hints([
    ("Space", if playback.is_paused { "play" } else { "pause" }),
    ("← →", "step"),
    ("Esc", "close"),
  ])
}

fn resizing_footer(preview: Floor) {
  ui.label("Floor size: {preview.width} by {preview.height}")
  hints([
    ("arrows", "move the far corner"),
    ("⇧arrows", "by ten"),
    ("Enter", "accept"),
    ("Esc", "cancel"),
  ])
}

fn export_dialog(app: App) {
  ui.dialog("export", "Export the moves?", () => {
    ui.text(
      if app.current_report() is none {
        "Waiting for the check to finish…"
      } else {
        "This map doesn't pass, so robots could get stuck."
      }
    )
    hints([("y", "export anyway"), ("Esc", "cancel")])
  })
}

fn verdict(app: App) {
  report = app.current_report() else return ui.label("Checking…")
  faults = report.value.fault_count().with_noun("fault", "faults")
  warnings =
    report.value.warning_count()?.with_noun("warning", "warnings") else "checking breakdowns…"
  if report.value.passes() {
    ui.label("PASSES, {warnings}", style: Style { color: :green, bold: true })
  } else {
    ui.label("FAILS: {faults}, {warnings}", style: alarm)
  }
}

// Shows the answer to the last key, or else what's wrong at the cursor, or else with the whole map.
fn message_line(app: App) {
  if app.notice is some(notice) { return ui.text(notice, style: Style { bold: true }) }

  report = app.report else return ui.label("")
  finding = report.value.finding_at(app.cursor)
    else report.findings.first_where(general => general.cells.is_empty())
    else return ui.label("")
  mark = floor_view.mark_of(finding.problem)
  ui.styled_text([
    Run { text: mark.sign, style: mark.style() },
    Run { text: " {finding.message()}" },
  ])
}

fn cursor_line(app: App) {
  floor = app.draft.floor
  marking = floor.marking(app.cursor)
  marked = if marking == :bare { "" } else { ", {marking.title}" }
  block = if app.anchor is some(corner) {
    "Block from {corner.label()} (Esc ends it)  "
  } else {
    ""
  }

  ui.row(() => {
    ui.label("{app.cursor.label()} {floor.kind(app.cursor).title}{marked}", width: :fill)
    ui.label("{block}Pen: {app.pen.title}")
  })
}

// A row of keys, each with what it does.
fn hints(entries: [(Str, Str)]) {
  runs = entries.flat_map(((key, meaning)) => [
    Run { text: key, style: Style { bold: true } },
    Run { text: " {meaning}  ", style: Style { dim: true } },
  ])
  ui.styled_text(runs, wraps: false)
}
