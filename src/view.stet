// What the screen shows.
import extra/term_ui as ui
import extra/tui { Run, Style }
import ./app { App }
import ./keys
import ./plan

const alarm = Style { color: :red, bold: true }

pub fn show(edit app: App) {
  ui.on_event(event => keys.handle(edit app, event))
  ui.label("Robot Lane Painter", style: Style { bold: true })
  if app.save_error is some(message) { ui.label("NOT SAVED: {message}", style: alarm) }
  ui.canvas((edit frame) => plan.draw(edit frame, app))
  ui.separator()
  cursor_line(app)
  hints([("⇧arrows", "paint"), ("1 2 0", "pen"), ("v", "block"), ("z", "undo"), ("q", "quit")])
  hints([
    ("t", "turn"),
    ("s", "shelf"),
    ("p", "station"),
    ("c", "charger"),
    ("u", "queue"),
    ("b", "bay"),
    ("w", "wall"),
    ("x", "clear"),
  ])
}

fn cursor_line(app: App) {
  floor = app.draft.floor
  spot = if floor.is_turning_spot(app.cursor) { ", turning spot" } else { "" }
  block = if app.anchor is some(corner) {
    "Block from {corner.label()} (Esc ends it)  "
  } else {
    ""
  }

  ui.row(() => {
    ui.label("{app.cursor.label()} {floor.kind(app.cursor).title}{spot}", width: :fill)
    ui.label("{block}Pen: {app.pen.title}")
  })
}

// A row of keys, each with what it does.
fn hints(entries: [(Str, Str)]) {
  runs = entries.flat_map(((key, meaning)) => [
    Run { text: key, style: Style { bold: true } },
    Run { text: " {meaning}  ", style: Style { dim: true } },
  ])
  ui.styled_text(runs, wraps: false)
}
