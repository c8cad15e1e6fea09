// What the screen shows.
import extra/term_ui as ui
import extra/tui { Style }
import ./app { App }
import ./keys

pub fn show(edit app: App) {
  ui.on_event(event => keys.handle(edit app, event))
  ui.label("Robot Lane Painter", style: Style { bold: true })
  ui.canvas((edit frame) => {
    for cell in app.floor.cells() {
      frame.put(cell.x * 2, cell.y, "{app.floor.kind(cell).symbol}", Style {
        reverse: cell == app.cursor,
      })
    }
  })

  ui.label("{app.cursor.label()} {app.floor.kind(app.cursor).title}")
}
