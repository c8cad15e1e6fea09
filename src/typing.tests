// Types keys into the view, with no terminal, files or background check, for the tests to share.
import extra/term_ui as ui
import ./app { App }
import ./floors { Floor }
import ./map_file
import ./samples { check_floor }
import ./view

// Esc in a form that a key can follow at once, without being read as Alt.
pub const escape = "\x1b[27u"

// The keys that take the cursor to this cell from anywhere in the hall.
pub fn go_to(x: Size, y: Size) -> Text { "\x1b[H\x1b[H\x1b[5~{"l".repeat(x)}{"j".repeat(y)}" }

// Types the keys, and returns the text on the screen. Each change is checked at once.
pub fn press(edit app: App, typed: Str, size: (Int, Int) = (80, 24)) -> Text {
  var session = ui.Session.new(size)
  session.send_keys(typed)
  session
    .render((edit provider) => with ui.View = edit provider {
      if app.current_report() is none { app.receive(Frozen.of(check_floor(app.draft.floor))) }

      view.show(edit app)
    })
    .text()
}

pub fn screen_after(floor: Floor, typed: Str) -> Text {
  var app = App(floor)
  press(edit app, typed)
}

pub fn floor_after(floor: Floor, typed: Str) -> Floor {
  var app = App(floor)
  _ = press(edit app, typed)
  app.draft.floor
}

// The map's text after these keys, on a bare floor of 3 by 1.
pub fn row_after(typed: Str) -> Text { map_file.encode(floor_after(Floor(3, 1), typed)).trim_end() }
