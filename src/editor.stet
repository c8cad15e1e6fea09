// The running editor, which joins the view to the background check and to the files.
import screen_io { ScreenIo }
import tasks { Notify }
import extra/term_ui as ui
import ./app { App }
import ./checker { Checks }
import ./input
import ./key_rules
import ./keys
import ./rules
import ./storage { Storage }
import ./view

const save_interval = 500ms

pub data Editor { app: App, files: Storage }

pub fn Editor.new(files: Storage) -> Editor { Editor { app: App(files.saved), files } }

// Returns when the technician quits, or the task is canceled. The last change may not be saved yet.
pub fn Editor.run(edit self) -> ui.Ending {
  (on_request, on_report) = (Notify(), Notify())
  options = ui.Options { uses_mouse: false, redraw_on: on_report }
  with Checks = checker.Handoff(on_request, on_report), ScreenIo = input.AltEscape {} {
    tasks.cancel_when(
      () => ui.run(
        edit self,
        options,
        (edit editor, edit provider) => with ui.View = edit provider { editor.update() },
      ),
      () => checker.run(on_request),
    )
  }
}

// The library calls this after every key, timer and report.
fn Editor.update(edit self) {
  // What's exported is the map as it's painted now. Without a yes, that map has passed.
  claim before Storage.export(_, floor) {
    floor == old @app.draft.floor
      and ((old @app).has_yes() or (last App.take_export returned true and rules.is_sound(floor)))
  }

  claim if @app.has_yes() {
    any keys.handle(_, event) returned _ { key_rules.is_yes(event) }
  }

  @take_in_report()
  @export_if_due()
  @save_before_suspending()
  view.show(edit @app)
  Checks.submit(@app.draft.floor)
  if ui.every("save", save_interval) { @save() }
}

fn Editor.take_in_report(edit self) {
  if Checks.latest() is some(report) { @app.receive(report) }
}

fn Editor.export_if_due(edit self) {
  if @app.take_export() { @app.say(@files.export(@app.draft.floor)) }
}

// Ctrl-Z then goes on to the library, which suspends the program.
fn Editor.save_before_suspending(edit self) {
  ui.intercept_keys(event => {
    if event is :key(:char('z'), :ctrl) { @save() }
    false
  })
}

fn Editor.save(edit self) {
  @app.save_error = none
  @files.save(@app.draft.floor) catch e { @app.save_error = e.message }
}
