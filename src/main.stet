// lanes MAP [--moves FILE]
//
// A full-screen editor for the road map of a warehouse's robots.
import cli
import io
import screen_io { ScreenIo }
import system
import tasks { Notify }
import terminal
import extra/term_ui as ui
import ./app { App }
import ./checker { Checks }
import ./floors { Floor }
import ./keys
import ./map_file
import ./output { Outbox }
import ./rules
import ./storage { Storage }
import ./view

// Paints and checks the road map of a warehouse's robots. MAP is saved as it changes.
data Options {
  map: cli.File,
  moves: cli.File?,  // export to FILE instead of moves.csv
}

Options is cli.Cli { map as "MAP", moves as "--moves FILE" }

// How long the program has to finish after a signal such as SIGTERM.
const time_to_stop = 5s
const save_interval = 500ms

// `complaint` is set if the last save fails.
type State { app: App, files: Storage, complaint: Text? = none }

// Nothing is written but the map, the unsaved file and the export, and there's one way to export.
claim never uses files except [files.read, Storage.save, Storage.write_unsaved_file, Storage.export]
claim never uses Storage.export except [show_and_save]

fn show_and_save(edit state: State) {
  // What's exported is the map as it's painted now. Without a yes, that map has passed.
  claim before Storage.export(_, floor) {
    floor == old state.app.draft.floor
      and ((old state.app).has_yes()
        or (last App.take_export returned true and rules.is_sound(floor)))
  }

  claim if state.app.has_yes() {
    any keys.handle(_, event) returned _ { keys.is_yes(event) }
  }

  if Checks.latest() is some(report) { state.app.receive(report) }
  if state.app.take_export() { state.app.say(state.files.export(state.app.draft.floor)) }

  // Ctrl-Z goes on to the library, which suspends the program.
  ui.intercept_keys(event => {
    if event is :key(:char('z'), :ctrl) { save(edit state) }
    false
  })

  view.show(edit state.app)
  Checks.submit(state.app.draft.floor)
  if ui.every("save", save_interval) { save(edit state) }
}

fn save(edit state: State) {
  state.app.save_error = none
  state.files.save(state.app.draft.floor) catch e { state.app.save_error = e.message }
}

fn run_with_checker(edit state: State) -> ui.Ending {
  (on_request, on_report) = (Notify(), Notify())
  options = ui.Options { uses_mouse: false, redraw_on: on_report }
  with Checks = checker.Handoff(on_request, on_report), ScreenIo = keys.AltEscape {} {
    tasks.cancel_when(
      () => ui.run(
        edit state,
        options,
        (edit current, edit provider) => with ui.View = edit provider {
          show_and_save(edit current)
        },
      ),
      () => checker.run(on_request),
    )
  }
}

// The last save. If the map can't be saved, this returns what to say under its printout.
fn save_at_end(edit files: Storage, floor: Floor) -> Text? {
  // A map that's saved leaves no unsaved file.
  claim before Storage.write_unsaved_file(_, written) { written == floor and Storage.save failed }
  claim if result is none { files.saved == floor } else { Storage.write_unsaved_file called }

  files.save(floor) catch refusal {
    why = "since it can't be saved: {refusal.message}"
    name = files.write_unsaved_file(floor) catch e {
      return "the map is printed above, {why}, and {e.message}"
    }

    return "the map is printed above and kept in {name}, {why}"
  }

  none
}

// Runs the view until it ends, and makes the last save before it waits for the terminal again.
fn run_and_save(edit state: State) -> ui.Ending {
  on_output = Notify()
  with Outbox = output.Backlog(on_output) {
    ending = tasks.cancel_when(
      () => {
        ended = with ScreenIo = output.Sender { on_change: on_output } {
          run_with_checker(edit state)
        }

        state.complaint = as_cleanup(() => save_at_end(edit state.files, state.app.draft.floor))
        ended
      },
      () => output.run(on_output),
    )
    ScreenIo.write(Outbox.unwritten())
    ending
  }
}

// Takes over the terminal, runs the editor, and then puts the terminal back.
fn run_on_screen(edit state: State) -> ui.Ending {
  (ending, received) = terminal.full_screen(time_to_stop, screen => with ScreenIo = screen.io() {
    run_and_save(edit state)
  })

  // If a signal stopped the program, it exits by that signal once main has returned.
  if received is some(signal) { Signals.exit_with_signal(signal) }
  ending
}

fn complain(message: Str) -> u8 { io.report(1, "lanes: {system.unquoted_line(message)}") }

fn main() -> u8 {
  options = cli.read<Options>("lanes") catch e { return cli.report(e) }
  export_path: Path = if options.moves is some(file) { file.path() } else { "moves.csv" }
  files = storage.open(options.map.path(), export_path) catch e { return complain(e.message) }
  var state = State { app: App(files.saved), files }
  ending = run_on_screen(edit state) catch e { return complain("can't use the terminal: {e}") }

  if state.complaint is some(complaint) {
    Console.print(map_file.encode(state.app.draft.floor))
    return complain(complaint)
  }

  match ending {
    :quit => 0
    :interrupted => 130  // as a shell reports Ctrl-C
  }
}
