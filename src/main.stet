// lanes MAP [--moves FILE]
//
// A full-screen editor for the road map of a warehouse's robots. This file starts and ends it.
import cli
import io
import screen_io { ScreenIo }
import system
import tasks { Notify }
import terminal
import extra/term_ui as ui
import ./editor { Editor }
import ./floors { Floor }
import ./map_file
import ./output { Outbox }
import ./storage { Storage }

// Paints and checks the road map of a warehouse's robots. MAP is saved as it changes.
data Options {
  map: cli.File,
  moves: cli.File?,  // export to FILE instead of moves.csv
}

Options is cli.Cli { map as "MAP", moves as "--moves FILE" }

// How long the program has to finish after a signal such as SIGTERM.
const time_to_stop = 5s

// Nothing is written but the map, the unsaved file and the export, and there's one way to export.
claim never uses files except [files.read, Storage.save, Storage.write_unsaved_file, Storage.export]
claim never uses Storage.export except [Editor.update]

// Where the last save left the map. `refusal` is why it couldn't go in its own file.
type LastSave =
  | saved
  | in_unsaved_file(name: Text, refusal: storage.Error)
  | in_no_file(failure: storage.Error, refusal: storage.Error)

data Outcome { ending: ui.Ending, last_save: LastSave }

fn main() -> u8 {
  options = cli.read<Options>("lanes") catch e { return cli.report(e) }
  export_path: Path = if options.moves is some(file) { file.path() } else { "moves.csv" }
  files = storage.open(options.map.path(), export_path) catch e { return complain(e.message) }
  var editor = Editor(files)
  outcome = take_over_terminal(edit editor) catch e {
    return complain("can't use the terminal: {e}")
  }

  report(outcome, editor.app.draft.floor)
}

// Has the whole terminal while the editor runs, and then puts it back.
fn take_over_terminal(edit editor: Editor) -> Outcome {
  // `full_screen` can't return a value that holds text.
  var outcome: Outcome? = none
  (_, received) = terminal.full_screen(time_to_stop, screen => with ScreenIo = screen.io() {
    outcome = edit_then_save(edit editor)
  })

  // If a signal stopped the program, it exits by that signal once main has returned.
  if received is some(signal) { Signals.exit_with_signal(signal) }
  outcome else panic("full_screen returns only once the editor has run")
}

// This order keeps the last change safe. A terminal can stop taking output, and a signal leaves
// only `time_to_stop`, so nothing may wait for the terminal between that signal and the save.
fn edit_then_save(edit editor: Editor) -> Outcome {
  on_output = Notify()
  with Outbox = output.Backlog(on_output) {
    outcome = tasks.cancel_when(
      () => {
        // 1. The editor draws into the Outbox, so it can end even if the terminal has stalled.
        ending = with ScreenIo = output.Sender { on_change: on_output } { editor.run() }

        // 2. The map is saved. A signal has canceled this task, so it takes a cleanup to write.
        last_save = as_cleanup(() => save_at_end(edit editor.files, editor.app.draft.floor))
        Outcome { ending, last_save }
      },
      () => output.run(on_output),
    )

    // 3. Only now may the program hang on the terminal: here, and as it puts the terminal back.
    ScreenIo.write(Outbox.unwritten())
    outcome
  }
}

fn save_at_end(edit files: Storage, floor: Floor) -> LastSave {
  // A map that's saved leaves no unsaved file.
  claim before Storage.write_unsaved_file(_, written) { written == floor and Storage.save failed }
  claim if result is :saved { files.saved == floor } else { Storage.write_unsaved_file called }

  files.save(floor) catch refusal {
    name = files.write_unsaved_file(floor) catch failure { return :in_no_file(failure, refusal) }
    return :in_unsaved_file(name, refusal)
  }

  :saved
}

// Prints a map that couldn't be saved, and returns the exit code.
fn report(outcome: Outcome, floor: Floor) -> u8 {
  complaint = match outcome.last_save {
    :saved => return code_for(outcome.ending)
    :in_unsaved_file(name, refusal) =>
      "the map is printed above and kept in {name}, since it can't be saved: {refusal.message}"
    :in_no_file(failure, refusal) =>
      "the map is printed above, since it can't be saved: {refusal.message}, and {failure.message}"
  }

  Console.print(map_file.encode(floor))
  complain(complaint)
}

// 130 is how a shell reports Ctrl-C.
table code_for(ending: ui.Ending) -> u8 {
  :quit        => 0
  :interrupted => 130
}

fn complain(message: Str) -> u8 { io.report(1, "lanes: {system.unquoted_line(message)}") }
