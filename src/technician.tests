// Runs the real main on a fake terminal and disk, beside a technician who types and watches.
//
// Time is simulated, so waiting takes no time. A test begins with `run_as_written()`, since if its
// last key or signal were lost, the program would rightly keep running.
import tasks
import extra/tui
import ./grid { Cell }
import ./main
import ./map_file
import ./samples

with technician

pub const escape = "\x1b"

pub fn write_map(text: Str) { Fs.files["hall.txt"] = copy text.bytes }

pub fn hall_with_wall(x: Int, y: Int) -> Text {
  var floor = samples.hall()
  floor.stamp(Cell(x, y), :wall)
  map_file.encode(floor)
}

// Runs main on the files as they are, and returns its exit code. The technician has to end it.
pub fn run_program(technician: concurrent fn(), arrives_after: Duration = 1s) -> u8 {
  (exit_code, _) = tasks.all(
    () => main.main(),
    () => {
      wait(arrives_after)
      technician()
    },
  )

  exit_code
}

pub fn edit_map(text: Str, technician: concurrent fn()) -> u8 {
  write_map(text)
  run_program(technician)
}

pub fn edit_hall(technician: concurrent fn()) -> u8 { edit_map(samples.hall_text(), technician) }

// What the technician can do

pub fn wait(time: Duration) { _ = tasks.sleep(time) }

// The text that's on the terminal now.
pub fn screen() -> Text {
  var pane = tui.Pane.new(80, 24, 0)
  _ = pane.push(Stdout.out)
  pane.frame(0).text()
}

// Types the keys all at once, and doesn't wait.
pub fn send(typed: Str) { Keyboard.send(typed) }

// Types the keys all at once, and returns the screen half a second later.
pub fn press(typed: Str) -> Text {
  send(typed)
  wait(500ms)
  screen()
}

pub type Way = q | ctrl_c | term | hup | end_of_input

// FakeSignals holds a signal that's sent during a run until the view's next timer. For one that has
// to come at an exact time, call `Signals.after` before the run.
pub fn end_by(way: Way) {
  match way {
    :q => send("q")
    :ctrl_c => send("\x03")
    :term => Signals.after(0s, :term)
    :hup => Signals.after(0s, :hup)
    :end_of_input => {
      send("l")
      Keyboard.close()
    }
  }
}

// Another program adds an empty line to the hall, and then a wall is painted at 1,0.
pub fn paint_on_changed_hall() {
  write_map("{samples.hall_text()}\n")
  _ = press("lw")
  expect press("").contains("NOT SAVED")
}
