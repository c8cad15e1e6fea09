// Writes to the terminal from a task of its own.
//
// A terminal can stop taking output. Left to itself, the library then waits for it even after a
// signal, and the program would be killed before its last save.
import screen_io { ScreenIo }
import tasks { Notify }

// `Sender` leaves text here, and `run` writes it.
pub shared port Outbox = Backlog { add, is_empty, unwritten, mark_written }

pub type Backlog { on_change: Notify, text: Text = "" }

pub fn Backlog.new(on_change: Notify) -> Backlog { Backlog { on_change } }

fn Backlog.add(edit self, text: Str) {
  @text.add(text)
  @on_change.wake_all()
}

fn Backlog.is_empty(self) -> Bool { @text.is_empty() }

fn Backlog.unwritten(self) -> Text { @text }

fn Backlog.mark_written(edit self, size: Size) {
  @text = copy @text[size..]
  @on_change.wake_all()
}

// A screen whose waits for the terminal all end when the task is canceled.
pub data Sender { on_change: Notify }

pub Sender is ScreenIo {
  forward size, palette, is_full_screen, hold, release, read, wait_for_resize

  // Each frame waits for the one before it, so that they don't pile up.
  fn draw(self, text: Str) -> ScreenIo.draw {
    if not @on_change.wait_until(() => Outbox.is_empty()) { return :canceled }

    Outbox.add(text)
    :done
  }

  fn write(self, text: Str) { Outbox.add(text) }

  fn suspend(self) -> ScreenIo.suspend {
    if @on_change.wait_until(() => Outbox.is_empty()) { ScreenIo.suspend() } else { :canceled }
  }
}

// Runs until it's canceled, and leaves what it hasn't written in the Outbox.
pub fn run(on_change: Notify) {
  while on_change.wait_until(() => not Outbox.is_empty()) {
    text = Outbox.unwritten()
    if ScreenIo.draw(text) is :canceled { return }

    Outbox.mark_written(text.size)
  }
}
