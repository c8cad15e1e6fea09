// The machine that src/technician.tests runs main on. A file of tests gets it by `with technician`.
import sockets { FakeSignals }
import system { FakeDisk, FakeEnv, FakeLog, FakeStdout }
import tasks { Notify }
import unix { FakeTerminal }

with Env = FakeEnv { vars: Map(), arguments: ["hall.txt"] },
  Fs, Disk, FileInfo, FileControl = FakeDisk.new(),
  Keyboard = Typed { on_key: Notify() },
  Log = FakeLog.new(),
  Signals = FakeSignals.new(),
  Stdin = KeyboardInput {},
  Stdout, Console = FakeStdout.new(),
  Terminal = FakeTerminal.new()

pub shared port Keyboard = Typed { send, close, notifier, is_ready, take_keys }

pub type Typed { on_key: Notify, unread: List<u8> = [], is_closed: Bool = false }

fn Typed.send(edit self, keys: Str) {
  @unread.extend(keys)
  @on_key.wake_all()
}

fn Typed.close(edit self) {
  @is_closed = true
  @on_key.wake_all()
}

fn Typed.notifier(self) -> Notify { @on_key }

fn Typed.is_ready(self) -> Bool { @is_closed or not @unread.is_empty() }

fn Typed.take_keys(edit self, max_bytes: Int) -> List<u8> {
  rest = @unread.split_off(min(max_bytes, @unread.size))
  replace(edit @unread, rest)
}

// A key gets to the program as soon as it's typed. With std's FakeStdin, a read that's already
// waiting wouldn't see it until the view's next timer.
pub data KeyboardInput {}

pub KeyboardInput is Stdin {
  fn read(self, max_bytes: Int) -> Stdin.read {
    if not Keyboard.notifier().wait_until(() => Keyboard.is_ready()) {
      return if tasks.is_canceled() { :canceled } else { :timed_out }
    }

    keys = Keyboard.take_keys(max_bytes)
    if keys.is_empty() { :closed } else { :ok(keys) }
  }

  fn read_into(self, edit _into: [u8]) -> Stdin.read_into { panic("the screen only calls read") }

  fn open_file(self) -> Stdin.open_file { :stream }

  fn stat_file(self) -> Stdin.stat_file { :stream }
}
