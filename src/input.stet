// Corrects the terminal's bytes where the library would read them as the wrong keys.
import screen_io { ScreenIo }

// A terminal sends Alt as an Esc before the key, and the library reads Alt-Esc as Esc pressed
// twice, which would close whatever is open. This hands it Alt-Space instead, which does nothing.
//
// It looks only at the end of a read, since two of Esc with more behind them mean something else.
// They begin Alt with a key such as an arrow, or they're a real Esc and then a key with Alt.
pub data AltEscape {}

pub AltEscape is ScreenIo {
  forward size, palette, is_full_screen, hold, release, draw, write, wait_for_resize, suspend

  fn read(self, max_bytes: Size) -> ScreenIo.read {
    match ScreenIo.read(max_bytes) {
      :bytes(typed) if typed.strip_suffix("\x1b\x1b") is some(earlier) =>
        :bytes(concat([earlier, "\x1b "]))
      other => other
    }
  }
}
