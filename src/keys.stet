// What each key does.
import extra/term_ui as ui
import extra/tui { Event, Key }
import ./app { App }
import ./floors { Kind }
import ./grid { Heading }
import ./key_rules

const long_step = 10

pub table stamp_key(kind: Kind) -> Char {
  :plain   => 'f'
  :wall    => 'w'
  :shelf   => 's'
  :station => 'p'
  :charger => 'c'
  :queue   => 'u'
  :bay     => 'b'
}

// The arrow keys stand for h, j, k and l, and with Shift for their capitals.
table plain_key(key: Key, mods: tui.Mods) -> Key? {
  :left  | :plain => Key.char('h')
  :down  | :plain => Key.char('j')
  :up    | :plain => Key.char('k')
  :right | :plain => Key.char('l')
  :left  | :shift => Key.char('H')
  :down  | :shift => Key.char('J')
  :up    | :shift => Key.char('K')
  :right | :shift => Key.char('L')
  _      | :plain => key
  _      | _      => none
}

// The direction of a key, and whether Shift is held.
table direction_of(key: Key) -> (Heading, Bool)? {
  :char('k' | 'K') => (Heading.north, key == :char('K'))
  :char('l' | 'L') => (Heading.east, key == :char('L'))
  :char('j' | 'J') => (Heading.south, key == :char('J'))
  :char('h' | 'H') => (Heading.west, key == :char('H'))
  else             => none
}

// Returns whether it took the event. Ctrl-C and the like are left for the terminal library.
pub fn handle(edit app: App, event: Event) -> Bool {
  claim key_rules.ignores_alt(old app, event, app, is_taken: result)
  claim key_rules.answers_safely(old app, event, app)
  claim key_rules.ignores_a_late_yes(old app, event, app)
  claim key_rules.copies_safely(old app, event, app)
  claim key_rules.pastes_safely(old app, event, app)
  claim key_rules.undoes_one_step(old app, event, app)

  :key(pressed, mods) = event else return false
  key = plain_key(pressed, mods)

  // This comes first, since even a key that's ignored or passed on counts as the key after e.
  follows_e = replace(edit app.last_key_was_e, key == :char('e'))
  is_late_yes = follows_e and key == :char('y') and app.mode is :editing
  match treatment(mods.has_alt, is_late_yes, key) {
    :ignore => true
    :pass_on => false
    :obey(command) => obey(edit app, command)
  }
}

type Treatment = ignore | pass_on | obey(Key)

// The first row that matches wins. A key with Alt isn't a plain one, so the third row would pass it
// on to the library. A late yes is a plain y, so the last row would redo.
table treatment(has_alt: Bool, is_late_yes: Bool, key: Key?) -> Treatment {
  true | _    | _             => :ignore
  _    | true | _             => :ignore
  _    | _    | none          => :pass_on
  _    | _    | some(command) => :obey(command)
}

// Only a key that's obeyed clears the notice, so an export's message outlasts a late yes. This
// returns whether it took the key.
fn obey(edit app: App, key: Key) -> Bool {
  app.notice = none
  match app.mode {
    :editing => while_editing(edit app, key)
    :reading_help => {
      // These scroll the help, if the screen is too small for it.
      if key is :page_up | :page_down { return false }
      app.mode = :editing
    }
    :playing(_) => while_playing(edit app, key)
    :resizing(_) => while_resizing(edit app, key)
    :exporting(_) => app.mode = if key == :char('y') { :exporting(has_yes: true) } else { :editing }
  }

  true
}

fn while_editing(edit app: App, key: Key) {
  if direction_of(key) is some((heading, is_shifted)) {
    return if is_shifted { app.paint(heading) } else { app.move_cursor(heading) }
  }

  if Kind.all.first_where(kind => key == :char(stamp_key(kind))) is some(kind) {
    return app.apply(:stamp(kind))
  }

  match key {
    :page_up => app.move_cursor(:north, long_step)
    :page_down => app.move_cursor(:south, long_step)
    :home => app.move_cursor(:west, long_step)
    :end => app.move_cursor(:east, long_step)
    :char('1') => app.pen = :one_way
    :char('2') => app.pen = :two_way
    :char('0') => app.pen = :eraser
    :char('t') => app.toggle_marking(:turning_spot)
    :char('m') => app.toggle_marking(:empty_only)
    :char('a') => app.toggle_marking(:narrow)
    :char('x') | :delete | :backspace => app.apply(:clear)
    :char('v') => app.toggle_selection()
    :escape => app.anchor = none
    :char('d') => app.copy_selection()
    :char('i') => app.paste()
    :char('z') => app.undo()
    :char('y') => app.redo()
    :char('n') | :tab => app.visit_finding(is_forward: true)
    :char('N') => app.visit_finding(is_forward: false)
    :char('g') => app.mode = :resizing(app.draft.floor)
    :char('o') => app.is_zoomed_out = not app.is_zoomed_out
    :char('?') | :function(1) => app.mode = :reading_help
    :char('r') => app.play_job()
    :char('e') => app.mode = :exporting(has_yes: false)
    :char('q') => ui.quit()
    else => {}
  }
}

fn while_playing(edit app: App, key: Key) {
  if key is :escape | :char('r' | 'q') { app.mode = :editing }
  if edit app.mode is :playing(playback) {
    if key == :char(' ') { playback.is_paused = not playback.is_paused }
    if key is :char('h' | 'l') {
      playback.is_paused = true
      playback.step(if key == :char('l') { 1 } else { -1 })
    }
  }
}

fn while_resizing(edit app: App, key: Key) {
  if direction_of(key) is some((heading, is_shifted)) {
    app.move_corner(heading, if is_shifted { long_step } else { 1 })
  }

  if key is :enter { app.accept_size() }
  if key is :escape | :char('q') { app.mode = :editing }
}
