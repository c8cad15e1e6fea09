// What each key does.
import extra/term_ui as ui
import extra/tui { Event, Key }
import ./app { App }
import ./floors { Floor, Kind }
import ./grid { Heading }

const long_step = 10

pub table stamp_key(kind: Kind) -> Char {
  :plain   => 'f'
  :wall    => 'w'
  :shelf   => 's'
  :station => 'p'
  :charger => 'c'
  :queue   => 'u'
  :bay     => 'b'
}

// The arrow keys stand for h, j, k and l, and with Shift for their capitals.
table plain_key(key: Key, mods: tui.Mods) -> Key? {
  :left  | :plain => Key.char('h')
  :down  | :plain => Key.char('j')
  :up    | :plain => Key.char('k')
  :right | :plain => Key.char('l')
  :left  | :shift => Key.char('H')
  :down  | :shift => Key.char('J')
  :up    | :shift => Key.char('K')
  :right | :shift => Key.char('L')
  _      | :plain => key
  _      | _      => none
}

// The direction of a key, and whether Shift is held.
table direction_of(key: Key) -> (Heading, Bool)? {
  :char('k' | 'K') => (Heading.north, key == :char('K'))
  :char('l' | 'L') => (Heading.east, key == :char('L'))
  :char('j' | 'J') => (Heading.south, key == :char('J'))
  :char('h' | 'H') => (Heading.west, key == :char('H'))
  else             => none
}

pub spec fn is_yes(event: Event) -> Bool { event is :key(:char('y'), :plain) }

// Returns whether it took the event. Ctrl-C and the like are left for the terminal library.
pub fn handle(edit app: App, event: Event) -> Bool {
  // Only y at the export's question is a yes, and no key changes the map under one.
  claim if app.has_yes() {
    app.draft.floor == old app.draft.floor
      and ((old app).has_yes() or (old app.mode is :exporting(_) and is_yes(event)))
  }

  // A key with Alt does nothing, here or in the library, except to count as the key after e.
  claim if event is :key(_, held) and held.has_alt {
    result and identical(app, App { ..old app, last_key_was_e: false })
  }

  // No answer changes the map, and a yes that comes too late does nothing at all.
  claim if old app.mode is :exporting(_) { app.draft.floor == old app.draft.floor }
  claim if old app.last_key_was_e and is_yes(event) {
    app.draft.floor == old app.draft.floor
      and if old app.mode is :editing { identical(app, App { ..old app, last_key_was_e: false }) }
  }

  // Copying never changes the map, or what can be undone and redone. No other key changes the copy.
  claim if event is :key(:char('d'), :plain) {
    identical(app.draft, old app.draft)
  } else {
    identical(app.clipping, old app.clipping)
  }

  // A paste changes only the cells that it lands on and the arrows on their sides, and one z takes
  // it all back.
  claim if event is :key(:char('i'), :plain) and not identical(app.draft, old app.draft) {
    app.clipping is some(clipping)
      and clipping.spares_the_rest(old app.cursor, old app.draft.floor, app.draft.floor)
      and app.draft.undoes_to(old app.draft.floor)
      and app.mode is :editing
  }

  claim if event is :key(:char('z'), :plain) and old app.mode is :editing {
    every floor: Floor {
      if (old app.draft).undoes_to(floor) { app.draft.floor == floor }
    }
  }

  claim app.last_key_was_e
    == if event is :key(_, _) { event is :key(:char('e'), :plain) } else { old app.last_key_was_e }

  :key(pressed, mods) = event else return false
  follows_e = replace(edit app.last_key_was_e, event is :key(:char('e'), :plain))
  if mods.has_alt { return true }

  key = plain_key(pressed, mods) else return false
  if follows_e and key == :char('y') and app.mode is :editing { return true }

  app.notice = none
  match app.mode {
    :editing => while_editing(edit app, key)
    :reading_help => {
      // These scroll the help, if the screen is too small for it.
      if key is :page_up | :page_down { return false }
      app.mode = :editing
    }
    :playing(_) => while_playing(edit app, key)
    :resizing(_) => while_resizing(edit app, key)
    :exporting(_) => app.mode = if key == :char('y') {
      :exporting(is_forced: true)
    } else {
      :editing
    }
  }

  true
}

fn while_editing(edit app: App, key: Key) {
  if direction_of(key) is some((heading, is_shifted)) {
    return if is_shifted { app.paint(heading) } else { app.move_cursor(heading) }
  }

  if Kind.all.first_where(kind => key == :char(stamp_key(kind))) is some(kind) {
    return app.apply(:stamp(kind))
  }

  match key {
    :page_up => app.move_cursor(:north, long_step)
    :page_down => app.move_cursor(:south, long_step)
    :home => app.move_cursor(:west, long_step)
    :end => app.move_cursor(:east, long_step)
    :char('1') => app.pen = :one_way
    :char('2') => app.pen = :two_way
    :char('0') => app.pen = :eraser
    :char('t') => app.toggle_marking(:turning_spot)
    :char('m') => app.toggle_marking(:empty_only)
    :char('a') => app.toggle_marking(:narrow)
    :char('x') | :delete | :backspace => app.apply(:clear)
    :char('v') => app.toggle_selection()
    :escape => app.anchor = none
    :char('d') => app.copy_selection()
    :char('i') => app.paste()
    :char('z') => app.undo()
    :char('y') => app.redo()
    :char('n') | :tab => app.visit_finding(is_forward: true)
    :char('N') => app.visit_finding(is_forward: false)
    :char('g') => app.mode = :resizing(app.draft.floor)
    :char('o') => app.is_zoomed_out = not app.is_zoomed_out
    :char('?') | :function(1) => app.mode = :reading_help
    :char('r') => app.play_job()
    :char('e') => app.mode = :exporting(is_forced: false)
    :char('q') => ui.quit()
    else => {}
  }
}

fn while_playing(edit app: App, key: Key) {
  if key is :escape | :char('r' | 'q') { app.mode = :editing }
  if edit app.mode is :playing(playback) {
    if key == :char(' ') { playback.is_paused = not playback.is_paused }
    if key is :char('h' | 'l') {
      playback.is_paused = true
      playback.step(if key == :char('l') { 1 } else { -1 })
    }
  }
}

fn while_resizing(edit app: App, key: Key) {
  if direction_of(key) is some((heading, is_shifted)) {
    app.move_corner(heading, if is_shifted { long_step } else { 1 })
  }

  if key is :enter { app.accept_size() }
  if key is :escape | :char('q') { app.mode = :editing }
}
