// What each key does.
import extra/term_ui as ui
import extra/tui { Event, Key }
import ./app { App }
import ./floors { Kind }
import ./grid { Heading }

pub table stamp_key(kind: Kind) -> Char {
  :plain   => 'f'
  :wall    => 'w'
  :shelf   => 's'
  :station => 'p'
  :charger => 'c'
  :queue   => 'u'
  :bay     => 'b'
}

table heading_of(key: Key) -> Heading? {
  :up or :char('k')    => :north
  :right or :char('l') => :east
  :down or :char('j')  => :south
  :left or :char('h')  => :west
  else                 => none
}

// Returns whether the event was one of the editor's keys.
pub fn handle(edit app: App, event: Event) -> Bool {
  :key(key, :plain) = event else return false
  if heading_of(key) is some(heading) {
    app.move_cursor(heading)
  } else if Kind.all.first_where(kind => key == :char(stamp_key(kind))) is some(kind) {
    app.stamp(kind)
  } else if key == :char('q') {
    ui.quit()
  } else {
    return false
  }

  true
}
