// The state of the editor, and what the technician can do to it. Nothing here knows the screen.
import ./floors { Floor, Kind }
import ./grid { Cell, Heading }

pub data App { floor: Floor, cursor: Cell = Cell(0, 0) }

pub fn App.new(floor: Floor) -> App { App { floor } }

// The cursor stops at the edge of the floor.
pub fn App.move_cursor(edit self, heading: Heading) {
  next = @cursor.toward(heading)
  if @floor.has(next) { @cursor = next }
}

pub fn App.stamp(edit self, kind: Kind) { @floor.stamp(@cursor, kind) }
