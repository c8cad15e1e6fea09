// What one key can do to one cell.
import ./floors { Floor, Kind, Marking }
import ./grid { Cell, Heading }
import ./rules

// Which arrows a stroke leaves between two cells. So a one-way stroke against a lane reverses it.
pub table Pen | forward: Bool | back: Bool | title: Str {
  one_way     | true          | false      | "one-way"
  two_way     | true          | true       | "two-way"
  eraser      | false         | false      | "eraser"
}

pub type Brush = stamp(Kind) | mark(Marking) | stroke(Pen, Heading) | clear

pub fn Brush.apply(self, edit floor: Floor, cell: Cell) {
  claim if self is :mark(_) { rules.is_same_for_empty_robots(floor, old floor) }

  match self {
    :stamp(kind) => floor.stamp(cell, kind)
    :mark(marking) => floor.set_marking(cell, marking)
    :stroke(pen, heading) => stroke(edit floor, cell, pen, heading)
    :clear => {
      floor.stamp(cell, :plain)
      floor.set_marking(cell, :bare)
      for heading in Heading.all { stroke(edit floor, cell, :eraser, heading) }
    }
  }
}

fn stroke(edit floor: Floor, from: Cell, pen: Pen, heading: Heading) {
  to = from.toward(heading)
  if not floor.has(to) { return }

  floor.set_arrow(from, heading, pen.forward)
  floor.set_arrow(to, heading.opposite(), pen.back)
}
