// A copy of a block of the floor, which can be pasted elsewhere.
import ./floors { Floor, Side }
import ./grid { Cell, Heading }

// It keeps the whole floor as it was, since the arrows that lead into the block belong to the cells
// around it. That costs little, as a floor's rows are shared.
pub data Clipping { source: Floor, top_left: Cell, width: Side, height: Side }

// The block is given by any two opposite corners.
pub fn Clipping.new(source: Floor, corner: Cell, opposite: Cell) -> Clipping {
  Clipping {
    source,
    top_left: Cell(min(corner.x, opposite.x), min(corner.y, opposite.y)),
    width: (corner.x - opposite.x).abs() + 1,
    height: (corner.y - opposite.y).abs() + 1,
  }
}

// Only the cells have to fit. An arrow that would cross the floor's edge is left out.
pub fn Clipping.fits(self, floor: Floor, at: Cell) -> Bool {
  floor.has(at) and floor.has(Cell(at.x + @width - 1, at.y + @height - 1))
}

pub fn Clipping.paste(self, edit floor: Floor, at: Cell) {
  require @fits(floor, at)

  for y in 0..@height {
    for x in 0..@width {
      original = Cell(@top_left.x + x, @top_left.y + y)
      paste_cell(edit floor, Cell(at.x + x, at.y + y), @source, original)
    }
  }
}

fn paste_cell(edit floor: Floor, cell: Cell, source: Floor, original: Cell) {
  floor.stamp(cell, source.kind(original))
  floor.set_marking(cell, source.marking(original))
  for side in Heading.all {
    (next, inward) = (cell.toward(side), side.opposite())
    if floor.has(next) {
      floor.set_arrow(cell, side, source.has_arrow(original, side))
      floor.set_arrow(next, inward, source.has_arrow(original.toward(side), inward))
    }
  }
}
