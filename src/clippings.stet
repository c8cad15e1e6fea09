// A copy of a block of the floor, which can be pasted elsewhere.
import ./floors { Floor, Side }
import ./grid { Cell, Heading }

// It keeps the whole floor as it was, since the arrows that lead into the block belong to the cells
// around it. That costs little, as a floor's rows are shared.
pub data Clipping { source: Floor, top_left: Cell, width: Side, height: Side }

// The block is given by any two opposite corners.
pub fn Clipping.new(source: Floor, corner: Cell, opposite: Cell) -> Clipping {
  Clipping {
    source,
    top_left: Cell(min(corner.x, opposite.x), min(corner.y, opposite.y)),
    width: (corner.x - opposite.x).abs() + 1,
    height: (corner.y - opposite.y).abs() + 1,
  }
}

// Only the cells have to fit. An arrow that would cross the floor's edge is left out.
pub fn Clipping.fits(self, floor: Floor, at: Cell) -> Bool {
  floor.has(at) and floor.has(Cell(at.x + @width - 1, at.y + @height - 1))
}

// Whether a paste at `at` lands on this cell.
pub spec fn Clipping.covers(self, at: Cell, cell: Cell) -> Bool {
  at.x <= cell.x < at.x + @width and at.y <= cell.y < at.y + @height
}

// Nothing differs but the cells that the paste lands on, and the arrows on their sides.
pub spec fn Clipping.spares_the_rest(self, at: Cell, before: Floor, after: Floor) -> Bool {
  after.has_size_of(before)
    and (every cell: Cell {
      if not @covers(at, cell) {
        after.kind(cell) == before.kind(cell) and after.marking(cell) == before.marking(cell)
      }
    })
    and every cell: Cell, side: Heading {
      if before.has(cell) and not @covers(at, cell) and not @covers(at, cell.toward(side)) {
        after.has_arrow(cell, side) == before.has_arrow(cell, side)
      }
    }
}

// The move that takes `start` to `end` also takes `from` to `to`.
spec fn is_same_shift(start: Cell, end: Cell, from: Cell, to: Cell) -> Bool {
  to.x - from.x == end.x - start.x and to.y - from.y == end.y - start.y
}

// Whether a paste has passed this cell by the time that it gets to column x and row y of the copy.
spec fn Clipping.is_done(self, at: Cell, x: Int, y: Int, cell: Cell) -> Bool {
  @covers(at, cell) and (cell.y < at.y + y or (cell.y == at.y + y and cell.x < at.x + x))
}

// The cells that are done have the copy's kinds and markings, and its arrows both in and out on
// every side that isn't the floor's edge.
spec fn Clipping.is_pasted_up_to(self, at: Cell, x: Int, y: Int, floor: Floor) -> Bool {
  (every from: Cell, to: Cell {
    if is_same_shift(@top_left, at, from, to) and @is_done(at, x, y, to) {
      floor.kind(to) == @source.kind(from) and floor.marking(to) == @source.marking(from)
    }
  })
    and every from: Cell, to: Cell, side: Heading {
      if is_same_shift(@top_left, at, from, to)
          and floor.has(to)
          and floor.has(to.toward(side))
          and (@is_done(at, x, y, to) or @is_done(at, x, y, to.toward(side))) {
        floor.has_arrow(to, side) == @source.has_arrow(from, side)
      }
    }
}

pub fn Clipping.paste(self, edit floor: Floor, at: Cell) {
  require @fits(floor, at)
  claim @spares_the_rest(at, old floor, floor)
  claim @is_pasted_up_to(at, 0, @height, floor)

  for y in 0..@height {
    invariant @spares_the_rest(at, old floor, floor) and @is_pasted_up_to(at, 0, y, floor)

    for x in 0..@width {
      invariant @spares_the_rest(at, old floor, floor) and @is_pasted_up_to(at, x, y, floor)

      original = Cell(@top_left.x + x, @top_left.y + y)
      paste_cell(edit floor, Cell(at.x + x, at.y + y), @source, original)
    }
  }
}

fn paste_cell(edit floor: Floor, cell: Cell, source: Floor, original: Cell) {
  claim floor.has_size_of(old floor)
  claim every other: Cell {
    (floor.kind(other), floor.marking(other))
      == if other == cell {
        (source.kind(original), source.marking(original))
      } else {
        ((old floor).kind(other), (old floor).marking(other))
      }
  }

  claim every from: Cell, side: Heading {
    if floor.has(from) and from != cell and from.toward(side) != cell {
      floor.has_arrow(from, side) == (old floor).has_arrow(from, side)
    }
  }

  claim every from: Cell, to: Cell, side: Heading {
    if is_same_shift(original, cell, from, to)
        and floor.has(to)
        and floor.has(to.toward(side))
        and (to == cell or to.toward(side) == cell) {
      floor.has_arrow(to, side) == source.has_arrow(from, side)
    }
  }

  floor.stamp(cell, source.kind(original))
  floor.set_marking(cell, source.marking(original))
  for side in Heading.all {
    (next, inward) = (cell.toward(side), side.opposite())
    if floor.has(next) {
      floor.set_arrow(cell, side, source.has_arrow(original, side))
      floor.set_arrow(next, inward, source.has_arrow(original.toward(side), inward))
    }
  }
}
