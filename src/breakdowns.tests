import ./model
import ./samples { drawn }
import ./trips

fn weak_cells(floor: Floor, load: Load, stop: Cell) -> List<Cell> {
  Survey(floor, load).weak_cells(stop)
}

test "a single lane is weak, and a stretch with a bypass isn't" {
  floor = drawn("""
     C = . = . = . = S
         |       |
     .   . = . = .   .
    """)

  // A robot that stalls under the only shelf cuts it off too.
  expect weak_cells(floor, :empty, Cell(0, 0)) == [Cell(1, 0), Cell(3, 0), Cell(4, 0)]
}

test "a stop with no round trip has no weak cells to give" {
  expect weak_cells(drawn(" C > . > S"), :empty, Cell(0, 0)).is_empty()
}

test "a robot that stalls beside a turning spot takes its room" {
  var floor = drawn(samples.small_loop)
  (station, beside) = (Cell(2, 3), Cell(4, 1))
  before = weak_cells(floor, :loaded, station)
  expect before.size == 9 and not before.has(beside)

  floor.set_arrow(Cell(3, 1), :east, true)
  after = weak_cells(floor, :loaded, station)
  expect after.size == 10 and after.has(beside)
}

test "a robot that stalls in an empty-only cell blocks it, but takes no room" {
  var floor = drawn(samples.small_loop)
  (station, charger, beside) = (Cell(2, 3), Cell(0, 2), Cell(4, 1))
  floor.set_arrow(Cell(3, 1), :east, true)
  for cell in [charger, beside] { floor.set_marking(cell, :empty_only) }
  weak = weak_cells(floor, :loaded, station)
  expect weak.size == 9 and weak.has(charger) and not weak.has(beside)
}

test "a station needs a charger's cell only if there's no other, on any circuit" {
  var floor = drawn(samples.small_loop)
  (station, charger) = (Cell(2, 3), Cell(0, 2))

  // This one is the closest, but it isn't joined to the loop.
  floor.stamp(Cell(2, 4), :charger)
  expect weak_cells(floor, :loaded, station).has(charger)

  floor.stamp(Cell(3, 2), :charger)
  weak = weak_cells(floor, :loaded, station)
  expect not weak.is_empty() and not weak.has(charger)
}

test "a station's own loop is checked even before there's a charger" {
  var floor = drawn(samples.small_loop)
  floor.stamp(Cell(0, 2), :plain)
  expect weak_cells(floor, :loaded, Cell(2, 3)).size == 8
}

test "weak cells agree with the model, which tries a breakdown on every cell" {
  for floor in each(samples.assorted_floors(100), samples.marked_floors(100)) {
    for load in Load.all {
      (survey, is_loaded) = (Survey(floor, load), load == :loaded)
      for stop in floor.cells_of(trips.stop_kind(load)) {
        is_served = model.is_served(floor, is_loaded, stop)
        expect (survey.needed_cells(:trip, stop) is not none) == is_served
        expect survey.weak_cells(stop) == floor.cells()
          .filter(cell => is_served and model.cuts_off(floor, is_loaded, cell, stop))
      }
    }
  }
}
