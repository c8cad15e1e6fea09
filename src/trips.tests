import ./model
import ./samples { drawn }

test "a shelf is carried round a loop, through the station and back" {
  floor = drawn(samples.small_loop)
  trip = find(floor, :loaded, Cell(2, 3), Cell(2, 0)) else panic("no trip")
  expect trip.outward.size == 9 and trip.homeward.size == 9
  expect served(floor, each(Load.all)).shelves.keys() == [Cell(2, 0)]
}

test "one missing turning spot stops a loaded robot, and not an empty one" {
  var floor = drawn(samples.small_loop)
  floor.set_marking(each(floor.cells().filter(cell => floor.is_turning_spot(cell))), :bare)
  expect served(floor, :loaded).shelves.is_empty()
  expect served(floor, :empty).shelves.keys() == [Cell(2, 0)]
}

test "a shelf that gets to a station has to turn there to come back the same way" {
  var floor = drawn("""
     .   .   .   .

     S = . = P   .

     .   .   .   .
    """)
  expect served(floor, :loaded).shelves.is_empty()
  floor.set_marking(Cell(2, 1), :turning_spot)
  expect served(floor, :loaded).shelves.keys() == [Cell(0, 1)]
}

test "a shelf's vacant place isn't room to turn at a station that only stands beside it" {
  floor = drawn("""
     .   .   .   .   .

     .  (C)=(.)=(.)  .
         |   |   |
     .  (P) (S)=(.)  .

     .   .   .   .   .
    """)
  expect served(floor, :loaded).shelves.is_empty()
  expect find(floor, :loaded, Cell(1, 2), Cell(2, 2)) is none
  expect served(floor, :empty).shelves.keys() == [Cell(2, 2)]
}

test "round trips agree with the model" {
  for floor in each(samples.assorted_floors(300), samples.marked_floors(150)) {
    for load in Load.all {
      stops = floor.cells_of(if load == :loaded { :station } else { :charger })
      found = served(floor, load)
      expect found.stops
        == Set.of(stops.filter(stop => model.is_served(floor, load == :loaded, stop)))
      for shelf in floor.cells_of(:shelf) {
        expect found.shelves.has(shelf) == model.has_trip(floor, load == :loaded, shelf, stops)
        for stop in stops {
          expect (find(floor, load, stop, shelf) is not none)
            == model.has_trip(floor, load == :loaded, shelf, [stop])
        }
      }
    }
  }
}
