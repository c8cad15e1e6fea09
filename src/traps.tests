import ./model
import ./samples { drawn }

test "a loop has no traps" {
  expect find(drawn(samples.small_loop), each(Load.all), Set()).is_empty()
}

test "a dead end is a trap, and the lane into it isn't" {
  expect find(drawn(" C > . > ."), :empty, Set()) == [[Cell(2, 0)]]
}

test "a dead end that no robot can get into isn't a trap" {
  expect find(drawn(" C = .   . > ."), :empty, Set()).is_empty()
}

test "a circuit with no way back is a trap, even if it has a charger" {
  expect find(drawn(" C = . > . = C"), :empty, Set()) == [[Cell(2, 0), Cell(3, 0)]]
}

test "a corner with no turning spot traps a loaded robot only" {
  var floor = drawn(samples.small_loop)
  floor.set_marking(Cell(3, 3), :bare)
  expect find(floor, :loaded, Set()) == [[Cell(3, 3)]] and find(floor, :empty, Set()).is_empty()
}

test "a side lane that's too tight for a shelf is a trap, though the shelf has another way home" {
  var floor = drawn(samples.small_loop)
  floor.set_arrow(Cell(3, 1), :north, true)
  floor.set_arrow(Cell(3, 0), :west, true)
  expect find(floor, :loaded, Set()) == [[Cell(3, 0)]] and find(floor, :empty, Set()).is_empty()
}

test "a shelf that leaves by one side and returns by another isn't trapped as it turns" {
  floor = drawn("""
     .   .   .   .   .

     .  (.)> S >(.)  .
         ^       v
     .  (.)< P <(.)  .

     .   .   .   .   .
    """)
  expect find(floor, :loaded, Set()).is_empty()
}

test "a circuit isn't blamed for a home that has no way in, but a dead end still is" {
  faulty = Set.of([Cell(0, 0)])
  expect find(drawn(" C > . = C"), :empty, faulty).is_empty()
  expect find(drawn(" C > . > C"), :empty, faulty) == [[Cell(2, 0)]]
}

test "traps agree with the model" {
  set_time_limit(120s)
  for floor in each(samples.assorted_floors(300), samples.marked_floors(150)) {
    for load in Load.all {
      expect Set.of(find(floor, load, Set()).join([]))
        == model.trapped_cells(floor, load == :loaded)
    }
  }
}
