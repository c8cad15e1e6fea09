import ./samples { drawn }

test "the shelf that can get into a queue has to be the one that can get home from it" {
  // The top shelf has a round trip. The left one can queue, but ends up at another's place.
  var floor = drawn("""
     .   .   S   .
             |
     S > Q > P > S
             |
     .   .  (.)  .

     .   .   .   .
    """)
  expect unusable_cells(floor) == [Cell(1, 1)]

  // With a way to turn round beyond the station, the left one gets back too.
  floor = floor.resized(5, 4)
  floor.stamp(Cell(3, 1), :plain)
  floor.set_marking(Cell(3, 1), :turning_spot)
  for x in 1..=3 { floor.set_arrow(Cell(x, 1), :west, true) }
  expect unusable_cells(floor).is_empty()
}

test "a bend in a queue needs turning room" {
  var floor = drawn(samples.small_loop)
  for cell in [Cell(3, 2), Cell(3, 3)] { floor.stamp(cell, :queue) }
  expect unusable_cells(floor).is_empty()
  floor.stamp(Cell(4, 3), each(:wall, :shelf))
  expect unusable_cells(floor) == [Cell(3, 2), Cell(3, 3)]
}

test "a shelf can be pulled out straight into a queue" {
  var floor = drawn(samples.small_loop)
  for cell in [Cell(2, 1), Cell(3, 1), Cell(3, 2), Cell(3, 3)] { floor.stamp(cell, :queue) }
  expect unusable_cells(floor).is_empty()
}
