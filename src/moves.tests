import ./samples { drawn, exported_rows, forked_loop, marked }

test "the export has a row for each arrow that doesn't meet a wall" {
  floor = drawn("""
     # < S > S   .
     v   |
     . >(.)>(.)  .
             v
     .   .  (.)< .

     .   .   .   .
    """)
  expect to_csv(allowed(floor)) == """
    from_x,from_y,to_x,to_y,heading,loaded,loaded_turn
    1,0,2,0,east,no_shelf,no_shelf
    1,0,1,1,south,own_shelf,own_shelf
    0,1,1,1,east,any_shelf,own_shelf
    1,1,1,0,north,own_shelf,no_shelf
    1,1,2,1,east,any_shelf,no_shelf
    2,1,2,2,south,any_shelf,any_shelf
    3,2,2,2,west,any_shelf,any_shelf

    """
}

test "a bare floor has no moves" { expect allowed(Floor(3, 2)).is_empty() }

test "the CSV has each listed move once, with each value under its own heading" {
  for floor in samples.assorted_floors(20) {
    rows = allowed(floor).map(move => {
      (from, to) = ("{move.from.x},{move.from.y}", "{move.to.x},{move.to.y}")
      "{from},{to},{move.heading.name},{move.loaded.name},{move.loaded_turn.name}\n"
    })

    expect to_csv(allowed(floor))
      == "from_x,from_y,to_x,to_y,heading,loaded,loaded_turn\n{rows.join("")}"
  }
}

test "a robot that drives past its shelf's way out may not turn there" {
  rows = to_csv(allowed(drawn("""
     .   .   .
         v
     S >(.)> .

     .   .   .
    """)))
  expect rows.contains("\n0,1,1,1,east,own_shelf,own_shelf\n")
  expect rows.contains("\n1,0,1,1,south,any_shelf,no_shelf\n")
}

test "an empty-only charger adds two moves for empty robots, and changes no others" {
  rows =
    exported_rows(marked(samples.with_spur(:charger, Cell(6, 1), :west), Cell(6, 1), :empty_only))
  added: List<Text> = ["5,1,6,1,east,no_shelf,no_shelf", "6,1,5,1,west,no_shelf,no_shelf"]
  expect rows.filter(row => added.has(row)) == added
  expect rows.filter(row => not added.has(row)) == exported_rows(forked_loop())
    and rows.size == 18 + 2
}

test "no shelf may turn beside a narrow charger" {
  rows = exported_rows(marked(samples.with_spur(:charger, Cell(6, 1), :west), Cell(6, 1), :narrow))
  expect rows.has(
    each(
      "5,1,6,1,east,no_shelf,no_shelf",
      "6,1,5,1,west,no_shelf,no_shelf",
      "4,1,5,1,east,any_shelf,no_shelf",
    )
  )
}

test "no shelf may turn at either end of a narrow short cut" {
  var floor = marked(forked_loop(), Cell(3, 2), :narrow)
  floor.stamp(Cell(3, 2), :plain)
  expect exported_rows(floor)
    .has(each("2,1,3,1,east,any_shelf,no_shelf", "4,3,3,3,west,any_shelf,no_shelf"))
}

test "an empty-only shelf may not be pulled out or parked, and its place isn't room" {
  expect exported_rows(marked(forked_loop(), Cell(0, 3), :empty_only)).has(
    each(
      "0,3,1,3,east,no_shelf,no_shelf",
      "1,3,0,3,west,no_shelf,no_shelf",
      "2,3,1,3,west,any_shelf,no_shelf",
    )
  )
}

test "a move out of an empty-only cell allows no turn to park a shelf" {
  floor = drawn(samples.small_loop)
  expect exported_rows(floor).has("1,1,2,1,east,any_shelf,own_shelf")
  expect exported_rows(marked(floor, Cell(1, 1), :empty_only)).has("1,1,2,1,east,no_shelf,no_shelf")
}

test "the example hall still has all its moves with a narrow cell" {
  expect allowed(marked(samples.hall(), Cell(14, 2), :narrow)).size == 154
}

test "markings leave the same moves in the same order" (sketch: samples.Sketch) {
  floor = sketch.floor()
  expect allowed(samples.with_markings(floor, sketch.seed)).map(move => (move.from, move.to))
    == allowed(floor).map(move => (move.from, move.to))
}
