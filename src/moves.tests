import ./samples { drawn }

test "the export has a row for each arrow that doesn't meet a wall" {
  floor = drawn("""
     # < S > S   .
     v   |
     . >(.)>(.)  .
             v
     .   .  (.)< .

     .   .   .   .
    """)
  expect to_csv(allowed(floor)) == """
    from_x,from_y,to_x,to_y,heading,loaded,loaded_turn
    1,0,2,0,east,no_shelf,no_shelf
    1,0,1,1,south,own_shelf,own_shelf
    0,1,1,1,east,any_shelf,own_shelf
    1,1,1,0,north,own_shelf,no_shelf
    1,1,2,1,east,any_shelf,no_shelf
    2,1,2,2,south,any_shelf,any_shelf
    3,2,2,2,west,any_shelf,any_shelf

    """
}

test "a bare floor has no moves" { expect allowed(Floor(3, 2)).is_empty() }

test "the CSV has each listed move once, with each value under its own heading" {
  for floor in samples.assorted_floors(20) {
    rows = allowed(floor).map(move => {
      (from, to) = ("{move.from.x},{move.from.y}", "{move.to.x},{move.to.y}")
      "{from},{to},{move.heading.name},{move.loaded.name},{move.loaded_turn.name}\n"
    })

    expect to_csv(allowed(floor))
      == "from_x,from_y,to_x,to_y,heading,loaded,loaded_turn\n{rows.join("")}"
  }
}

test "a robot that drives past its shelf's way out may not turn there" {
  rows = to_csv(allowed(drawn("""
     .   .   .
         v
     S >(.)> .

     .   .   .
    """)))
  expect rows.contains("\n0,1,1,1,east,own_shelf,own_shelf\n")
  expect rows.contains("\n1,0,1,1,south,any_shelf,no_shelf\n")
}
