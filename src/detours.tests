import ./samples { drawn }

test "a search goes round a stalled robot if it can" {
  floor = drawn("""
     C = . = . = S
     |       |
     . = . = .   .
    """)
  graph = PoseGraph(floor, :empty, each(Direction.all))
  (stop, shelf) = (Pose(Cell(0, 0), :north), Cell(3, 0))
  used = explore(graph, stop, stalled: Cell(1, 0)).cells_used(graph, shelf)
  expect used.has(Cell(1, 1)) and not used.has(Cell(1, 0))
  expect explore(graph, stop, stalled: Cell(each(2, 3), 0)).docks.is_empty()
}
