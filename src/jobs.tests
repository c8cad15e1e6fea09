import ./samples { drawn }

test "a job goes from the charger to the shelf, the station, the shelf and the charger" {
  floor = drawn(samples.small_loop)
  job = plan(floor, Cell(2, 0)) else panic("no job")
  expect floor.kind(job[0].pose.cell) == :charger

  ends = Stage.all.filter_map(stage => job.last_where(waypoint => waypoint.stage == stage)?.pose)
  expect ends.map(pose => floor.kind(pose.cell)) == [:shelf, :station, :shelf, :charger]
}

test "there's a job for exactly the shelves that the check accepts" {
  for floor in each(samples.assorted_floors(100), samples.marked_floors(100)) {
    served = trips.served(floor, :empty).shelves.intersection(trips.served(floor, :loaded).shelves)
    for shelf in floor.cells_of(:shelf) {
      expect (plan(floor, shelf) is not none) == served.has(shelf)
    }
  }
}

test "a shelf is carried the long way round a narrow cell" {
  var floor = samples.marked(samples.forked_loop(), Cell(3, 2), :narrow)
  floor.stamp(Cell(3, 2), :plain)
  job = plan(floor, Cell(0, 3)) else panic("no job")
  carried =
    job.filter(waypoint => waypoint.stage.load == :loaded).map(waypoint => waypoint.pose.cell)
  expect carried.has(Cell(5, 2)) and not carried.has(Cell(3, 2))
}
