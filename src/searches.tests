import ./grid { Cell }
import ./samples { drawn }

const corner = """
   . > .
       v
   .   .
  """

const start = Pose(Cell(0, 0), :east)
const end = Pose(Cell(1, 1), :south)

fn finished(load: Load, direction: Direction, root: Pose) -> Search {
  var search = Search(drawn(corner), load, direction, root)
  while not search.is_finished() { _ = search.next() }
  search
}

test "a route is in driving order, whichever end the search began at" {
  route = [start, Pose(Cell(1, 0), :east), Pose(Cell(1, 0), :south), end]
  expect finished(:empty, :onward, start).route(end) == route
  expect finished(:empty, :backward, end).route(start) == route
}

test "a loaded robot doesn't get round a plain corner" {
  expect finished(:loaded, :onward, start).found.keys() == [start, Pose(Cell(1, 0), :east)]
}
