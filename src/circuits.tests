import ./grid { Cell }
import ./samples { drawn }

test "each dead end and closed circuit that can be reached has one end, whatever the order" {
  floor = drawn(" . < . = . > . = .   . > .")
  var starts = grid.poses_at([Cell(1, 0), Cell(3, 0)])
  if each(false, true) { starts.reverse() }
  reached = reachable(floor, :empty, starts).keys()
  expect ends(floor, :empty, reached).map(end => min(end.cell.x, 3)).sorted() == [0, 3]
  expect ends(floor, :empty, []).is_empty()
}
