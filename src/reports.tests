import ./model
import ./samples { drawn }

fn problems(floor: Floor) -> List<Problem> {
  check_floor(floor).findings.map(finding => finding.problem)
}

test "a bare floor doesn't pass" {
  expect problems(Floor(3, 3)) == [:no_shelf, :no_station, :no_charger]
  expect not check_floor(Floor(3, 3)).passes()
}

test "a single loop passes, with warnings" {
  report = check_floor(drawn(samples.small_loop))
  expect report.passes()
  expect report.findings.map(finding => finding.message()) == [
    "One breakdown here cuts off the station at 2,3.",
    "One breakdown here cuts off the charger at 0,2.",
  ]
}

test "the loop fails without any one of its arrows" {
  floor = drawn(samples.small_loop)
  for cell in floor.cells() {
    for heading in Heading.all.filter(heading => floor.has_arrow(cell, heading)) {
      var broken = copy floor
      broken.set_arrow(cell, heading, false)
      expect not check_floor(broken).passes()
    }
  }
}

test "a new shelf beside a corner takes its turning room" {
  var floor = drawn(samples.small_loop)
  floor.stamp(Cell(4, 3), :shelf)
  expect problems(floor) == [
    :loaded_trap,
    :unfetched_shelf,
    :stranded_shelf,
    :stranded_shelf,
    :idle_station,
    :cramped_turn,
    :weak_for_charger,
  ]
}

test "a bay or a queue that's off the lanes fails the map" {
  var floor = drawn(samples.small_loop)
  floor.stamp(Cell(0, 0), :bay)
  floor.stamp(Cell(0, 4), :queue)
  expect problems(floor)[..3] == [:unreachable_place, :unreachable_place, :stray_queue]
  expect not check_floor(floor).passes()
}

test "on a map that passes, a robot can get home from wherever it can go" {
  passing = samples.assorted_floors(300).filter(floor => check_floor(floor).passes())
  expect passing.size >= 10
  for floor in passing {
    for (kind, is_loaded) in [(Kind.shelf, true), (Kind.charger, false)] {
      for home in floor.cells_of(kind) {
        expect model.range_of(floor, is_loaded, home)
          .all(pose => model.gets_home(floor, is_loaded, pose, home))
      }
    }
  }
}
