import ./grid { Heading }
import ./model
import ./floor_view
import ./samples { check_floor, drawn, forked_loop, marked, showing }

fn problems(floor: Floor) -> List<Problem> {
  check_floor(floor).findings.map(finding => finding.problem)
}

test "a bare floor doesn't pass" {
  expect problems(Floor(3, 3)) == [:no_shelf, :no_station, :no_charger]
  expect not check_floor(Floor(3, 3)).passes()
}

test "a single loop passes, with warnings" {
  report = check_floor(drawn(samples.small_loop))
  expect report.passes()
  expect report.findings.map(finding => finding.message()) == [
    "One breakdown here cuts off the station at 2,3.",
    "One breakdown here cuts off the charger at 0,2.",
  ]
}

test "the loop fails without any one of its arrows" {
  floor = drawn(samples.small_loop)
  for cell in floor.cells() {
    for heading in Heading.all.filter(heading => floor.has_arrow(cell, heading)) {
      var broken = copy floor
      broken.set_arrow(cell, heading, false)
      expect not check_floor(broken).passes()
    }
  }
}

test "a new shelf beside a corner takes its turning room" {
  var floor = drawn(samples.small_loop)
  floor.stamp(Cell(4, 3), :shelf)
  expect problems(floor) == [
    :loaded_trap,
    :unfetched_shelf,
    :stranded_shelf,
    :stranded_shelf,
    :idle_station,
    :weak_for_charger,
    :cramped_turn,
  ]
}

test "a bay or a queue that's off the lanes fails the map" {
  var floor = drawn(samples.small_loop)
  floor.stamp(Cell(0, 0), :bay)
  floor.stamp(Cell(0, 4), :queue)
  expect problems(floor)[..3] == [:unreachable_place, :unreachable_place, :stray_queue]
  expect not check_floor(floor).passes()
}

test "on a map that passes, a robot can get home from wherever it can go" {
  floors = each(samples.assorted_floors(300), samples.marked_floors(300))
  passing = floors.filter(floor => check_floor(floor).passes())
  expect passing.size >= 10
  for floor in passing {
    for (kind, is_loaded) in [(Kind.shelf, true), (Kind.charger, false)] {
      for home in floor.cells_of(kind) {
        expect model.range_of(floor, is_loaded, home)
          .all(pose => model.gets_home(floor, is_loaded, pose, home))
      }
    }
  }
}

// One cell of one finding.
data Flag { problem: Problem, cell: Cell, cut_off: Cell? = none }

fn flags(problem: Problem, cells: [Cell], cut_off: Cell? = none) -> List<Flag> {
  cells.map(cell => Flag { problem, cell, cut_off })
}

fn model_unusable_queues(floor: Floor) -> List<Cell> {
  floor.cells_of(:queue).filter(queue => {
    model.queue_leads_to(floor, queue, [:station]) and not model.can_carry_through(floor, queue)
  })
}

// What the model finds, under each of the signs in README.md, the most serious first.
fn model_flags(floor: Floor) -> Map<Text, List<Flag>> {
  (shelves, queues) = (floor.cells_of(:shelf), floor.cells_of(:queue))
  (stations, chargers) = (floor.cells_of(:station), floor.cells_of(:charger))
  unfetched = shelves.filter(shelf => not model.has_trip(floor, false, shelf, chargers))
  stranded = shelves.filter(shelf => not model.has_trip(floor, true, shelf, stations))
  idle_stations = stations.filter(stop => not model.is_served(floor, true, stop))
  idle_chargers = chargers.filter(stop => not model.is_served(floor, false, stop))
  unreachable = (floor.cells_of(:bay) + queues).filter(place => not model.can_wait_at(floor, place))
  stray = queues.filter(queue => not model.queue_leads_to(floor, queue, [:station, :charger]))
  cramped = floor.cells()
    .filter(cell => floor.is_turning_spot(cell) and not model.can_turn_some_shelf(floor, cell))

  trapped = flags(:empty_trap, model.trapped_cells(floor, false, idle_chargers).keys())
    + flags(:loaded_trap, model.trapped_cells(floor, true, stranded).keys())
  faulty = flags(:unfetched_shelf, unfetched)
    + flags(:stranded_shelf, stranded)
    + flags(:idle_station, idle_stations)
    + flags(:idle_charger, idle_chargers)
    + flags(:unreachable_place, unreachable)
    + flags(:stray_queue, stray)
    + flags(:unusable_queue, model_unusable_queues(floor))

  var weak = List<Flag>()
  for stop in stations + chargers {
    if idle_stations.has(stop) or idle_chargers.has(stop) { continue }

    is_loaded = stations.has(stop)
    cells = floor.cells().filter(cell => model.cuts_off(floor, is_loaded, cell, stop))
    weak += flags(if is_loaded { :weak_for_station } else { :weak_for_charger }, cells, stop)
  }

  Map.of_pairs([("X", trapped), ("!", faulty), ("*", weak), ("?", flags(:cramped_turn, cramped))])
}

test "a whole report agrees with the model: its findings, its verdict and each cell's mark" {
  set_time_limit(120s)
  var seen = Set<Problem>(), passed = 0
  for floor in samples.assorted_floors(150) + samples.marked_floors(75) {
    (report, expected) = (check_floor(floor), model_flags(floor))
    found =
      report.findings.flat_map(finding => flags(finding.problem, finding.cells, finding.cut_off))
    expect Set.of(found) == Set.of(expected.values().join([]))

    has_stamps = [Kind.shelf, :station, :charger].all(kind => not floor.cells_of(kind).is_empty())
    expect report.passes() == (has_stamps and expected["X"].is_empty() and expected["!"].is_empty())

    for cell in floor.cells() {
      worst = expected.keys().first_where(sign => expected[sign].any(flag => flag.cell == cell))
      shown = if report.finding_at(cell) is some(finding) {
        floor_view.mark_of(finding.problem).sign
      } else {
        ""
      }

      expect shown == (worst else "")
    }

    seen.extend(report.findings.map(finding => finding.problem))
    if report.passes() { passed += 1 }
  }

  expect seen == Set.of(Problem.all) and passed >= 10
}

test "a shelf with no way back in is marked, and the loop that its robot is left on isn't" {
  var floor = drawn(samples.two_loops)
  floor.set_arrow(Cell(2, 1), :north, false)
  report = check_floor(floor)
  expect model.trapped_cells(floor, true).has(Cell(1, 1))
  expect not problems(floor).has(:loaded_trap) and not report.passes()
  expect report.findings.has(Finding { problem: :stranded_shelf, cells: [Cell(2, 0)] })
}

test "the only corridor to a station's wing cuts it off, though no shelf is carried along it" {
  report = check_floor(drawn("""
     .   .   S   .   .   #   .   .   S   .   .
             |                       |
     .  (.)>(.)>(.)  .   #   .  (.)>(.)>(.)  .
         ^       v               ^       v
     C = .   .   . = . = . = . = .   .   .   .
         ^       v               ^       v
     .  (.)< P <(.)  .   #   .  (.)< P <(.)  .

     .   .   .   .   .   #   .   .   .   .   .
    """))
  expect report.passes()
  expect report.finding_at(Cell(each(4, 5, 6), 2))?.message()
    == "One breakdown here cuts off the station at 8,3."
}

test "on floors full of queues, just those that the model can carry no shelf through are marked" {
  var usable = 0, unusable = 0
  for seed, plain in each(samples.assorted_floors(200), samples.marked_floors(200)) {
    floor = samples.with_queues(plain, u64(seed))
    reported = reported_cells(check_floor(floor).findings, :unusable_queue)
    expect reported == Set.of(model_unusable_queues(floor))
    usable += floor.cells_of(:queue).count(queue => model.can_carry_through(floor, queue))
    unusable += reported.size
  }

  expect usable >= 100 and unusable >= 100
}

fn faults(floor: Floor) -> List<Flag> {
  check_floor(floor).findings
    .filter(finding => finding.problem.is_fault)
    .flat_map(finding => flags(finding.problem, finding.cells))
}

test "carrying a shelf over a queue, and to the station by another lane, doesn't count" {
  var floor = drawn(samples.queue_loop)
  expect faults(floor) == flags(:unusable_queue, [Cell(3, 2)])
  for x in [2, 3] { floor.stamp(Cell(x, 1), :queue) }
  expect faults(floor) == flags(:unusable_queue, [Cell(2, 1), Cell(3, 1), Cell(3, 2)])
  floor.set_marking(Cell(3, 1), :turning_spot)
  expect check_floor(floor).passes()
}

test "a queue fails if the shelf can't get back from the station that way" {
  var floor = drawn(samples.queue_loop)
  floor.set_marking(Cell(3, 1), :turning_spot)
  floor.set_marking(Cell(3, 3), :bare)
  expect faults(floor) == flags(:loaded_trap, [Cell(3, 3)]) + flags(:unusable_queue, [Cell(3, 2)])
}

test "no loaded robot has to use a bay, or a queue that leads only to a charger" {
  var floor = drawn(samples.queue_loop)
  floor.stamp(Cell(3, 2), :bay)
  expect check_floor(floor).passes()
  floor.stamp(Cell(3, 2), :charger)
  floor.stamp(Cell(4, 2), :queue)
  floor.set_arrow(Cell(4, 1), :south, true)
  floor.set_arrow(Cell(4, 2), :west, true)
  expect check_floor(floor).passes()
}

test "a queue that leads to a charger as well is still the station's" {
  var floor = drawn(samples.queue_loop)
  floor.stamp(Cell(4, 2), :charger)
  floor.set_arrow(Cell(3, 2), :east, true)
  floor.set_arrow(Cell(4, 2), :west, true)
  expect faults(floor) == flags(:unusable_queue, [Cell(3, 2)])
}

test "a queue cell that has another fault as well shows that one" {
  var floor = drawn(samples.queue_loop)
  floor.set_arrow(Cell(3, 1), :south, false)
  expect faults(floor).map(flag => flag.problem) == [:unreachable_place, :unusable_queue]
  expect check_floor(floor).finding_at(Cell(3, 2))?.problem == :unreachable_place
}

test "a charger off a lane traps a loaded robot, until it's empty only" {
  charger = Cell(6, 1)
  floor = samples.with_spur(:charger, charger, :west)
  expect check_floor(forked_loop()).passes()
  expect not check_floor(floor).passes() and showing(floor, "X") == [charger]
  expect check_floor(marked(floor, charger, :empty_only)).passes()
}

test "a narrow charger takes the room from the corner beside it" {
  floor = marked(samples.with_spur(:charger, Cell(6, 1), :west), Cell(6, 1), :narrow)
  expect not check_floor(floor).passes() and showing(floor, "X") == [Cell(5, 1)]
}

test "a loaded robot is trapped in front of an empty-only cell, unless it can turn away" {
  expect check_floor(marked(forked_loop(), Cell(4, 1), :empty_only)).passes()
  floor = marked(forked_loop(), Cell(5, 2), :empty_only)
  expect not check_floor(floor).passes() and showing(floor, "X") == [Cell(5, 1)]
}

test "no shelf can be carried through an empty-only cell of a station's queue" {
  floor = marked(forked_loop(), Cell(3, 2), :empty_only)
  expect faults(floor) == flags(:unusable_queue, [Cell(3, 2)])
  expect check_floor(floor).finding_at(Cell(3, 2))?.message()
    == "No shelf can be carried through this queue to a station and back."
}

test "a narrow short cut does no harm if there's another way" {
  var floor = marked(forked_loop(), Cell(3, 2), :narrow)
  floor.stamp(Cell(3, 2), :plain)
  expect check_floor(floor).passes() and showing(floor, each("X", "!")).is_empty()
}

test "an empty-only or narrow shelf can't be pulled out, so it traps no robot" {
  floor = marked(forked_loop(), Cell(0, 3), each(:empty_only, :narrow))
  expect not check_floor(floor).passes() and showing(floor, "X").is_empty()
  expect showing(floor, "!") == [Cell(3, 2), Cell(0, 3), Cell(3, 3)]
}

test "an empty-only or narrow station has no round trip" {
  floor = marked(drawn(samples.small_loop), Cell(2, 3), each(:empty_only, :narrow))
  expect faults(floor).has(Flag { problem: :idle_station, cell: Cell(2, 3) })
}

test "a charger, its queue and a bay still work when they're empty only or narrow" {
  var floor = samples.with_spur(:queue, Cell(4, 0), :south)
  floor.stamp(Cell(5, 0), :charger)
  floor.stamp(Cell(3, 0), :bay)
  for x in [3, 4] {
    floor.set_arrow(Cell(x, 0), :east, true)
    floor.set_arrow(Cell(x + 1, 0), :west, true)
  }

  // A row of narrow cells would take the room from the turning spots below it.
  floor.set_marking(Cell(4, 0), each(:empty_only, :narrow))
  for x in [3, 5] { floor.set_marking(Cell(x, 0), :empty_only) }
  expect check_floor(floor).passes()
  for x in [3, 5] { floor.set_marking(Cell(x, 0), :narrow) }
  expect not problems(floor)
    .any(problem => problem is :idle_charger | :unreachable_place | :stray_queue)
}

test "a breakdown in an empty-only bay doesn't take the room from the corner beside it" {
  bay = Cell(1, 0)
  floor = samples.with_spur(:bay, bay, :south)
  expect not check_floor(floor).passes() and showing(floor, "X") == [bay]
  report = check_floor(marked(floor, bay, :empty_only))
  expect report.passes() and report.finding_at(bay) is none
  expect report.finding_at(Cell(1, 1))?.problem == :weak_for_station
}

test "a narrow cell on the way back from a station cuts off the station and its queue" {
  floor = marked(samples.hall(), Cell(14, 2), :narrow)
  expect not check_floor(floor).passes() and showing(floor, "X") == [Cell(15, 2)]
  expect showing(floor, "!") == [Cell(14, 1), Cell(15, 1), Cell(16, 1), Cell(16, 2)]
}

test "a verdict has all of the whole report but its breakdowns, in the same order" {
  for floor in samples.assorted_floors(60) + samples.marked_floors(30) {
    verdict = judge(floor)
    whole = verdict.with_breakdowns()
    expect verdict.warning_count() is none and whole.warning_count() is not none
    expect verdict.findings == whole.findings.filter(finding => finding.cut_off is none)
  }
}
