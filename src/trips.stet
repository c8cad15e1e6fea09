// Round trips between shelves and a stop, which is a packing station for a loaded robot and a
// charger for an empty one.
import ./driving { Load }
import ./floors { Floor, Kind }
import ./grid { Cell, Heading, Pose }
import ./legs { Leg }
import ./rules { Scene }

pub table stop_kind(load: Load) -> Kind {
  :empty  => :charger
  :loaded => :station
}

// `outward` goes from a shelf to the stop, and `homeward` goes back.
pub data Trip { outward: List<Pose>, homeward: List<Pose> }

pub spec fn Trip.is_legal(self, scene: Scene, shelf: Cell, stop: Cell) -> Bool {
  opaque
  middle = @outward.last() else return false
  scene.floor.kind(shelf) == :shelf
    and middle.cell == stop
    and scene.is_way_out(shelf, middle, @outward)
    and scene.is_way_back(middle, shelf, @homeward)
}

// The round trips through one pose. Both legs share its heading, since a robot that arrives one way
// may not be able to turn and leave another.
type Tour { floor: Floor, load: Load, stop: Pose, outward: Leg, homeward: Leg, shelves: Set<Cell> }
  claim searches_from(@outward, @floor, @load, :backward, @stop)
  claim searches_from(@homeward, @floor, @load, :onward, @stop)
  claim every shelf: Cell {
    @shelves.has(shelf) == (@outward.docks.has(shelf) and @homeward.docks.has(shelf))
  }

spec fn searches_from(
  leg: Leg,
  floor: Floor,
  load: Load,
  direction: driving.Direction,
  root: Pose,
) -> Bool {
  search = leg.search
  identical(search.floor, floor)
    and search.load == load
    and search.direction == direction
    and search.root == root
}

fn Tour.new(floor: Floor, load: Load, stop: Pose) -> Tour {
  Tour {
    floor,
    load,
    stop,
    outward: Leg(floor, load, :backward, stop),
    homeward: Leg(floor, load, :onward, stop),
    shelves: Set(),
  }
}

fn Tour.is_finished(self) -> Bool {
  @outward.leads_nowhere()
    or @homeward.leads_nowhere()
    or (@outward.search.is_finished() and @homeward.search.is_finished())
}

// The legs take turns, so that a stop that's shut in on one side is given up on quickly.
fn Tour.advance(edit self) {
  added = @outward.advance() + @homeward.advance()
  @shelves.extend(added.filter(shelf => @outward.docks.has(shelf) and @homeward.docks.has(shelf)))
}

fn Tour.trip(self, shelf: Cell) -> Trip {
  require @shelves.has(shelf)
  claim result.is_legal(Scene(@floor, @load), shelf, @stop.cell)

  Trip { outward: @outward.route(shelf), homeward: @homeward.route(shelf) }
}

// Poses that are on a circuit with the stop, and so serve the same shelves.
fn Tour.circuit(self) -> List<Pose> {
  claim result.has(@stop)
  claim every pose: Pose, shelf: Cell {
    if result.has(pose) {
      Scene(@floor, @load).has_trip_through(pose, shelf)
        == Scene(@floor, @load).has_trip_through(@stop, shelf)
    }
  } by {
    rules.a_circuit_shares_its_trips(Scene(@floor, @load), @stop, pose, shelf)
  }

  @outward.search.found.keys().filter(pose => @homeward.search.found.has(pose))
}

proof fn finds_just_its_trips(tour: Tour) {
  claim every shelf in tour.shelves {
    Scene(tour.floor, tour.load).has_trip_through(tour.stop, shelf)
  } by {
    legs.can_be_driven(tour.outward, shelf)

    // A trip needs the way back too.
    legs.can_be_driven(tour.homeward, shelf)
  }

  claim every shelf: Cell {
    if tour.is_finished() and Scene(tour.floor, tour.load).has_trip_through(tour.stop, shelf) {
      tour.shelves.has(shelf)
    }
  } by {
    legs.misses_no_shelf(tour.outward, shelf)
    legs.misses_no_shelf(tour.homeward, shelf)
  }
}

pub fn find(floor: Floor, load: Load, stop: Cell, shelf: Cell) -> Trip? {
  claim if result is some(trip) { trip.is_legal(Scene(floor, load), shelf, stop) }
  claim every heading: Heading {
    if Scene(floor, load).has_trip_through(Pose(stop, heading), shelf) { result is not none }
  }

  for at, heading in Heading.all {
    invariant every tried in Heading.all[..at] {
      not Scene(floor, load).has_trip_through(Pose(stop, tried), shelf)
    }

    var tour = Tour(floor, load, Pose(stop, heading))
    while not tour.is_finished() and not tour.shelves.has(shelf) { tour.advance() }
    proof finds_just_its_trips(tour)
    if tour.shelves.has(shelf) { return tour.trip(shelf) }
  }

  none
}

// Poses that all lead to one another, and the shelves that have a round trip through them.
pub data Circuit { poses: List<Pose>, shelves: Set<Cell> }

pub spec fn Circuit.is_in(self, scene: Scene) -> Bool {
  every pose: Pose, shelf: Cell {
    if @poses.has(pose) { @shelves.has(shelf) == scene.has_trip_through(pose, shelf) }
  }
}

pub fn circuit_through(floor: Floor, load: Load, stop: Pose) -> Circuit {
  claim result.poses.has(stop) and result.is_in(Scene(floor, load))

  var tour = Tour(floor, load, stop)
  while not tour.is_finished() { tour.advance() }
  proof finds_just_its_trips(tour)
  Circuit { poses: tour.circuit(), shelves: tour.shelves }
}

// The shelves that have a round trip through any stop, and the stops that have one to any shelf.
pub data Served { shelves: Set<Cell>, stops: Set<Cell> }

pub fn served(floor: Floor, load: Load) -> Served {
  spec scene = Scene(floor, load)
  claim every shelf: Cell {
    result.shelves.has(shelf) == scene.has_round_trip(shelf, stop_kind(load))
  }

  claim every stop: Cell {
    result.stops.has(stop) == (floor.kind(stop) == stop_kind(load) and scene.is_in_use(stop))
  }

  var shelves = Set<Cell>(), in_use = Set<Cell>(), toured = Set<Pose>()
  stops = grid.poses_at(floor.cells_of(stop_kind(load)))
  for at, stop in stops {
    invariant every shelf in shelves { scene.has_round_trip(shelf, stop_kind(load)) }
    invariant every cell in in_use {
      floor.kind(cell) == stop_kind(load) and scene.is_in_use(cell)
    }

    invariant every done in stops[..at] { toured.has(done) }
    invariant every pose: Pose, shelf: Cell {
      if toured.has(pose) and scene.has_trip_through(pose, shelf) {
        shelves.has(shelf) and in_use.has(pose.cell)
      }
    }

    if toured.has(stop) { continue }

    circuit = circuit_through(floor, load, stop)
    passed = circuit.poses.filter(pose => floor.kind(pose.cell) == stop_kind(load))
    shelves.add_all(circuit.shelves)
    if circuit.shelves.keys().first() is some(shelf) {
      prove every pose in passed {
        scene.has_trip_through(pose, shelf) and scene.is_in_use(pose.cell)
      }

      in_use.extend(passed.map(pose => pose.cell))
    }

    toured.extend(passed)
  }

  Served { shelves, stops: in_use }
}
