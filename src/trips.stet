// Round trips between shelves and a stop, which is a packing station for a loaded robot and a
// charger for an empty one.
import ./driving { Load }
import ./floors { Floor, Kind }
import ./grid { Cell, Heading, Pose }
import ./legs { Leg }
import ./rules { Scene }

pub table stop_kind(load: Load) -> Kind {
  :empty  => :charger
  :loaded => :station
}

// `outward` goes from a shelf to the stop, and `homeward` goes back.
pub data Trip { outward: List<Pose>, homeward: List<Pose> }

pub spec fn Trip.is_legal(self, scene: Scene, shelf: Cell, stop: Cell) -> Bool {
  middle = @outward.last() else return false
  scene.floor.kind(shelf) == :shelf
    and middle.cell == stop
    and scene.is_way_out(shelf, middle, @outward)
    and scene.is_way_back(middle, shelf, @homeward)
}

// The round trips through one pose. Both legs share its heading, since a robot that arrives one way
// may not be able to turn and leave another.
type Tour { floor: Floor, load: Load, stop: Pose, outward: Leg, homeward: Leg, shelves: Set<Cell> }
  claim searches_from(@outward, @floor, @load, :backward, @stop)
  claim searches_from(@homeward, @floor, @load, :onward, @stop)
  claim every shelf in @shelves { @outward.docks.has(shelf) and @homeward.docks.has(shelf) }

spec fn searches_from(
  leg: Leg,
  floor: Floor,
  load: Load,
  direction: driving.Direction,
  root: Pose,
) -> Bool {
  search = leg.search
  identical(search.floor, floor)
    and search.load == load
    and search.direction == direction
    and search.root == root
}

fn Tour.new(floor: Floor, load: Load, stop: Pose) -> Tour {
  Tour {
    floor,
    load,
    stop,
    outward: Leg(floor, load, :backward, stop),
    homeward: Leg(floor, load, :onward, stop),
    shelves: Set(),
  }
}

fn Tour.is_finished(self) -> Bool {
  @outward.leads_nowhere()
    or @homeward.leads_nowhere()
    or (@outward.search.is_finished() and @homeward.search.is_finished())
}

// The legs take turns, so that a stop that's shut in on one side is given up on quickly.
fn Tour.advance(edit self) {
  for shelf in @outward.advance() + @homeward.advance() {
    if @outward.docks.has(shelf) and @homeward.docks.has(shelf) { @shelves.add(shelf) }
  }
}

pub fn find(floor: Floor, load: Load, stop: Cell, shelf: Cell) -> Trip? {
  claim if result is some(trip) { trip.is_legal(Scene(floor, load), shelf, stop) }

  for heading in Heading.all {
    var tour = Tour(floor, load, Pose(stop, heading))
    while not tour.is_finished() {
      tour.advance()
      if tour.shelves.has(shelf) {
        return Trip { outward: tour.outward.route(shelf), homeward: tour.homeward.route(shelf) }
      }
    }
  }

  none
}

// The shelves that have a round trip through any stop.
pub fn served_shelves(floor: Floor, load: Load) -> Set<Cell> {
  claim every shelf in result { Scene(floor, load).has_round_trip(shelf, stop_kind(load)) }

  var served = Set<Cell>(), toured = Set<Pose>()
  for stop in floor.cells_of(stop_kind(load)) {
    invariant every shelf in served { Scene(floor, load).has_round_trip(shelf, stop_kind(load)) }

    for heading in Heading.all {
      if toured.has(Pose(stop, heading)) { continue }

      var tour = Tour(floor, load, Pose(stop, heading))
      while not tour.is_finished() { tour.advance() }
      prove every shelf in tour.shelves {
        Scene(floor, load).has_round_trip(shelf, stop_kind(load))
      } by {
        legs.can_be_driven(tour.outward, shelf)
        legs.can_be_driven(tour.homeward, shelf)
      }

      served.add_all(tour.shelves)

      // Stops on the same circuit serve the same shelves.
      for pose, _ in tour.outward.search.found {
        if tour.homeward.search.found.has(pose) { toured.add(pose) }
      }
    }
  }

  served
}
