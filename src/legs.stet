// One leg of a round trip: a search from one pose that notes the shelves where a robot could park,
// or, going backward, the shelves that it could have pulled out from.
//
// A shelf's vacant place counts only in that last maneuver. So the rest of a route suits any shelf,
// and one search serves them all.
import ./driving { Direction, Load }
import ./floors { Floor }
import ./grid { Cell, Heading, Pose }
import ./rules { Scene }
import ./searches { Search }

// The maneuver between a pose in the lane and one under the shelf next to it: a turn in the lane,
// if that's needed, and a drive of one cell.
pub data Dock { in_lane: Pose, parked: Pose }

fn Dock.lined_up(self) -> Pose { Pose(@in_lane.cell, @parked.heading) }

// The side of the lane that the shelf is on.
spec fn side_of(direction: Direction, parked: Pose) -> Heading {
  if direction == :onward { parked.heading } else { parked.heading.opposite() }
}

// The maneuver for the shelf on this side of a pose, if there's a shelf there and it can be done.
pub fn dock(floor: Floor, load: Load, direction: Direction, in_lane: Pose, side: Heading) -> Dock? {
  claim if result is some(found) {
    found.in_lane == in_lane and Scene(floor, load).can_dock(direction, in_lane, found.parked)
  }

  claim every parked: Pose {
    if Scene(floor, load).can_dock(direction, in_lane, parked)
        and side_of(direction, parked) == side {
      result?.parked == parked
    }
  }

  shelf = in_lane.cell.toward(side)
  if floor.kind(shelf) != :shelf { return none }

  drive = match direction {
    :onward => Pose(in_lane.cell, side)
    :backward => Pose(shelf, side.opposite())
  }

  if not driving.can_drive(floor, load, drive, shelf) { return none }
  if in_lane.heading != drive.heading and not driving.can_turn(floor, load, in_lane.cell, shelf) {
    return none
  }

  Dock { in_lane, parked: Pose(shelf, drive.heading) }
}

// The poses under shelves that a robot can park in from here, or can have pulled out from.
pub fn parked_poses(floor: Floor, load: Load, direction: Direction, in_lane: Pose) -> List<Pose> {
  claim every parked: Pose {
    result.has(parked) == Scene(floor, load).can_dock(direction, in_lane, parked)
  }

  Heading.all.filter_map(side => dock(floor, load, direction, in_lane, side)?.parked)
}

pub type Leg { pub readonly search: Search, pub readonly docks: Map<Cell, Dock> }
  claim every shelf, found in @docks {
    found.parked.cell == shelf
      and @search.found.has(found.in_lane)
      and @search.scene().can_dock(@search.direction, found.in_lane, found.parked)
  }
  claim every in_lane: Pose, parked: Pose {
    if @search.has_returned(in_lane)
        and @search.scene().can_dock(@search.direction, in_lane, parked) {
      @docks.has(parked.cell)
    }
  }

pub fn Leg.new(floor: Floor, load: Load, direction: Direction, root: Pose) -> Leg {
  Leg { search: Search(floor, load, direction, root), docks: Map() }
}

// Searches one pose further, and returns the shelves that this adds.
pub fn Leg.advance(edit self) -> List<Cell> {
  claim every shelf: Cell {
    @docks.has(shelf) == ((old @docks).has(shelf) or result.has(shelf))
  }

  var shelves = List<Cell>()
  pose = @search.next() else return shelves
  for parked in parked_poses(@search.floor, @search.load, @search.direction, pose) {
    if @docks.has(parked.cell) { continue }

    @docks[parked.cell] = Dock { in_lane: pose, parked }
    shelves.push(parked.cell)
  }

  shelves
}

pub fn Leg.leads_nowhere(self) -> Bool { @search.is_finished() and @docks.is_empty() }

pub fn Leg.route(self, shelf: Cell) -> List<Pose> {
  require @docks.has(shelf)
  claim match @search.direction {
    :onward => @search.scene().is_way_back(@search.root, shelf, result)
    :backward => @search.scene().is_way_out(shelf, @search.root, result)
  }

  found = @docks[shelf]
  var route = @search.route(found.in_lane)
  needs_turn = found.in_lane != found.lined_up()
  match @search.direction {
    :onward => {
      if needs_turn { route.push(found.lined_up()) }
      route.push(found.parked)
    }
    :backward => {
      if needs_turn { route.insert(0, found.lined_up()) }
      route.insert(0, found.parked)
    }
  }

  route
}

pub proof fn can_be_driven(leg: Leg, shelf: Cell) {
  require leg.docks.has(shelf)
  claim leg.search.scene().has_leg(leg.search.direction, leg.search.root, shelf)
}

pub proof fn misses_no_shelf(leg: Leg, shelf: Cell) {
  require leg.search.scene().has_leg(leg.search.direction, leg.search.root, shelf)
  claim if leg.search.is_finished() { leg.docks.has(shelf) } by {
    searches.misses_nothing(leg.search)
  }
}
