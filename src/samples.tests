// Floors for the tests to share, and what the program makes of a floor.
import random
import ./floors { Floor, Kind, Marking }
import ./grid { Cell, Heading }
import ./map_file
import ./moves
import ./floor_view
import ./reports { Report }

pub fn drawn(picture: Str) -> Floor {
  map_file.decode(picture) catch bad { panic("line {bad.number} of the picture is wrong") }
}

pub fn check_floor(floor: Floor) -> Report { reports.judge(floor).with_breakdowns() }

// The cells that show this sign, in reading order.
pub fn showing(floor: Floor, sign: Str) -> List<Cell> {
  report = check_floor(floor)
  floor.cells().filter(
    cell => report.finding_at(cell) is some(finding)
      and floor_view.mark_of(finding.problem).sign == sign
  )
}

// The export, without its row of headings.
pub fn exported_rows(floor: Floor) -> List<Text> {
  moves.to_csv(moves.allowed(floor)).lines()[1..].map(row => "{row}")
}

type SmallSide = Int where 1 <= it <= 6

// A generated floor. Its seed picks how crowded it is, so that some pass and some are in pieces.
pub data Sketch { width: SmallSide, height: SmallSide, seed: u64 }

const stamps: List<Kind> = [
  :shelf,
  :shelf,
  :station,
  :station,
  :charger,
  :charger,
  :wall,
  :queue,
  :bay,
]

pub fn Sketch.floor(self) -> Floor {
  var floor = Floor(@width, @height), rng = random.new(@seed)
  stamp_percent = 10 + rng.below(30)
  arrow_percent = 45 + rng.below(55)
  for cell in floor.cells() {
    if rng.below(100) < stamp_percent { floor.stamp(cell, stamps[rng.below(stamps.size)]) }
    floor.set_marking(cell, if rng.below(100) < 85 { :turning_spot } else { :bare })
    for heading in Heading.all {
      if floor.has(cell.toward(heading)) {
        floor.set_arrow(cell, heading, rng.below(100) < arrow_percent)
      }
    }
  }

  floor
}

// Half are scribbles, which never pass, and half are a good map with a few slips, which may.
pub fn assorted_floors(count: Size) -> List<Floor> {
  List.filled_by(count, seed => {
    if seed % 2 == 0 {
      Sketch { width: 6, height: 4 + seed % 3, seed: u64(seed) }.floor()
    } else {
      with_slips(drawn(two_loops), u64(seed))
    }
  })
}

// Queues take the place of about half of the plain cells, so that they bend, fork and cross.
pub fn with_queues(take floor: Floor, seed: u64) -> Floor {
  var rng = random.new(seed)
  for cell in floor.cells_of(:plain) {
    if rng.below(2) == 0 { floor.stamp(cell, :queue) }
  }

  floor
}

// One to four cells of any kind become empty only or narrow.
pub fn with_markings(take floor: Floor, seed: u64) -> Floor {
  var rng = random.new(seed)
  for _ in 0..=rng.below(4) {
    cell = Cell(rng.below(floor.width), rng.below(floor.height))
    floor.set_marking(cell, if rng.below(2) == 0 { :empty_only } else { :narrow })
  }

  floor
}

// Few floors with both slips and markings pass, so a third of these have just the markings.
pub fn marked_floors(count: Size) -> List<Floor> {
  floors = assorted_floors(count)
  List.filled_by(count, at => {
    // With its own seed, a floor would be marked just where its first slip is.
    with_markings(if at % 3 == 0 { drawn(two_loops) } else { floors[at] }, u64(count + at))
  })
}

pub fn marked(take floor: Floor, cell: Cell, marking: Marking) -> Floor {
  floor.set_marking(cell, marking)
  floor
}

fn with_slips(take floor: Floor, seed: u64) -> Floor {
  var rng = random.new(seed)
  for _ in 0..=rng.below(5) {
    cell = Cell(rng.below(floor.width), rng.below(floor.height))
    heading = Heading.all[rng.below(4)]
    match rng.below(4) {
      0 => floor.stamp(cell, stamps[rng.below(stamps.size)])
      1 => floor.set_marking(cell, if floor.is_turning_spot(cell) { :bare } else { :turning_spot })
      else => if floor.has(cell.toward(heading)) {
        floor.set_arrow(cell, heading, not floor.has_arrow(cell, heading))
      }
    }
  }

  floor
}

pub const two_loops = """
   .   .   S   .   S   .   .
           |       |
   .  (.)>(.)>(.)>(.)>(.)  .
       ^       v       v
   C = .   .   Q   .   P   .
       ^       v       v
   B = .   S   P   .   . = C
       ^   |   v       v
   .  (.)<(.)<(.)< . <(.)  .

   .   .   .   .   .   .   .
  """

// About the smallest one-way map that passes.
pub const small_loop = """
   .   .   S   .   .
           |
   .  (.)>(.)>(.)  .
       ^       v
   C = .   .   .   .
       ^       v
   .  (.)< P <(.)  .

   .   .   .   .   .
  """

// No loaded robot can turn into the queue, since 3,1 isn't a turning spot.
pub const queue_loop = """
   .   .   .   .   .   .   .

   .  (.)> . > . > . >(.)  .
       ^       v       v
   C = .   .   Q   .   .   .
       ^       v       v
   S =(.)< . <(P)< . <(.)  .

   .   .   .   .   .   .   .
  """

// The same with a turning spot at 3,1, so that it passes, with two ways to the station.
pub fn forked_loop() -> Floor { marked(drawn(queue_loop), Cell(3, 1), :turning_spot) }

// The forked loop with one more stamp, which a two-way arrow joins to the cell on that side of it.
pub fn with_spur(kind: Kind, cell: Cell, side: Heading) -> Floor {
  var floor = forked_loop()
  floor.stamp(cell, kind)
  floor.set_arrow(cell, side, true)
  floor.set_arrow(cell.toward(side), side.opposite(), true)
  floor
}

const hall_file: [u8] = embed "../examples/hall.txt"

pub fn hall_text() -> Text { hall_file.utf8() else panic("it's text") }

pub fn hall() -> Floor { drawn(hall_text()) }
