import ./samples { Sketch }

const picture = """
   S   B = #
   |
  (.)> Q > P
   ^       v
   . < . < C

  """

test "a picture is read cell by cell, and written back the same" {
  floor = decode(picture)
  expect (floor.width, floor.height) == (3, 3)
  expect floor.cells().map(cell => floor.kind(cell))
    == [:shelf, :bay, :wall, :plain, :queue, :station, :plain, :plain, :charger]
  expect floor.cells().filter(cell => floor.is_turning_spot(cell)) == [Cell(0, 1)]
  expect arrows(floor, :north) == [Cell(0, 1), Cell(0, 2)]
  expect arrows(floor, :east) == [Cell(1, 0), Cell(0, 1), Cell(1, 1)]
  expect arrows(floor, :south) == [Cell(0, 0), Cell(2, 1)]
  expect arrows(floor, :west) == [Cell(2, 0), Cell(1, 2), Cell(2, 2)]
  expect encode(floor) == picture
}

fn arrows(floor: Floor, heading: Heading) -> List<Cell> {
  floor.cells().filter(cell => floor.has_arrow(cell, heading))
}

test "any floor reads back as it was written" (sketch: Sketch) {
  floor = sketch.floor()
  expect decode(encode(floor)) == floor
  marked = samples.with_markings(floor, sketch.seed)
  expect decode(encode(marked)) == marked
}

test "any kind of cell can be empty only or narrow" {
  kind = each(Kind.all)
  text = "\{{kind.symbol}}=]{kind.symbol}[\n"
  floor = decode(text)
  expect floor.cells().map(cell => (floor.kind(cell), floor.marking(cell)))
    == [(kind, :empty_only), (kind, :narrow)]
  expect encode(floor) == text
}

test "brackets that aren't one marking's pair are refused" {
  expect decode(each(`{.`, ` .}`, `{.)`, `{.[`, "].", "].]", "[.]", "(.[")) fails BadLine {
    number: 1,
  }
}

test "an editor's line endings and trailing blanks do no harm" {
  expect decode(picture.replace("\n", "  \r\n") + "\r\n") == decode(picture)
}

test "what isn't understood is refused, with its line" {
  expect decode(each("", "\n .", "shopping list", " X", "(.", " . >", " ż")) fails BadLine {
    number: 1,
  }

  expect decode(each(" .\n v", " .\n >\n .", " .\n     v\n .")) fails BadLine { number: 2 }
  expect decode(each(" .   .\n\n .", " .\n\n .   .")) fails BadLine { number: 3 }
}

test "a mistyped picture is either refused, or kept whole" (place: u8, typo: Char) {
  at = Int(place) % picture.size
  text = "{picture[..at]}{typo}{picture[at + 1..]}"
  floor = decode(text) catch _ { return }
  expect encode(floor).words().list() == text.words().list()
}
