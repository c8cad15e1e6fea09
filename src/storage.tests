import file_details
import random
import system { FakeDisk }
import tasks
import ./grid { Cell }
import ./samples { drawn }

with Fs, Disk, FileInfo, FileControl = FakeDisk.new()

test "after any failures of the disk, the file is a whole map, and the next save works" {
  Fs.files["hall.txt"] = copy " .\n".bytes
  var files = open("hall.txt", "moves.csv")
  simulate(() => {
    for picture in [" S", " P"] {
      files.save(drawn(picture)) catch _ {}
    }
  })

  expect [" .\n", " S\n", " P\n"].any(text => Fs.files["hall.txt"] == text.bytes)

  // Going back to the first map has to be saved too, since a failed save may have replaced it.
  last = each(" .\n", " C\n")
  files.save(drawn(last))
  expect Fs.files["hall.txt"] == last.bytes
}

test "undoing a new map's first change is saved, though saving that change seemed to fail" {
  var files = open("hall.txt", "moves.csv"), painted = new_floor()
  painted.stamp(Cell(0, 0), :shelf)
  simulate(() => {
    files.save(painted) catch _ {}
  })

  files.save(new_floor())
  expect open("hall.txt", "moves.csv").saved == new_floor()
}

test "an export doesn't take the place of a new map that has no file yet" {
  var files = open("hall.txt", "./hall.txt")
  expect files.export(files.saved) == "Not exported: that would overwrite the map."
  files.save(drawn(" S"))
  expect Fs.files["hall.txt"] == " S\n"
}

test "an export through a link doesn't take the place of a new map" {
  file_details.make_symlink("hall.txt", "moves.csv")
  var files = open("hall.txt", "moves.csv")
  expect files.export(files.saved) == "Not exported: that would overwrite the map."
  files.save(drawn(" S"))
  expect Fs.files["hall.txt"] == " S\n"
}

test "an export to any name for the map is refused, and leaves every file as it was" {
  Fs.ignores_case = true
  io.make_folders("fleet")
  file_details.make_symlink("hall.txt", "link")
  file_details.make_symlink("../link", "fleet/link")
  file_details.make_symlink(".", "here")
  if each(false, true) { io.save("hall.txt", " S\n") }

  names: List<Path> = [
    "hall.txt", "HALL.TXT", "fleet/../hall.txt", "here/hall.txt", "link", "fleet/link",
  ]
  files = open(names[each(0..names.size)], names[each(0..names.size)])
  before = (copy Fs.files, io.list_names("."), io.list_names("fleet"))
  expect files.export(files.saved) == "Not exported: that would overwrite the map."
  expect (Fs.files, io.list_names("."), io.list_names("fleet")) == before
}

test "another editor's map isn't overwritten, though this one was once refused the same map" {
  io.save("hall.txt", " .\n")
  var files = open("hall.txt", "moves.csv")
  io.save("hall.txt", " P\n")
  expect files.save(drawn(" S")) fails _
  io.save("hall.txt", " S\n")
  expect files.save(drawn(" C")) fails Error { message: "another program has changed hall.txt" }
  expect Fs.files["hall.txt"] == " S\n"
}

test "of two editors that save at once, the second is refused" {
  run_as_written()
  io.save("hall.txt", " .\n")
  opened = open("hall.txt", "moves.csv")
  texts: List<Text> = [" S\n", " P\n"]
  saved = tasks.map(texts, text => {
    var files = copy opened
    files.save(map_file.decode(text)) catch Error(e) { return e.message }
    text
  })

  expect saved.count(text => text == "another program has changed hall.txt") == 1
  expect saved.count(text => Fs.files["hall.txt"] == text.bytes) == 1
}

test "among editors that take turns, a save works only on a file that's as its editor left it" {
  texts: List<Text> = [" .\n", " S\n", " P\n", " C\n"]
  var rng = random.new(u64(each(0..20)))
  io.save("hall.txt", texts[0])
  var editors = List.filled(3, open("hall.txt", "moves.csv")), left = List.filled(3, texts[0])
  for _ in 0..30 {
    (who, text) = (rng.below(3), texts[rng.below(texts.size)])
    if text == left[who] { continue }

    found = io.read_text("hall.txt")
    if found == left[who] or found == text {
      editors[who].save(drawn(text))
      expect Fs.files["hall.txt"] == text.bytes
      left[who] = text
    } else {
      expect editors[who].save(drawn(text)) fails _
      expect Fs.files["hall.txt"] == found.bytes
    }
  }
}

test "saves that keep failing don't each keep a copy of the map" {
  run_as_written()
  io.save("hall.txt", " .\n")
  match each(0..3) {
    0 => Fs.free_bytes = 0
    1 => file_details.chmod("hall.txt", 0o444)
    else => Fs.syncs_before_failure = 0
  }

  // The map's text is 10 KB.
  failures = tasks.isolated(limits: tasks.Limits { memory: 1 << 20 }, () => {
    var files = open("hall.txt", "moves.csv"), floor = Floor(60, 40), count = 0
    for cell in floor.cells()[..200] {
      floor.stamp(cell, :shelf)
      files.save(floor) catch _ { count += 1 }
    }

    count
  })

  expect failures == 200
}

const one_move =
  "from_x,from_y,to_x,to_y,heading,loaded,loaded_turn\n0,0,1,0,east,any_shelf,no_shelf\n"

const not_an_export = "Not exported: moves.csv isn't an export."

test "each export replaces just an empty file or an earlier export, through any link" (
  tail: List<u8>,
) {
  run_as_written()
  target: Path = if each(false, true) { "other.txt" } else { "moves.csv" }
  if target.display() != "moves.csv" { file_details.make_symlink("other.txt", "moves.csv") }
  files = open("hall.txt", "moves.csv")
  starts = ["", "from_x,from_y", "from_x,from_y,", "FROM_X,FROM_Y,", "from_x;from_y;", " S > P\n"]
  for lead in ["", "\u{feff}", "\u{feff}\u{feff}", "\n"] {
    for found in starts.flat_map(start => [concat([lead, start]), concat([lead, start, tail])]) {
      io.save(target, found)
      may_go = found.is_empty()
        or found.starts_with("from_x,from_y,")
        or found.starts_with("\u{feff}from_x,from_y,")
      said = files.export(drawn(" . > ."))
      if may_go {
        expect said == "Exported 1 move to moves.csv." and io.read(target) == one_move.bytes
      } else {
        expect said == not_an_export and io.read(target) == found
      }
    }
  }
}

test "an export leaves a file that can't be read alone, and gives the reason" {
  found = each("", "from_x,from_y,", " S\n")
  io.save("moves.csv", found)
  file_details.chmod("moves.csv", 0o200)
  expect open("hall.txt", "moves.csv").export(drawn(" . > ."))
    == "Not exported: moves.csv: access is denied"
  expect Fs.files["moves.csv"] == found.bytes
}

test "no failure of the disk lets an export replace another file" {
  io.save("moves.csv", "sku,count")
  files = open("hall.txt", "moves.csv")
  simulate(() => {
    expect files.export(drawn(" . > .")).starts_with("Not exported: ")
  })

  expect Fs.files["moves.csv"] == "sku,count"
}

test "an export doesn't replace a map that another editor creates at the same time" {
  exporter = open("a.txt", "b.txt")
  var painter = open("b.txt", "moves.csv")
  simulate(only: [], () => {
    (is_saved, said) = tasks.all(
      () => {
        painter.save(drawn(" S")) catch _ { return false }
        true
      },
      () => exporter.export(drawn(" . > .")),
    )
    expect said.starts_with("Not exported") == is_saved
    expect io.read_text("b.txt") == if is_saved { " S\n" } else { one_move }
  })
}

test "an export refuses a large file without reading it all" {
  run_as_written()
  io.open_to_write("moves.csv").resize(4 << 20)
  said = tasks.isolated(limits: tasks.Limits { memory: 1 << 20 }, () => {
    open("hall.txt", "moves.csv").export(drawn(" . > ."))
  })

  expect said == not_an_export
}

test "an export leaves a device or a folder alone" {
  Fs.files["/dev/printer"] = []
  io.make_folders("fleet")
  expect open("hall.txt", "/dev/printer").export(drawn(" . > ."))
    == "Not exported: /dev/printer isn't an export."
  expect Fs.files["/dev/printer"].is_empty()
  expect open("hall.txt", "fleet").export(drawn(" . > .")) == "Not exported: fleet: it's a folder"
}
