// Writes the program's three files: the map, the unsaved file and the export.
import file_changes { Snapshot }
import file_details
import io
import sha256 { sha256 }
import ./floors { Floor }
import ./map_file
import ./moves

// This just fills a terminal of 80 by 24.
fn new_floor() -> Floor { Floor(19, 8) }

// `saved` is the floor in the file. `own_hashes` has a hash of what was last read or written, and
// of what any failed saves since then may have left there. Anything else is someone else's work.
pub type Storage {
  path: Path,
  export_path: Path,
  pub readonly saved: Floor,
  own_hashes: List<[u8; 32]>,
  // The last save failed, and may have replaced the file all the same.
  is_in_doubt: Bool = false,
}

pub data Error { message: Text }

// A missing file is a new map, which isn't created until something is painted.
pub fn open(path: Path, export_path: Path) -> Storage {
  text = io.read_text(path) catch e {
    if e.reason is :missing {
      return Storage { path, export_path, saved: new_floor(), own_hashes: [] }
    }

    fail Error { message: "{e.unquoted()}" }
  }

  saved = map_file.decode(text) catch bad {
    fail Error { message: "{path.display()}: line {bad.number} isn't part of a map" }
  }

  Storage { path, export_path, saved, own_hashes: [sha256(text)] }
}

pub fn Storage.save(edit self, floor: Floor) {
  claim if succeeds { @saved == floor and not @is_in_doubt } else { @is_in_doubt }

  // It skips the write only if the file is known to have had this floor.
  claim if succeeds and (floor != old @saved or old @is_in_doubt) { io.update returned _ }

  if floor == @saved and not @is_in_doubt { return }

  @is_in_doubt = true
  text = map_file.encode(floor)
  io.update(@path, found => {
    if found is some(bytes) and bytes != text.bytes and not @own_hashes.has(sha256(bytes)) {
      fail Error { message: "another program has changed {@path.display()}" }
    }

    @own_hashes.push_unique(sha256(text))
    copy text.bytes
  }) catch io.Error(e) {
    fail Error { message: "{e.unquoted()}" }
  }

  @saved = floor
  @own_hashes = [sha256(text)]
  @is_in_doubt = false
}

// A map that can't be saved goes to a new file beside its own, such as hall.txt.unsaved. This
// returns that file's name.
pub fn Storage.write_unsaved_file(self, floor: Floor) -> Text {
  // It never changes a file that was already there.
  claim never uses files except [io.save_new]
  claim before io.save_new(_, contents, _) { contents == map_file.encode(floor) }
  claim if succeeds { io.save_new returned _ }

  text = map_file.encode(floor)
  var number = 1
  loop {
    suffix = if number == 1 { "unsaved" } else { "unsaved{number}" }
    name = "{@path.display()}.{suffix}"
    io.save_new("{@path}.{suffix}", text) catch e {
      if e.reason is not :exists {
        fail Error { message: "{name} can't be written either: {e.reason}" }
      }

      number += 1
      continue
    }

    return name
  }
}

const would_overwrite = "Not exported: that would overwrite the map."

const byte_order_mark = "\u{feff}"
const export_start = "from_x,from_y,"

spec fn is_empty_or_export(contents: [u8]) -> Bool {
  contents.is_empty()
    or "from_x,from_y,".bytes.is_prefix_of(contents)
    or "\u{feff}from_x,from_y,".bytes.is_prefix_of(contents)
}

fn may_replace(contents: [u8]) -> Bool {
  claim result == is_empty_or_export(contents)

  contents.is_empty()
    or (contents.strip_prefix(byte_order_mark) else contents).starts_with(export_start)
}

// Looks only at the file's kind and first bytes, since reading a pipe, a device or a huge file
// whole could hang the editor or use up its memory.
fn is_other_file(path: Path) -> Bool {
  found = io.stat(path) else return false
  if found.kind is not :file | :folder { return true }

  var input = io.reader(path)
  _ = input.fill(byte_order_mark.size + export_start.size)
  not may_replace(input.buffered())
}

// Returns what to tell the technician.
pub fn Storage.export(self, floor: Floor) -> Text {
  claim before Snapshot.replace_if_unchanged(_, path, contents, _) {
    path == @export_path and contents == moves.to_csv(moves.allowed(floor))
  }

  // The write goes ahead only if the file is still missing, empty or an earlier export.
  claim before Snapshot.replace_if_unchanged(earlier, _, _, _) {
    if earlier.bytes is some(contents) { is_empty_or_export(contents) }
  }

  claim before Snapshot.replace_if_unchanged(_, _, _, _) {
    last io.is_same_file(@path, @export_path) returned false
  }

  claim before io.remove(path, _) {
    Snapshot.replace_if_unchanged returned _
      and any file_details.resolve_link(link) returned target {
        link == @export_path and target == path
      }
  }

  claim never uses files except [files.read, Snapshot.replace_if_unchanged, io.remove]

  allowed = moves.allowed(floor)
  not_an_export = "Not exported: {@export_path.display()} isn't an export."
  {
    if io.is_same_file(@path, @export_path) { return would_overwrite }
    if is_other_file(@export_path) { return not_an_export }

    // Another program may have written the file since that first look.
    earlier = file_changes.snapshot(@export_path)
    if earlier.bytes is some(contents) and not may_replace(contents) { return not_an_export }

    earlier.replace_if_unchanged(@export_path, moves.to_csv(allowed))

    // A new map has no file yet, so only now can it show that both paths name the same one.
    if io.is_same_file(@path, @export_path) {
      io.remove(file_details.resolve_link(@export_path))
      return would_overwrite
    }
  } catch e {
    return "Not exported: {e.unquoted()}"
  }

  "Exported {allowed.size.with_noun("move", "moves")} to {@export_path.display()}."
}
