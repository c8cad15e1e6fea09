# Robot Lane Painter

Robot Lane Painter is a full-screen terminal editor for the road map of a warehouse's robots. You paint one-way lanes and turning spots, and stamp shelves, packing stations, chargers, queues and waiting bays. As you paint, it checks that every shelf can be carried to a packing station and back. It marks the places that a robot could enter and never leave, and the cells where one breakdown would cut off a station. When the map is ready, it exports the allowed moves as CSV.

It's proved that a map passes only if every shelf has its round trip, that a route respects heading, turning room and load, and that each exported move follows a painted arrow. What the screen shows, and what gets to the disk, is only tested. [The full list](#whats-proved-and-whats-tested) is below.

## Try it
Build the program, and open a copy of the example hall in a terminal of at least 80 by 24.

    stet build
    cp examples/hall.txt tmp/hall.txt
    tmp/main tmp/hall.txt

1. **Look at the verdict.** The top line says "PASSES, 4 warnings". Each `*` is a cell where one breakdown would cut off a station or a charger, which doesn't fail the map.
2. **Make a fault.** Press `j` and `l` to move to the corner at 1,1, and `t` to take away its turning spot. The top line says "FAILS: 1 fault, 4 warnings", and the corner shows an `X`.
3. **Find out why.** Press `n`, which goes to the next finding. The screen says "1 of 5: Trap: a loaded robot can get in and never leave." A robot with a shelf can drive north into that corner, but can't turn east there.
4. **Mend it.** Press `t` to paint the turning spot again. The top line is back to "PASSES, 4 warnings".
5. **Export the moves.** Press `e`. The screen says "Exported 154 moves to moves.csv." That file is in the folder that you ran the program from.
6. **Quit.** Press `q`. There's no key to save, since the map is saved as it changes.

To start a map of your own, name a file that isn't there. You get a bare floor of 19 by 8, and its file is created at the first change.

## Keys
| Key | What it does |
|-|-|
| arrows, `h` `j` `k` `l` | Move. Home, End, PgUp and PgDn move by ten |
| Shift-arrows, `H` `J` `K` `L` | Paint an arrow, and follow it |
| `1` `2` `0` | Use the one-way pen, the two-way pen, the eraser |
| `s` `p` `c` `u` `b` `w` `f` | Stamp a shelf, packing station, charger, queue, waiting bay, wall, plain floor |
| `t` `m` `a` | Add or remove a marking: turning spot, empty only, narrow |
| `x`, Delete, Backspace | Clear the cell of its stamp, its marking and its arrows, both in and out |
| `v` | Start or end a block. The keys above then paint, stamp, mark or clear all of it. Esc ends it too |
| `d` `i` | Copy the block or the cursor's cell, paste the copy with its top left cell at the cursor |
| `z` `y` | Undo, redo |
| `n` or Tab, `N` | Go to the next finding, the previous one |
| `r` | Play the route of the shelf under the cursor |
| `o` | Zoom out or in |
| `g` | Resize the floor |
| `e` | Export the moves |
| `?`, F1 | Open the help. PgUp and PgDn scroll it, and another key closes it |
| `q`, Ctrl-C | Quit |
| Ctrl-Z | Suspend the program. It doesn't undo |

**While a route plays,** Space pauses it or plays on. The left and right arrows, or `h` and `l`, pause it and go one step back or forward. Esc, `r` or `q` closes it.

**While you resize the floor,** the arrows, or `h` `j` `k` `l`, move its bottom right corner by one cell, or by ten with Shift. Enter accepts the size, and nothing is cut off until then. Esc or `q` cancels it.

**Copying and pasting.** A copy has each cell's kind, its marking and the arrows on all four of its sides, both in and out, so a shelf comes with the arrow that joins it to its lane. A paste puts these in place of what was there, as one step to undo. The copy lasts until the next `d`, or until you quit. If its cells don't all fit on the floor, nothing changes. If they do, it's pasted, without any arrow that would cross the floor's edge.

## How robots move
A robot drives forward along an arrow, or turns where it stands. An empty one starts at a charger, turns anywhere and drives under shelves. A loaded one can't go where another shelf stands, and turns only on a turning spot, `(·)`, with no wall, shelf, narrow cell or edge on its four sides. Its own shelf's vacant place counts as room while it pulls out or parks. So a shelf usually needs a two-way arrow to a turning spot, in an aisle two cells wide.

Two markings keep loaded robots out of a cell of any kind, and make no difference to empty ones. A cell is at most one of turning spot, empty only and narrow.

| Marking | Looks like | Meaning |
|-|-|-|
| empty only | `{·}` `{C}` | There's room, but loaded robots aren't allowed in, as at a charger or a waiting bay |
| narrow | `]·[` `]C[` | Something is in the way of a shelf, as at a fire door. It takes the room from a turning spot beside it |

A loaded robot that drives up to such a cell, and can't turn away, is trapped in front of it. A shelf with either marking can't be pulled out or parked, and its place never counts as room. A robot that breaks down in such a cell is an empty one, so it takes no room from a turning spot.

A queue cell belongs to a station if arrows lead from it to a packing station through queue cells alone, even if they also lead to a charger. It needs some one shelf that can be carried from its place to that cell, on through queue cells alone into a station, and back to its place. Waiting bays, and queues that lead only to a charger, just have to suit an empty robot.

## What the check finds
A fault fails the map, and a warning doesn't. Each is marked on the floor, and explained when the cursor is on it. A cell with several shows the one that's highest in this table. A map also fails if it has no shelf, no packing station or no charger.

| Mark | Meaning | Fails the map |
|-|-|-|
| `X` | A trap: a dead end or a closed circuit that a robot can enter, and from which it can't get back to its charger, or to its shelf's place | yes |
| `!` | A shelf, station, charger, bay or queue with no round trip, a queue that leads to no station or charger, or a station's queue that no shelf can be carried through | yes |
| `*` | One breakdown here would leave a station or a charger with no round trip to any shelf, or keep robots from fetching any of a station's shelves | no |
| `?` | A turning spot with no room to turn | no |

## The export
`e` writes moves.csv, or the file named by `--moves FILE`. It has a row for each arrow that doesn't meet a wall. Cells count from 0,0 at the top left, and north is up.

    from_x,from_y,to_x,to_y,heading,loaded,loaded_turn
    3,0,3,1,south,own_shelf,own_shelf

An empty robot may make every move and turn after it. `loaded` says which loaded robots may make it, and `loaded_turn` says which may turn at its end: those with `any_shelf`, those with their `own_shelf` as they pull it out or park it there, or none (`no_shelf`). So unless the move comes out of the shelf's place, an `own_shelf` turn is only to face that place and drive in. A move that starts or ends in an empty-only or narrow cell has `no_shelf` for both.

An export creates its file, or replaces one that's empty or is an earlier export, which begins `from_x,from_y,` after any byte-order mark. Any other file, or one that can't be read, is left as it is, even after a yes, and the screen says why.

If the map fails or has no verdict yet, `e` asks first, and `y` is the yes. A `y` that's the very next key after `e` never redoes. If the question isn't open, it does nothing, and the export's message stays on the screen.

## The map's file
A map is saved as a picture in plain text, which you can print, compare or edit. This one passes.

```
 #   .   S   .   .
         |
 .  (.)>(.)>(.)  .
     ^       v
{C}= .   .   .   .
     ^       v
 .  (.)< P <(.)  .

 .   .   .   .   .
```

A cell is three characters wide, with its symbol in the middle and any marking around it. The arrows go in the column between two cells, and on the line between two rows.

| Symbol | Meaning |
|-|-|
| `.` `#` | Plain floor, a wall |
| `S` `P` `C` | A shelf, a packing station, a charger |
| `Q` `B` | A queue, a waiting bay |
| `(.)` `{.}` `].[` | A turning spot, an empty-only cell, a narrow cell. The brackets go around any of the symbols above |
| `>` `<` `=` | An arrow east, west, both ways |
| `v` `^` `\|` | An arrow south, north, both ways |

If a file has anything else, the program names the line, and leaves the file alone.

## What's proved, and what's tested
src/rules.stet defines a legal step, a round trip, a trap and a breakdown, src/findings.stet says what a report has to mark, and src/key_rules.stet says what a key may do. The statements below are proved for every floor. They're about what the program works out. That the screen shows it, and that it gets to the disk, is only tested.

**The check**
- A map passes only if every shelf has a loaded round trip to a packing station, and an empty one to a charger.
- On a map that passes, a robot can get back to its charger, or to its shelf's place, from wherever it can go.
- On a map that passes, every cell of a station's queue can be used to bring a shelf along that queue to a station and back. Exactly the cells that can't are reported for it, and one that has another fault as well shows that one.
- No round trip that's counted takes a shelf into or out of an empty-only or narrow cell, or turns one beside a narrow cell. A map never passes with either marking on a shelf, a packing station or a station's queue.
- Every trap that a robot can get to from a charger or a shelf is marked, and nothing else is marked as one. There's one exception. If a shelf or a charger has no round trip, and its robot would end up circling lanes that other robots can get home from, the mark may be on that shelf or charger instead.
- A shelf, a station or a charger is marked as having no round trip exactly when it has none.
- Checking the breakdowns never changes the verdict or the count of faults, and drops no finding.
- Once they've been checked, a cell that an arrow leads into gets a breakdown warning exactly when one breakdown there would cut off a station or a charger, other than one in that cell. Cut off means losing its last round trip or, for a station, the last of its shelves that a robot can also fetch. Losing only some of its shelves gets no warning.
- From then on, on a cell with several findings, only a fault can hide that a breakdown there cuts off a station.

**The route for `r`**
- There's one exactly when the shelf has both round trips.
- It leaves a charger, lifts the shelf, brings it to a packing station and back to its place, and ends at the same charger.
- It respects heading, turning room and load at every step. The vacant place counts only in pulling out and parking. Turning on the spot just before lifting the shelf, or after setting it down, isn't shown as a step.
- It never takes the shelf into or out of an empty-only or narrow cell, or turns it beside a narrow one.

**The export**
- Each listed move joins adjacent cells, follows a painted arrow and meets no wall. No such move is left out or listed twice.
- A move into or out of an empty-only or narrow cell has `no_shelf` for both `loaded` and `loaded_turn`.
- On every other move, `loaded` is `any_shelf` if neither end is a shelf, `own_shelf` if one is, and `no_shelf` if both are.
- On those other moves, `loaded_turn` is `any_shelf` exactly where any shelf has room, and `own_shelf` exactly where a turn after that move is part of pulling a shelf out or of parking it. It's always `no_shelf` beside a narrow cell.
- The moves are those of the map as it's painted now. Without a yes, that very map has passed. Of the keys, only `y` at the question gives a yes, and it's good for one export.
- No key at the question changes the map, and nor does a `y` that's the very next key after `e`.
- An export is written only if its file was just found to be missing, empty or an earlier export. Any file that begins `from_x,from_y,` counts as one. Noticing a change after that look is left to Stet's library, which can miss one in the last instant.

**Markings**
- Adding or removing one never changes the steps that an empty robot may take. Which key does that, and to which cells, is only tested.

**Copying and pasting**
- `d` never changes the map, or what can be undone and redone. No other key changes the copy.
- `i` changes only the cells that the copy lands on and the arrows on their sides. If it changes anything, a `z` straight after it gives back the map as it was.
- When a copy is pasted, each of those cells gets the copied cell's kind and marking, and exactly its arrows on every side that isn't the floor's edge. What `d` puts in the copy, and that `i` pastes it exactly when it fits, are only tested.

**Keys with Alt**
- A key that's read as having Alt changes nothing, except that it counts as the key after `e`. So it never changes the map, and is never a yes. Reading it from the terminal's bytes is only tested.

**The map file**
- The text that's written for a floor reads back as the same floor, with every marking.
- Only saving, exporting and writing the [unsaved file](#saving) change any file.
- Writing the unsaved file never changes a file that was already there, since it only asks for a new one. That refusal is left to Stet's library, which on some shared folders can miss a file that's made in the last instant.

**Where the proofs stop.** They're about calls that return, so they don't rule out a panic or a search that never ends. They follow one robot at a time, so a map that passes can still jam, or have robots meet head-on in a two-way lane. They assume that a robot which pulls a shelf out turns to face a way out if it can. And they trust the program's own code for looking up a cell and its neighbors, in src/floors.stet and src/grid.stet.

**Only tested**
- Whole reports are compared with a plain model on generated floors, with and without empty-only and narrow cells: each finding, the verdict and each cell's sign. That's a second opinion on the rules, and with some examples it's the only check on an empty robot's way to a queue or a bay, on queues that lead nowhere, and on cramped turning spots and missing stamps. So it's only tested that a good map passes.
- Tests check that the screen shows the markings, the report's verdict and signs and the route for `r`. They check that the last edit gets its report, that the verdict comes soon, and that a count of warnings is shown only once it's final.
- Tests check that the map's text gets to the disk, even a failing one, and is opened again, and that a file which isn't this map is left alone. They check that the unsaved file takes the first free name, however the program ends.
- Tests check that the last change is in the file at Ctrl-Z or after a signal, even on a stalled terminal.
- Tests check the text of the CSV, that an export goes ahead when it may, and that it never takes the map's place. They check that it leaves other files on the disk as they were, through links, on a failing disk and while another editor saves.
- Painting, the rest of undo, resizing and the other keys are only tested. Pastes are also compared with a plain model, which glues a piece of one map's text onto another's.

## Limits
### Saving
A change gets to the file within half a second, and in any case before Ctrl-Z suspends the program or it ends on SIGTERM or SIGHUP, even if the terminal has stalled. Only a kill or a stop that it can't catch, such as SIGKILL or a SIGTSTP from another program, can come first.

If the map can't be saved, as when another program has changed its file, the screen says "NOT SAVED". If the program then ends, by `q`, Ctrl-C, SIGTERM, SIGHUP or a closed terminal, it writes the map to a new file beside its own, the *unsaved file*. That's hall.txt.unsaved, or else the first free one of hall.txt.unsaved2, hall.txt.unsaved3 and so on. It also prints the map, and its last line names that file. If that can't be written either, as on a full disk, the last line says so. The printed map is then the only copy, and a closed terminal loses it.

### Keys with Alt
A key with Alt does nothing, and leaves whatever is open as it is. There are two limits. Esc with another key at once behind it can't be told from Alt, so it's taken as Alt. And a key whose bytes a slow link splits may be read as several keys, which can paint.

### How long the check takes
The check runs in the background, and the breakdown warnings can take far longer than the verdict.

On a large floor the verdict comes first, with every mark but `*`. Until those are all known, the top line has "checking breakdowns…" in place of the count of warnings, `n` visits what's been found so far, and `e` goes by the verdict.

| Floor | The verdict, with every `X`, `!` and `?` | The breakdown warnings |
|-|-|-|
| A warehouse of 60 by 40 | under 0.3 s | with the verdict |
| The large warehouse, of 200 by 100 with 9,600 shelves | 0.3 s | 5 to 15 s |
| The same with its east avenue erased | 0.9 s | about 30 s |
| A floor of that size whose one lane winds through every aisle | 0.3 s | 3 to 6 minutes |
| A warehouse of 400 by 200 | 0.9 s | 70 to 100 s |

The verdict searches the floor again for each separate circuit that has a station or a charger. The warnings search it again for each cell that might cut off each of them, so 216 chargers in place of 24 took 90 s at 200 by 100. test/floors.py draws these floors, and slow/breakdowns.py waits for the winding one's warnings.
