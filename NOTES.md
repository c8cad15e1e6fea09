# Notes

## Open questions
None.

## Rules that must always hold
1. A map passes only if every shelf can be carried to a packing station and back, and an empty robot can get to that shelf from a charger and back.
2. A route never has a robot drive sideways, against an arrow or into a wall, carry one shelf into another, or turn a shelf where there's no room.
3. Each exported move joins adjacent cells and follows the painted direction, and no allowed move is left out or listed twice.
4. Every place that a robot could enter and never leave is marked. On a map that passes, a robot can get home from wherever it can go.
5. Every cell where one breakdown would cut off a station is marked by the time the count of warnings is shown.
6. What I painted isn't lost, and a file that isn't my map isn't overwritten by it.
7. On a map that passes, every cell of a station's queue can be used to bring a shelf along that queue to a station and back.
8. An export never destroys anything but an earlier export.
9. Answering the export's question never changes the map.
10. No round trip that's counted, route that's played or move that's exported takes a shelf into or out of an empty-only or narrow cell, or turns one beside a narrow cell.
11. Marking a cell never changes where an empty robot may go.
12. A map comes back from its file with every marking as I painted it.
13. A paste changes only the cells that it lands on and the arrows on their sides, and one `z` takes it all back.
14. Copying never changes the map, or what I can undo and redo.
15. A key with Alt never changes the map, and is never a yes.
16. Keeping an unsaved map never changes a file that was already there.
17. A verdict or a count of warnings is only shown when it's final for the map as it's painted now.
18. A change that the screen has shown is in the file by the time Ctrl-Z suspends the program, or it ends on SIGTERM or SIGHUP.

## Other rules
The owner has settled these:
- A loaded robot turns only on a painted turning spot with no wall, shelf, narrow cell or edge of the floor on any of its four sides. The diagonal cells don't matter. Driving straight, it fits in one cell.
- Robots don't reverse.
- A cell of any kind can have one marking: turning spot, empty only or narrow. Adding one replaces the other. Stamping and resizing keep it, and `x` clears it.
- An empty-only cell takes no room from a turning spot, unless it's also a wall or a shelf.
- An empty-only or narrow shelf can't be pulled out or parked, so its place never counts as room. Such a shelf, packing station or cell of a station's queue fails the map. Chargers, waiting bays, and queues that lead only to a charger still work.
- A robot that breaks down in an empty-only or narrow cell is an empty one. It blocks that cell, but takes no room from a turning spot beside it.
- A move that starts or ends in an empty-only or narrow cell is exported with `no_shelf` for both `loaded` and `loaded_turn`.
- Zoomed out, an empty-only or narrow cell has its opening bracket before its symbol, unless a finding's sign is there. A wall looks like a wall, whatever its marking.
- Every key counts as the next key after `e`, even one such as Ctrl-L or a key with Alt that leaves the question open. So if the question then closes by itself, a `y` redoes.
- A copy is of the floor as it was at `d`. It lasts until the next `d` or until quitting, whatever is painted, undone or resized.
- A copy has each cell's kind, its marking and the arrows on its four sides, both in and out. A paste puts these in place of the cell's own, so it also erases arrows.
- A copy fits if its cells do. It's pasted without any arrow that would cross the floor's edge, and keeps that arrow for later pastes.
- `d` ends the block. `i` leaves the cursor and any block as they were, and changes nothing if the copy doesn't fit.
- A cell where one breakdown cuts off a station is a warning, and doesn't fail the map.
- An `own_shelf` turn is only for pulling out or parking, as README.md says.
- A dead end that no robot can get to isn't marked, and its moves are exported.
- A map file that's deleted or replaced is noticed at the next change, and not on quitting.
- The export is CSV, and the screen is in English.

These are the program's own choices:
- Alt with Ctrl-C or Ctrl-Z does nothing, like any other key with Alt.
- A map with no shelf, no packing station or no charger fails.
- A loaded robot doesn't turn in its own shelf's place, even if that's a turning spot. As it pulls out it turns to face a way out if it can, so facing nowhere partway through that turn isn't a trap.
- If a shelf or a charger has no round trip, and its robot would end up on a circuit where others are at home, it's marked and the circuit isn't.
- Wherever loaded robots are allowed, a broken-down robot may be carrying a shelf, so it takes the room from a turning spot beside it. A station's own cell isn't marked as cutting it off.
- A station is also cut off if no robot can get from a charger to any of its shelves and back. So a map's only charger is marked. If a station has no such shelf to begin with, just its loaded trips are checked.
- Robots are checked one at a time. Jams, and meeting head-on in a two-way lane, aren't looked for.
- A check that ends within 0.3 s is shown all at once. After a longer one's verdict, no `*` is shown until they're all known, `n` puts "So far" before its count, and it goes on from the same finding once they are.
- A cell with several findings shows the most serious: `X`, then `!`, `*` and `?`.
- A sign takes the place of the opening bracket of a stamp's marking, as in `!C}`, so the closing one still tells which it is.
- Each queue cell that no shelf can be carried through counts as one fault. If it has another fault as well, it shows that one, and both are counted and visited by `n`.
- A map that fails, or has no verdict yet, is exported only after a yes.
- A `y` straight after `e` doesn't redo even if that `e` only closed the help or the question.
- An export to the map's own file, by any name or link, is refused, even before that file has been created.
- An export's byte-order mark is UTF-8's. A file in UTF-16, one that holds only the mark, a pipe or a device "isn't an export".
- A file that changes during an export is left alone, and the screen says so.
- Painting against a lane with the one-way pen reverses it. A stamp keeps the cell's arrows.
- A paste that changes nothing isn't a step to undo, like any other key that changes nothing. A paste that fits has no message.
- The route that's played uses the closest station and charger that work, as the crow flies, so it may not be the shortest.
- The key hints take three lines, so a screen of 80 by 24 shows eight rows of the floor.
- A new map is 19 by 8, and its file is created at the first change.
- A map file that another program has changed isn't overwritten. With a map that can't be saved, `q` and Ctrl-C exit with code 1, and a signal still ends the program as that signal.
- Ctrl-Z with a map that can't be saved writes no `.unsaved` file. That's written when the program ends.
- After a signal, the program waits about 5 s for a stalled terminal, and then ends without printing anything.
- A map that's opened through a link is kept beside that link if it can't be saved. Opening a map doesn't mention its `.unsaved` files, and nothing removes them.
