# Notes

## Open questions
None.

## Rules that must always hold
1. A map passes only if every shelf can be carried to a packing station and back, and an empty robot can get to that shelf from a charger and back. Every cell of a station's queue can then be used to bring a shelf along that queue to a station and back.
2. No round trip that's counted, route that's played or move that's exported has a robot drive sideways, against an arrow or into a wall. None takes a shelf into another, or into or out of an empty-only or narrow cell, or turns one where there's no room, as beside a narrow cell.
3. Each exported move joins adjacent cells and follows the painted direction, and no allowed move is left out or listed twice.
4. Every place that a robot could enter and never leave is marked. On a map that passes, a robot can get home from wherever it can go.
5. A verdict or a count of warnings is only shown when it's final for the map as it's painted now. By the time that count is shown, every cell where one breakdown would cut off a station is marked.
6. What I painted isn't lost. A change that the screen has shown is in the file by the time Ctrl-Z suspends the program, or it ends on SIGTERM or SIGHUP, and the map comes back from its file with every marking. A file that isn't my map isn't overwritten by it, and writing the unsaved file never changes a file that was already there.
7. An export never destroys anything but an earlier export.
8. Neither an answer to the export's question nor a key with Alt ever changes the map, and a key with Alt is never a yes.
9. Marking a cell never changes where an empty robot may go.
10. Copying never changes the map, or what I can undo and redo. A paste changes only the cells that it lands on and the arrows on their sides, and one `z` takes it all back.

## Other rules
These are the ones that neither SPEC.md nor README.md gives.

The owner has settled these:
- Driving straight, a loaded robot fits in one cell. The cells that are diagonal to a turning spot don't matter to its room.
- A dead end that no robot can get to isn't marked, and its moves are exported.
- Adding a marking replaces the one that the cell had. Stamping and resizing keep it.
- Zoomed out, an empty-only or narrow cell has its opening bracket before its symbol, unless a finding's sign is there. A wall looks like a wall, whatever its marking.
- Every key counts as the next key after `e`, even one such as Ctrl-L or a key with Alt that leaves the question open. So if the question then closes by itself, a `y` redoes.
- A copy is of the floor as it was at `d`, whatever is painted, undone or resized later. It keeps an arrow that one paste had to leave out at the edge.
- `d` ends the block. `i` leaves the cursor and any block as they were.
- A map file that's deleted or replaced is noticed at the next change, and not on quitting.
- The screen is in English.

These are the program's own choices:
- A loaded robot doesn't turn in its own shelf's place, even if that's a turning spot. Facing nowhere partway through the turn as it pulls out isn't a trap.
- Wherever loaded robots are allowed, a broken-down robot may be carrying a shelf, so it takes the room from a turning spot beside it.
- A map's only charger is marked as cutting off its stations. If a station has no shelf that a robot can fetch to begin with, just its loaded trips are checked for breakdowns.
- Each queue cell that no shelf can be carried through counts as one fault. If it has another fault as well, both are counted and visited by `n`.
- A check that ends within 0.3 s is shown all at once. Until a longer one's breakdowns are known, `n` puts "So far" before its count, and it goes on from the same finding once they are.
- A sign takes the place of the opening bracket of a stamp's marking, as in `!C}`, so the closing one still tells which it is.
- The route that's played uses the closest station and charger that work, as the crow flies, so it may not be the shortest.
- Painting against a lane with the one-way pen reverses it. A stamp keeps the cell's arrows.
- A key that changes nothing, even a paste, isn't a step to undo. A paste that fits has no message.
- The key hints take three lines, so a screen of 80 by 24 shows eight rows of the floor.
- An export is refused if its file is the map's own, by any name or link and even before that has been created, or if the file changes during the export.
- An export's byte-order mark is UTF-8's. A file in UTF-16, one that holds only the mark, a pipe or a device "isn't an export".
- With a map that can't be saved, `q` and Ctrl-C exit with code 1, and a signal still ends the program as that signal.
- After a signal, the program waits about 5 s for a stalled terminal, and then ends without printing anything.
- Ctrl-Z writes no unsaved file. If the map was opened through a link, that file goes beside the link. Opening a map doesn't mention its unsaved files, and nothing removes them.
