# Reviews

## 2027-01-08, at 14502d9
I found one bug, which is about speed, and no wrong verdict, wrong export or panic.

### Bug: the check takes over four minutes on a floor with one long one-way tour
**Input.** The script below prints a floor of 200 by 100 with 9,600 shelves, 6 stations and 12 chargers. Its lane winds through each aisle in turn, and comes back along one side. Open that map and wait. For a trap, press `j`, `l` and `H` as well, which paints a dead end at 0,1.

**Right answer.** A verdict in seconds. README.md gives 5 to 15 s for a floor of this size, and the one in test/large.py took 6 s here, with as many shelves and more stations and chargers (25 and 24). README.md warns that the time grows with the cells that might cut something off, but a winding one-way tour is an ordinary way to lay out aisles, and she needs a verdict after each change.

**What it did.** It showed "Checking…" for 257 s, and then "PASSES, 18 warnings". With the dead end, it took 255 s to show "FAILS" and the trap. The keys worked meanwhile. With `W, H = 100, 60` it took 20 s.

```python
W, H = 200, 100
kinds, spots, arrows, tour = {}, {(1, 1), (1, H - 2)}, set(), []
def lane(*cells): arrows.update(zip(cells, cells[1:]))
def spur(at, cell, kind): kinds[cell] = kind; lane(at, cell, at)
for y in range(1, H, 4):
    aisle = [(x, y) for x in range(3, W - 1)] + [(x, y + 1) for x in range(W - 2, 2, -1)]
    spots.update(aisle)
    tour += aisle + [(3, y + 2), (3, y + 3)]
    for x in range(5, W - 3): spur((x, y), (x, y - 1), "S"); spur((x, y + 1), (x, y + 2), "S")
    if y % 16 == 5: kinds[W - 2, y + 1] = "P"
lane(*tour[:-2], (2, H - 2), *[(1, y) for y in range(H - 2, 0, -1)], (2, 1), (3, 1))
for y in range(3, 15): spur((1, y), (0, y), "C")
def gap(a, b, signs): return signs[((a, b) in arrows) + 2 * ((b, a) in arrows)]
for y in range(H):
    row = [(x, y) for x in range(W)]
    print("".join(("(%s)" if c in spots else " %s ") % kinds.get(c, ".")
                  + gap(c, (c[0] + 1, y), " ><=") for c in row))
    print("".join(" %s  " % gap(c, (c[0], y + 1), " v^|") for c in row))
```

### For the owner to decide
README.md or NOTES.md names each of these, so they aren't bugs. I tried them, and they could hurt.

1. **Should a breakdown be marked if it cuts a station off from most of its shelves?** One shelf near the station is enough to hide it. Below, a breakdown at 6,1 or 7,1 leaves the station only the shelf at 10,0, and neither cell is marked.
2. **Should a long two-way lane get a warning?** The same map passes, though two robots that meet in its only lane can't get past each other.

   ```
    .   .   S   S   S   .   .   .   .   .   S   .   .
            |   |   |                       |
    .  (.)=(.)=(.)=(.)= . = . = . = . =(P)=(.)=(.)  .
                        |           |
    .   .   .   .   .  {C}  .   .  {C}  .   .   .   .
   ```
3. **Should a map that can't be saved go to a spare file?** Once another program has changed the map's file, the screen says "NOT SAVED". `q` then only prints the map, and closing the terminal loses the changes.
4. **Is `from_x,from_y,` enough to tell an earlier export?** A moves.csv of her own with the header `from_x,from_y,note` is replaced without a question.

Two that you've settled still hold. If the map's file is deleted or replaced after the last change, `q` exits with 0 and says nothing, so that work is gone. And a dead end that no robot can get to, such as 15,4 to 16,4 in the hall, passes and is exported.

### What I tried
All of it was on the built program, in a terminal.
- **Editing:** 150 runs of 150 random keys, with blocks, copies, pastes, resizing, undo and redo. Each saved map, and the moves in its export, matched a model of my own.
- **The verdict against the export:** 500 halls with random changes. On the 99 that passed, a robot that followed only the CSV could fetch every shelf, carry it to a station and back, and never get stuck.
- **Files:** empty, cut short, doubled, with CRLF or a byte-order mark, with Polish and very long names, through links, in a missing folder, replaced while open, in two editors, and named as its own export.
- **The terminal:** screens from 1 by 1 to 300 by 100, keys typed ahead, Polish letters, pasted text, Ctrl-Z, signals or closing it just after a change, quitting during a long check, and resizing the floor to over 500 by 500.

## 2027-01-08, at a01159c
This one looked where the review above didn't. I found no new bug.

### More on the slow check, which isn't fixed
It can be slow on the floor of test/large.py too, partway through redrawing it. Press End 20 times, `hhhv`, PgDn 10 times, and `0J`, which erases the east avenue. "FAILS" took 31 s to show, where the whole floor took 10 s to pass. Try that as well after the fix.

### For the owner to decide
I saw each of these, and they could hurt, but none is plainly against the rules.

1. **Should a key with Alt be ignored?** It acts as Esc and then the plain letter, so it paints. At 5,1 in the hall, a slip onto the left Alt for "ą" makes the cell narrow. Alt-`f`, which some terminals send for Option-Right, takes away the wall at 0,0. That's saved with no message, and the map still passes. Likewise, if a slow link splits the Home key's bytes by 70 ms, they're read as `H`: at 5,1 that reverses the lane. `z` takes back such a change, if she notices it.
2. **Should an export ask before it replaces another map's?** Two maps in one folder both export to moves.csv. `e` in the second replaced the first one's moves without a question. After a yes, a failing map's export also replaces a good one, and neither the message nor the file says that it failed.
3. **Should a change be saved at once?** It can wait half a second for the disk. Ctrl-Z in that time, which she may press to undo, leaves it out of the file for as long as the program is suspended. It's saved on `fg`, `kill` or closing the shell. It was lost when I stopped the terminal's output, pressed a key and sent SIGTERM or SIGHUP, all within that half second.

### What I tried
All of it was on the built program, in a terminal.
- **The screen against a model of my own:** 600 maps, half of them changed halls and half random, of which 98 passed. The verdict and every `X`, `!`, `*` and `?` matched, at both zooms, and `n` went through all the findings. I stepped through 273 routes with `r`, and each step was legal.
- **Scrolling:** 200 views of a floor of 200 by 100, on screens of 10 sizes. Each row of cells matched the file, and the cursor stayed in sight.
- **Large floors partway through a change:** with no chargers, stations or turning spots, an avenue missing, shelves with only a way in or out, lanes under the shelves, every arrow two-way, and 25 separate zones. Apart from the missing avenues, each took 12 s or less. With about 500 chargers or 5,000 stations there was no verdict in 150 s, as README.md leads one to expect, and undoing such a slip doesn't wait for it.
- **Long sessions:** 20,000 changes took 20 MB, and held keys didn't lag at 400 by 200.
- **Saving:** SIGKILL at 40 moments around a save, a limit on file size, the folder renamed or removed while open, and a changed file that's put back or moved aside. The file stayed whole, and each failure was reported.
- **Starting it:** options in either order, `-`, empty paths, names that aren't UTF-8, hard links, no terminal, and the key codes of other terminals.
