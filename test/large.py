#!/usr/bin/env python3
"""Opens a large warehouse in the built program, and checks its verdict and its export."""
import csv
import sys

import floors
from editor import Editor

WIDTH, HEIGHT = map(int, sys.argv[1:] or (200, 100))
STEPS = {"north": (0, -1), "east": (1, 0), "south": (0, 1), "west": (-1, 0)}
TO_START = "\x1b[H\x1b[5~" * (max(WIDTH, HEIGHT) // 10 + 1)
TO_END = "\x1b[F\x1b[6~" * (max(WIDTH, HEIGHT) // 10 + 1)

floor = floors.warehouse(WIDTH, HEIGHT)
floor.write("hall.txt")
with Editor("hall.txt", "--moves", "out.csv") as editor:
    editor.type_until("", "PASSES")

    # This takes the turning spot from the front of the first shelf.
    editor.type_until("jlllt", "FAILS")
    editor.type_until("kr", "no round trip")
    editor.type_until("lr", "▲")

    # A slip covers half the floor with chargers, which is slow to check. Undo mustn't wait for it.
    editor.type_until("rv" + "\x1b[F\x1b[6~" * 10 + "c", "Checking")
    editor.type_until("vzz", "PASSES")

    # The whole floor is copied, cleared and pasted back, so the export shows any arrow that's lost.
    editor.type_until(TO_END + "v" + TO_START + "d", "Copied")
    editor.type_until(TO_END + "v" + TO_START + "xv", "FAILS")
    editor.type_until("i", "PASSES")
    editor.type_until("e", "Exported")
    editor.quit()

exported, closed_to_loads = [], floor.cells_with(floors.EMPTY_ONLY, floors.NARROW)
for row in csv.DictReader(open("out.csv")):
    x, y, to_x, to_y = (int(row[name]) for name in ("from_x", "from_y", "to_x", "to_y"))
    assert (to_x - x, to_y - y) == STEPS[row["heading"]], row
    if (x, y) in closed_to_loads or (to_x, to_y) in closed_to_loads:
        assert row["loaded"] == row["loaded_turn"] == "no_shelf", row
    exported.append(((x, y), (to_x, to_y)))
assert sorted(exported) == sorted(floor.arrows)
