#!/usr/bin/env python3
"""Opens a large warehouse in the built program, and checks its verdict and its export."""
import csv
import sys

from editor import Editor

WIDTH, HEIGHT = map(int, sys.argv[1:] or (200, 100))
STEPS = {"north": (0, -1), "east": (1, 0), "south": (0, 1), "west": (-1, 0)}
TO_START = "\x1b[H\x1b[5~" * (max(WIDTH, HEIGHT) // 10 + 1)
TO_END = "\x1b[F\x1b[6~" * (max(WIDTH, HEIGHT) // 10 + 1)

kinds, markings, turning_spots, arrows = {}, {}, set(), set()


def lane(cells):
    arrows.update(zip(cells, cells[1:]))


def spur(junction, cell, kind):
    kinds[cell] = kind
    lane([junction, cell, junction])


def build_warehouse():
    """Aisles of two lanes join two avenues. Each aisle has a charger, and a station on a siding.

    A third of the chargers are empty only, and a third are narrow.
    """
    west, east = 1, WIDTH - 4
    lane([(west, y) for y in range(HEIGHT - 2, 0, -1)])
    lane([(east, y) for y in range(1, HEIGHT - 1)])
    for top in range(1, HEIGHT, 4):
        out = [(x, top) for x in range(west, east + 3)]
        back = [(x, top + 1) for x, _ in reversed(out)]
        lane(out + back)
        turning_spots.update(out + back)
        kinds[east + 2, top], kinds[east + 2, top + 1] = "Q", "P"
        if top > 1:
            spur((west, top - 1), (0, top - 1), "C")
            if top % 3:
                markings[0, top - 1] = "{%s}" if top % 3 == 1 else "]%s["
        for x in range(west + 2, east - 1):
            spur((x, top), (x, top - 1), "S")
            spur((x, top + 1), (x, top + 2), "S")


def gap(cell, other, symbols):
    return symbols[((cell, other) in arrows) + 2 * ((other, cell) in arrows)]


def write_map(path):
    with open(path, "w") as out:
        for y in range(HEIGHT):
            for x in range(WIDTH):
                face = "(%s)" if (x, y) in turning_spots else markings.get((x, y), " %s ")
                out.write(face % kinds.get((x, y), ".") + gap((x, y), (x + 1, y), " ><="))
            below = (" %s  " % gap((x, y), (x, y + 1), " v^|") for x in range(WIDTH))
            out.write("\n" + "".join(below) + "\n")


build_warehouse()
write_map("hall.txt")
with Editor("hall.txt", "--moves", "out.csv") as editor:
    editor.type_until("", "PASSES")

    # This takes the turning spot from the front of the first shelf.
    editor.type_until("jlllt", "FAILS")
    editor.type_until("kr", "no round trip")
    editor.type_until("lr", "▲")

    # A slip covers half the floor with chargers, which is slow to check. Undo mustn't wait for it.
    editor.type_until("rv" + "\x1b[F\x1b[6~" * 10 + "c", "Checking")
    editor.type_until("vzz", "PASSES")

    # The whole floor is copied, cleared and pasted back, so the export shows any arrow that's lost.
    editor.type_until(TO_END + "v" + TO_START + "d", "Copied")
    editor.type_until(TO_END + "v" + TO_START + "xv", "FAILS")
    editor.type_until("i", "PASSES")
    editor.type_until("e", "Exported")
    editor.quit()

exported = []
for row in csv.DictReader(open("out.csv")):
    x, y, to_x, to_y = (int(row[name]) for name in ("from_x", "from_y", "to_x", "to_y"))
    assert (to_x - x, to_y - y) == STEPS[row["heading"]], row
    if (x, y) in markings or (to_x, to_y) in markings:
        assert row["loaded"] == row["loaded_turn"] == "no_shelf", row
    exported.append(((x, y), (to_x, to_y)))
assert sorted(exported) == sorted(arrows)
