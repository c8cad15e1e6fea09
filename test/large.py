#!/usr/bin/env python3
"""Opens a large warehouse in the built program, and checks its verdict and its export."""
import csv
import fcntl
import os
import pty
import select
import struct
import subprocess
import sys
import termios
import time

WIDTH, HEIGHT = map(int, sys.argv[1:] or (200, 100))
STEPS = {"north": (0, -1), "east": (1, 0), "south": (0, 1), "west": (-1, 0)}
TO_START = "\x1b[H\x1b[5~" * (max(WIDTH, HEIGHT) // 10 + 1)
TO_END = "\x1b[F\x1b[6~" * (max(WIDTH, HEIGHT) // 10 + 1)

kinds, markings, turning_spots, arrows = {}, {}, set(), set()


def lane(cells):
    arrows.update(zip(cells, cells[1:]))


def spur(junction, cell, kind):
    kinds[cell] = kind
    lane([junction, cell, junction])


def build_warehouse():
    """Aisles of two lanes join two avenues. Each aisle has a charger, and a station on a siding.

    A third of the chargers are empty only, and a third are narrow.
    """
    west, east = 1, WIDTH - 4
    lane([(west, y) for y in range(HEIGHT - 2, 0, -1)])
    lane([(east, y) for y in range(1, HEIGHT - 1)])
    for top in range(1, HEIGHT, 4):
        out = [(x, top) for x in range(west, east + 3)]
        back = [(x, top + 1) for x, _ in reversed(out)]
        lane(out + back)
        turning_spots.update(out + back)
        kinds[east + 2, top], kinds[east + 2, top + 1] = "Q", "P"
        if top > 1:
            spur((west, top - 1), (0, top - 1), "C")
            if top % 3:
                markings[0, top - 1] = "{%s}" if top % 3 == 1 else "]%s["
        for x in range(west + 2, east - 1):
            spur((x, top), (x, top - 1), "S")
            spur((x, top + 1), (x, top + 2), "S")


def gap(cell, other, symbols):
    return symbols[((cell, other) in arrows) + 2 * ((other, cell) in arrows)]


def write_map(path):
    with open(path, "w") as out:
        for y in range(HEIGHT):
            for x in range(WIDTH):
                face = "(%s)" if (x, y) in turning_spots else markings.get((x, y), " %s ")
                out.write(face % kinds.get((x, y), ".") + gap((x, y), (x + 1, y), " ><="))
            below = (" %s  " % gap((x, y), (x, y + 1), " v^|") for x in range(WIDTH))
            out.write("\n" + "".join(below) + "\n")


def type_until(terminal, keys, text):
    """Only the changes to a screen are sent, so the text has to be wholly new."""
    os.write(terminal, keys.encode())
    start, shown = time.monotonic(), b""
    while text.encode() not in shown:
        assert select.select([terminal], [], [], 60)[0], f"it didn't show {text}: {shown[-2000:]}"
        shown += os.read(terminal, 65536)
    print(f"{text} after {time.monotonic() - start:.2f} s")


build_warehouse()
write_map("hall.txt")
terminal, child_side = pty.openpty()
fcntl.ioctl(terminal, termios.TIOCSWINSZ, struct.pack("HHHH", 24, 80, 0, 0))
child = subprocess.Popen(
    [os.environ["PROGRAM"], "hall.txt", "--moves", "out.csv"],
    stdin=child_side,
    stdout=child_side,
    env={**os.environ, "TERM": "xterm"},
    start_new_session=True,
    preexec_fn=lambda: fcntl.ioctl(0, termios.TIOCSCTTY, 0),
)
try:
    type_until(terminal, "", "PASSES")

    # This takes the turning spot from the front of the first shelf.
    type_until(terminal, "jlllt", "FAILS")
    type_until(terminal, "kr", "no round trip")
    type_until(terminal, "lr", "▲")

    # A slip covers half the floor with chargers, which is slow to check. Undo mustn't wait for it.
    type_until(terminal, "rv" + "\x1b[F\x1b[6~" * 10 + "c", "Checking")
    type_until(terminal, "vzz", "PASSES")

    # The whole floor is copied, cleared and pasted back, so the export shows any arrow that's lost.
    type_until(terminal, TO_END + "v" + TO_START + "d", "Copied")
    type_until(terminal, TO_END + "v" + TO_START + "xv", "FAILS")
    type_until(terminal, "i", "PASSES")
    type_until(terminal, "e", "Exported")
    type_until(terminal, "q", "?1049l")  # It leaves the alternate screen.
    assert child.wait(30) == 0
finally:
    child.kill()

exported = []
for row in csv.DictReader(open("out.csv")):
    x, y, to_x, to_y = (int(row[name]) for name in ("from_x", "from_y", "to_x", "to_y"))
    assert (to_x - x, to_y - y) == STEPS[row["heading"]], row
    if (x, y) in markings or (to_x, to_y) in markings:
        assert row["loaded"] == row["loaded_turn"] == "no_shelf", row
    exported.append(((x, y), (to_x, to_y)))
assert sorted(exported) == sorted(arrows)
