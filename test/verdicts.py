#!/usr/bin/env python3
"""Checks that other floors of its size get their verdicts about as soon as the large warehouse."""
import random

import floors
from editor import Editor


def erase_line(floor, rng):
    """Erases the arrows along one row or column. Half of the time that's near an edge."""
    axis = rng.randrange(2)
    size = (floor.width, floor.height)[axis]
    line = rng.choice([rng.randrange(size), rng.randrange(-4, 4) % size])
    floor.arrows = {(a, b) for a, b in floor.arrows if not a[axis] == b[axis] == line}


def erase_arrows(floor, rng):
    floor.arrows -= set(rng.sample(sorted(floor.arrows), 30))


def erase_turning_spots(floor, rng):
    floor.mark(rng.sample(sorted(floor.cells_with(floors.TURNING_SPOT)), 300), floors.BARE)


def make_two_way(floor, rng):
    floor.arrows |= {(b, a) for a, b in sorted(floor.arrows) if rng.randrange(2)}


def add_stops(floor, rng):
    for cell in rng.sample(sorted(floor.kinds), 200):
        floor.kinds[cell] = rng.choice("PC")


def check_large_warehouse():
    """Erases the east avenue. Returns the seconds that count as about as soon as the first verdict."""
    floors.warehouse().write("large.txt")
    with Editor("large.txt") as editor:
        about_as_soon = 2 * editor.type_until("", "PASSES") + 3
        erase = "\x1b[F" * 20 + "hhhv" + "\x1b[6~" * 10 + "0J"
        editor.type_until(erase, "FAILS: 9,651 faults", about_as_soon)
    return about_as_soon


def check_winding_floor():
    """Its breakdowns take minutes, and neither the verdict, the export nor n waits for them."""
    floors.winding().write("winding.txt")
    with Editor("winding.txt") as editor:
        editor.type_until("", "PASSES, checking breakdowns…", 15)
        editor.type_until("e", "Exported", 15)
        assert b"Export the moves?" not in editor.shown

        # This paints a dead end at 0,1. A redraw then names the finding under the cursor there.
        editor.type_until("jlH", "FAILS: 2 faults, checking breakdowns…", 15)
        editor.type_until("\x0c", "Trap:", 15)
        editor.type_until("nn", "So far, 2 of 2: Trap")
        editor.quit()


def check_half_redrawn_floors(about_as_soon):
    rng = random.Random(1)
    for draw in (floors.warehouse, floors.winding):
        for change in (erase_line, erase_line, erase_arrows, erase_turning_spots, make_two_way, add_stops):
            floor = draw()
            change(floor, rng)
            floor.write("changed.txt")
            print(draw.__name__, change.__name__)
            with Editor("changed.txt") as editor:
                editor.type_until("", "PASSES|FAILS", about_as_soon)


def main():
    about_as_soon = check_large_warehouse()
    check_winding_floor()
    check_half_redrawn_floors(about_as_soon)


if __name__ == "__main__":
    main()
