#!/usr/bin/env python3
"""Checks that other floors of its size get their verdicts about as soon as the large warehouse."""
import floors
from editor import Editor

floors.warehouse().write("large.txt")
with Editor("large.txt") as editor:
    about_as_soon = 2 * editor.type_until("", "PASSES") + 3

    # This erases the east avenue.
    erase = "\x1b[F" * 20 + "hhhv" + "\x1b[6~" * 10 + "0J"
    editor.type_until(erase, "FAILS: 9,651 faults", about_as_soon)

floors.winding().write("winding.txt")
with Editor("winding.txt") as editor:
    editor.type_until("", "PASSES, checking breakdowns…", 15)
    editor.type_until("e", "Exported", 15)
    assert b"Export the moves?" not in editor.shown

    # This paints a dead end at 0,1.
    editor.type_until("jlH", "FAILS: 2 faults, checking breakdowns…", 15)
    editor.type_until("nn", "So far, 2 of 2: Trap")
    editor.quit()
