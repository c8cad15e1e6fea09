#!/usr/bin/env python3
"""Waits for the winding floor's breakdowns, which take minutes.

Run it in an empty folder, with the built program's path in PROGRAM.
"""
import sys
from pathlib import Path

sys.path.append(str(Path(__file__).parent.parent / "test"))
import floors
from editor import Editor

floors.winding().write("winding.txt")
with Editor("winding.txt") as editor:
    editor.type_until("", "PASSES, checking breakdowns…", 15)
    editor.type_until("", "PASSES, 18 warnings", 900)
    editor.quit()
