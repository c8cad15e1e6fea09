#!/usr/bin/env python3
"""Checks that a change which was just shown gets to the disk, whatever the terminal does next."""
import signal
import termios
from pathlib import Path

from editor import Editor

OPENED, PAINTED = " .   .   .\n", " .   #   .\n"

path = Path("hall.txt")
for number in (signal.SIGTERM, signal.SIGHUP):
    path.write_text(OPENED)
    with Editor(path) as editor:
        editor.type_until("", "FAILS")
        editor.type_until("lw", "▒")
        termios.tcflow(editor.child_side, termios.TCOOFF)
        editor.type("l")
        editor.child.send_signal(number)
        assert editor.child.wait(30) == -number
    assert path.read_text() == PAINTED and list(Path().iterdir()) == [path]

# Only a shell's job can be suspended.
path.write_text(OPENED)
with Editor(path, parent=["bash", "-mc", '"$0" "$1"; echo suspended; read; fg']) as editor:
    editor.type_until("", "FAILS")
    editor.type_until("lw\x1a", "suspended")
    assert path.read_text() == PAINTED
    editor.type_until("\n", "1,0 wall")
    editor.quit()
