#!/usr/bin/env python3
"""Ends the built program in each way just after a change, and checks that the change is kept.

Each map is outside the working folder, where the program's limits have to allow its unsaved file.
"""
import os
import signal
import tempfile
from pathlib import Path

from editor import Editor

OPENED, PAINTED, CHANGED = " .   .\n", " .   #\n", " S   S\n"

# Each way to end it, and the exit codes for a map that's saved and for one that can't be.
ENDINGS = {
    "q": (lambda editor: editor.type("q"), 0, 1),
    "Ctrl-C": (lambda editor: editor.type("\x03"), 130, 1),
    "SIGTERM": (lambda editor: editor.child.terminate(), -signal.SIGTERM, -signal.SIGTERM),
    "SIGHUP": (lambda editor: editor.child.send_signal(signal.SIGHUP), -signal.SIGHUP, -signal.SIGHUP),
    "closing": (lambda editor: os.close(editor.terminal), -signal.SIGHUP, -signal.SIGHUP),
}


def check(ending, can_save):
    end, saved_code, unsaved_code = ENDINGS[ending]
    with tempfile.TemporaryDirectory() as folder:
        path = Path(folder, "hall.txt")
        path.write_text(OPENED)

        # This name is taken by a link that leads out of the folder.
        Path(folder, "hall.txt.unsaved").write_text("mine")
        Path(folder, "hall.txt.unsaved2").symlink_to("../nowhere")
        expected = {"hall.txt": PAINTED, "hall.txt.unsaved": "mine", "hall.txt.unsaved2": None}
        with Editor(path) as editor:
            editor.type_until("", "FAILS")
            if not can_save:
                path.write_text(CHANGED)
                expected |= {"hall.txt": CHANGED, "hall.txt.unsaved3": PAINTED}
            editor.type_until("lw", "▒")
            end(editor)
            if not can_save and ending != "closing":
                editor.type_until("", f"kept in {path}.unsaved3,", limit=10)
            code = editor.child.wait(30)

        found = {file.name: file.read_text() if file.exists() else None for file in path.parent.iterdir()}
        assert found == expected, (ending, can_save, found)
        assert code == (saved_code if can_save else unsaved_code), (ending, can_save, code)


for ending in ENDINGS:
    for can_save in (True, False):
        check(ending, can_save)
