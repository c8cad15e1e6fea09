#!/usr/bin/env python3
"""Checks that a change which was just shown gets to the disk, whatever the terminal does next."""
import itertools
import select
import signal
import tempfile
import termios
import time
from multiprocessing import Pool
from pathlib import Path

from editor import Editor

OPENED, PAINTED, CHANGED = " .   .   .\n", " .   #   .\n", " S   S   S\n"


def stop_output(editor):
    termios.tcflow(editor.child_side, termios.TCOOFF)


def fill_output(editor):
    """Nothing reads these redraws, so one of them is left half written."""
    # A terminal that says it's full still has room for a redraw or two.
    for _ in range(20):
        while select.select([], [editor.child_side], [], 0.05)[1]:
            editor.type("\x0c")
            time.sleep(0.003)
        editor.type("\x0c")


def check_signal(stall, key, number, can_save):
    with tempfile.TemporaryDirectory() as folder:
        path = Path(folder, "hall.txt")
        path.write_text(OPENED)
        expected = {"hall.txt": PAINTED}
        with Editor(path) as editor:
            editor.type_until("", "FAILS")
            if not can_save:
                path.write_text(CHANGED)
                expected = {"hall.txt": CHANGED, "hall.txt.unsaved": PAINTED}
            editor.type_until("lw", "▒")
            stall(editor)
            editor.type(key)
            time.sleep(0.05)
            editor.child.send_signal(number)
            code = editor.child.wait(30)

        found = {file.name: file.read_text() for file in path.parent.iterdir()}
        assert (code, found) == (-number, expected), (stall.__name__, key, number, code, found)


def check_suspending():
    path = Path("hall.txt")
    path.write_text(OPENED)

    # Only a shell's job can be suspended.
    with Editor(path, parent=["bash", "-mc", '"$0" "$1"; echo suspended; read; fg']) as editor:
        editor.type_until("", "FAILS")
        editor.type_until("lw\x1a", "suspended")
        assert path.read_text() == PAINTED
        editor.type_until("\n", "▒")
        editor.quit()


if __name__ == "__main__":
    check_suspending()

    # The program waits seconds for a stalled terminal before it ends, so these run side by side.
    keys = ["", "l", "q", "\x03", "\x1a"]
    signals = [signal.SIGTERM, signal.SIGHUP]
    with Pool(20) as pool:
        cases = itertools.product([stop_output, fill_output], keys, signals, [True, False])
        pool.starmap(check_signal, cases, chunksize=1)
