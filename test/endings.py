#!/usr/bin/env python3
"""Ends or suspends the built program just after a change, and checks that the change is on disk."""
import itertools
import os
import select
import signal
import tempfile
import termios
import time
from contextlib import contextmanager
from multiprocessing import Pool
from pathlib import Path

from editor import Editor

OPENED, PAINTED, CHANGED = " .   .   .\n", " .   #   .\n", " S   S   S\n"

# Each way to end it, and the exit codes for a map that's saved and for one that can't be.
ENDINGS = {
    "q": (lambda editor: editor.type("q"), 0, 1),
    "Ctrl-C": (lambda editor: editor.type("\x03"), 130, 1),
    "SIGTERM": (lambda editor: editor.child.terminate(), -signal.SIGTERM, -signal.SIGTERM),
    "SIGHUP": (lambda editor: editor.child.send_signal(signal.SIGHUP), -signal.SIGHUP, -signal.SIGHUP),
    "closing": (lambda editor: os.close(editor.terminal), -signal.SIGHUP, -signal.SIGHUP),
}


def files_in(folder):
    """A link that leads nowhere has None for its text."""
    return {file.name: file.read_text() if file.exists() else None for file in Path(folder).iterdir()}


@contextmanager
def wall_just_painted(case, can_save, exit_code, are_names_taken=False):
    """Yields the editor for the caller to end, and the path of the unsaved file that it would write.

    It then checks the exit code and the whole folder. That's outside the working folder, where the
    program's limits have to allow the unsaved file.
    """
    with tempfile.TemporaryDirectory() as folder:
        path, unsaved_file = Path(folder, "hall.txt"), Path(folder, "hall.txt.unsaved")
        path.write_text(OPENED)
        if are_names_taken:
            unsaved_file.write_text("mine")
            Path(folder, "hall.txt.unsaved2").symlink_to("../nowhere")
            unsaved_file = Path(folder, "hall.txt.unsaved3")

        expected = files_in(folder) | {path.name: PAINTED}
        with Editor(path) as editor:
            editor.type_until("", "FAILS")
            if not can_save:
                path.write_text(CHANGED)
                expected |= {path.name: CHANGED, unsaved_file.name: PAINTED}
            editor.type_until("lw", "▒")
            yield editor, unsaved_file
            code = editor.child.wait(30)

        found = files_in(folder)
        assert (code, found) == (exit_code, expected), (case, can_save, code, found)


def check_ending(ending, can_save):
    end, saved_code, unsaved_code = ENDINGS[ending]
    exit_code = saved_code if can_save else unsaved_code
    with wall_just_painted(ending, can_save, exit_code, are_names_taken=True) as (editor, unsaved_file):
        end(editor)
        if not can_save and ending != "closing":
            editor.type_until("", f"kept in {unsaved_file},", limit=10)


def stop_output(editor):
    termios.tcflow(editor.child_side, termios.TCOOFF)


def fill_output(editor):
    """Nothing reads these redraws, so one of them is left half written."""
    # A terminal that says it's full still has room for a redraw or two.
    for _ in range(20):
        while select.select([], [editor.child_side], [], 0.05)[1]:
            editor.type("\x0c")
            time.sleep(0.003)
        editor.type("\x0c")


def check_signal_on_stalled_terminal(stall, key, number, can_save):
    with wall_just_painted((stall.__name__, key, number), can_save, -number) as (editor, _):
        stall(editor)
        editor.type(key)
        time.sleep(0.05)
        editor.child.send_signal(number)


def check_suspending():
    path = Path("hall.txt")
    path.write_text(OPENED)

    # Only a shell's job can be suspended.
    with Editor(path, parent=["bash", "-mc", '"$0" "$1"; echo suspended; read; fg']) as editor:
        editor.type_until("", "FAILS")
        editor.type_until("lw\x1a", "suspended")
        assert path.read_text() == PAINTED
        editor.type_until("\n", "▒")
        editor.quit()


def main():
    check_suspending()
    for ending, can_save in itertools.product(ENDINGS, [True, False]):
        check_ending(ending, can_save)

    # The program waits seconds for a stalled terminal before it ends, so these run side by side.
    keys = ["", "l", "q", "\x03", "\x1a"]
    signals = [signal.SIGTERM, signal.SIGHUP]
    with Pool(20) as pool:
        cases = itertools.product([stop_output, fill_output], keys, signals, [True, False])
        pool.starmap(check_signal_on_stalled_terminal, cases, chunksize=1)


if __name__ == "__main__":
    main()
