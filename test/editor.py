"""Runs the built program on a terminal of its own, for the scripts to share."""
import fcntl
import os
import pty
import select
import struct
import subprocess
import termios
import time


class Editor:
    def __init__(self, *arguments, parent=()):
        """`parent` is a command that runs the program, such as a shell."""
        self.terminal, self.child_side = pty.openpty()
        fcntl.ioctl(self.terminal, termios.TIOCSWINSZ, struct.pack("HHHH", 24, 80, 0, 0))
        self.child = subprocess.Popen(
            [*parent, os.environ["PROGRAM"], *arguments],
            stdin=self.child_side,
            stdout=self.child_side,
            stderr=self.child_side,
            env={**os.environ, "TERM": "xterm"},
            start_new_session=True,
            preexec_fn=lambda: fcntl.ioctl(0, termios.TIOCSCTTY, 0),
        )

    def __enter__(self):
        return self

    def __exit__(self, *_):
        self.child.kill()
        self.child.wait()

    def type(self, keys):
        os.write(self.terminal, keys.encode())

    def type_until(self, keys, text, limit=60):
        """Returns the seconds that the text took to show, and leaves the output in `shown`.

        Only the changes to a screen are sent, so the text has to be wholly new. It may have
        several choices, with | between them.
        """
        self.type(keys)
        start, self.shown = time.monotonic(), b""
        while not any(choice in self.shown for choice in text.encode().split(b"|")):
            left = max(start + limit - time.monotonic(), 0)
            is_ready = select.select([self.terminal], [], [], left)[0]
            assert is_ready, f"it didn't show {text} in {limit:.1f} s: {self.shown[-300:]}"
            self.shown += os.read(self.terminal, 65536)
        seconds = time.monotonic() - start
        print(f"{text} after {seconds:.2f} s")
        return seconds

    def quit(self):
        self.type_until("q", "?1049l")  # It leaves the alternate screen.
        assert self.child.wait(30) == 0
