"""Runs the built program, $PROGRAM, on a terminal of its own. The scripts beside this one use it."""
import fcntl
import os
import pty
import select
import struct
import subprocess
import termios
import time

UP, DOWN, ENTER, SPACE = "\x1b[A", "\x1b[B", "\r", " "
REDRAW = "\x0c"

# The start of the dialog's menu.
COMPARISONS = [
    "is", "is not", "contains", "starts with",
    "is less than", "is at most", "is more than", "is at least",
]


def hold_test(headings, column, comparison, value):
    """Returns the keys that make a test, and leave it held."""
    picks = [headings.index(column), COMPARISONS.index(comparison)]
    return "n" + "".join(DOWN * at + ENTER for at in picks) + value + ENTER


class Program:
    def __init__(self, *arguments):
        self.keyboard, terminal = pty.openpty()
        fcntl.ioctl(terminal, termios.TIOCSWINSZ, struct.pack("4H", 30, 120, 0, 0))
        command = [os.environ["PROGRAM"], *arguments]
        self.process = subprocess.Popen(command, stdin=terminal, stdout=terminal)
        os.close(terminal)

    def press(self, keys, *expected):
        """Types the keys, and waits until all of the texts have been drawn."""
        start, output = time.monotonic(), b""
        os.write(self.keyboard, (keys + REDRAW if keys else "").encode())
        while not all(text.encode() in output for text in expected):
            if not select.select([self.keyboard], [], [], 30)[0]:
                self.process.kill()
                raise SystemExit(f"it didn't show {expected}, but {output[-4000:].decode(errors='replace')!r}")
            output += os.read(self.keyboard, 1 << 16)
        print(f"{time.monotonic() - start:.2f} s: {expected}")

    def quit(self, keys):
        os.write(self.keyboard, keys.encode())
        try:
            while os.read(self.keyboard, 1 << 16):
                pass
        except OSError:
            pass  # On Linux, this is how a read says that the program has closed the terminal.
        assert self.process.wait() == 0
