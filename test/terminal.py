"""Runs $PROGRAM on a terminal of its own, for the scripts in this folder."""
import fcntl
import os
import pty
import re
import select
import struct
import subprocess
import termios
import time

ESCAPE_SEQUENCE = re.compile(rb"\x1b\[[0-9;?]*[A-Za-z]")


class Terminal:
    """Use it in a `with`, which ends the program. A step may take `patience` seconds."""

    def __init__(self, arguments, columns=80, patience=60):
        self.patience, self.output = patience, b""
        self.keyboard, device = pty.openpty()
        fcntl.ioctl(device, termios.TIOCSWINSZ, struct.pack("4H", 24, columns, 0, 0))
        command = [os.environ["PROGRAM"], *arguments]
        self.program = subprocess.Popen(command, stdin=device, stdout=device, stderr=device)

    def __enter__(self):
        return self

    def __exit__(self, *_):
        self.program.kill()

    def press(self, keys):
        os.write(self.keyboard, keys.encode())

    def draws(self, text, seconds):
        """Whether the text is drawn in that time. What an earlier call has read doesn't count."""
        self.output, deadline = b"", time.monotonic() + seconds
        while text.encode() not in ESCAPE_SEQUENCE.sub(b"", self.output):
            if not select.select([self.keyboard], [], [], max(deadline - time.monotonic(), 0))[0]:
                return False
            self.output += os.read(self.keyboard, 65536)
        return True

    def wait_for(self, text):
        start = time.monotonic()
        assert self.draws(text, self.patience), f"it didn't show {text}: {self.output}"
        print(f"{time.monotonic() - start:.2f} s until it showed {text}")

    def quit(self):
        """Returns the exit code."""
        self.press("q")
        return self.program.wait(self.patience)
