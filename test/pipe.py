#!/usr/bin/env python3
"""Names a pipe as each file that $PROGRAM follows. Reading one could freeze it for good."""
import fcntl
import os
import pty
import select
import struct
import subprocess
import termios

with open("basket.csv", "w") as file:
    file.write("category,item,shop,weight,price,size,unit\nFood,Rice,Bay,1,2.00,1,kg\n")
os.mkfifo("pipe")

for prices, decisions, text, exit_code in [
    ("pipe", "decisions.json", b"isn't being followed", 0),
    ("prices.csv", "pipe", b"can't read the decisions", 1),
]:
    keyboard, terminal = pty.openpty()
    fcntl.ioctl(terminal, termios.TIOCSWINSZ, struct.pack("4H", 24, 120, 0, 0))
    command = [os.environ["PROGRAM"], "basket.csv", prices, decisions]
    program = subprocess.Popen(command, stdin=terminal, stdout=terminal, stderr=terminal)
    try:
        output = b""
        while text not in output:
            assert select.select([keyboard], [], [], 20)[0], f"it didn't show {text}: {output}"
            output += os.read(keyboard, 65536)
        os.write(keyboard, b"q")
        assert program.wait(20) == exit_code
    finally:
        program.kill()
