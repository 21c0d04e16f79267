#!/usr/bin/env python3
"""Presses a just after a correction, while $PROGRAM is kept busy by a large file that grows."""
import fcntl
import os
import pty
import re
import select
import struct
import subprocess
import termios
import threading
import time

ITEMS = 200_000

with open("basket.csv", "w") as file:
    file.write("category,item,shop,weight,price,size,unit\nFish,Tuna,Dock,20,8.00,1,kg\n")
    file.writelines(f"c{item % 60},i{item},Bay,1,1000,1,kg\n" for item in range(ITEMS))
with open("prices.csv", "w") as file:
    file.write("item,shop,price,size,unit\nTuna,Dock,10.00,1,kg\n")
    file.writelines(f"i{item},Bay,1010,1,kg\n" for item in range(ITEMS))


def append(line):
    with open("prices.csv", "a") as file:
        file.write(f"{line}\n")


def send_ordinary_prices():
    for item in range(ITEMS):
        time.sleep(0.3)
        append(f"i{item},Bay,1020,1,kg")


def shows(text, seconds):
    output, deadline = b"", time.monotonic() + seconds
    while text.encode() not in re.sub(rb"\x1b\[[0-9;?]*[A-Za-z]", b"", output):
        if not select.select([keyboard], [], [], max(deadline - time.monotonic(), 0))[0]:
            return False
        output += os.read(keyboard, 65536)
    return True


keyboard, terminal = pty.openpty()
fcntl.ioctl(terminal, termios.TIOCSWINSZ, struct.pack("4H", 24, 80, 0, 0))
command = [os.environ["PROGRAM"], "basket.csv", "prices.csv", "decisions.json"]
program = subprocess.Popen(command, stdin=terminal, stdout=terminal)
try:
    assert shows("→ 10.00", 60)
    threading.Thread(target=send_ordinary_prices, daemon=True).start()
    time.sleep(3)

    for cost, haste in [("50.00", 0.5), ("100.00", 0.2)]:
        append(f"Tuna,Dock,{cost},1,kg")
        assert shows(f"→ {cost}", 60)
        time.sleep(haste)
        os.write(keyboard, b"a")
        assert not shows("✓ Tuna", 5), "it was accepted unread"
        assert not os.path.exists("decisions.json")

    os.write(keyboard, b"a")
    assert shows("✓ Tuna", 60), "it can't be accepted"
    os.write(keyboard, b"q")
    assert program.wait(60) == 0
finally:
    program.kill()
