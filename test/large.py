#!/usr/bin/env python3
"""Runs $PROGRAM on far more prices than any island collects, checks its headline, and closes.

It does so with the usual two decimals, and then with one.
"""
import csv
import fcntl
import os
import pty
import random
import re
import select
import struct
import subprocess
import termios
import time
from decimal import Decimal

ITEMS, SHOPS = 5_000, 20

rng = random.Random(1)
basket, prices = ["category,item,shop,weight,price,size,unit"], []
spending = spending_now = 0
for item in range(ITEMS):
    for shop in range(SHOPS):
        weight, before = rng.randint(1, 999), rng.randint(1000, 9999)
        now = before + rng.randint(-50, 150)
        basket.append(f"c{item % 12} > s{item % 60},i{item},s{shop},{weight},{before},1,kg")
        prices.append(f"i{item},s{shop},{now},1000,g")
        spending += weight
        spending_now += weight * now / before

with open("basket.csv", "w") as file:
    file.write("\n".join(basket))


def wait_for(keyboard, text):
    output, start = b"", time.monotonic()
    while text.encode() not in re.sub(rb"\x1b\[[0-9;?]*[A-Za-z]", b"", output):
        assert select.select([keyboard], [], [], 60)[0], f"it didn't show {text}: {output}"
        output += os.read(keyboard, 65536)
    print(f"{time.monotonic() - start:.2f} s until it showed {text}")


def run_month(decimals, options):
    headline = f"{100 * (spending_now / spending - 1):+.{decimals}f}"
    folder = f"next{decimals}"
    with open("prices.csv", "w") as file:
        file.write("item,shop,price,size,unit\ni0,s0,999999,1,kg\n")

    keyboard, terminal = pty.openpty()
    fcntl.ioctl(terminal, termios.TIOCSWINSZ, struct.pack("4H", 24, 80, 0, 0))
    files = ["basket.csv", "prices.csv", f"decisions{decimals}.json", "--close-to", folder]
    command = [os.environ["PROGRAM"], *files, *options]
    program = subprocess.Popen(command, stdin=terminal, stdout=terminal)

    try:
        wait_for(keyboard, "1 waiting")
        time.sleep(1.5)  # A jump that has only just appeared can't be decided.
        os.write(keyboard, b"x")
        wait_for(keyboard, "0 waiting")

        with open("prices.csv", "a") as file:
            file.write("\n".join(prices) + "\n")
        wait_for(keyboard, f"100.00 {headline:>8} {headline:>8}")

        time.sleep(1.5)  # Nor can figures that have only just changed be closed unseen.
        os.write(keyboard, b"c")
        wait_for(keyboard, "Headline")
        os.write(keyboard, b"y")
        wait_for(keyboard, "Closed")
        with open(f"{folder}/figures.csv") as file:
            figures = list(csv.DictReader(file))
        shops = [Decimal(line["points"]) for line in figures if line["kind"] == "shop"]
        assert len(shops) == ITEMS * SHOPS and sum(shops) == Decimal(headline)
        with open(f"{folder}/basket.csv") as file:
            weights = [float(line["weight"]) for line in csv.DictReader(file)]
        assert len(weights) == ITEMS * SHOPS and abs(sum(weights) / spending_now - 1) < 1e-8

        with open("prices.csv", "a") as file:
            file.write("item,shop,size,cost,unit\n" + "\n".join(prices) + "\n")
        wait_for(keyboard, "rejected")
        os.write(keyboard, b"r")
        wait_for(keyboard, "broken")  # The dialog moves the cursor in place of spaces.

        os.write(keyboard, b"q")
        assert program.wait(60) == 0
    finally:
        program.kill()


run_month(2, [])
run_month(1, ["--decimals", "1"])
with open("next1/basket.csv", "rb") as one, open("next2/basket.csv", "rb") as two:
    assert one.read() == two.read()
