#!/usr/bin/env python3
"""Presses a just after a correction, while $PROGRAM is kept busy by a large file that grows."""
import os
import threading
import time

from terminal import Terminal

ITEMS = 200_000

with open("basket.csv", "w") as file:
    file.write("category,item,shop,weight,price,size,unit\nFish,Tuna,Dock,20,8.00,1,kg\n")
    file.writelines(f"c{item % 60},i{item},Bay,1,1000,1,kg\n" for item in range(ITEMS))
with open("prices.csv", "w") as file:
    file.write("item,shop,price,size,unit\nTuna,Dock,10.00,1,kg\n")
    file.writelines(f"i{item},Bay,1010,1,kg\n" for item in range(ITEMS))


def append(line):
    with open("prices.csv", "a") as file:
        file.write(f"{line}\n")


def send_ordinary_prices():
    for item in range(ITEMS):
        time.sleep(0.3)
        append(f"i{item},Bay,1020,1,kg")


with Terminal(["basket.csv", "prices.csv", "decisions.json"]) as terminal:
    terminal.wait_for("→ 10.00")
    threading.Thread(target=send_ordinary_prices, daemon=True).start()
    time.sleep(3)

    for cost, haste in [("50.00", 0.5), ("100.00", 0.2)]:
        append(f"Tuna,Dock,{cost},1,kg")
        terminal.wait_for(f"→ {cost}")
        time.sleep(haste)
        terminal.press("a")
        assert not terminal.draws("✓ Tuna", 5), "it was accepted unread"
        assert not os.path.exists("decisions.json")

    terminal.press("a")
    terminal.wait_for("✓ Tuna")
    assert terminal.quit() == 0
