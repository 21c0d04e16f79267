#!/usr/bin/env python3
"""Names a pipe as each file that $PROGRAM follows. Reading one could freeze it for good."""
import os

from terminal import Terminal

with open("basket.csv", "w") as file:
    file.write("category,item,shop,weight,price,size,unit\nFood,Rice,Bay,1,2.00,1,kg\n")
os.mkfifo("pipe")

for prices, decisions, text, exit_code in [
    ("pipe", "decisions.json", "isn't being followed", 0),
    ("prices.csv", "pipe", "can't read the decisions", 1),
]:
    with Terminal(["basket.csv", prices, decisions], columns=120, patience=20) as terminal:
        terminal.wait_for(text)
        assert terminal.quit() == exit_code
