#!/usr/bin/env python3
"""Runs $PROGRAM on far more prices than any island collects, checks its headline, and closes.

It does so with the usual two decimals, and then with one.
"""
import csv
import random
import time
from decimal import Decimal

from terminal import Terminal

ITEMS, SHOPS = 5_000, 20

rng = random.Random(1)
basket, prices = ["category,item,shop,weight,price,size,unit"], []
spending = spending_now = 0
for item in range(ITEMS):
    for shop in range(SHOPS):
        weight, before = rng.randint(1, 999), rng.randint(1000, 9999)
        now = before + rng.randint(-50, 150)
        basket.append(f"c{item % 12} > s{item % 60},i{item},s{shop},{weight},{before},1,kg")
        prices.append(f"i{item},s{shop},{now},1000,g")
        spending += weight
        spending_now += weight * now / before

with open("basket.csv", "w") as file:
    file.write("\n".join(basket))


def run_month(decimals, options):
    headline = f"{100 * (spending_now / spending - 1):+.{decimals}f}"
    folder = f"next{decimals}"
    with open("prices.csv", "w") as file:
        file.write("item,shop,price,size,unit\ni0,s0,999999,1,kg\n")

    files = ["basket.csv", "prices.csv", f"decisions{decimals}.json", "--close-to", folder]
    with Terminal([*files, *options]) as terminal:
        terminal.wait_for("1 waiting")
        time.sleep(1.5)  # A jump that has only just appeared can't be decided.
        terminal.press("x")
        terminal.wait_for("0 waiting")

        with open("prices.csv", "a") as file:
            file.write("\n".join(prices) + "\n")
        terminal.wait_for(f"100.00 {headline:>8} {headline:>8}")

        time.sleep(1.5)  # Nor can figures that have only just changed be closed unseen.
        terminal.press("c")
        terminal.wait_for("Headline")
        terminal.press("y")
        terminal.wait_for("Closed")
        with open(f"{folder}/figures.csv") as file:
            figures = list(csv.DictReader(file))
        shops = [Decimal(line["points"]) for line in figures if line["kind"] == "shop"]
        assert len(shops) == ITEMS * SHOPS and sum(shops) == Decimal(headline)
        with open(f"{folder}/basket.csv") as file:
            weights = [float(line["weight"]) for line in csv.DictReader(file)]
        assert len(weights) == ITEMS * SHOPS and abs(sum(weights) / spending_now - 1) < 1e-8

        with open("prices.csv", "a") as file:
            file.write("item,shop,size,cost,unit\n" + "\n".join(prices) + "\n")
        terminal.wait_for("rejected")
        terminal.press("r")
        terminal.wait_for("broken")  # The dialog moves the cursor in place of spaces.

        assert terminal.quit() == 0


run_month(2, [])
run_month(1, ["--decimals", "1"])
with open("next1/basket.csv", "rb") as one, open("next2/basket.csv", "rb") as two:
    assert one.read() == two.read()
