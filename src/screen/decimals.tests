// The screen and the saved files with `--decimals 1`.
import system { FakeDisk }
import /src/fixtures { basket_header, carried_header }
import /src/price
import /src/village
import ./screen { Screen, closable, closed_file, percent }

with Fs, Disk, FileInfo, FileControl = FakeDisk.new()

fn to_one_decimal(
  prices: Str,
  basket: Str = village.basket_file,
  size: (Int, Int) = (80, 24),
) -> Screen {
  Screen(prices, size, basket, close_to: "may", decimals: 1)
}

const one_kilo = "{basket_header}Food,Rice,Bay,1,1000,1,kg\n"

fn kilo_for(cost: Str) -> Text { "Rice,Bay,{cost},1,kg\n" }

test "with one decimal, the weights and the collected shares keep two" {
  var screen = to_one_decimal(village.mild_prices)
  for text in [
    "│ ╻ ╺━┓ ╺━┓ │",
    "│ ╺╋╸┏━┛ ┏━┛ │",
    "│ ╹ ┗━╸•┗━╸ % │",
    "▸ Food 50.00 +3.0 +1.8 │",
    "▸ Transport 100.00 +1.0 +0.4 │",
    "Collected 70.00% +1.3 │",
    "Filled in 30.00% +0.9 │",
    "Tuna, Dock 20.00",
    "Filled as +3.0% from Food",
  ] {
    expect screen.text.contains(text)
  }

  expect screen.shows("Suspicious", ["more than 20.00%"])
  screen.resize((60, 15))
  expect screen.panel("Inflation")[0].trim() == "+2.2%"
}

test "the box, the message and the saved figures have one decimal, and the basket is as ever" {
  var screen = to_one_decimal(village.mild_prices)
  screen.press("c")
  expect screen.text.contains("Headline +2.2%") and screen.text.contains("70.00% collected")
  screen.press("y")
  expect screen.status().contains("Closed at +2.2%.")
    and closed_file("figures.csv") == village.mild_figures

  saved = closed_file("basket.csv") else ""
  expect saved.contains("\nFood > Grains,Rice,Hill,10.3,2.575,1,kg,1\n")
  Fs.files.clear()
  var usual = closable(village.mild_prices)
  usual.press("cy")
  expect closed_file("basket.csv") == saved
}

test "a jump keeps two decimals, and its verdict holds with either" {
  (tuna, dearer) = ("Tuna,Dock,10.00,1,kg\n", "? Tuna, Dock +25.00%")
  var screen = to_one_decimal(village.mild_prices)
  screen.receive(tuna)
  expect screen.shows("Suspicious", [dearer, "If accepted: headline +6.6%"])

  screen.wait(1s)
  screen.press("a")
  expect screen.headline() == 6.6 and screen.text.contains("▲ from +2.2%")
  expect screen.text.contains("▸ Food 83.33 +10.3 +6.2 │")
  expect screen.shows("Suspicious", ["If excluded: headline +2.2%"])

  restarted = closable("{village.mild_prices}{tuna}")
  expect restarted.text.contains("✓ Tuna, Dock") and restarted.text.contains("+6.60 +6.60")
}

test "the headline is rounded once, to the same figure everywhere" {
  (cost, figure) =
    each(("1003.49", "+0.3"), ("1003.50", "+0.4"), ("996.50", "-0.4"), ("999.60", "0.0"))
  var screen = to_one_decimal(kilo_for(cost), one_kilo)
  expect screen.headline() == percent(figure)
  expect screen.text.contains("All items 100.00 {figure} {figure} │")
  screen.press("c")
  expect screen.text.contains("Headline {figure}%")
  screen.press("y")
  expect screen.status().contains("Closed at {figure}%.")

  cell = figure.trim_prefix("+")
  expect (closed_file("figures.csv") else "").contains(
    "\nheadline,,,,100.00,100.00,{cell},{cell},\n"
  )
  weight = price.Number.read(cost).map(number => number.div(1000, :down).text()) else ""
  expect closed_file("basket.csv")
    == "{carried_header}Food,Rice,Bay,{weight.without_trailing_zeros()},{cost},1,kg,0\n"
}

test "the threshold goes by the full change, and not by the one that's shown" {
  waits = to_one_decimal(kilo_for("1200.40"), one_kilo)
  expect waits.shows("Suspicious", ["? Rice, Bay +20.04%", "If accepted: headline +20.0%"])
  expect waits.headline() == none

  counts = to_one_decimal(kilo_for("1200.00"), one_kilo)
  expect counts.headline() == 20 and counts.text.contains("0 waiting")
}

test "a change too small to show isn't a move" {
  var screen = to_one_decimal(kilo_for("1003.10"), one_kilo)
  before = screen.panel("Inflation")
  screen.receive(kilo_for("1003.40"))
  expect screen.headline() == 0.3 and screen.panel("Inflation") == before
  expect not screen.text.contains("from")

  screen.receive(kilo_for("1004.60"))
  expect screen.headline() == 0.5 and screen.text.contains("▲ from +0.3%")
  expect screen.state.tally.history == [0.3, 0.5]
}

// Some of these rises gain a digit when they're rounded to one decimal, and some don't.
test "with one decimal, the tree has the same columns, and the same room for names" {
  set_time_limit(120s)
  cost = each("3", "21.9992", "22", "201.9992", "401.9984", "2000", "2001.9992", "2000002")
  var one = Screen(kilo_for(cost), (80, 24), decimals: 1)
  one.press("a")
  var two = Screen(kilo_for(cost), (80, 24))
  for columns in 60..=110 {
    one.resize((columns, 24))
    two.resize((columns, 24))
    expect one.panel("Contributions")[0] == two.panel("Contributions")[0]
    one.expect_sums()
  }
}
