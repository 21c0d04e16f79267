import ./estimate { Collected }
import ./price { Change }
import ./town { bus_fare, diesel, flour, rice_bay, rice_hill, tuna }

fn figures(changes: [(Size, Percent)], decimals: Decimals = 2) -> Figures {
  var collected: Collected = List.filled(6, none)
  for (entry, by) in changes { collected[entry] = Change(by.units * last_digit) }
  Figures(Estimate(town.read_basket().tree, collected), decimals)
}

fn contributions(figure: Figure) -> List<Percent> { figure.parts.map(part => part.contribution) }

test "a category's contribution is its change times its weight" {
  shown = figures([(rice_bay, 5), (diesel, -2)])
  expect shown.headline() == 2.2 and contributions(shown.root) == [3, -0.8]

  food = shown.root.parts[0]
  expect food.weight == 60 and food.collected == 50 and food.change == 5
  expect shown.from_collected == 1 and shown.from_filled == 1.2
}

test "contributions add up where rounding each one wouldn't" {
  // Food and Transport each contribute exactly 0.006, and the headline is 0.012.
  shown = figures([
    (rice_bay, 0.02),
    (rice_hill, 0),
    (flour, 0),
    (tuna, 0),
    (diesel, 0),
    (bus_fare, 0.04),
  ])
  expect shown.headline() == 0.01 and contributions(shown.root) == [0.01, 0]
}

test "a headline that's halfway is rounded away from 0" {
  sign = each(1, -1)
  shown = figures([(rice_bay, 0), (diesel, Percent.units(2 * sign)), (bus_fare, 0)])
  expect shown.headline().units == sign and shown.root.change == shown.headline()
}

test "to one decimal, a change is rounded once, and a tie goes away from 0" {
  (billionths, rounded): (Int, Percent) =
    each((3_499_999, 0.3), (3_500_000, 0.4), (2_500_000, 0.3), (499_999, 0), (500_000, 0.1))
  sign = each(1, -1)
  shown = Figures(Estimate(town.read_basket().tree, List.filled(6, Change(billionths * sign))), 1)
  expect shown.headline() == rounded * sign
  expect shown.root.parts.all(part => part.change == rounded * sign)
}

test "contributions of one decimal add up too" {
  // Food and Transport each contribute exactly 0.06, and the headline is 0.12.
  shown = figures([(rice_bay, 0.1), (flour, 0.1), (diesel, 0.15)], decimals: 1)
  expect shown.headline() == 0.1 and contributions(shown.root) == [0.1, 0]
  expect shown.from_collected == 0.1 and shown.from_filled == 0
}

test "a tiny gap keeps the collected share below 100%" {
  tree = basket.Node.group("All", [:shop("Bay", 0, 999_999), :shop("Hill", 1, 1)])
  expect Figures(Estimate(tree, [0, none]), each(1, 2)).root.collected == 99.99
}

test "the largest weight and rise fit" {
  tree = basket.Node.group("All", [:shop("Bay", 0, Int.max_value() - 1), :shop("Hill", 1, 1)])
  shown = Figures(Estimate(tree, [price.largest_rise, none]), each(1, 2))
  expect shown.headline() == 100_000_000
}

test "a sign is shown, except on 0" {
  expect signed(0.25, 2) == "+0.25" and signed(-0.05, 2) == "-0.05" and signed(0, 2) == "0.00"
  expect signed(0.3, 1) == "+0.3" and signed(-0.1, 1) == "-0.1" and signed(0, 1) == "0.0"
}

test "one decimal is written as it is" {
  expect [Percent.units(30), -0.4, 0, -100].map(value => plain(value, 1))
    == ["0.3", "-0.4", "0.0", "-100.0"]
}
