import ./town { bus_fare, diesel, flour, rice_bay, rice_hill, tuna }

const percent = price.whole / 100

fn estimate(percents: [(Size, Int)]) -> Estimate {
  var collected: Collected = List.filled(6, none)
  for (entry, n) in percents { collected[entry] = Change(n * percent) }
  Estimate(town.read_basket().tree, collected)
}

fn Estimate.shops(self) -> List<Estimate> {
  if @parts.is_empty() { [self] } else { @parts.flat_map(part => part.shops()) }
}

fn Estimate.filling(self, entry: Size) -> (Int, Text) {
  shop = @shops()[entry]
  (shop.change(), shop.filled_from else "nothing")
}

test "changes are combined by their weights" {
  all = estimate([
    (rice_bay, 10),
    (rice_hill, 0),
    (flour, 0),
    (tuna, -20),
    (diesel, 4),
    (bus_fare, 0),
  ])
  expect all.change() == 2 * percent and all.collected_weight == all.weight
}

test "a gap is filled from the nearest group that has a price" {
  expect estimate([(rice_bay, 1), (flour, 2), (diesel, 4)]).filling(rice_hill) == (percent, "Rice")
  expect estimate([(flour, 2), (tuna, 3)]).filling(rice_hill) == (2 * percent, "Grain")
  expect estimate([(tuna, 3), (diesel, 4)]).filling(rice_hill) == (3 * percent, "Food")
  expect estimate([(diesel, 4)]).filling(rice_hill) == (4 * percent, "All items")
}

test "an item has its whole weight even if only one of its shops has reported" {
  expect estimate([(rice_hill, 10), (flour, 0)]).filling(tuna) == (8 * percent, "Food")
}

test "a real price replaces its estimate" {
  expect estimate([(rice_bay, 10), (rice_hill, -5)]).filling(rice_hill) == (-5 * percent, "nothing")
}

test "with no prices, nothing is collected or borrowed" {
  expect estimate([]).collected_weight == 0 and estimate([]).filling(tuna) == (0, "nothing")
}

test "no estimate is outside the range of the collected changes" (changes: [Change?; 6]) {
  known = changes.filter_map(change => change)
  low = known.min() else return
  high = known.max() else return
  shops = Estimate(town.read_basket().tree, copy changes[..]).shops()
  expect shops.all(shop => low <= shop.change() <= high)
}
