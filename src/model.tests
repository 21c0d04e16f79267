// Compares the index with a slow, plain model in floating point, on generated islands.
import ./basket { Basket }
import ./figures { Figure }
import ./index { Index }
import ./price { Price }
import ./review { Case, Decisions, Standing, Verdict }
import ./survey { Survey }

const slack = 0.000_001

type Choice = Int where 0 <= it <= 2
type Cents = Int where 80 <= it <= 130
type Grams = Int where 800 <= it <= 1100
type Spending = Int where 1 <= it <= 1000

data Package { cents: Cents, grams: Grams }
data Sighting { package: Package, verdict: Verdict? }

// Only the last sighting of each is its price, but the verdicts on all of them are saved.
data Good {
  category: Choice,
  subcategory: Choice?,
  item: Choice,
  spending: Spending,
  last_month: Package,
  sightings: List<Sighting>,
}

// `path` names the groups from the top down, and ends with the shop.
data Line { path: List<Text>, weight: F64, change: F64? }

fn Good.path(self, number: Int) -> List<Text> {
  var path: List<Text> = ["c{@category}"]
  if @subcategory is some(subcategory) { path.push("s{subcategory}") }
  path + ["{path.join("")}i{@item}", "shop{number}"]
}

// Last month's and the latest price of the same quantity.
fn Good.costs(self) -> (Int, Int)? {
  seen = try @sightings.last()
  (@last_month.cents * seen.package.grams, seen.package.cents * @last_month.grams)
}

fn Good.standing(self) -> Standing? {
  (before, now) = try @costs()
  latest = try @sightings.last()
  judged =
    @sightings.last_where(seen => seen.package == latest.package and seen.verdict is not none)
  if judged is some(seen) {
    return if seen.verdict == :accepted { :accepted } else { :excluded }
  }

  if (now - before).abs() * 5 > before { :waiting } else { :ordinary }
}

fn Good.change(self) -> F64? {
  (before, now) = try @costs()
  F64(now) / F64(before) - 1.0
}

fn Good.real_change(self) -> F64? {
  if @standing() is some(:ordinary | :accepted) { @change() } else { none }
}

fn below(lines: [Line], path: [Text]) -> List<Line> {
  lines.filter(line => line.path.first_items(path.size) == path)
}

fn weight(lines: [Line], path: [Text]) -> F64 { below(lines, path).sum(line => line.weight) }

fn measured(lines: [Line], path: [Text]) -> F64? {
  priced = below(lines, path).filter(line => line.change is not none)
  first = try priced.first()
  if first.path == path { return first.change }

  var total = 0.0, weights = 0.0
  for part in Set.of(priced.map(line => copy line.path[..path.size + 1])) {
    total += weight(lines, part) * (measured(lines, part) else panic("it has a price"))
    weights += weight(lines, part)
  }

  total / weights
}

fn change(lines: [Line], path: [Text]) -> F64 {
  measured(lines, path)
    else if path.is_empty() { 0.0 } else { change(lines, path[..path.size - 1]) }
}

// The name of the nearest group, at or above the path, that has a price.
fn source(lines: [Line], path: [Text]) -> Text? {
  if below(lines, path).any(line => line.change is not none) { return path.last() else "All items" }
  if path.is_empty() { none } else { source(lines, path[..path.size - 1]) }
}

// How much of the headline these shops account for.
fn points(shops: [Line], lines: [Line]) -> F64 {
  100.0 * shops.sum(shop => shop.weight * change(lines, shop.path)) / weight(lines, [])
}

fn expect_like_model(figure: Figure, lines: [Line], path: [Text]) {
  share = weight(lines, path) / weight(lines, [])
  percent = 100.0 * change(lines, path)
  real = below(lines, path).filter(line => line.change is not none).sum(line => line.weight)
  expect (F64(figure.weight) - 100.0 * share).abs() < 0.005 + slack
  expect (F64(figure.change) - percent).abs() < 0.005 + slack
  expect (F64(figure.contribution) - percent * share).abs() < 0.01 + slack
  expect -slack < 100.0 * real / weight(lines, path) - F64(figure.collected) < 0.01 + slack
  expect figure.filled_from == if real > 0.0 { none } else { source(lines, path) }
  for part in figure.parts { expect_like_model(part, lines, path + [part.name]) }
}

fn Package.cells(self) -> Text { "{@cents},{@grams},g" }

fn real_index(goods: [Good]) -> Index {
  var basket_file = "category,item,shop,weight,price,size,unit\n"
  var prices_file = "item,shop,price,size,unit\n"
  for number, good in goods {
    path = good.path(number)
    (category, names) = (path[..path.size - 2].join(">"), path.last_items(2).join(","))
    basket_file.add("{category},{names},{good.spending},{good.last_month.cells()}\n")
    for seen in good.sightings { prices_file.add("{names},{seen.package.cells()}\n") }
  }

  basket = Basket.read(basket_file)
  var decisions = Decisions()
  for number, good in goods {
    for seen in good.sightings {
      verdict = seen.verdict else continue
      price = Price.read("{seen.package.cents}", "{seen.package.grams}", "g")
      decisions.set(Case(basket.entries[number], price), verdict)
    }
  }

  Index(basket, Survey.read(prices_file, basket), decisions, 20)
}

test "every line of the tree agrees with the model" (first: Good, others: List<Good>) {
  set_time_limit(120s)
  goods = [first] + others.first_items(20)
  var lines = List<Line>()
  for number, good in goods {
    lines.push(Line {
      path: good.path(number),
      weight: F64(good.spending),
      change: good.real_change(),
    })
  }

  figures = real_index(goods).figures
  expect figures.headline() == figures.root.change
  expect_like_model(figures.root, lines, [])

  real = lines.filter(line => line.change is not none)
  missing = lines.filter(line => line.change is none)
  expect figures.has_prices == not real.is_empty()
  expect (F64(figures.from_collected) - points(real, lines)).abs() < 0.01 + slack
  expect (F64(figures.from_filled) - points(missing, lines)).abs() < 0.01 + slack
}

test "the lists of jumps and gaps agree with the model" (first: Good, others: List<Good>) {
  set_time_limit(120s)
  goods = [first] + others.first_items(12)
  index = real_index(goods)
  numbers = List.filled_by(goods.size, number => Size(number))

  missing = numbers.filter(number => goods[number].standing() is none | some(:excluded))
  expect index.gaps.map(gap => gap.entry) == missing.sorted_by(number => -goods[number].spending)
  for gap in index.gaps {
    expect gap.figure.name == "shop{gap.entry}"
    expect gap.was_excluded == (goods[gap.entry].standing() == :excluded)
  }

  listed = numbers.filter(number => goods[number].standing() is not none | some(:ordinary))
  expect index.jumps.map(jump => jump.entry).sorted() == listed
  expect index.jumps.all(jump => goods[jump.entry].standing() == jump.standing)

  waiting = goods.count(good => good.standing() == :waiting)
  expect index.waiting_count() == waiting
  expect index.jumps[..waiting].all(jump => jump.standing is :waiting)

  effects = goods.map(good => F64(good.spending) * (good.change() else 0.0).abs())
  for i in 1..index.jumps.size {
    if i == waiting { continue }
    expect effects[index.jumps[i].entry] < effects[index.jumps[i - 1].entry] + slack
  }
}
