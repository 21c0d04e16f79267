// Compares the index with a slow, plain model in floating point, on generated islands.
import csv
import ./basket { Basket }
import ./carry
import ./estimate
import ./figures { Decimals, Figure, Percent }
import ./fixtures { Month, month }
import ./index { Index }
import ./price { Price }
import ./report
import ./review { Case, Decisions, Standing, Verdict }
import ./survey { Survey }

const slack = 0.000_001

type Choice = Int where 0 <= it <= 2
type Cents = Int where 80 <= it <= 130
type Grams = Int where 800 <= it <= 1100
type Spending = Int where 1 <= it <= 1000

data Package { cents: Cents, grams: Grams }
data Sighting { package: Package, verdict: Verdict? }

// Only the last sighting of each is its price, but the verdicts on all of them are saved.
data Good {
  category: Choice,
  subcategory: Choice?,
  item: Choice,
  spending: Spending,
  last_month: Package,
  sightings: List<Sighting>,
}

// `path` names the groups from the top down, and ends with the shop.
data Line { path: List<Text>, weight: F64, change: F64? }

fn Good.path(self, number: Int) -> List<Text> {
  var path: List<Text> = ["c{@category}"]
  if @subcategory is some(subcategory) { path.push("s{subcategory}") }
  path + ["{path.join("")}i{@item}", "shop{number}"]
}

// Last month's and the latest price of the same quantity.
fn Good.costs(self) -> (Int, Int)? {
  seen = try @sightings.last()
  (@last_month.cents * seen.package.grams, seen.package.cents * @last_month.grams)
}

fn Good.standing(self) -> Standing? {
  (before, now) = try @costs()
  latest = try @sightings.last()
  judged =
    @sightings.last_where(seen => seen.package == latest.package and seen.verdict is not none)
  if judged is some(seen) {
    return if seen.verdict == :accepted { :accepted } else { :excluded }
  }

  if (now - before).abs() * 5 > before { :waiting } else { :ordinary }
}

fn Good.change(self) -> F64? {
  (before, now) = try @costs()
  F64(now) / F64(before) - 1.0
}

fn Good.real_change(self) -> F64? {
  if @standing() is some(:ordinary | :accepted) { @change() } else { none }
}

fn below(lines: [Line], path: [Text]) -> List<Line> {
  lines.filter(line => line.path.first_items(path.size) == path)
}

fn weight(lines: [Line], path: [Text]) -> F64 { below(lines, path).sum(line => line.weight) }

fn measured(lines: [Line], path: [Text]) -> F64? {
  priced = below(lines, path).filter(line => line.change is not none)
  first = try priced.first()
  if first.path == path { return first.change }

  var total = 0.0, weights = 0.0
  for part in Set.of(priced.map(line => copy line.path[..path.size + 1])) {
    total += weight(lines, part) * (measured(lines, part) else panic("it has a price"))
    weights += weight(lines, part)
  }

  total / weights
}

fn change(lines: [Line], path: [Text]) -> F64 {
  measured(lines, path)
    else if path.is_empty() { 0.0 } else { change(lines, path[..path.size - 1]) }
}

// The name of the nearest group, at or above the path, that has a price.
fn source(lines: [Line], path: [Text]) -> Text? {
  if below(lines, path).any(line => line.change is not none) { return path.last() else "All items" }
  if path.is_empty() { none } else { source(lines, path[..path.size - 1]) }
}

// How much of the headline these shops account for.
fn points(shops: [Line], lines: [Line]) -> F64 {
  100.0 * shops.sum(shop => shop.weight * change(lines, shop.path)) / weight(lines, [])
}

// Whether the figure has no more than that many decimals, and is off by less than so many of the
// last.
fn is_within(figure: Percent, exact: F64, decimals: Decimals, steps: F64) -> Bool {
  figure.round(decimals, :down) == figure
    and (F64(figure) - exact).abs() < steps * 0.1.powi(decimals) + slack
}

fn expect_like_model(figure: Figure, lines: [Line], path: [Text], decimals: Decimals) {
  share = weight(lines, path) / weight(lines, [])
  percent = 100.0 * change(lines, path)
  real = below(lines, path).filter(line => line.change is not none).sum(line => line.weight)
  expect (F64(figure.weight) - 100.0 * share).abs() < 0.005 + slack
  expect is_within(figure.change, percent, decimals, 0.5)
  expect is_within(figure.contribution, percent * share, decimals, 1.0)
  expect -slack < 100.0 * real / weight(lines, path) - F64(figure.collected) < 0.01 + slack
  expect figure.filled_from == if real > 0.0 { none } else { source(lines, path) }
  for part in figure.parts { expect_like_model(part, lines, path + [part.name], decimals) }
}

fn Package.cells(self) -> Text { "{@cents},{@grams},g" }

fn real_month(goods: [Good], decimals: Decimals = 2) -> Month {
  var basket_file = "category,item,shop,weight,price,size,unit\n"
  var prices_file = "item,shop,price,size,unit\n"
  for number, good in goods {
    path = good.path(number)
    (category, names) = (path[..path.size - 2].join(">"), path.last_items(2).join(","))
    basket_file.add("{category},{names},{good.spending},{good.last_month.cells()}\n")
    for seen in good.sightings { prices_file.add("{names},{seen.package.cells()}\n") }
  }

  basket = Basket.read(basket_file)
  var decisions = Decisions()
  for number, good in goods {
    for seen in good.sightings {
      verdict = seen.verdict else continue
      price = Price.read("{seen.package.cents}", "{seen.package.grams}", "g")
      decisions.set(Case(basket.entries[number], price), verdict)
    }
  }

  survey = Survey.read(prices_file, basket)
  Month { index: Index(basket, survey, decisions, 20, decimals), basket, survey }
}

fn lines_of(goods: [Good]) -> List<Line> {
  List.filled_by(goods.size, number => {
    good = goods[number]
    Line { path: good.path(number), weight: F64(good.spending), change: good.real_change() }
  })
}

test "every line of the tree agrees with the model" (first: Good, others: List<Good>) {
  set_time_limit(120s)
  goods = [first] + others.first_items(20)
  lines = lines_of(goods)
  decimals = each(1, 2)
  figures = real_month(goods, decimals).index.figures
  expect figures.headline() == figures.root.change
  expect_like_model(figures.root, lines, [], decimals)

  real = lines.filter(line => line.change is not none)
  missing = lines.filter(line => line.change is none)
  expect figures.has_prices == not real.is_empty()
  expect is_within(figures.from_collected, points(real, lines), decimals, 1.0)
  expect is_within(figures.from_filled, points(missing, lines), decimals, 1.0)
}

test "the lists of jumps and gaps agree with the model" (first: Good, others: List<Good>) {
  set_time_limit(120s)
  goods = [first] + others.first_items(12)
  index = real_month(goods).index
  numbers = List.filled_by(goods.size, number => Size(number))

  missing = numbers.filter(number => goods[number].standing() is none | some(:excluded))
  expect index.gaps.map(gap => gap.entry) == missing.sorted_by(number => -goods[number].spending)
  for gap in index.gaps {
    expect gap.figure.name == "shop{gap.entry}"
    expect gap.was_excluded == (goods[gap.entry].standing() == :excluded)
  }

  listed = numbers.filter(number => goods[number].standing() is not none | some(:ordinary))
  expect index.jumps.map(jump => jump.entry).sorted() == listed
  expect index.jumps.all(jump => goods[jump.entry].standing() == jump.standing)

  waiting = goods.count(good => good.standing() == :waiting)
  expect index.waiting_count() == waiting
  expect index.jumps[..waiting].all(jump => jump.standing is :waiting)

  effects = goods.map(good => F64(good.spending) * (good.change() else 0.0).abs())
  for i in 1..index.jumps.size {
    if i == waiting { continue }
    expect effects[index.jumps[i].entry] < effects[index.jumps[i - 1].entry] + slack
  }
}

fn Month.carried(self) -> Text { carry.next_basket(@basket, @survey, @index) }

// Half a millionth is lost in rounding, and a few billionths of `before` in the change.
fn is_moved(after: F64, before: F64, by: F64) -> Bool {
  (after - before * (1.0 + by)).abs() <= 0.000_000_5 + before * 0.000_000_003
}

test "next month's basket agrees with the model" (first: Good, others: List<Good>) {
  set_time_limit(120s)
  goods = [first] + others.first_items(12)
  lines = lines_of(goods)
  next = Basket.read(real_month(goods).carried()).entries
  expect next.size == goods.size
  for number, good in goods {
    (entry, by) = (next[number], change(lines, lines[number].path))
    expect entry.category.split('>').map(name => Text(name)) + [entry.item, entry.shop]
      == lines[number].path
    expect is_moved(F64(entry.weight) / 1_000_000.0, F64(good.spending), by)

    (cost, size) = (F64(entry.last_month.cost), F64(entry.last_month.size))
    if good.real_change() is not none and good.sightings.last() is some(seen) {
      expect (cost, size) == (F64(seen.package.cents), F64(seen.package.grams))
      expect entry.months_filled == 0
    } else {
      expect is_moved(cost, F64(good.last_month.cents), by) and size == F64(good.last_month.grams)
      expect entry.months_filled == 1
    }
  }
}

test "the decimals change no price that counts, no list, and nothing in next month's basket" (
  first: Good,
  others: List<Good>,
) {
  set_time_limit(120s)
  goods = [first] + others.first_items(12)
  (one, two) = (real_month(goods, 1), real_month(goods, 2))
  expect one.index.collected == two.index.collected and one.index.jumps == two.index.jumps
  expect one.index.gaps.map(gap => gap.entry) == two.index.gaps.map(gap => gap.entry)
  expect one.carried() == two.carried()
}

// Each month has a package for some of the goods, and one verdict for all its jumps.
data Round { packages: [Package?; 6], verdict: Verdict }

fn price_lines(goods: [Good], packages: [Package?]) -> Text {
  var lines = ""
  for number, good in goods {
    package = packages[number] else continue
    lines.add("{good.path(number).last_items(2).join(",")},{package.cells()}\n")
  }

  lines
}

// The month's change in full, as a factor.
fn Month.factor(self) -> F64 {
  root = estimate.Estimate(@basket.tree, @index.collected)
  1.0 + F64(root.change()) / 1_000_000_000.0
}

test "once every price counts, the months compound to the direct change" (
  goods: [Good; 6],
  rounds: List<Round>,
  last: [Package; 6],
) {
  set_time_limit(120s)
  var file = basket.write(real_month(goods).basket.entries), compounded = 1.0
  var months_filled = List.filled(6, 0)
  for round in rounds.first_items(12) {
    this = month(file, price_lines(goods, round.packages), round.verdict)
    if not this.index.figures.has_prices { continue }
    (file, compounded) = (this.carried(), compounded * this.factor())

    for number, change in this.index.collected {
      months_filled[number] = if change is none { months_filled[number] + 1 } else { 0 }
    }

    expect Basket.read(file).entries.map(entry => Int(entry.months_filled)) == months_filled
  }

  final = month(file, price_lines(goods, last.map(package => some(package))), :accepted)
  var spending = 0.0, spending_now = 0.0
  for number, good in goods {
    (before, now) = (good.last_month, last[number])
    spending += F64(good.spending)
    spending_now += F64(good.spending * now.cents * before.grams) / F64(before.cents * now.grams)
  }

  // Each month can lose half a millionth of a weight of about 1.
  expect (compounded * final.factor() - spending_now / spending).abs() < 0.000_02
}

// The figure's own line and those below it, without the kind, each with the path that it's at.
fn opened(figure: Figure, path: [Text], decimals: Decimals) -> List<(List<Text>, List<Text>)> {
  rounded = [figure.change, figure.contribution].map(number => F64(number).to_fixed(decimals))
  cells = ["{figure.weight}", "{figure.collected}"] + rounded + [figure.filled_from else ""]
  [(copy path, cells)] + figure.parts.flat_map(part => opened(part, path + [part.name], decimals))
}

test "the saved figures are the opened tree's, and add up to the headline" (
  first: Good,
  others: List<Good>,
) {
  set_time_limit(120s)
  decimals = each(1, 2)
  figures = real_month([first] + others.first_items(12), decimals).index.figures
  rows = csv.rows(report.write(figures), ',')
  saved = (rows[1..2] + rows[4..]).map(row => {
    names = row[1].split_text(" > ").map(name => Text(name)) + row[2..4]
    (names.filter(name => not name.is_empty()), copy row[4..])
  })

  expect saved == opened(figures.root, [], decimals)
  for kinds in ["collected filled", "item", "shop"] {
    lines = rows.filter(row => kinds.contains(row[0]))
    expect lines.sum(row => Percent.read(row[7]) else panic("it's a figure")) == figures.headline()
  }
}
