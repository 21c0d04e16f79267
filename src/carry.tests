import csv
import ./fixtures { basket_header, carried_header, month }
import ./review { Verdict }
import ./village

fn carried(basket_file: Str, prices: Str, verdict: Verdict? = none) -> Text {
  this = month(basket_file, prices, verdict)
  next_basket(this.basket, this.survey, this.index)
}

fn carried_lines(lines: Str, prices: Str) -> Text {
  Text(carried("{basket_header}{lines}", prices, :accepted).trim_prefix(carried_header))
}

test "prices that count are carried as reported, and the others move as they were filled" {
  expect carried(village.basket_file, village.steep_prices) == village.next_basket_file
}

test "real prices undo the estimates of the month before" {
  prices = "Rice,Bay,2.20,1,kg\nRice,Hill,2.50,1,kg\nTuna,Dock,8.00,1,kg\nBus,Depot,1.05,1,trip\n"
  expect month(village.basket_file, village.steep_prices).index.figures.headline() == 8
  expect month(village.next_basket_file, prices).index.figures.headline() == -2.78
  expect month(village.basket_file, prices).index.figures.headline() == 5
  expect carried(village.next_basket_file, prices).lines()[1..] == [
    "Food > Grains,Rice,Bay,33,2.20,1,kg,0",
    "Food > Grains,Rice,Hill,10,2.50,1,kg,0",
    "Food > Fish,Tuna,Dock,20,8.00,1,kg,0",
    "Transport,Bus,Depot,42,1.05,1,trip,0",
  ]
}

test "an excluded price is filled in, and an accepted one is carried" {
  expect carried(village.next_basket_file, village.next_prices, :excluded).lines()[3]
    == "Food > Fish,Tuna,Dock,23.1,9.24,1,kg,2"
  expect carried(village.next_basket_file, village.next_prices, :accepted).lines()[1..] == [
    "Food > Grains,Rice,Bay,34.65,2.31,1,kg,0",
    "Food > Grains,Rice,Hill,11.55,2.8875,1,kg,2",
    "Food > Fish,Tuna,Dock,27.5,11.00,1,kg,0",
    "Transport,Bus,Depot,46.9,1.1725,1,trip,1",
  ]
}

test "names are quoted where needed, units are in lower case, and the full change is used" {
  rice = `"Rice, ""long"""`
  expect carried_lines(
    "Food,{rice},Bay,1,3.00,1,kg\nFood,Beans,Bay,1,1.00,1,KG\n",
    "{rice},Bay,3.1,1.0,kg\n",
  ) == "Food,{rice},Bay,1.033333,3.10,1,kg,0\nFood,Beans,Bay,1.033333,1.033333,1,kg,1\n"
}

test "entries keep their own spelling and order, and other columns are dropped" {
  file = """
    note,category,item,shop,weight,price,size,unit
    a,Food > Grains,Rice,Bay,100,200,10,kg
    b,Fuel,Diesel,Depot,1,1,1,l
    c,food>GRAINS,RICE,Hill,1,1,1,kg
    """
  expect carried(file, "rice,BAY,200,10,KG\n").lines()[1..] == [
    "Food > Grains,Rice,Bay,100,200.00,10,kg,0",
    "Fuel,Diesel,Depot,1,1.00,1,l,1",
    "food>GRAINS,RICE,Hill,1,1.00,1,kg,1",
  ]
}

test "halves go up, in a rise and in a fall" {
  (cost, rounded) = each(("1.10", "0.000006"), ("0.90", "0.000005"), ("1.09", "0.000005"))
  lines = "Food,Rice,Bay,1,1,1,kg\nFood,Rice,Hill,0.000005,0.000005,1,kg\n"
  expect carried_lines(lines, "Rice,Bay,{cost},1,kg\n").lines()[1]
    == "Food,Rice,Hill,{rounded},{rounded},1,kg,1"
}

test "a number that would leave the basket's limits is refused" {
  (bay, hill, cost, reason) = each(
    ("9000000000000", "1,1", "1.10", "a weight would be too large: Rice, Bay"),
    ("0.000001", "1,1", "0.40", "a weight would round to 0: Rice, Bay"),
    ("1", "1,9000000000000", "1.10", "a price would be too large: Rice, Hill"),
    ("1", "1,0.000001", "0.40", "a price would round to 0: Rice, Hill"),
    (
      "4500000000000",
      "4500000000000,1",
      "1.10",
      "the weights add up to more than 9223372036854.775807",
    ),
  )
  lines = "Food,Rice,Bay,{bay},1.00,1,kg\nFood,Rice,Hill,{hill},1,kg\n"
  expect (carried_lines(lines, "Rice,Bay,{cost},1,kg\n") catch OutOfLimits(e) { e.reason })
    == reason
}

test "too many months are refused, as is a line that would grow too long to read" {
  hill = each("Hill,1,1,1,kg,9223372036854", "{"a".repeat((1 << 20) - 24)},1,1,1,kg,")
  file = "{carried_header}Food,Rice,Bay,1,3,1,kg,0\nFood,Rice,{hill}\n"
  expect carried(file, "Rice,Bay,3.1,1,kg\n") fails OutOfLimits { .. }
}

test "a basket that opens is carried to one that opens, whatever its names" (
  names: [Text; 4],
  start: u8,
) {
  first = ["", "\u{feff}", "\"", ",", "a\r", "=", "\u{a0}", "İ", "ẞ", "item"][start % 10]
  cells = names.map(name => "{first}{name.replace("\n", "")}x")
  var file = "{basket_header}Food,Rice,Bay,1,1,1,kg\n"
  csv.add_exact_row(edit file, cells[..3] + ["1", "1", "1"] + cells[3..], ',')
  before = Basket.read(file) catch _ { return }

  after = Basket.read(carried(file, "Rice,Bay,1,1,kg\n"))
  expect after.entries == [before.entries[0], Entry { ..before.entries[1], months_filled: 1 }]
}
