// Reads text such as "2.40 900 g".
fn price(text: Str) -> Price {
  [cost, size, unit] = text.words().list() else panic("a price has three words")
  Price.read(cost, size, unit)
}

fn change(before: Str, now: Str) -> Int { change_per_unit(price(before), price(now)) }

test "a price is compared per unit" {
  expect change("2.00 1 kg", "2.10 1 kg") == 50_000_000
  expect change("2.00 1 kg", "1.50 1 kg") == -250_000_000
  expect change("2.00 1 kg", "4.00 2 kg") == 0
}

test "a smaller package at the same price is an increase" {
  expect change("2.40 1 kg", "2.40 800 g") == 250_000_000
  expect change("2.40 1000000 kg", "2.40 999999.999999 kg") == 1
}

test "units of one kind are converted exactly" {
  (before, now) = each(
    ("1 kg", "1000 G"),
    ("1 g", "1000 mg"),
    ("1 lb", "453.59237 g"),
    ("1 lb", "16 oz"),
    ("1 L", "1000 ml"),
    ("75 cl", "0.75 l"),
    ("1 dozen", "12 each"),
    ("100 kWh", "100 KWH"),
  )
  expect change("3 {before}", "3 {now}") == 0
}

test "units of different kinds aren't compared" {
  expect change("3 1 kg", "3 1 {each("l", "each", "bag")}") fails :other_kind_of_unit
  expect change("3 1 bag", "3 1 box") fails :other_kind_of_unit
}

test "the largest and smallest numbers don't overflow" {
  expect change("9000000000000 0.000001 mg", "0.000001 9000000000000 kg") == -whole
  expect change("0.000001 9000000000000 kg", "9000000000000 0.000001 mg") fails :too_large_a_rise
  expect change("1 1 g", "1000001 1 g") == largest_rise
  expect change("1 1 g", "1000001.01 1 g") fails :too_large_a_rise
}

test "a price and a size are numbers above 0" {
  bad = each("", "0", "-1", "2,40", "$2", "n/a", "0.0000001", "1e30")
  expect Price.read(bad, "1", "kg") fails :bad_price
  expect Price.read("1", bad, "kg") fails :bad_size
  expect Price.read("1", "1", "") fails :no_unit
}

test "a label has the cost and the package" {
  expect price("2.4 900 G").label() == "2.40 for 900 g"
  expect price("300 1.50 l").label() == "300.00 for 1.5 l"
  expect price("0.415 1 kWh").label() == "0.415 for 1 kwh"
}
