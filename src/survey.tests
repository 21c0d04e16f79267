import random
import ./fixtures { prices_header }
import ./town { diesel, rice_bay }

fn read(lines: Str) -> Survey { Survey.read("{prices_header}{lines}", town.read_basket()) }

fn Survey.changes(self) -> List<(Size, Int)> {
  @quotes.map((entry, quote) => (entry, quote.change))
}

test "each price is compared with the same shop's last month" {
  expect read("rice,bay,1.00,400,g\nDiesel,Depot,1.60,1,l\n").changes()
    == [(rice_bay, 250_000_000), (diesel, 0)]
}

test "a later line corrects an earlier one" {
  expect read("Rice,Bay,22,1,kg\nRice,Bay,2.2,1,kg\n").changes() == [(rice_bay, 100_000_000)]
}

test "a faulty line is rejected, and an earlier price stands" {
  survey = read("Rice,Bay,2,1,kg\nRice,Bay,2,1,l\nRice,Bay\nRice,Port,2,1,kg\nRice,Bay,0,1,kg\n")
  expect survey.changes() == [(rice_bay, 0)]
  expect survey.rejected.map(fault => fault.describe()) == [
    "line 3: Rice, Bay: the unit can't be converted to last month's",
    "line 4: it has 2 cells, and the header has 5",
    "line 5: Rice, Port isn't in the basket",
    "line 6: Rice, Bay: the price must be a number above 0, with at most 6 decimals",
  ]
}

test "nothing is read from a half-written line" {
  file = "item,shop,size,unit,price\nRice,Bay,1,kg,2.20\n"
  written = each(0..file.size)
  survey = Survey.read(file[..written], town.read_basket())
  expect survey.quotes.is_empty() and survey.rejected.is_empty()
  expect survey.has_unfinished_line == (written > 0 and file[written - 1] != '\n')
}

test "a batch that's added with its columns in another order isn't misread" {
  survey = read("Rice,Bay,2,1,kg\nitem,shop,size,price,unit\nDiesel,Depot,1,1.76,l\n")
  expect survey.changes() == [(rice_bay, 0), (diesel, 100_000_000)] and survey.rejected.is_empty()
}

test "a file with other columns is refused" {
  expect Survey.read("item,price\n", town.read_basket()) fails Fault { line: 1, .. }
}

test "a broken header's names are matched as in any header, and each counts once" {
  expect read("\u{feff}\"ITEM\", Shop ,a,b,unit\r\nRice,Bay,2,1,kg\n").changes() == []
  line = each("item,item,item,shop,a", "item,shop,prices,pack size,units")
  expect read("{line}\nRice,Bay,2,1,kg\n").changes() == [(rice_bay, 0)]
}

test "a byte-order mark is no letter of the header in force" {
  (first, second) = (each("", "\u{feff}"), each("", "\u{feff}"))
  file = "{first}{prices_header}Rice,Hill,2{second}{prices_header}Rice,Bay,2,1,kg\n"
  expect Survey.read(file, town.read_basket()).changes() == [(rice_bay, 0)]
}

test "a joined header, or one with a name twice, doesn't end the gap below a broken one" {
  line = each("Rice,Hill,2{prices_header}", "price,{prices_header}")
  survey = read("item,shop,size\n{line}Rice,Bay,2,1,kg\n")
  expect survey.changes() == [] and survey.rejected.size == 3
  expect survey.rejected[0].describe() == "line 2: the header has no column called price or unit"
}

table Order   | names: Str {
  usual       | "item,shop,price,size,unit"
  size_first  | "item,shop,size,price,unit"
  price_first | "price,size,unit,shop,item"
  with_a_note | "item,shop,size,price,unit,note"
  categorized | "item,shop,price,size,unit,category"
  weighed     | "item,shop,price,size,unit,weight"
}

type Name = Int where 0 <= it <= 4

// Two names that are misspelled may be the same one. A joined header has no line break before it.
type Damage = intact | misspelled(Name, Name) | left_out(Name) | joined

type Line = report(entry: u8, cost: u8) | blank | too_short | open_quote

// One surveyor's file, and what has happened to its header.
data Batch { order: Order, is_upper_case: Bool, has_crlf: Bool, damage: Damage, lines: List<Line> }

fn Batch.header(self) -> Text {
  var names = @order.names.split(',').map(name => Text(name))
  match @damage {
    :intact | :joined => {}
    :misspelled(first, second) => for at in [first, second] { names[at].add("s") }
    :left_out(at) => _ = names.remove(at)
  }

  if @is_upper_case { names.join(", ").upper_ascii() } else { names.join(",") }
}

fn Batch.lost_names(self) -> List<Text> {
  names = @order.names.split(',').map(name => Text(name))
  match @damage {
    :intact => []
    :misspelled(first, second) => [names[first], names[second]]
    :left_out(at) => [names[at]]
    :joined => [names[0]]
  }
}

// A price file, and what its writers would expect to be made of it.
data Delivery {
  lines: List<Text> = [prices_header],
  prices: Map<Size, Price> = Map(),
  // The words that each rejected line's reason must have.
  rejected: Map<Size, List<Text>> = Map(),
  in_force: Text? = Order.usual.names,
  broken_at: Size? = none,
}

fn Delivery.add(edit self, batch: Batch) {
  ending = if batch.has_crlf { "\r\n" } else { "\n" }
  @lines.push("{if batch.damage is :joined { "Rice,Bay,2" } else { "" }}{batch.header()}{ending}")
  if batch.damage is :intact {
    (@in_force, @broken_at) = (batch.header(), none)
  } else {
    @reject(batch.lost_names())
    if batch.damage is not :joined or @in_force != batch.header() {
      (@in_force, @broken_at) = (none, @lines.size)
    }
  }

  for line in batch.lines {
    text = match line {
      :report(number, cost) => @report(batch.order, number % 6, Int(cost) + 2)
      :blank => ""
      :too_short => "Rice,Bay"
      :open_quote => "\"Rice"
    }

    @lines.push("{text}{ending}")
    if line is not :blank and (line is not :report(_, _) or @broken_at is not none) { @reject([]) }
  }
}

fn Delivery.reject(edit self, take words: List<Text>) {
  if @broken_at is some(header) { words.append(["line", "{header}"]) }
  @rejected[@lines.size] = words
}

fn Delivery.report(edit self, order: Order, position: Size, cost: Int) -> Text {
  entry = town.read_basket().entries[position]
  unit = entry.last_month.unit
  if @broken_at is none { @prices[position] = Price.read("{cost}", "1", unit) }
  cells = order.names.split(',').map(name => match name {
    "item" => entry.item
    "shop" => entry.shop
    "price" => "{cost}"
    "unit" => unit
    else => "1"
  })

  cells.join(",")
}

test "whichever headers are broken, a price is read as it was meant, or rejected with the cause" (
  batches: List<Batch>,
) {
  var delivery = Delivery {}
  for batch in batches { delivery.add(batch) }
  survey = Survey.read(delivery.lines.join(""), town.read_basket())

  expect Map.of_pairs(survey.quotes.map((entry, quote) => (entry, quote.price))) == delivery.prices
  expect survey.rejected.map(fault => fault.line) == delivery.rejected.keys()
  for fault in survey.rejected {
    words = fault.reason.words().map(word => Text(word.trim_suffix(",")))
    wanted = delivery.rejected[fault.line]
    expect wanted.all(word => words.has(word))
    expect columns.all(column => words.has(column) == wanted.has(column))
  }
}

// A basket as a spreadsheet might save it, with its columns in any order.
data Export {
  seed: Int,
  extra_columns: [Bool; 3],
  is_upper_case: Bool,
  has_byte_order_mark: Bool,
  entries: List<u8>,
}

fn Export.lines(self) -> List<Text> {
  var names = "category,item,shop,weight,price,size,unit".split(',').map(name => Text(name))
  for at, name in ["months_filled", "note", "price"] {
    if @extra_columns[at] { names.push(name) }
  }

  var rng = random.new(@seed)
  rng.shuffle(edit names)
  header = if @is_upper_case { names.join(", ").upper_ascii() } else { names.join(",") }
  var lines: List<Text> = ["{if @has_byte_order_mark { "\u{feff}" } else { "" }}{header}\n"]
  for number in @entries {
    entry = town.read_basket().entries[number % 6]
    cells = names.map(name => match name {
      "item" => entry.item
      "shop" => entry.shop
      "unit" => entry.last_month.unit
      else => "1"
    })

    lines.push("{cells.join(",")}\n")
  }

  lines
}

test "wherever a basket is put among the batches, it changes no price, and is all rejected" (
  before: List<Batch>,
  export: Export,
  after: List<Batch>,
) {
  var delivery = Delivery {}
  for batch in before { delivery.add(batch) }
  lines = export.lines()
  first = delivery.lines.size + 1
  delivery.lines.append(lines)
  (delivery.in_force, delivery.broken_at) = (none, first)
  for batch in after { delivery.add(batch) }

  survey = Survey.read(delivery.lines.join(""), town.read_basket())
  expect Map.of_pairs(survey.quotes.map((entry, quote) => (entry, quote.price))) == delivery.prices
  for line in first..first + lines.size {
    expect survey.rejected.any(fault => fault.line == line and fault.reason.contains("basket's"))
  }

  expect Survey.read((lines + delivery.lines).join(""), town.read_basket()) fails Fault {
    line: 1,
    reason: "it's a basket's header",
  }
}
