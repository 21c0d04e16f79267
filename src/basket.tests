fn read(lines: [Str]) -> Basket {
  Basket.read("category,item,shop,weight,price,size,unit\n{lines.join("\n")}")
}

fn outline(node: Node) -> Text {
  match node {
    :shop(name, entry, _) => "{name}#{entry}"
    :group(name, parts) => "{name}({parts.map(part => outline(part)).join(" ")})"
  }
}

test "the tree has categories, then items, then shops" {
  basket = read([
    "Food > Grain,Rice,Ali's,30,2,1,kg",
    "Fuel,Diesel,Depot,40,1.5,1,l",
    "food>grain,RICE,Bay,10,2,1,kg",
    "Food,Grain,Bay,20,2,1,kg",
  ])
  expect outline(basket.tree)
    == "All items(Food(Grain(Rice(Ali's#0 Bay#2)) Grain(Bay#3)) Fuel(Diesel(Depot#1)))"
  expect basket.entries.map(entry => entry.weight / 1_000_000) == [30, 40, 10, 20]
}

test "an entry is found whatever its case" {
  basket = read(["Food,Rice,Bay,1,2,1,kg", "Food,Café,Bay,1,2,1,kg"])
  expect basket.find("CAFÉ", "bay") == 1 and basket.find("Rice", "Depot") is none
}

test "a faulty line is refused, with the reason" {
  (line, words) = each(
    ("Food,rice,BAY,1,2,1,kg", "listed twice"),
    ("Fuel,Rice,Depot,1,2,1,kg", "another category"),
    ("Food >,Fish,Bay,1,2,1,kg", "need a name"),
    ("Food,,Bay,1,2,1,kg", "need a name"),
    ("Food,Fish,,1,2,1,kg", "need a name"),
    ("Food,Fish,Bay,0,2,1,kg", "the weight"),
    ("Food,Fish,Bay,1,0,1,kg", "the price"),
    ("Food,Fish,Bay,1,2,1", "6 cells"),
    ("Food,Fish,Bay,9223372036854,2,1,kg", "add up to"),
  )
  _ = read(["Food,Rice,Bay,1,2,1,kg", line]) catch fault {
    expect fault.line == 3 and fault.reason.contains(words)
    return
  }

  panic("it was accepted")
}

test "an entry that has some of the columns' names isn't taken for a broken header" {
  expect read(["Category,Item,Shop,1,2,1,unit", "Food,Rice,Bay,1,2,1,kg"]).entries.size == 2
}

test "a category may have 50 levels" {
  expect read(["{"a>".repeat(49)}a,Rice,Bay,1,2,1,kg"]).entries.size == 1
  expect read(["{"a>".repeat(50)}a,Rice,Bay,1,2,1,kg"]) fails Fault { line: 2, .. }
}

test "an empty basket is refused" {
  expect read([]) fails Fault { .. }
  expect Basket.read("") fails Fault { .. }
}

const header_with_months = "category,item,shop,weight,price,size,unit,months_filled"

fn months_in(file: Str) -> List<Size> {
  Basket.read(file).entries.map(entry => entry.months_filled)
}

test "months_filled is a whole number, and is 0 if it's blank or absent" {
  (cell, months) = each(("", 0), (" ", 0), ("0", 0), ("1", 1), ("2.0", 2), ("120", 120))
  expect months_in("{header_with_months}\nFood,Rice,Bay,1,2,1,kg,{cell}") == [months]
  expect read(["Food,Rice,Bay,1,2,1,kg"]).entries[0].months_filled == 0
}

test "a months_filled that isn't a whole number from 0 up makes the line faulty" {
  cell = each("-1", "1.5", "two", "-0.5", "0.0000001", "9223372036854775807")
  expect months_in("{header_with_months}\nFood,Rice,Bay,1,2,1,kg,{cell}") fails Fault {
    line: 2,
    reason: "months_filled must be blank, or a whole number from 0 up",
  }
}

test "each header of a joined basket says whether it has months_filled, and where" {
  file = """
    Months_Filled,category,item,shop,weight,price,size,unit
    3,Food,Rice,Bay,1,2,1,kg
    category,item,shop,weight,price,size,unit,note
    Food,Rice,Hill,1,2,1,kg,7
    {header_with_months}
    Food,Rice,Dock,1,2,1,kg,1
    """
  expect months_in(file) == [3, 0, 1]
  expect months_in("{header_with_months},months_filled\nFood,Rice,Bay,1,2,1,kg,0,1") fails Fault {
    line: 1,
    ..,
  }
}
