import ./fixtures { diesel, prices_header, rice_bay, small_basket }

fn read(lines: Str) -> Survey { Survey.read("{prices_header}{lines}", small_basket()) }

fn Survey.changes(self) -> List<(Size, Int)> {
  @quotes.map((entry, quote) => (entry, quote.change))
}

test "each price is compared with the same shop's last month" {
  expect read("rice,bay,1.00,400,g\nDiesel,Depot,1.60,1,l\n").changes()
    == [(rice_bay, 250_000_000), (diesel, 0)]
}

test "a later line corrects an earlier one" {
  expect read("Rice,Bay,22,1,kg\nRice,Bay,2.2,1,kg\n").changes() == [(rice_bay, 100_000_000)]
}

test "a faulty line is rejected, and an earlier price stands" {
  survey = read("Rice,Bay,2,1,kg\nRice,Bay,2,1,l\nRice,Bay\nRice,Port,2,1,kg\nRice,Bay,0,1,kg\n")
  expect survey.changes() == [(rice_bay, 0)]
  expect survey.rejected.map(fault => fault.describe()) == [
    "line 3: Rice, Bay: the unit can't be converted to last month's",
    "line 4: it has 2 cells, and the header has 5",
    "line 5: Rice, Port isn't in the basket",
    "line 6: Rice, Bay: the price must be a number above 0, with at most 6 decimals",
  ]
}

test "nothing is read from a half-written line" {
  file = "item,shop,size,unit,price\nRice,Bay,1,kg,2.20\n"
  written = each(0..file.size)
  survey = Survey.read(file[..written], small_basket())
  expect survey.quotes.is_empty() and survey.rejected.is_empty()
  expect survey.has_unfinished_line == (written > 0 and file[written - 1] != '\n')
}

test "a batch that's added with its columns in another order isn't misread" {
  survey = read("Rice,Bay,2,1,kg\nitem,shop,size,price,unit\nDiesel,Depot,1,1.76,l\n")
  expect survey.changes() == [(rice_bay, 0), (diesel, 100_000_000)] and survey.rejected.is_empty()
}

test "a file with other columns is refused" {
  expect Survey.read("item,price\n", small_basket()) fails Fault { line: 1, .. }
}
