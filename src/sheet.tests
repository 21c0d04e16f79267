fn cells(text: Str) -> List<List<Text>> { read(text, ["item", "price"]).rows.map(row => row.cells) }

test "columns are found by name, in any order and case" {
  expect cells("Price,note, ITEM \n2,cheap,Rice\n") == [["Rice", "2"]]
}

test "a spreadsheet's export is read" {
  expect cells("\u{feff}item,price\r\n\"Rice, white\", 2 \r\n,\r\n\r\n") == [["Rice, white", "2"]]
}

test "a repeated header is skipped" {
  expect cells("item,price\nRice,2\nitem,price\nFish,3") == [["Rice", "2"], ["Fish", "3"]]
}

test "the lines below a faulty later header are rejected, up to the next header" {
  sheet =
    read("item,price\nRice,2\nprice,item,price\n3,Fish,4\nprice,item\n5,Salt", ["item", "price"])
  expect sheet.rows.map(row => row.cells) == [["Rice", "2"], ["Salt", "5"]]
  expect sheet.faults.map(fault => fault.line) == [3, 4]
}

test "a faulty line is reported, and the next is still read" {
  faulty: List<u8> = each(concat(["\"Rice,2"]), concat(["Rice"]), concat(["Rice,2,40"]), [0xff])
  sheet = read(concat(["item,price\n", faulty, "\nFish,3\n"]), ["item", "price"])
  expect sheet.faults.map(fault => fault.line) == [2]
  expect sheet.rows == [Row { line: 3, cells: ["Fish", "3"] }]
}

test "a huge line with an open quote is the only one that's lost" {
  sheet = read("item,price\n\"{"a".repeat(1 << 20)}\nFish,3\n", ["item", "price"])
  expect sheet.faults.map(fault => fault.line) == [2]
  expect sheet.rows == [Row { line: 3, cells: ["Fish", "3"] }]
}

test "the header must have each column once" {
  expect cells("item,cost\n") fails Fault {
    line: 1,
    reason: "the header has no column called price",
  }

  expect cells("\nitem,price,Price\n") fails Fault { line: 2, .. }
  expect cells("\"item,price\nRice,2\n") fails Fault { line: 1, .. }
}

test "any bytes after a header can be read" (bytes: List<u8>) {
  sheet = read(concat(["item,price\n", bytes]), ["item", "price"])
  expect sheet.rows.all(row => row.cells.size == 2)
}

// `huge` makes a line longer than the csv package allows.
type Piece = word | comma | quote | carriage_return | byte_order_mark | byte(u8) | huge
type Pieces = List<Piece> where it.size <= 4

fn line_of(pieces: Pieces) -> List<u8> {
  pieces.flat_map(piece => match piece {
    :word => concat(["Rice"])
    :comma => concat([","])
    :quote => concat(["\""])
    :carriage_return => concat(["\r"])
    :byte_order_mark => concat(["\u{feff}"])
    :byte(byte) => if byte == '\n' { [] } else { [byte] }
    :huge => List.filled(1 << 20, u8('a'))
  })
}

test "a line is read the same, whatever faults come before it" (first: Pieces, second: Pieces) {
  set_time_limit(120s)
  rest = concat([line_of(second), "\nFish,3\n"])
  alone = read(concat(["item,price\n\n", rest]), ["item", "price"])
  after = read(concat(["item,price\n", line_of(first), "\n", rest]), ["item", "price"])
  expect after.rows.filter(row => row.line > 2) == alone.rows
  expect after.faults.filter(fault => fault.line > 2) == alone.faults
  expect after.rows.last() == Row { line: 4, cells: ["Fish", "3"] }
}

type Layout = item_first | price_first | with_a_note | note_first

// One surveyor's file, as a spreadsheet might export it.
data Batch { layout: Layout, is_upper_case: Bool, has_byte_order_mark: Bool, prices: List<u8> }

fn Batch.line(self, item: Str, price: Str, note: Str) -> Text {
  match @layout {
    :item_first => "{item},{price}\n"
    :price_first => "{price},{item}\r\n"
    :with_a_note => "{item},{price},{note}\n"
    :note_first => "{note},{price},{item}\n"
  }
}

fn Batch.file(self) -> Text {
  names = @line("item", "price", "note")
  header = if @is_upper_case { names.upper_ascii() } else { names }
  lines = @prices.map(price => @line("Rice", "{price}", "price"))
  "{if @has_byte_order_mark { "\u{feff}" } else { "" }}{header}{lines.join("")}"
}

test "files that are joined end to end give the rows of each" (batches: List<Batch>) {
  sheet = read(batches.map(batch => batch.file()).join(""), ["item", "price"])
  expect sheet.rows.map(row => row.cells.join(" at "))
    == batches.flat_map(batch => batch.prices.map(price => "Rice at {price}"))
  expect sheet.faults.is_empty()
}
