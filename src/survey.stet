// This month's prices, as far as the surveyors have sent them.
import ./basket { Basket, EntryKey }
import ./price { Change, Price, is_change }
import ./sheet { Fault, HeaderRules, Lookalike, Row, Sheet }

const columns: [Str] = ["item", "shop", "price", "size", "unit"]

const header_rules = HeaderRules {
  least_names: 3,
  // A basket has all of the columns too, but its prices are last month's, and some are estimates.
  lookalike: Lookalike { name: "a basket", columns: basket.columns },
}

pub data Quote { price: Price, change: Change }

pub data Survey {
  // By position in the basket.
  quotes: Map<Size, Quote> = Map(),
  rejected: List<Fault> = [],
  has_unfinished_line: Bool = false,
}

// Whether each quote's change is that of its own price against its own entry in the basket.
pub spec fn Survey.is_against(self, basket: Basket) -> Bool {
  every entry, quote in @quotes {
    entry < basket.entries.size
      and is_change(quote.change, basket.entries[entry].last_month, quote.price)
  }
}

// The quote from the last of the rows that has a usable price for the entry.
spec fn latest_quote(rows: [Row], basket: Basket, entry: Size) -> Quote? {
  row = try rows.last()
  if usable_quote(row, basket) is some((named, quote)) and named == entry { return quote }
  latest_quote(rows[..rows.size - 1], basket, entry)
}

fn usable_quote(row: Row, basket: Basket) -> (Size, Quote)? {
  read_quote(row, basket) catch _ { return none }
}

// A later line for the same item and shop is a correction. Fails only if the header is unusable.
pub fn Survey.read(bytes: [u8], basket: Basket) -> Survey {
  claim if succeeds { result.is_against(basket) }
  claim if sheet.read(finished_lines(bytes), columns, header_rules) returns lines {
    succeeds and every entry: Size {
      result.quotes.get(entry) == latest_quote(lines.rows, basket, entry)
    }
  }

  finished = finished_lines(bytes)
  Sheet { rows, faults } = sheet.read(finished, columns, header_rules)
  var survey = Survey {
    rejected: faults,
    has_unfinished_line: not bytes[finished.size..].trim().is_empty(),
  }

  for done, row in rows {
    invariant survey.is_against(basket)
    invariant every other: Size {
      survey.quotes.get(other) == latest_quote(rows[..done], basket, other)
    }

    (entry, quote) = read_quote(row, basket) catch fault {
      survey.rejected.push(fault)
      continue
    }

    survey.quotes[entry] = quote
  }

  survey.rejected.sort_by(fault => fault.line)
  survey
}

// The file may be read in the middle of a write, when "12.50" could still look like "1".
fn finished_lines(bytes: [u8]) -> [u8] {
  claim result.is_prefix_of(bytes) and not bytes[result.size..].has('\n')
  claim result.is_empty() or result.last() == '\n'

  last_break = bytes.find_last('\n') else return bytes[..0]
  bytes[..last_break + 1]
}

fn read_quote(row: Row, basket: Basket) -> (Size, Quote) {
  claim if succeeds {
    basket.entries.get(result.0) is some(named)
      and named.key() == EntryKey(row.cells[0], row.cells[1])
      and result.1.price == Price.read(row.cells[2], row.cells[3], row.cells[4])
      and is_change(result.1.change, named.last_month, result.1.price)
  }

  // No good line is rejected.
  claim if basket.find(row.cells[0], row.cells[1]) is some(found) {
    if Price.read(row.cells[2], row.cells[3], row.cells[4]) returns now {
      if price.change_per_unit(basket.entries[found].last_month, now) returns _ { succeeds }
    }
  }

  [item, shop, cost, size, unit] = row.cells else panic("a row has the cells that were asked for")
  entry = basket.find(item, shop) else fail row.fault("{item}, {shop} isn't in the basket")
  quote = Quote.new(basket.entries[entry].last_month, Price.read(cost, size, unit)) catch e {
    fail row.fault("{item}, {shop}: {price.describe(e)}")
  }

  (entry, quote)
}

fn Quote.new(last_month: Price, now: Price) -> Quote {
  Quote { price: now, change: price.change_per_unit(last_month, now) }
}
