// This month's prices, as far as the surveyors have sent them.
import ./basket { Basket }
import ./price { Change, Price }
import ./sheet { Fault, Row }

pub data Quote { price: Price, change: Change }

pub data Survey {
  // By position in the basket.
  quotes: Map<Size, Quote> = Map(),
  rejected: List<Fault> = [],
  has_unfinished_line: Bool = false,
}

// A later line for the same item and shop is a correction. Fails only if the header is unusable.
pub fn Survey.read(bytes: [u8], basket: Basket) -> Survey {
  finished = finished_lines(bytes)
  file = sheet.read(finished, ["item", "shop", "price", "size", "unit"])
  var survey = Survey {
    rejected: file.faults,
    has_unfinished_line: not bytes[finished.size..].trim().is_empty(),
  }

  for row in file.rows {
    (entry, quote) = read_quote(row, basket) catch fault {
      survey.rejected.push(fault)
      continue
    }

    survey.quotes[entry] = quote
  }

  survey.rejected.sort_by(fault => fault.line)
  survey
}

// The file may be read in the middle of a write, when "12.50" could still look like "1".
fn finished_lines(bytes: [u8]) -> [u8] {
  last_break = bytes.find_last('\n') else return bytes[..0]
  bytes[..last_break + 1]
}

fn read_quote(row: Row, basket: Basket) -> (Size, Quote) {
  [item, shop, cost, size, unit] = row.cells else panic("a row has the cells that were asked for")
  entry = basket.find(item, shop) else fail row.fault("{item}, {shop} isn't in the basket")
  quote = Quote.new(basket.entries[entry].last_month, Price.read(cost, size, unit)) catch e {
    fail row.fault("{item}, {shop}: {price.describe(e)}")
  }

  (entry, quote)
}

fn Quote.new(last_month: Price, now: Price) -> Quote {
  Quote { price: now, change: price.change_per_unit(last_month, now) }
}
