// Carries the basket forward to next month.
//
// A filled entry's weight and price move by the same change, so the quantity that's bought stays as
// it was. That's why an estimate is undone in full when a real price comes.
import ./basket { Basket, Entry }
import ./estimate { Estimate, has_shop }
import ./index { Index }
import ./price { Change, Number, Price, whole }
import ./survey { Survey }

// The next basket would be one that can't be opened.
pub data OutOfLimits { reason: Text }

// Whether `after` is `before` moved by the change, to the nearest millionth, with halves going up.
spec fn is_moved(after: Int, before: Int, change: Int) -> Bool {
  exact = before * (1_000_000_000 + change)
  (2 * after - 1) * 1_000_000_000 <= 2 * exact < (2 * after + 1) * 1_000_000_000
}

spec fn has_same_names(next: Entry, entry: Entry) -> Bool {
  next.category == entry.category and next.item == entry.item and next.shop == entry.shop
}

spec fn is_collected(next: Entry, entry: Entry, reported: Price, change: Int) -> Bool {
  has_same_names(next, entry)
    and is_moved(next.weight, entry.weight, change)
    and next.last_month == reported
    and next.months_filled == 0
}

spec fn is_estimated(next: Entry, entry: Entry, change: Int) -> Bool {
  has_same_names(next, entry)
    and is_moved(next.weight, entry.weight, change)
    and is_moved(next.last_month.cost.units, entry.last_month.cost.units, change)
    and next.last_month.size == entry.last_month.size
    and next.last_month.unit == entry.last_month.unit
    and next.months_filled == entry.months_filled + 1
}

// Each entry is in its place, with its reported price if that counts, or else with the change that
// the index filled it by.
spec fn is_carried(next: [Entry], this: Basket, survey: Survey, index: Index) -> Bool {
  next.size == this.entries.size and every i in 0..next.size {
    if index.collected.get(i) is some(some(change)) {
      survey.quotes.get(i) is some(quote)
        and is_collected(next[i], this.entries[i], quote.price, change)
    } else {
      any change: Change {
        is_estimated(next[i], this.entries[i], change)
          and has_shop(Estimate(this.tree, index.collected), i, change)
      }
    }
  }
}

// Returns the text of next month's basket.
pub fn next_basket(this: Basket, survey: Survey, index: Index) -> Text {
  claim if succeeds {
    Basket.read(result) returns next and is_carried(next.entries, this, survey, index)
  }

  // No estimate passes for a collected price.
  claim if succeeds and Basket.read(result) returns next {
    every i, entry in next.entries {
      entry.months_filled > 0 or survey.quotes.get(i)?.price == entry.last_month
    }
  }

  entries = next_entries(this, survey, index)
  file = basket.write(entries)

  // The reader knows the other limits, such as those on the weights' total and a line's length.
  reopened = Basket.read(file) catch fault { fail OutOfLimits { reason: fault.reason } }
  if reopened.entries != entries { panic("a basket reads back as it was written") }
  file
}

fn next_entries(this: Basket, survey: Survey, index: Index) -> List<Entry> {
  claim if succeeds { is_carried(result, this, survey, index) }

  changes = Estimate(this.tree, index.collected).shop_changes()
  var entries = List<Entry>()
  for i, entry in this.entries {
    entries.push(
      if index.collected[i] is some(change) {
        with_real_price(entry, survey.quotes[i].price, change)
      } else {
        with_estimate(entry, changes[i])
      }
    )
  }

  entries
}

fn with_real_price(entry: Entry, reported: Price, change: Change) -> Entry {
  claim if succeeds { is_collected(result, entry, reported, change) }

  weight = moved(entry.weight, change, "weight", entry)
  Entry { ..entry, weight, last_month: reported, months_filled: 0 }
}

fn with_estimate(entry: Entry, change: Change) -> Entry {
  spec was = entry.last_month.cost.units

  claim if succeeds { is_estimated(result, entry, change) }

  // However wrong the estimate is, the weight over the price is as it was, but for rounding each.
  claim if succeeds {
    2 * (result.weight * was - entry.weight * result.last_month.cost.units).abs()
      <= entry.weight + was
  }

  weight = moved(entry.weight, change, "weight", entry)
  cost = Number.units(moved(entry.last_month.cost.units, change, "price", entry))
  Entry {
    ..entry,
    weight,
    last_month: Price { ..entry.last_month, cost },
    months_filled: entry.months_filled + 1,
  }
}

// The name and the entry say what the number is, if it leaves a basket's limits.
fn moved(millionths: Int, change: Change, name: Str, entry: Entry) -> Int {
  require millionths > 0

  claim if succeeds { result > 0 and is_moved(result, millionths, change) }
  claim every after in 1..=Int.max_value() {
    if is_moved(after, millionths, change) { succeeds }
  }

  rounded = millionths.mul_div(whole + change, whole, :half_up)
    else fail OutOfLimits { reason: "a {name} would be too large: {entry.label()}" }
  if rounded == 0 {
    fail OutOfLimits { reason: "a {name} would round to 0: {entry.label()}" }
  }

  rounded
}
