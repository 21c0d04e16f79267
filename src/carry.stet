// Carries the basket forward to next month.
//
// A filled entry's weight and price move by the same change, so the quantity that's bought stays as
// it was. That's why an estimate is undone in full when a real price comes.
import ./basket { Basket, Entry }
import ./estimate { Estimate }
import ./index { Index }
import ./price { Change, Number, Price, whole }
import ./survey { Survey }

// The next basket would be one that can't be opened.
pub data OutOfLimits { reason: Text }

// Returns the text of next month's basket.
pub fn next_basket(this: Basket, survey: Survey, index: Index) -> Text {
  entries = next_entries(this, survey, index)
  file = basket.write(entries)

  // The reader knows the other limits, such as those on the weights' total and a line's length.
  reopened = Basket.read(file) catch fault { fail OutOfLimits { reason: fault.reason } }
  if reopened.entries != entries { panic("a basket reads back as it was written") }
  file
}

fn next_entries(this: Basket, survey: Survey, index: Index) -> List<Entry> {
  changes = Estimate(this.tree, index.collected).shop_changes()
  var entries = List<Entry>()
  for i, entry in this.entries {
    entries.push(
      if index.collected[i] is some(change) {
        with_real_price(entry, survey.quotes[i].price, change)
      } else {
        with_estimate(entry, changes[i])
      }
    )
  }

  entries
}

fn with_real_price(entry: Entry, reported: Price, change: Change) -> Entry {
  weight = moved(entry.weight, change, "weight", entry)
  Entry { ..entry, weight, last_month: reported, months_filled: 0 }
}

fn with_estimate(entry: Entry, change: Change) -> Entry {
  weight = moved(entry.weight, change, "weight", entry)
  cost = Number.units(moved(entry.last_month.cost.units, change, "price", entry))
  Entry {
    ..entry,
    weight,
    last_month: Price { ..entry.last_month, cost },
    months_filled: entry.months_filled + 1,
  }
}

// The name and the entry say what the number is, if it leaves a basket's limits.
fn moved(millionths: Int, change: Change, name: Str, entry: Entry) -> Int {
  rounded = millionths.mul_div(whole + change, whole, :half_up)
    else fail OutOfLimits { reason: "a {name} would be too large: {entry.label()}" }
  if rounded == 0 {
    fail OutOfLimits { reason: "a {name} would round to 0: {entry.label()}" }
  }

  rounded
}
