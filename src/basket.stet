// Last month's basket: what's priced, in which shops, and how much people spend on it.
import csv
import unicode
import ./price { Number, Price }
import ./sheet { Fault, Row }

// The tree is walked recursively, so its depth needs a limit. Real ones have about five levels.
const max_levels = 50

pub const columns: [Str] = ["category", "item", "shop", "weight", "price", "size", "unit"]

// Spending, in millionths of whatever the file counts it in.
pub type Weight = Int where it > 0

// One item in one shop, which should get one price a month.
pub data Entry {
  // The whole path, as the entry's own line spells it.
  category: Text,
  item: Text,
  shop: Text,
  weight: Weight,
  last_month: Price,
  // For how many months in a row, up to the last, its price was an estimate.
  months_filled: Size,
}

// A group is the whole basket, a category, or an item with its shops.
pub type Node = shop(name: Text, entry: Size, weight: Weight) | group(name: Text, parts: Parts)

pub type Parts = List<Node> where it.size > 0

// Identifies an entry, however its names were capitalized.
pub data EntryKey { item: Text, shop: Text }

pub type Basket {
  pub readonly entries: List<Entry>,
  pub readonly tree: Node,
  positions: Map<EntryKey, Size>,
}
  // The tree has each entry once, with its weight, and nothing else.
  claim every entry in 0..@entries.size { times_listed(@tree, entry) == 1 }
  claim lists_only(@tree, @entries)
  // An entry's names lead to that entry, and no other names do.
  claim every i in 0..@entries.size { @positions.get(@entries[i].key()) == i }
  claim every key, i in @positions { i < @entries.size and @entries[i].key() == key }

pub spec fn times_listed(node: Node, wanted: Int) -> Int {
  match node {
    :shop(_, entry, _) => if entry == wanted { 1 } else { 0 }
    :group(_, parts) => parts.sum(part => times_listed(part, wanted))
  }
}

// Whether each shop below the node is one of the entries, with that entry's name and weight.
pub spec fn lists_only(node: Node, entries: [Entry]) -> Bool {
  match node {
    :shop(name, i, weight) =>
      entries.get(i) is some(entry) and entry.shop == name and entry.weight == weight
    :group(_, parts) => every part in parts { lists_only(part, entries) }
  }
}

// One of the groups that an entry is in. An item may have the same name as a category.
data Level { name: Text, key: Text, is_item: Bool }

pub fn EntryKey.new(item: Str, shop: Str) -> EntryKey {
  EntryKey { item: unicode.name_key(item), shop: unicode.name_key(shop) }
}

pub fn Entry.label(self) -> Text { "{@item}, {@shop}" }

pub fn Entry.key(self) -> EntryKey { EntryKey(@item, @shop) }

pub fn Basket.find(self, item: Str, shop: Str) -> Size? {
  claim if result is some(i) { i < @entries.size }
  claim every i in 0..@entries.size { (result == i) == (@entries[i].key() == EntryKey(item, shop)) }

  @positions.get(EntryKey(item, shop))
}

// Fails at any faulty line, since leaving one out would change every other weight.
pub fn Basket.read(bytes: [u8]) -> Basket {
  file = sheet.read(bytes, columns, optional: ["months_filled"])
  if file.faults.first() is some(fault) { fail fault }
  if file.rows.is_empty() {
    fail Fault { line: 1, reason: "there are no items below the header" }
  }

  var entries = List<Entry>(), paths = List<List<Level>>(), positions = Map<EntryKey, Size>()
  var item_paths = Map<Text, List<Text>>(), total_weight = 0
  for row in file.rows {
    (entry, path) = read_entry(row)
    key = entry.key()
    if positions.has(key) { fail row.fault("{entry.label()} is listed twice") }

    path_keys = path.map(level => level.key)
    if item_paths.get_or_insert(key.item, path_keys) != path_keys {
      fail row.fault("{entry.item} is already in another category")
    }

    total_weight = total_weight.checked_add(entry.weight)
      else fail row.fault("the weights add up to more than {Number.units(Int.max_value())}")
    positions[key] = entries.size
    entries.push(entry)
    paths.push(path)
  }

  everything = List.filled_by(entries.size, position => Size(position))
  tree = build_group("All items", everything, 0, entries, paths)
  Basket { entries, tree, positions }
}

fn read_entry(row: Row) -> (Entry, List<Level>) {
  [category, item, shop, spending, cost, size, unit, months] =
    row.cells else panic("a row has the cells that were asked for")

  var path = category.split('>').map(name => Level(unicode.trim(name), is_item: false))
  if path.size > max_levels { fail row.fault("the category has over {max_levels} levels") }
  path.push(Level(item, is_item: true))
  if shop.is_empty() or path.any(level => level.name.is_empty()) {
    fail row.fault("the category, the item and the shop each need a name")
  }

  weight = price.read_amount(spending)
    else fail row.fault("the weight must be a number above 0, with at most 6 decimals")
  last_month = Price.read(cost, size, unit) catch e { fail row.fault(price.describe(e)) }
  months_filled = read_months(months)
    else fail row.fault("months_filled must be blank, or a whole number from 0 up")
  (Entry { category, item, shop, weight: weight.units, last_month, months_filled }, path)
}

fn read_months(text: Str) -> Size? {
  if text.is_empty() { return 0 }
  number = try Number.read(text)
  months = number.to_int(:down)
  if months != number.to_int(:up) { return none }
  Size.of(months)
}

// Returns the text of a basket's file.
pub fn write(entries: [Entry]) -> Text {
  var file = "{columns.join(",")},months_filled\n"
  for entry in entries {
    cells: [Text; 8] = [
      entry.category,
      entry.item,
      entry.shop,
      Number.units(entry.weight).text().without_trailing_zeros(),
      entry.last_month.cost_text(),
      entry.last_month.size_text(),
      entry.last_month.unit,
      "{entry.months_filled}",
    ]
    csv.add_exact_row(edit file, cells, ',', line_ending: :lf)
  }

  file
}

fn Level.new(name: Str, is_item: Bool) -> Level {
  Level { name, key: unicode.name_key(name), is_item }
}

// `members` are the entries whose paths start with the same `depth` levels. They keep their order.
fn build_group(
  name: Str,
  members: [Size],
  depth: Size,
  entries: [Entry],
  paths: [List<Level>],
) -> Node {
  claim every entry: Size { times_listed(result, entry) == members.count_of(entry) }
  claim lists_only(result, entries)

  var parts = List<Node>(), subgroups = Map<(Text, Bool), List<Size>>()
  for done, member in members {
    invariant every part in parts { lists_only(part, entries) }
    invariant every entry: Size {
      parts.sum(part => times_listed(part, entry))
          + subgroups.values().sum(subgroup => subgroup.count_of(entry))
        == members[..done].count_of(entry)
    }

    if paths[member].get(depth) is some(level) {
      subgroups.get_or_insert((level.key, level.is_item), []).push(member)
    } else {
      parts.push(:shop(entries[member].shop, member, entries[member].weight))
    }
  }

  groups = subgroups.values()
  for done, subgroup in groups {
    invariant every entry: Size {
      parts.sum(part => times_listed(part, entry))
          + groups[done..].sum(group => group.count_of(entry))
        == members.count_of(entry)
    }

    parts.push(build_group(paths[subgroup[0]][depth].name, subgroup, depth + 1, entries, paths))
  }

  :group(name, parts)
}
