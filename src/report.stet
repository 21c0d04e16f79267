// The screen's figures, as a CSV file.
import csv
import ./figures { Decimals, Figure, Figures, Percent, plain }

const header = "kind,category,item,shop,weight,real,change,points,filled_from\n"

pub fn write(shown: Figures) -> Text {
  decimals = shown.decimals
  var file = Text(header)
  add_line(edit file, ["headline", "", "", ""], shown.root, decimals)
  add_source(edit file, "collected", shown.root.collected, shown.from_collected, decimals)
  add_source(edit file, "filled", 100 - shown.root.collected, shown.from_filled, decimals)
  for category in shown.root.parts { add_category(edit file, category.name, category, decimals) }
  file
}

fn add_source(edit file: Text, kind: Str, weight: Percent, points: Percent, decimals: Decimals) {
  file.add("{kind},,,,{weight},,,{plain(points, decimals)},\n")
}

fn add_category(edit file: Text, path: Str, category: Figure, decimals: Decimals) {
  add_line(edit file, ["category", path, "", ""], category, decimals)
  for part in category.parts {
    if is_item(part) {
      add_line(edit file, ["item", path, part.name, ""], part, decimals)
      for shop in part.parts {
        add_line(edit file, ["shop", path, part.name, shop.name], shop, decimals)
      }
    } else {
      add_category(edit file, "{path} > {part.name}", part, decimals)
    }
  }
}

// An item's parts are all shops, and a category has none.
fn is_item(group: Figure) -> Bool { group.parts[0].entry is not none }

fn add_line(edit file: Text, names: [Text; 4], line: Figure, decimals: Decimals) {
  numbers = ["{line.weight}", "{line.collected}"]
    + [line.change, line.contribution].map(value => plain(value, decimals))
  csv.add_exact_row(edit file, names + numbers + [line.filled_from else ""], ',', line_ending: :lf)
}
