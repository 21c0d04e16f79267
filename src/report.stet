// The screen's figures, as a CSV file.
import csv
import ./figures { Figure, Figures, Percent }

const header = "kind,category,item,shop,weight,real,change,points,filled_from\n"

pub fn write(shown: Figures) -> Text {
  var file = Text(header)
  add_line(edit file, ["headline", "", "", ""], shown.root)
  add_source(edit file, "collected", shown.root.collected, shown.from_collected)
  add_source(edit file, "filled", 100 - shown.root.collected, shown.from_filled)
  for category in shown.root.parts { add_category(edit file, category.name, category) }
  file
}

fn add_source(edit file: Text, kind: Str, weight: Percent, points: Percent) {
  file.add("{kind},,,,{weight},,,{points},\n")
}

fn add_category(edit file: Text, path: Str, category: Figure) {
  add_line(edit file, ["category", path, "", ""], category)
  for part in category.parts {
    if is_item(part) {
      add_line(edit file, ["item", path, part.name, ""], part)
      for shop in part.parts {
        add_line(edit file, ["shop", path, part.name, shop.name], shop)
      }
    } else {
      add_category(edit file, "{path} > {part.name}", part)
    }
  }
}

// An item's parts are all shops, and a category has none.
fn is_item(group: Figure) -> Bool { group.parts[0].entry is not none }

fn add_line(edit file: Text, names: [Text; 4], line: Figure) {
  numbers = [line.weight, line.collected, line.change, line.contribution].map(value => "{value}")
  csv.add_exact_row(edit file, names + numbers + [line.filled_from else ""], ',', line_ending: :lf)
}
