// The list of missing prices.
import system { FakeDisk }
import /src/fixtures { carried_header, prices_header }
import /src/village
import ./goods { Good, Name, five_shops, long_item, screen_with }
import ./screen { Screen, closable, down }

with Fs, Disk, FileInfo, FileControl = FakeDisk.new()

table Extra | lines: Str {
  nothing   | ""
  faulty    | "nonsense\n"
  cut_short | "nonsense\nRice"
}

// The name may be shortened, but it starts with a digit of its own.
fn expect_gap_listed(screen: Screen) {
  gap = screen.state.tally.index.gaps[screen.state.selected_gap]
  initial = screen.state.tally.basket.entries[gap.entry].item[..1]
  expect screen.panel("Missing").any(row => {
    row.trim_prefix("✗ ").starts_with(initial) and row.contains(" {gap.figure.weight}")
  })

  if screen.headline() is some(total) { screen.expect_split(total) }
}

test "a missing price is listed with its estimate until it comes" {
  var screen = Screen("Rice,Hill,2.55,1,kg\n")
  expect screen.text.contains("Missing prices: 5") and screen.text.contains("Rice, Bay 30.00")
  expect screen.text.contains("Filled as +2.00% from Rice")

  screen.receive("Rice,Bay,2.04,1,kg\n")
  expect screen.text.contains("Missing prices: 4") and not screen.text.contains("Rice, Bay")
  expect screen.text.contains("Filled as +2.00% from All items")
}

test "the selected missing price is named in full" {
  var screen = five_shops()
  expect screen.shows("Missing", ["{long_item}, Village Store"])
  screen.press("\t\t{down}")
  expect screen.shows("Missing", ["{long_item}, Ring Road"])
}

test "a missing price is named in full at every length around its column's" {
  name = Name { length: each(22..30), word_length: 5, alphabet: :latin }
  good = Good { item: name, shop: Name { ..name, length: 1 }, digits: 1, package: :usual }
  var screen = screen_with([good], (each(80, 81), 24))
  expect screen.shows_whole_gap()
  screen.press("x")
  expect screen.shows_whole_gap()
}

test "the shortest windows list the selected missing price, and keep the headline" {
  size = each((60, 15), (80, 15), (130, 15), (60, 16))
  var screen = closable(village.mild_prices, size: size)
  expect screen.shows("Missing", ["Tuna, Dock 20.00"])
  expect screen.headline() == 2.2
  screen.expect_split(2.2)
  screen.press("\t{down}")
  expect screen.shows("Missing", ["Rice, Hill 10.00"])

  screen.receive("Tuna,Dock,10.00,1,kg\n")
  expect screen.shows("Missing", ["Rice, Hill 10.00"])
  screen.expect_split(2.2)
  screen.wait(1s)

  // At 60 columns, Tuna's details need 17 rows.
  screen.press("a")
  expect screen.headline() == if size.0 == 60 { 2.2 } else { 6.6 }
}

test "every window that shows the figures lists the selected missing price, with its weight" (
  goods: [Good; 3],
  has_jumps: Bool,
  months_filled: u8,
  extra: Extra,
  keys: List<u8>,
  more_columns: u8,
) {
  set_time_limit(120s)
  var screen = screen_with(goods, (80, 24), months_filled % 3)
  if not has_jumps { Fs.files["prices.csv"] = concat([prices_header]) }
  screen.receive(extra.lines)
  for key in keys.first_items(6) { screen.press_slowly([["\t", down, "a", "x"][key % 4]]) }

  // The keys' row wraps below 74 columns.
  for columns in [60, 73, 74, 60 + Int(more_columns)] {
    for rows in 15..=24 {
      screen.resize((columns, rows))
      expect_gap_listed(screen)
    }
  }
}

test "the selected missing price says for how many months, unless this is the first" {
  var screen = Screen(village.next_prices, each((80, 24), (60, 18)), village.next_basket_file)
  expect screen.shows("Missing", ["Bus, Depot"]) and not screen.text.contains("months")
  screen.press("\t\t{down}")
  expect screen.shows("Missing", ["Rice, Hill", "Missing for 2 months"])
}

test "an excluded price counts as missing for one more month" {
  var screen = Screen(village.next_prices, (80, 24), village.next_basket_file)
  screen.press("x\t\t{down}")
  expect screen.shows("Missing", ["✗ Tuna, Dock", "Missing for 2 months", "+5.00% from Food"])
}

// The name runs from one row to too many. The prices fill their row exactly, or are one off.
test "months_filled changes no figure, and pushes nothing out at 80 by 24" {
  set_time_limit(120s)
  item = "a".repeat(38 * each(1, 3, 8, 9, 10, 11) - 10)
  cost = each("50000.50", "500000.50", "5000000.50")
  [plain, marked] = [0, 11].map(months => {
    entries = ["A", "B"].map(shop => "Food,{item},{shop},1,{cost},1,l,{months}\n")
    Screen("{item},A,7000.50,1000,l\n", (80, 24), "{carried_header}{entries.join("")}")
  }) else panic("there are two")

  expect marked.state.tally.index == plain.state.tally.index
  expect marked.shows_whole_gap() == plain.shows_whole_gap()
  expect marked.shows_whole_jump() == plain.shows_whole_jump()
  expect marked.shows("Missing", ["Missing for 12 months", "nothing to fill it from"])
}
