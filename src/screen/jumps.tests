// The list of suspicious jumps: which one is selected, and what's said of it.
import system { FakeDisk }
import /src/village
import ./goods { five_shops, long_item, long_prices }
import ./screen { Screen, down }

with Fs, Disk, FileInfo, FileControl = FakeDisk.new()

test "a jump shows both prices, and what accepting it would do" {
  var screen = Screen("Rice,Bay,2,800,g\nFlour,Bay,0.5,1,kg\nDiesel,Depot,1.6,1,l\n")
  expect screen.text.contains("Suspicious jumps: 2 waiting")
    and screen.text.contains("? Rice, Bay +25.00%")
  expect screen.text.contains("2.00 for 1 kg → 2.00 for 800 g")
  expect screen.text.contains("If accepted: headline +15.00%")

  screen.press("\t{down}")
  expect screen.text.contains("If accepted: headline -30.00%")
}

test "the selected jump is named in full" {
  var screen = five_shops()
  expect screen.shows("Suspicious", [long_item, "Harbour Market", "+50.00%"])
  expect screen.shows("Suspicious", ["1.00 for 1 kg → 1.50 for 1 kg", "headline +25.00%"])
  screen.press("a")
  expect screen.headline() == 25
}

test "a jump with long prices is shown in full, and can be accepted" {
  var screen = long_prices(each((80, 24), (60, 18)))
  expect screen.shows("Suspicious", ["Rice, Bay +50.00%", "If accepted: headline +50.00%"])
  expect screen.shows("Suspicious", ["125000.50 for 1000 ml → 187500.50 for 1000 ml"])
  screen.press("a")
  expect screen.headline() == 50
}

test "a jump marks last month's price if that was an estimate" {
  screen = Screen(village.next_prices, each((80, 24), (60, 18)), village.next_basket_file)
  expect screen.shows("Suspicious", ["Tuna, Dock +25.00%", "~8.80 for 1 kg → 11.00 for 1 kg"])

  collected = Screen("Bus,Depot,2,1,trip\n", (80, 24), village.next_basket_file)
  expect collected.text.contains("│1.05 for 1 trip → 2.00 for 1 trip")
}

test "the selection stays with its jump when a larger one arrives" {
  var screen = Screen("Flour,Bay,0.5,1,kg\n")
  screen.receive("Rice,Bay,20,1,kg\n")
  expect screen.state.selection.position == 1 and screen.text.contains("→ 0.50 for 1 kg")
}

test "a new jump is selected if none was waiting" {
  var screen = Screen("Rice,Bay,3,1,kg\n")
  screen.press("x")
  screen.receive("Flour,Bay,0.5,1,kg\n")
  screen.wait(1s)
  screen.press("a")
  expect screen.text.contains("✓ Flour, Bay") and screen.text.contains("✗ Rice, Bay +50.00%")
}

test "a price waits if it's over the threshold that was given, and not if it's exactly on it" {
  waits = Screen(village.mild_prices, (80, 24), village.basket_file, threshold: 2.5)
  expect waits.shows("Suspicious", ["? Rice, Bay +3.00%", "If accepted: headline +2.20%"])
  expect waits.headline() == 1 and waits.text.contains("Collected 40.00%")
  expect waits.shows("Missing", ["Tuna, Dock", "Filled as +1.00% from All items"])

  counts = Screen(village.mild_prices, (80, 24), village.basket_file, threshold: 3)
  expect counts.headline() == 2.2
  expect counts.shows("Suspicious", ["No price has moved by more than 3.00%."])
}
