// The tree of categories: its figures, its columns, and opening its lines.
import system { FakeDisk }
import ./screen { Screen, down, left, right, up }

with Fs, Disk, FileInfo, FileControl = FakeDisk.new()

test "the tree shows each category's weight, coverage, change and contribution" {
  screen = Screen("Rice,Bay,2.1,1,kg\nDiesel,Depot,1.568,1,l\n")
  expect screen.text.contains("All items 100.00 55.00 +2.20 +2.20")
  expect screen.text.contains("▸ Food 60.00 50.00 +5.00 +3.00")
  expect screen.text.contains("▸ Transport 40.00 62.50 -2.00 -0.80")
}

test "with no prices, the screen doesn't claim that nothing has changed" {
  expect Screen("").text.contains("All items 100.00 0.00 - -")
  expect Screen("").text.contains("There's no estimate")
}

test "the tree opens down to the shops, and marks what's filled in" {
  var screen = Screen("Rice,Bay,2.1,1,kg\n")
  screen.press("{down}{right}{down}{right}{down}{right}{right}{down}{right}")
  expect screen.text.contains("Bay 30.00 100.00 +5.00 +1.50")
  expect screen.text.contains("Hill 10.00 0.00 ~+5.00 +0.50")

  screen.press("{left}{up}{up}{left}")
  expect screen.text.contains("▸ Food") and screen.state.outline.size() == 3
  screen.press("{left}{left}")
  expect screen.state.outline.selected == 0 and screen.state.outline.size() == 3
}

test "a tree that's scrolled shows each line's own figures" {
  var screen = Screen("Rice,Bay,2.1,1,kg\nDiesel,Depot,1.568,1,l\n", (80, 24))
  screen.press("{down}{right}".repeat(15))
  expect not screen.text.contains("│All items")
  expect screen.text.contains("▾ Transport 62.50 -2.00 -0.80")
  expect screen.text.contains("Depot 100.00 -2.00 -0.50")
  expect screen.text.contains("Depot 0.00 ~-2.00 -0.30")
}

test "a narrow screen leaves out the weights" {
  expect Screen("Rice,Bay,2.1,1,kg\n", (80, 24)).text.contains("▸ Food 50.00 +5.00 +3.00")
}

test "the narrowest screens leave out more columns, and keep the points" {
  expect Screen("Rice,Bay,2.1,1,kg\n", (64, 24)).text.contains("▸ Food +5.00 +3.00")
  var screen = Screen("Rice,Bay,2.00,1,g\n", (60, 24))
  screen.press("a")
  expect screen.text.contains("▸ Food +59940.00 │")
}

test "an accepted slip from kilos to grams is shown in full" {
  var screen = Screen("Rice,Bay,2.00,1,g\nDiesel,Depot,1.6,1,l\n", (80, 24))
  screen.press("a{down}{right}")
  expect screen.text.contains("All items 55.00 +59940.00 +59940.00")
  expect screen.text.contains("▾ Food 50.00 +99900.00 +59940.00")
  expect screen.text.contains("▸ Fish 0.00 ~+99900.00 +9990.00")
  expect screen.text.contains("Collected 55.00% +29970.00")
  expect screen.text.contains("Filled in 45.00% +29970.00")
}

test "the largest rise and fall are shown in full" {
  (cost, change, points) =
    each(("2000002", "+100000000.00", "+40000000.00"), ("0.000001", "-100.00", "-40.00"))
  var screen = Screen("Rice,Bay,{cost},1,kg\n", (80, 24))
  expect screen.text.contains("If accepted: headline {change}%")
  screen.press("a")
  expect screen.text.contains("{change} {change}") and screen.text.contains("~{change} {points}")
}
