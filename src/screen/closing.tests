// Closing the month: the box, what it saves, and when it's refused.
import system { FakeDisk }
import /src/fixtures { basket_header }
import /src/town
import /src/village
import ./screen { Screen, closable, closed_file, down, escape, refresh_interval, right }

with Fs, Disk, FileInfo, FileControl = FakeDisk.new()

test "c shows the month, and y saves it, whichever lines are open" {
  var screen = closable(size: each((80, 24), (60, 15)))
  expect screen.status().trim_end().ends_with("c close the month")
  screen.press("{each("", "{down}{right}{down}{right}", "\t")}c")
  for text in ["Headline +8.00%", "70.00% collected", "2 prices filled in", "│ 1 line rejected"] {
    expect screen.text.contains(text)
  }

  expect screen.text.contains("y save escape cancel") and not Fs.is_folder("may")
  screen.press("y")
  expect closed_file("basket.csv") == village.next_basket_file
    and closed_file("figures.csv") == village.steep_figures
  expect not screen.has_box()
  expect screen.status().contains("Closed at +8.00%. The figures and the basket are saved.")

  // It carries on, but what's saved stays as it is.
  screen.receive("Tuna,Dock,8.00,1,kg\n")
  expect screen.has_headline(6)
  screen.press("c")
  screen.expect_unsaved("figures.csv is already in the folder")
}

test "Escape cancels closing, and so does a new price" {
  var screen = closable()
  for key in ["c", escape, "y"] { screen.press(key) }
  expect not screen.has_box() and not Fs.is_folder("may")

  screen.press("c")
  screen.receive("Tuna,Dock,8.00,1,kg\n")
  screen.expect_unsaved("the prices have changed")
  screen.press("cy")
  expect (closed_file("figures.csv") else "").contains("\nheadline,,,,100.00,90.00,6.00,6.00,\n")
}

test "a change closes the box, even if it comes just before y" {
  var screen = closable("{village.steep_prices}Tuna,Dock,11,1,kg\n")
  screen.press("xc")
  prices = Fs.files["prices.csv"].utf8_lossy()
  verdicts = Fs.files["decisions.json"].utf8_lossy()
  (file, text, reason): (Str, Text, Str) = each(
    ("prices.csv", "{prices}Rice,Bay,2.20,1,kg\n", "the prices have changed"),
    ("prices.csv", "{prices}nonsense\n", "the prices have changed"),
    ("prices.csv", "{prices}Rice,Hill,2", "the prices have changed"),
    ("prices.csv", "item,cost\n", "the prices can't be read"),
    ("decisions.json", verdicts.replace("excluded", "accepted"), "a verdict has changed"),
    ("decisions.json", "oops", "the decisions can't be read"),
  )
  Fs.files[file] = concat([text])
  if each(true, false) { screen.press("y") } else { screen.wait(refresh_interval) }
  screen.expect_unsaved(reason)
  expect not Fs.is_folder("may")
}

test "a line that changes nothing leaves the box open" {
  var screen = closable()
  screen.press("c")
  screen.receive("\nBus,Depot,1.05,1,trip\n")
  screen.press("y")
  expect closed_file("basket.csv") == village.next_basket_file
}

test "no verdict can be given while the box is open" {
  var screen = closable(village.next_prices, village.next_basket_file)
  screen.press("xc")
  saved = Fs.files["decisions.json"]
  screen.press("a\ta")
  expect screen.has_box() and Fs.files["decisions.json"] == saved
}

test "y saves nothing while the window is too small for the box" {
  var screen = closable()
  screen.press("c")
  screen.resize(each((59, 24), (80, 14)))
  screen.press("y")
  expect screen.is_only_a_request() and not Fs.is_folder("may")
}

test "a jump has to be decided before closing" {
  (key, headline, filled, tuna) =
    each(("x", "+5.00%", 3, "23.1,9.24,1,kg,2"), ("a", "+11.67%", 2, "27.5,11.00,1,kg,0"))
  var screen = closable(village.next_prices, village.next_basket_file)
  screen.press("c")
  screen.expect_unsaved("a jump is waiting")

  screen.press("{key}c")
  expect screen.text.contains("Headline {headline}")
    and screen.text.contains("{filled} prices filled")
  screen.press("y")
  expect (closed_file("basket.csv") else "").contains("\nFood > Fish,Tuna,Dock,{tuna}\n")
}

test "without --close-to, c isn't offered, and says why" {
  var screen = Screen(village.steep_prices, (60, 15), village.basket_file)
  expect not screen.text.contains("the month")
  screen.press("c")
  screen.expect_unsaved("the option --close-to wasn't given")
}

test "a month that isn't ready is refused" {
  (huge, tiny) = ("9000000000000,1.00,1,kg\n", "0.000001,1.00,1,kg\n")
  (prices, basket, reason): (Text, Text, Str) = each(
    ("", village.basket_file, "there's no estimate"),
    ("{village.steep_prices}Tuna,Dock,8", village.basket_file, "the last price line is unfinished"),
    ("Rice,Bay,1.10,1,kg\n", "{basket_header}Food,Rice,Bay,{huge}", "a weight would be too large"),
    ("Rice,Bay,0.40,1,kg\n", "{basket_header}Food,Rice,Bay,{tiny}", "a weight would round to 0"),
  )
  var screen = closable(prices, basket, (60, 18))
  screen.press("ac")
  screen.expect_unsaved(reason)
}

test "a month whose files can't be read is refused" {
  var screen = closable(size: (60, 15))
  is_prices = each(true, false)
  if is_prices { _ = Fs.files.swap_remove("prices.csv") } else { Fs.denied = ["decisions.json"] }
  screen.wait(refresh_interval)
  screen.press("c")
  screen.expect_unsaved("the {if is_prices { "prices" } else { "decisions" }} can't be read")
}

test "a file that's in the folder stays, whether it came before c or before y" {
  var screen = closable(size: (60, 15))
  (name, (first, second)) = (each("figures.csv", "basket.csv"), each(("", "c"), ("c", "y")))
  screen.press(first)
  Fs.files["may/{name}"] = concat(["mine"])
  before = copy Fs.files
  screen.press(second)
  screen.expect_unsaved("{name} is already in the folder")
  expect Fs.files == before
}

test "a full disk leaves neither file, and closing works once there's room" {
  var screen = closable()
  before = copy Fs.files
  Fs.free_bytes = each(0, village.steep_figures.size + 10)
  screen.press("cy")
  screen.expect_unsaved("the disk is full")
  expect Fs.files == before

  Fs.free_bytes = 10_000
  screen.press("cy")
  expect closed_file("basket.csv") == village.next_basket_file
}

test "the offer to close pushes nothing out at 80 by 24" {
  prices = "{town.jumps_and_diesel}nonsense\n{each("", "Tuna,Bay,8")}"
  (plain, offered) = (Screen(prices, (80, 24)), closable(prices, town.basket_file))
  expect offered.text.replace("c close the month ", "") == plain.text
}

test "emptying the decisions file closes the box, and the jump waits again" {
  var screen = closable("{village.mild_prices}Tuna,Dock,10.00,1,kg\n")
  screen.press_slowly(["a", "c"])
  expect screen.text.contains("Headline +6.60%")

  Fs.files["decisions.json"] = []
  screen.wait(refresh_interval)
  expect screen.text.contains("? Tuna, Dock") and screen.headline() == 2.2
  screen.expect_unsaved("a verdict has changed")
  expect not Fs.is_folder("may")
}
