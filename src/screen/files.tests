// Following the prices and the decisions as their files change.
import system { FakeDisk }
import /src/fixtures { prices_header }
import /src/town
import /src/village
import ./screen { Screen, closable, escape, refresh_interval }

with Fs, Disk, FileInfo, FileControl = FakeDisk.new()

test "a price counts as soon as its line is finished" {
  var screen = Screen("Rice,Bay,2.1,1,kg\n")
  screen.receive("Diesel,Depot,1.568,1,")
  expect screen.text.contains("+5.00 +5.00") and screen.text.contains("no line break yet")
  screen.receive("l\n")
  expect screen.text.contains("+2.20 +2.20") and not screen.text.contains("no line break yet")
  expect screen.text.contains("2 of 6 prices received")
}

test "a file that's edited in place is read again" {
  var screen = Screen("Rice,Bay,2.1,1,kg\n")
  Fs.files["prices.csv"] = concat([prices_header, "Rice,Bay,2.2,1,kg\n"])
  screen.wait(refresh_interval)
  expect screen.text.contains("+10.00 +10.00")
}

test "while the file is unusable, the figures stay and the screen says why" {
  var screen = Screen("Rice,Bay,2.1,1,kg\n")
  _ = Fs.files.swap_remove("prices.csv")
  screen.wait(refresh_interval)
  expect screen.text.contains("+5.00 +5.00") and screen.text.contains("followed: no such file")

  screen.receive("item,cost\n")
  screen.wait(refresh_interval)
  expect screen.text.contains("+5.00 +5.00") and screen.text.contains("no column called shop")

  Fs.files["prices.csv"] = concat([prices_header, "Rice,Bay,2.1,1,kg\n"])
  screen.wait(refresh_interval)
  expect screen.text.contains("1 of 6 prices received")
}

test "r lists the rejected lines" {
  var screen = Screen("Rise,Bay,2.1,1,kg\n")
  expect screen.text.contains("1 line rejected")
  screen.press("r")
  expect screen.text.contains("line 2: Rise, Bay isn't in the basket")
  screen.press("r")
  expect not screen.text.contains("line 2")
}

test "the verdicts in the decisions file are applied" {
  var screen = Screen("Rice,Bay,3,1,kg\n")
  Fs.files["decisions.json"] = concat([town.dear_rice_accepted])
  screen.wait(refresh_interval)
  expect screen.text.contains("+50.00 +50.00")

  Fs.files["decisions.json"] = concat(["oops"])
  screen.wait(refresh_interval)
  expect screen.text.contains("+50.00 +50.00") and screen.text.contains("file can't be read")
}

test "the rejected lines stay open once the last is mended, and then r does nothing" {
  var screen = closable("{village.mild_prices}Tuna,Dock,9.50,1,l\n")
  screen.press("r")
  expect screen.listed_faults()
    == ["line 4: Tuna, Dock: the unit can't be converted to last month's"]

  Fs.files["prices.csv"] = concat([prices_header, village.mild_prices, "Tuna,Dock,9.50,1,kg\n"])
  screen.wait(refresh_interval)
  expect screen.text.contains("Rejected lines") and screen.listed_faults().is_empty()
  expect screen.state.tally.index.figures.headline() == 5.35

  screen.press(escape)
  expect screen.headline() == 5.35 and not screen.text.contains("Rejected lines")
  drawn = screen.drawn
  screen.press("r")
  expect screen.drawn == drawn
}
