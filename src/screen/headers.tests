// Broken headers and baskets in the price file.
import system { FakeDisk }
import extra/term_ui as ui
import /src/app { App }
import /src/fixtures { basket_header, prices_header }
import /src/village
import ./screen { Screen, closable, refresh_interval }

with Fs, Disk, FileInfo, FileControl = FakeDisk.new()

const rice_and_beans = "{basket_header}Food,Rice,Bay,1,1.00,1,kg\nFood,Beans,Bay,1,2.00,1,kg\n"

test "a misspelled header leaves a gap, until the batch comes under a good one" {
  var screen = Screen(
    "Beans,Bay,2.00,1,kg\nitem,shop,size,cost,unit\nRice,Bay,1,1.10,kg\n",
    basket: rice_and_beans,
  )
  expect screen.headline() == 0 and screen.text.contains("Collected 50.00%")
  expect screen.panel("Missing")[1].starts_with("Rice, Bay")
  screen.press("r")
  expect screen.text.contains("line 3: the header has no column called price")
  expect screen.text.contains("line 4: its columns are unknown, below the broken header on line 3")

  screen.press("r")
  screen.receive("item,shop,size,price,unit\nRice,Bay,1,1.10,kg\n")
  expect screen.headline() == 5 and screen.text.contains("Collected 100.00%")
  expect screen.rejected_lines() == [3, 4]
}

test "a header that's joined to a line leaves a gap, until the line break is put in" {
  (beans, rice) = ("Beans,Bay,2.00,1,kg", "item,shop,size,price,unit\nRice,Bay,1,1.10,kg\n")
  var screen = Screen("{beans}{rice}", basket: rice_and_beans)
  expect screen.headline() == none
  expect screen.rejected_lines() == [2, 3]

  Fs.files["prices.csv"] = concat([prices_header, beans, "\n", rice])
  screen.wait(refresh_interval)
  expect screen.headline() == 5 and screen.rejected_lines() == []
}

test "a line that ends with the header in force, or has just two names, is rejected alone" {
  line = each("Beans,Bay,2.00,1,kgitem,shop,price,size,unit", "Price,Shop,1,1,kg")
  screen = Screen("{line}\nRice,Bay,1.10,1,kg\n", basket: rice_and_beans)
  expect screen.headline() == 10 and screen.text.contains("Collected 50.00%")
  expect screen.rejected_lines() == [2]
}

test "a basket as the price file gives no estimate, and can't be closed" {
  basket = each(village.basket_file, village.next_basket_file)
  Fs.files["basket.csv"] = concat([basket])
  Fs.files["copy.csv"] = concat([basket])
  prices: Path = if each(true, false) { "basket.csv" } else { "copy.csv" }
  files = app.Files { basket: "basket.csv", prices, decisions: "decisions.json", close_to: "may" }
  var screen = Screen { state: App.open(files, 20, 2), session: ui.Session.new((80, 24)) }
  screen.wait(2s)
  expect screen.headline() == none
  expect screen.status().contains("price file isn't being followed: line 1: it's a basket's header")

  screen.press("c")
  screen.expect_unsaved("the prices can't be read: line 1: it's a basket's header")
}

test "a basket that's appended is rejected, up to the next good header" {
  var screen = closable(village.mild_prices)
  screen.receive(village.basket_file)
  expect screen.headline() == 2.2 and screen.text.contains("Collected 70.00%")
  expect screen.status().contains("5 lines rejected")
  screen.press("r")
  expect screen.text.contains("line 4: it's a basket's header")
  expect screen.text.contains("line 8: it can't be used, below a basket's header on line 4")

  screen.press("r")
  screen.receive("{prices_header}Tuna,Dock,9.50,1,kg\n")
  expect screen.headline() == 5.35 and screen.rejected_lines() == [4, 5, 6, 7, 8]
}

test "a header with only one of category and weight is a good one" {
  (column, cell) = each(("category", "Food"), ("weight", "30"))
  var screen = closable("")
  lines = village.mild_prices.lines().map(line => "{cell},{line}\n")
  Fs.files["prices.csv"] = concat([column, ",", prices_header, lines.join("")])
  screen.wait(refresh_interval)
  expect screen.headline() == 2.2 and screen.rejected_lines() == []
}

test "below a header with a name twice, each line is rejected until the next good header" {
  lines = """
    item,shop,price,price,size,unit
    Tuna,Dock,9.50,9.50,1,kg
    Tuna,Dock,9.50,1,kg
    item,shop,price,size,unit
    Rice,Hill,2.575,1,kg
    """
  var screen = closable("{village.mild_prices}{lines}\n", size: (130, 30))
  expect screen.headline() == 2.2 and screen.text.contains("Collected 80.00%")
  screen.press("r")
  expect screen.listed_faults() == [
    "line 4: the header has two columns called price",
    "line 5: the header above it is faulty",
    "line 6: it has 5 cells, and the header has 6",
  ]
}

test "below a broken header and then a basket's, each line's reason names the nearest" {
  lines = """
    item,shop,size,cost,unit
    Tuna,Dock,1,9.50,kg
    category,item,shop,weight,price,size,unit
    Food > Fish,Tuna,Dock,20,8.00,1,kg
    "Tuna
    """
  var screen = closable("{village.mild_prices}{lines}\n", size: (130, 30))
  expect screen.headline() == 2.2 and screen.text.contains("Collected 70.00%")
  screen.press("r")
  expect screen.listed_faults() == [
    "line 4: the header has no column called price",
    "line 5: its columns are unknown, below the broken header on line 4",
    "line 6: it's a basket's header, below the broken header on line 4",
    "line 7: it can't be used, below a basket's header on line 6",
    "line 8: a quote isn't closed, below a basket's header on line 6",
  ]
}
