// A Session runs the view with no terminal, on a fake disk.
import system { FakeDisk }
import ./fixtures { basket_file, prices_header }
import ./price

with Fs, Disk, FileInfo, FileControl = FakeDisk.new()

const up = "\x1b[A"
const down = "\x1b[B"
const right = "\x1b[C"
const left = "\x1b[D"

type Screen { state: App, session: ui.Session, text: Text = "" }

fn Screen.new(prices: Str, size: (Int, Int) = (110, 30)) -> Screen {
  Fs.files["basket.csv"] = copy basket_file.bytes
  Fs.files["prices.csv"] = concat([prices_header, prices])
  files = app.Files { basket: "basket.csv", prices: "prices.csv", decisions: "decisions.json" }
  var screen = Screen { state: App.open(files, 20), session: ui.Session.new(size) }
  screen.press("")
  screen
}

// Keeps the screen's text with single spaces, so that tests don't depend on the columns' widths.
fn Screen.press(edit self, keys: Str) {
  @session.send_keys(keys)
  frame = @session.render((edit provider) => with ui.View = edit provider { show(edit @state) })
  @text = frame.text().words().list().join(" ")
}

fn Screen.wait(edit self, time: Duration) {
  @session.advance(time)
  @press("")
}

// Adds to the price file, and waits until the screen has looked at it.
fn Screen.receive(edit self, text: Str) {
  Fs.files["prices.csv"] = concat([Fs.files.get("prices.csv") else [], text])
  @wait(refresh_interval)
}

test "the tree shows each category's weight, coverage, change and contribution" {
  screen = Screen("Rice,Bay,2.1,1,kg\nDiesel,Depot,1.568,1,l\n")
  expect screen.text.contains("All items 100.00 55.00 +2.20 +2.20")
  expect screen.text.contains("▸ Food 60.00 50.00 +5.00 +3.00")
  expect screen.text.contains("▸ Transport 40.00 62.50 -2.00 -0.80")
}

test "with no prices, it doesn't claim that nothing has changed" {
  expect Screen("").text.contains("All items 100.00 0.00 - -")
  expect Screen("").text.contains("There's no estimate")
}

test "the tree opens down to the shops, and marks what's filled in" {
  var screen = Screen("Rice,Bay,2.1,1,kg\n")
  screen.press("{down}{right}{down}{right}{down}{right}{right}{down}{right}")
  expect screen.text.contains("Bay 30.00 100.00 +5.00 +1.50")
  expect screen.text.contains("Hill 10.00 0.00 ~+5.00 +0.50")

  screen.press("{left}{up}{up}{left}")
  expect screen.text.contains("▸ Food") and screen.state.outline.size() == 3
  screen.press("{left}{left}")
  expect screen.state.outline.selected == 0 and screen.state.outline.size() == 3
}

test "a narrow screen leaves out the weights" {
  expect Screen("Rice,Bay,2.1,1,kg\n", (80, 24)).text.contains("▸ Food 50.00 +5.00 +3.00")
}

test "a narrower screen leaves out more, and keeps the points" {
  expect Screen("Rice,Bay,2.1,1,kg\n", (64, 24)).text.contains("▸ Food +5.00 +3.00")
  expect Screen("Rice,Bay,2.1,1,kg\n", (52, 24)).text.contains("▸ Food +3.00")
}

test "an accepted slip from kilos to grams is shown in full" {
  var screen = Screen("Rice,Bay,2.00,1,g\nDiesel,Depot,1.6,1,l\n", (80, 24))
  screen.press("a{down}{right}")
  expect screen.text.contains("All items 55.00 +59940.00 +59940.00")
  expect screen.text.contains("▾ Food 50.00 +99900.00 +59940.00")
  expect screen.text.contains("▸ Fish 0.00 ~+99900.00 +9990.00")
  expect screen.text.contains("Collected 55.00% +29970.00")
  expect screen.text.contains("Filled in 45.00% +29970.00")
}

test "the largest rise and fall are shown in full" {
  (cost, change, points) =
    each(("2000002", "+100000000.00", "+40000000.00"), ("0.000001", "-100.00", "-40.00"))
  var screen = Screen("Rice,Bay,{cost},1,kg\n", (80, 24))
  expect screen.text.contains("If accepted: headline {change}%")
  screen.press("a")
  expect screen.text.contains("{change} {change}") and screen.text.contains("~{change} {points}")
}

test "a price counts as soon as its line is finished" {
  var screen = Screen("Rice,Bay,2.1,1,kg\n")
  screen.receive("Diesel,Depot,1.568,1,")
  expect screen.text.contains("+5.00 +5.00") and screen.text.contains("no line break yet")
  screen.receive("l\n")
  expect screen.text.contains("+2.20 +2.20") and not screen.text.contains("no line break yet")
  expect screen.text.contains("2 of 6 prices received")
}

test "a file that's edited in place is read again" {
  var screen = Screen("Rice,Bay,2.1,1,kg\n")
  Fs.files["prices.csv"] = concat([prices_header, "Rice,Bay,2.2,1,kg\n"])
  screen.wait(refresh_interval)
  expect screen.text.contains("+10.00 +10.00")
}

test "while the file is unusable, the figures stay and the screen says why" {
  var screen = Screen("Rice,Bay,2.1,1,kg\n")
  _ = Fs.files.swap_remove("prices.csv")
  screen.wait(refresh_interval)
  expect screen.text.contains("+5.00 +5.00") and screen.text.contains("followed: no such file")

  screen.receive("item,cost\n")
  screen.wait(refresh_interval)
  expect screen.text.contains("+5.00 +5.00") and screen.text.contains("no column called shop")

  Fs.files["prices.csv"] = concat([prices_header, "Rice,Bay,2.1,1,kg\n"])
  screen.wait(refresh_interval)
  expect screen.text.contains("1 of 6 prices received")
}

test "r lists the rejected lines" {
  var screen = Screen("Rise,Bay,2.1,1,kg\n")
  expect screen.text.contains("1 line rejected")
  screen.press("r")
  expect screen.text.contains("line 2: Rise, Bay isn't in the basket")
  screen.press("r")
  expect not screen.text.contains("line 2")
}

test "the headline is in large digits, above what it rests on" {
  screen = Screen("Rice,Bay,2.1,1,kg\nDiesel,Depot,1.568,1,l\n")
  for row in ["╻ ╺━┓ ╺━┓┏━┓", "╺╋╸┏━┛ ┏━┛┃ ┃", "╹ ┗━╸•┗━╸┗━┛ %"] {
    expect screen.text.contains(row)
  }

  expect screen.text.contains("Collected 55.00% +1.00")
  expect screen.text.contains("Filled in 45.00% +1.20")
}

test "the headline says which way it last moved" {
  var screen = Screen("Rice,Bay,2.1,1,kg\n")
  screen.receive("Diesel,Depot,1.568,1,l\n")
  screen.receive("Flour,Bay,1.05,1,kg\n")
  expect screen.text.contains("▼ from +5.00%") and screen.state.history == [5, 2.2]

  for cents in 10..40 { screen.receive("Rice,Bay,2.{cents},1,kg\n") }
  expect screen.text.contains("▲ from") and screen.state.history.size == 26
}

test "the verdicts in the decisions file are applied" {
  var screen = Screen("Rice,Bay,3,1,kg\n")
  Fs.files["decisions.json"] = concat([fixtures.dear_rice_accepted])
  screen.wait(refresh_interval)
  expect screen.text.contains("+50.00 +50.00")

  Fs.files["decisions.json"] = concat(["oops"])
  screen.wait(refresh_interval)
  expect screen.text.contains("+50.00 +50.00") and screen.text.contains("file can't be read")
}

test "a jump shows both prices, and what accepting it would do" {
  var screen = Screen("Rice,Bay,2,800,g\nFlour,Bay,0.5,1,kg\nDiesel,Depot,1.6,1,l\n")
  expect screen.text.contains("Suspicious jumps: 2 waiting")
    and screen.text.contains("? Rice, Bay +25.00%")
  expect screen.text.contains("2.00 for 1 kg → 2.00 for 800 g")
  expect screen.text.contains("If accepted: headline +15.00%")

  screen.press("\t{down}")
  expect screen.text.contains("If accepted: headline -30.00%")
}

test "the selection stays with its jump when a larger one arrives" {
  var screen = Screen("Flour,Bay,0.5,1,kg\n")
  screen.receive("Rice,Bay,20,1,kg\n")
  expect screen.state.selected_jump == 1 and screen.text.contains("→ 0.50 for 1 kg")
}

test "a missing price is listed with its estimate until it comes" {
  var screen = Screen("Rice,Hill,2.55,1,kg\n")
  expect screen.text.contains("Missing prices: 5") and screen.text.contains("Rice, Bay 30.00")
  expect screen.text.contains("Filled as +2.00% from Rice")

  screen.receive("Rice,Bay,2.04,1,kg\n")
  expect screen.text.contains("Missing prices: 4") and not screen.text.contains("Rice, Bay")
  expect screen.text.contains("Filled as +2.00% from All items")
}

const two_jumps = "Rice,Bay,3,1,kg\nFlour,Bay,0.5,1,kg\nDiesel,Depot,1.6,1,l\n"

test "a accepts and x excludes, and each moves on to the next jump" {
  var screen = Screen(two_jumps)
  screen.press("a")
  expect screen.text.contains("✓ Rice, Bay") and screen.text.contains("Rice, Bay: accepted")
  expect screen.text.contains("+30.00 +30.00") and screen.text.contains("1 waiting")

  screen.press("x")
  expect screen.text.contains("✗ Flour, Bay -50.00%") and screen.text.contains("0 waiting")
  expect screen.text.contains("+30.00 +30.00")

  screen.wait(notice_time)
  expect screen.text.contains("3 of 6 prices received")
}

test "a verdict can be reversed" {
  var screen = Screen(two_jumps)
  screen.press("ax\t{up}")
  expect screen.text.contains("If excluded: headline 0.00%")
  screen.press("x")
  expect screen.text.contains("✗ Rice, Bay +50.00%") and screen.state.index.figures.headline() == 0
}

test "a key doesn't decide a price that changed just before it" {
  var screen = Screen(two_jumps)
  screen.receive("Rice,Bay,{each("30", "2")},1,kg\n")
  screen.press("a")
  expect screen.text.contains("has just changed") and not Fs.files.has("decisions.json")

  screen.wait(1s)
  screen.press("a")
  expect screen.text.contains(": accepted")
}

test "a key doesn't decide a correction that the screen hasn't shown" {
  var screen = Screen("Rice,Bay,3,1,kg\n")
  Fs.files["prices.csv"] = concat([prices_header, "Rice,Bay,30,1,kg\n"])
  screen.press("a")
  screen.wait(refresh_interval)
  expect screen.text.contains("? Rice, Bay +1400.00%")
}

test "a new jump is selected if none was waiting" {
  var screen = Screen("Rice,Bay,3,1,kg\n")
  screen.press("x")
  screen.receive("Flour,Bay,0.5,1,kg\n")
  screen.wait(1s)
  screen.press("a")
  expect screen.text.contains("✓ Flour, Bay") and screen.text.contains("✗ Rice, Bay +50.00%")
}

test "a decision that can't be saved doesn't count" {
  var screen = Screen(two_jumps)
  Fs.free_bytes = 0
  screen.press("a")
  expect screen.text.contains("Couldn't save") and screen.text.contains("2 waiting")
}

test "a damaged decisions file isn't overwritten" {
  var screen = Screen(two_jumps)
  Fs.files["decisions.json"] = concat(["oops"])
  screen.press("a")
  expect screen.text.contains("Couldn't save") and Fs.files["decisions.json"] == "oops"
}

type Cents = Int where 1 <= it <= 400
type Step = report(entry: u8, cents: Cents) | key(u8) | pause

fn Screen.take_step(edit self, step: Step) {
  keys = [up, down, down, left, right, right, "\t", "a", "x"]
  match step {
    :report(number, cents) => {
      entry = @state.basket.entries[number % 6]
      cost = price.Number.units(entry.last_month.cost.units * (cents + 300) / 487)
      @receive("{entry.item},{entry.shop},{cost},1,{entry.last_month.unit}\n")
    }
    :key(number) => @press(keys[number % keys.size])
    :pause => @wait(1s)
  }
}

// Reads the Points column from the line of the tree that has `label`.
fn Screen.points(self, label: Str) -> figures.Percent? {
  (_, some(rest)) = @text.cut_text("{label} ") else panic("{label} isn't on the screen")
  figures.Percent.read(try rest.words().get(3))
}

test "the categories on the screen add up to the headline, whatever happens" (steps: List<Step>) {
  var screen = Screen("", (110, 40))
  for step in steps.first_items(25) {
    screen.take_step(step)
    total = screen.points("│All items") else continue
    expect total == screen.state.index.figures.headline()
    expect total
      == (screen.points("Transport") else panic("it has points"))
        + (screen.points("Food") else panic("it has points"))
  }
}

test "a screen of any size can be used" {
  var screen = Screen("{two_jumps}nonsense\n", (each(1, 12, 35, 200), each(1, 4, 9, 60)))
  screen.receive("Tuna,Bay,8000000,1,kg\n")
  screen.wait(1s)
  screen.press("aaa{down}{right}rq")
  expect screen.session.has_quit() and screen.state.index.waiting_count() == 0
}
