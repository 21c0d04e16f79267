// Keys that come before there was time to read the screen. src/keys.tests has more, on a slow disk.
import system { FakeDisk }
import /src/figures { Percent }
import /src/fixtures { list_has_changed, prices_header }
import /src/town
import /src/village
import ./goods { long_prices }
import ./screen { Screen, closable, down, escape, refresh_interval }

with Fs, Disk, FileInfo, FileControl = FakeDisk.new()

fn tuna_and_a_faulty_line() -> Screen {
  closable("{village.mild_prices}Tuna,Dock,10.00,1,kg\noops\n")
}

test "a double tap decides one jump, and a change of mind on the last one needs no wait" {
  var screen = closable("Rice,Bay,2.06,1,kg\nBus,Depot,1.30,1,trip\nTuna,Dock,10.00,1,kg\n")
  if each(true, false) {
    screen.press("aa")
  } else {
    screen.press("a")
    screen.wait(100ms)
    screen.press("a")
  }

  expect screen.text.contains("✓ Bus, Depot") and screen.text.contains("? Tuna, Dock")
  expect screen.headline() == 13.8 and screen.status().contains(list_has_changed)

  screen.wait(2s)
  screen.press("ax")
  expect screen.text.contains("✗ Tuna, Dock")
    and screen.state.tally.history == [3, 13.8, 18.2, 13.8]
}

test "a jump that an arrow has only just selected can't be decided yet" {
  var screen = Screen(town.jumps_and_diesel)
  screen.press("\t{down}x")
  expect not Fs.files.has("decisions.json") and screen.status().contains(list_has_changed)

  // It's the last one, so this arrow brings nothing new into view.
  screen.wait(1s)
  screen.press("{down}x")
  expect screen.text.contains("✗ Flour, Bay")
}

test "a key doesn't decide a price that changed just before it" {
  var screen = Screen(town.jumps_and_diesel)
  screen.receive("Rice,Bay,{each("30", "2")},1,kg\n")
  screen.press("a")
  expect screen.text.contains("has just changed") and not Fs.files.has("decisions.json")

  screen.wait(1s)
  screen.press("a")
  expect screen.text.contains(": accepted")
}

test "a second key doesn't decide a jump that has only just joined the list" {
  var screen = Screen(town.jumps_and_diesel)
  screen.receive("Tuna,Bay,800,1,kg\n")
  screen.press("aa")
  expect screen.text.contains("? Tuna, Bay +9900.00%")
}

test "a key for a jump that has just left the list doesn't reverse another verdict" {
  var screen = Screen(town.jumps_and_diesel)
  screen.receive("Flour,Bay,1,1,kg\n")
  screen.press("ax")
  expect not screen.text.contains("✗ Rice, Bay")
}

test "a key doesn't decide a correction that the screen hasn't shown" {
  var screen = Screen("Rice,Bay,3,1,kg\n")
  Fs.files["prices.csv"] = concat([prices_header, "Rice,Bay,30,1,kg\n"])
  screen.press("a")
  screen.wait(refresh_interval)
  expect screen.text.contains("? Rice, Bay +1400.00%")
}

test "a jump that a larger window has only just shown can't be decided yet" {
  var screen = long_prices(each((60, 15), (59, 24)))
  screen.press("a")
  screen.resize((80, 24))
  asks_still = screen.text.contains("larger window")
  screen.press("a")
  expect not Fs.files.has("decisions.json") and not asks_still

  // It was in view before this resize, so there's nothing new to read.
  screen.wait(1s)
  screen.resize((100, 30))
  screen.press("a")
  expect screen.headline() == 50
}

test "a jump that changed behind the rejected lines can't be decided just after they're closed" {
  (news, before, after): (Str, Percent, Percent) = each(
    ("Tuna,Dock,100.00,1,kg\n", 2.2, 231.6),
    ("Tuna,Dock,8.10,1,kg\nBus,Depot,10.10,1,trip\n", 2.42, 365.45),
  )
  var screen = tuna_and_a_faulty_line()
  screen.press("r")
  screen.receive(news)
  screen.wait(2s)
  if each(true, false) {
    screen.press(escape)
    screen.wait(200ms)
    screen.press("a")
  } else {
    screen.press("ra")
  }

  expect not Fs.files.has("decisions.json")
  expect screen.headline() == before and screen.status().contains(list_has_changed)
  screen.wait(2s)
  screen.press("a")
  expect screen.headline() == after
}

test "a jump that was read before the rejected lines covered it can be decided at once" {
  var screen = tuna_and_a_faulty_line()
  screen.press("r")
  screen.receive("Rice,Hill,2.575,1,kg\n")
  screen.press("ra")
  expect screen.headline() == 6.6
}

test "a jump that the box covered unread can't be decided just after the box is canceled" {
  var screen = closable("{village.mild_prices}Tuna,Dock,10.00,1,kg\n", size: (80, 15))
  screen.press("a")
  screen.receive("Tuna,Dock,8.00,1,kg\n")
  screen.receive("Tuna,Dock,10.00,1,kg\n")
  screen.press("c")
  screen.wait(2s)
  expect screen.has_box()
  for key in [escape, "x"] { screen.press(key) }
  expect screen.status().contains(list_has_changed) and screen.text.contains("✓ Tuna")
}

test "figures that changed behind the rejected lines aren't closed unseen" {
  var screen = closable()
  screen.press("r")
  screen.receive("Tuna,Dock,8.00,1,kg\n")
  screen.wait(2s)
  screen.press("rcy")
  expect screen.has_box() and not Fs.is_folder("may")
}
