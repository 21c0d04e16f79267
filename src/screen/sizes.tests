// What fits in a window, and what the keys do when it doesn't.
import system { FakeDisk }
import /src/town
import /src/village
import ./goods { Good, Name, long_prices, screen_with }
import ./screen { Screen, closable, down, left, right, up }

with Fs, Disk, FileInfo, FileControl = FakeDisk.new()

type AnyColumns = Int where 55 <= it <= 130
type AnyRows = Int where 13 <= it <= 30

test "a jump that doesn't fit can't be decided" {
  var screen = long_prices((60, 15))
  screen.press(each("a", "x"))
  expect not Fs.files.has("decisions.json")
  expect screen.status().contains("larger window") and not screen.text.contains("a accept")
}

test "a key that comes with a resize is judged by the new size" {
  var screen = long_prices((80, 24))
  screen.session.resize(each((60, 15), (59, 24)))
  screen.press("a")
  expect not Fs.files.has("decisions.json")
}

test "a key saves a verdict exactly when the whole jump is on the screen" (
  goods: [Good; 3],
  rounds: List<(AnyColumns, AnyRows, Bool)>,
) {
  set_time_limit(120s)
  var screen = screen_with(goods, (80, 24), decimals: each(1, 2))
  screen.press("\t")
  for (columns, rows, goes_down) in rounds.first_items(6) {
    screen.resize((columns, rows))
    screen.press(if goes_down { down } else { up })
    screen.wait(1s)
    expect screen.is_only_a_request() == (columns < 60 or rows < 15)
    if not screen.is_only_a_request() and screen.headline() is some(total) {
      screen.expect_split(total)
    }

    (saved, was_shown) = (Fs.files.get("decisions.json"), screen.shows_whole_jump())
    screen.press(if screen.state.jump()?.standing == :accepted { "x" } else { "a" })
    expect (Fs.files.get("decisions.json") != saved) == was_shown
    expect screen.is_only_a_request() or screen.status().contains("larger window") == not was_shown
  }
}

test "from 80 by 24 up, names of 60 letters fit" (
  good: Good,
  more_columns: u8,
  more_rows: u8,
  months_filled: u8,
) {
  set_time_limit(120s)
  length = good.item.length % 59 + 1
  sixty = Good {
    ..good,
    item: Name { ..good.item, length },
    shop: Name { ..good.shop, length: 60 - length },
    digits: 6,
  }

  var screen = screen_with([sixty, sixty, sixty], (80, 24), months_filled % 3, each(1, 2))
  screen.press("x\t\t")
  for size in [(80, 24), (80 + Int(more_columns), 24 + Int(more_rows) % 20)] {
    screen.resize(size)
    for _ in 0..6 {
      expect screen.shows_whole_jump() and screen.shows_whole_gap()
      screen.press(if size == (80, 24) { down } else { up })
    }
  }
}

test "a window that's too small only asks for a larger one, and keeps up with the prices" {
  var screen = long_prices(each((59, 24), (80, 14)))
  screen.press("a")
  expect not Fs.files.has("decisions.json")
  expect screen.is_only_a_request()

  screen.receive("Rice,Bay,137500.55,1000,ml\n")
  screen.resize((80, 24))
  expect screen.headline() == 10 and screen.text.contains("0 waiting")
}

test "a screen of any size can be quit, and only a large one takes verdicts" {
  size = (each(1, 12, 35, 200), each(1, 4, 9, 60))
  var screen = Screen("{town.jumps_and_diesel}nonsense\n", size)
  screen.receive("Tuna,Bay,8000000,1,kg\n")
  screen.wait(1s)
  screen.press_slowly(["a", "a", "a"])
  screen.press("{down}{right}rq")
  expect screen.session.has_quit()
  expect screen.state.tally.index.waiting_count() == if size == (200, 60) { 0 } else { 3 }
}

test "keys do nothing in a window that's too small, so it comes back as it was" {
  var screen = Screen("{town.jumps_and_diesel}nonsense\n", (80, 24))
  screen.press("{down}{right}{down}{right}{each("", "\t{down}", "\t\t{down}", "r")}")
  drawn = screen.drawn
  screen.resize(each((59, 24), (80, 14)))
  screen.press("{left}{up}{left}\t{down}axr")
  expect screen.is_only_a_request() and not Fs.files.has("decisions.json")

  // The last row lists the keys, which follow the focus, and that starts in the tree again.
  screen.resize((80, 24))
  expect screen.drawn.lines()[..23] == drawn.lines()[..23]
}

test "a jump needs a row more below 74 columns, and another if its details wrap" {
  (size, fits) =
    each(((74, 15), true), ((73, 16), true), ((60, 17), true), ((73, 15), false), ((60, 16), false))
  var screen = closable("{village.mild_prices}Tuna,Dock,10.00,1,kg\n", size: size)
  expect screen.shows("Missing", ["Rice, Hill 10.00"])
  screen.press("a")
  expect screen.shows("Missing", ["Rice, Hill 10.00"])
  expect screen.headline() == if fits { 6.6 } else { 2.2 }
  expect Fs.files.has("decisions.json") == fits
  expect screen.status().contains("Please use a larger window to decide this jump.") == not fits
}
