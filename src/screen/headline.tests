// The headline's panel: the large digits, the last move, and what it rests on.
import system { FakeDisk }
import ./screen { Screen }

with Fs, Disk, FileInfo, FileControl = FakeDisk.new()

test "the headline is in large digits, above what it rests on" {
  screen = Screen("Rice,Bay,2.1,1,kg\nDiesel,Depot,1.568,1,l\n")
  for row in ["╻ ╺━┓ ╺━┓┏━┓", "╺╋╸┏━┛ ┏━┛┃ ┃", "╹ ┗━╸•┗━╸┗━┛ %"] {
    expect screen.text.contains(row)
  }

  expect screen.text.contains("Collected 55.00% +1.00")
  expect screen.text.contains("Filled in 45.00% +1.20")
}

test "the headline says which way it last moved" {
  var screen = Screen("Rice,Bay,2.1,1,kg\n")
  screen.receive("Diesel,Depot,1.568,1,l\n")
  screen.receive("Flour,Bay,1.05,1,kg\n")
  expect screen.text.contains("▼ from +5.00%") and screen.state.tally.history == [5, 2.2]

  for cents in 10..40 { screen.receive("Rice,Bay,2.{cents},1,kg\n") }
  expect screen.text.contains("▲ from") and screen.state.tally.history.size == 26
}

test "a short screen still says what the headline rests on, once it has moved" {
  var screen = Screen("Rice,Bay,2.1,1,kg\n", (80, 20))
  screen.receive("Diesel,Depot,1.568,1,l\n")
  expect screen.text.contains("Collected 55.00% +1.00")
  expect screen.text.contains("Filled in 45.00% +1.20")
}
