// The figures on the screen add up, at any size and after any prices and keys.
import system { FakeDisk }
import /src/price
import /src/review
import /src/town
import ./goods { Package }
import ./screen { Screen, down, home, left, right, up }

with Fs, Disk, FileInfo, FileControl = FakeDisk.new()

type Cents = Int where 1 <= it <= 400
type Columns = Int where 60 <= it <= 130

// The fewest rows have room for the whole tree.
type Rows = Int where 36 <= it <= 44

type Step =
  | report(entry: u8, cents: Cents, package: Package)
  | key(u8)
  | decide(review.Verdict, after_a_pause: Bool)
  | open_everything
  | resize(Columns, Rows)
  | pause

fn take_step(edit screen: Screen, step: Step) {
  keys = [up, down, down, left, right, right, "\t"]
  match step {
    :report(number, cents, package) => {
      entry = screen.state.tally.basket.entries[number % 6]
      cost = price.Number.units(entry.last_month.cost.units * (cents + 300) / 487)
      screen.receive("{entry.item},{entry.shop},{cost},{package.size},{entry.last_month.unit}\n")
    }
    :key(number) => screen.press(keys[number % keys.size])
    :decide(verdict, after_a_pause) => {
      if after_a_pause { screen.wait(1s) }
      (before, promised) = (screen.headline(), screen.promise(verdict))
      screen.press(if verdict is :accepted { "a" } else { "x" })
      was_refused = not after_a_pause and screen.text.contains("has just changed")
      expect screen.headline() == if was_refused { before } else { promised }
    }
    :open_everything => {
      while screen.session.focused_name() != "tree" { screen.press("\t") }
      screen.press("{home}{"{down}{right}".repeat(14)}")
      expect screen.tree().size == 16
    }
    :resize(columns, rows) => screen.resize((columns, rows))
    :pause => screen.wait(1s)
  }
}

test "the figures on the screen add up, and each promise is kept, whatever happens" (
  columns: Columns,
  starts_with_jumps: Bool,
  steps: List<Step>,
) {
  set_time_limit(120s)
  var screen = Screen(
    if starts_with_jumps { town.jumps_and_diesel } else { "" },
    (columns, 40),
    decimals: each(1, 2),
  )
  for step in steps.first_items(25) {
    take_step(edit screen, step)
    screen.expect_sums()
  }
}

test "the opened tree adds up at every width, however wide its figures are" {
  var screen =
    Screen("Diesel,Depot,1.57,1,l\nFlour,Bay,1.03,1,kg\n", (80, 36), decimals: each(1, 2))
  take_step(edit screen, :report(0, 300, each(Package.all)))
  take_step(edit screen, :decide(:accepted, true))
  take_step(edit screen, :open_everything)
  for columns in 60..=130 {
    take_step(edit screen, :resize(columns, 36))
    screen.expect_sums()
  }
}

test "the headline and what it rests on are there at every height" {
  var screen = Screen("{town.jumps_and_diesel}nonsense\n", decimals: each(1, 2))
  take_step(edit screen, :report(1, 200, :usual))
  take_step(edit screen, :report(0, 300, each(Package.all)))
  take_step(edit screen, :decide(:accepted, true))
  for columns in [60, 80, 130] {
    for rows in 15..=44 {
      screen.resize((columns, rows))
      screen.expect_split(screen.headline() else panic("there are prices"))
    }
  }
}
