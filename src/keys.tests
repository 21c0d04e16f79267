// A person reacts to the screen as it was a moment ago. These tests run the real main, with the
// files changing just before the keys are pressed.
import server/scenarios { write_file }
import ./desk {
  Desk, append_prices, decisions, free_disk, is_closed, stall, usual_files, write_files,
}
import ./fixtures { list_has_changed, prices_header }
import ./main
import ./price { Price }
import ./review { Case, Decisions, Verdict }
import ./town
import ./village

type Entry = Int where 0 <= it <= 3

// Only the first is within the threshold.
table Cost | times_last_month: Int {
  usual    | 1
  doubled  | 2
  tenfold  | 10
}

data Report { entry: Entry, cost: Cost }

table Key | bytes: Str {
  accept  | "a"
  exclude | "x"
  up      | "\x1b[A"
  down    | "\x1b[B"
}

type Keys = List<Key> where it.size <= 5

// What happens just before the keys. The verdict is another screen's.
type News = report(Report) | verdict(Entry, Verdict)

// How long before the keys that is, or else the price file is still being read when they come.
type Timing = at_once | after_a_refresh | nearly_a_second | slow_disk

fn Report.case(self) -> Case {
  entry = town.read_basket().entries[@entry]
  cost = price.Number.units(entry.last_month.cost.units * @cost.times_last_month)
  Case(entry, Price { ..entry.last_month, cost })
}

fn Report.line(self) -> Text {
  Case { entry, this_month, .. } = @case()
  "{entry.item},{entry.shop},{this_month.cost},{this_month.size},{this_month.unit}\n"
}

fn write_prices(reports: [Report]) {
  write_file("prices.csv", "{prices_header}{reports.map(report => report.line()).join("")}")
}

// Leaves the focus on the jumps, with time to read them.
fn look_at_jumps(reports: [Report], decisions_file: Str) -> Desk {
  write_prices(reports)
  var screen = Desk.start("basket.csv prices.csv {decisions_file}")
  screen.wait(2s)
  screen.press("\t")
  screen
}

// What's saved after none of the keys, after the first, after the first two, and so on.
fn outcomes_in_peace(reports: [Report], keys: Keys) -> List<Decisions> {
  var screen = look_at_jumps(reports, "peace.json")
  var outcomes = [Decisions()].list()
  for key in keys {
    screen.press(key.bytes)
    screen.wait(1500ms)  // A save takes time, and so does reading the next jump.
    outcomes.push(decisions("peace.json"))
    expect key is :up | :down or outcomes.last() != Decisions()
  }

  screen.press("q")
  expect screen.program.wait_for_exit(1s) == 0
  outcomes
}

fn press_in_a_hurry(edit screen: Desk, keys: Keys, timing: Timing) {
  match timing {
    :at_once => {}
    :after_a_refresh => screen.wait(600ms)
    :nearly_a_second => screen.wait(950ms)
    :slow_disk => {
      stall("prices.csv")
      screen.wait(3s)
    }
  }

  for key in keys { screen.press(key.bytes) }
  free_disk()
  screen.wait(2s)
}

test "keys save what they would have saved a second earlier, or stop short of it" (
  costs: [Cost; 3],
  news: News,
  timing: Timing,
  keys: Keys,
) with scenarios {
  set_time_limit(120s)
  scenarios.run(main.main, autostart: false, () => {
    write_file("basket.csv", town.basket_file)
    reports = List.filled_by(4, entry => {
      Report { entry, cost: if entry == 3 { :doubled } else { costs[entry] } }
    })

    outcomes = outcomes_in_peace(reports, keys)
    var screen = look_at_jumps(reports, "hurry.json")
    var others = Decisions()
    match news {
      :report(report) => write_prices(reports + [report])
      :verdict(entry, verdict) => {
        others.set(reports[entry].case(), verdict)
        write_file("hurry.json", others.encode())
      }
    }

    press_in_a_hurry(edit screen, keys, timing)
    expect outcomes.any(outcome => {
      var both = copy others
      for case, verdict in outcome.verdicts { both.set(case, verdict) }
      decisions("hurry.json") == both
    })
  })
}

fn tuna_for(cost: Str) -> Text { "Tuna,Dock,{cost},1,kg\n" }

test "on a slow disk, a is refused just after a correction, and works later" with scenarios {
  scenarios.run(main.main, autostart: false, () => {
    var screen = Desk("{village.mild_prices}{tuna_for("10.00")}", delay: 700ms)
    append_prices(tuna_for("100.00"))
    screen.wait_for("→ 100.00", 15s)
    screen.wait(each(200ms, 600ms, 900ms))
    screen.press("a")
    screen.wait(3s)
    expect decisions().verdicts.is_empty()
    expect screen.has_headline("+2.20") and screen.text.contains(list_has_changed)

    screen.wait(2s)
    screen.press("a")
    screen.wait_for("+231.60 +231.60", 15s)
  })
}

test "on a slow disk, c and y are refused just after a change, and a later y works" with scenarios {
  scenarios.run(main.main, autostart: false, () => {
    var screen = Desk(village.mild_prices, delay: 1200ms)
    append_prices(tuna_for("9.50"))
    screen.wait_for("+5.35 +5.35", 15s)
    screen.wait(500ms)
    screen.press("cy")
    screen.wait(5s)
    expect not is_closed() and screen.text.contains("Close the month?")

    screen.press("y")
    screen.wait_for("Closed at +5.35%", 15s)
    expect is_closed()
  })
}

type Delay = Int where 200 <= it <= 3000
type Haste = Int where 0 <= it <= 900

// What keys can save, the price that it's about, and how the screen shows that price.
table Deed | keys: Str | cost: Str | shown: Str {
  accept   | "a"       | "100.00"  | "→ 100.00"
  exclude  | "x"       | "100.00"  | "→ 100.00"
  close    | "cy"      | "9.50"    | "+5.35 +5.35"
}

fn has_saved() -> Bool { is_closed() or not decisions().verdicts.is_empty() }

test "however slow the disk, keys save nothing within a second of a change, and do later" (
  deed: Deed,
  delay: Delay,
  haste: Haste,
  recovers: Bool,
) with scenarios {
  set_time_limit(120s)
  scenarios.run(main.main, autostart: false, () => {
    var screen = Desk("{village.mild_prices}{tuna_for("10.00")}", delay: 1ms * delay)
    append_prices(tuna_for(deed.cost))
    screen.wait_for(deed.shown, 15s)
    screen.wait(1ms * haste)
    screen.press(deed.keys)
    screen.wait(1s)
    if recovers { screen.speed_up() }
    screen.wait(7s)
    expect not has_saved()

    screen.press(deed.keys)
    screen.wait(15s)
    expect has_saved()
  })
}

test "y, c and y together don't close a month that has never been drawn" with scenarios {
  scenarios.run(main.main, autostart: false, () => {
    var screen = Desk(village.mild_prices, delay: each(none, 1200ms))
    screen.press("c")
    screen.wait_for("Headline +2.20%", 15s)
    append_prices(tuna_for("9.50"))
    screen.press("ycy")
    screen.wait(10s)
    expect not is_closed() and screen.text.contains("Headline +5.35%")
  })
}

type Cover = nothing | rejected_lines | small_window

// Each key comes after a wait.
type Presses = List<(Haste, Key)> where it.size <= 4

// A price arrives, and the jump is hidden for a while, from before that or from just after it.
data Round { news: Report, cover: Cover, hidden_after: Haste?, hidden_for: Delay, keys: Presses }

fn set_hidden(screen: Desk, cover: Cover, is_hidden: Bool) {
  match cover {
    :nothing => {}
    :rejected_lines => screen.press("r")
    :small_window => if is_hidden { screen.resize(60, 15) } else { screen.resize(80, 24) }
  }
}

test "a verdict is saved only if its jump had been on the screen for a second before the key" (
  delay: Delay?,
  rounds: [Round; 4],
) with scenarios {
  set_time_limit(120s)
  scenarios.run(main.main, autostart: false, () => {
    jumps = [0, 3].map(entry => Report { entry, cost: :doubled }.line())
    var screen = Desk("{jumps.join("")}oops\n", delay.map(ms => 1ms * ms), town.basket_file)
    screen.press("\t")

    // No two entries had the same price last month, so the two prices tell the jumps apart.
    var earned = Set<(Text, Verdict)>()
    for round in rounds {
      append_prices(round.news.line())
      if round.hidden_after is some(ms) { screen.wait(1ms * ms) }
      set_hidden(screen, round.cover, true)
      screen.wait(1ms * round.hidden_for)
      set_hidden(screen, round.cover, false)
      for (haste, key) in round.keys {
        screen.wait(1ms * haste)
        if screen.has_read is some(prices) and key is :accept | :exclude {
          earned.add((prices, if key is :accept { :accepted } else { :excluded }))
        }

        screen.press(key.bytes)
      }

      screen.wait(3s + 3ms * (delay else 0))
      for case, saved in decisions().verdicts {
        expect earned.has(("{case.last_month.label()} → {case.this_month.label()}", saved))
      }
    }
  })
}

test "c and y are still hasty if they wait for a slow save, and then a slow reading" (
  delay: Delay,
  first: Haste,
  second: Haste,
) with scenarios {
  set_time_limit(120s)
  scenarios.run(main.main, autostart: false, () => {
    var screen = Desk("{village.mild_prices}{tuna_for("10.00")}", delay: 1ms * delay)
    append_prices("Rice,Hill,2.90,1,kg\n")
    screen.wait_for("Every price has come in", 15s)
    screen.wait(1ms * min(first, second))
    screen.press("a")
    screen.wait(1ms * (first - second).abs())
    screen.press("cy")
    screen.wait(15s)
    expect not is_closed() and screen.text.contains("Close the month?")
  })
}

test "what's typed before the screen opens decides nothing" with scenarios {
  scenarios.run(main.main, autostart: false, () => {
    write_files(town.basket_file, town.two_jumps)
    var screen = Desk.start()
    screen.press("tail")
    screen.wait(2s)
    expect screen.text.contains("2 waiting")
  })
}

test "what's typed before the screen opens closes nothing" with scenarios {
  scenarios.run(main.main, autostart: false, () => {
    write_files(village.basket_file, village.steep_prices)
    var screen = Desk.start("{usual_files} --close-to may")
    screen.press("policy")
    screen.wait(2s)
    expect not is_closed()
  })
}

test "a key that's pressed while a slow disk holds up a correction decides nothing" with scenarios {
  scenarios.run(main.main, autostart: false, () => {
    write_files(town.basket_file, town.two_jumps)
    var screen = Desk.open()

    append_prices("Rice,Bay,300,1,kg\n")
    stall("prices.csv")
    screen.wait(3s)
    expect screen.text.contains("? Rice, Bay +50.00%")
    screen.press("a")
    free_disk()
    screen.wait(2s)
    expect screen.text.contains("? Rice, Bay +14900.00%")
  })
}

test "a key that's held up until a small window is enlarged decides nothing" with scenarios {
  (columns, rows) = each((59, 24), (60, 15))
  scenarios.run(main.main, autostart: false, () => {
    write_files(town.basket_file, town.two_jumps)
    var screen = Desk.open()
    screen.resize(columns, rows)
    stall("prices.csv")
    screen.wait(3s)

    screen.press("a")
    screen.resize(80, 24)
    screen.press("a")
    free_disk()
    screen.wait(2s)
    expect screen.text.contains("2 waiting")
    screen.press("a")
    screen.wait_for("1 waiting")
  })
}

test "c and y typed ahead of a new price close nothing, until y is pressed again" with scenarios {
  is_slow = each(true, false)
  scenarios.run(main.main, autostart: false, () => {
    write_files(village.basket_file, village.steep_prices)
    var screen = Desk.open("--close-to may")
    append_prices("Tuna,Dock,8.00,1,kg\n")
    if is_slow { stall("prices.csv") }
    screen.wait(if is_slow { 3s } else { 600ms })
    screen.press("cy")
    free_disk()
    screen.wait(2s)
    expect not is_closed()
    expect screen.text.contains("Headline +6.00%") and screen.text.contains("just changed")

    screen.press("y")
    screen.wait_for("Closed at +6.00%")
  })
}
