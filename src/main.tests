// These tests run the real main on a simulated machine, where waiting takes no time.
import file_details
import extra/tui
import server/scenarios { HostProcess, becomes_true, run_command, start_command, write_file }
import ./fixtures { prices_header }
import ./town
import ./village

const arguments = "basket.csv prices.csv decisions.json"

fn screen(program: HostProcess) -> Text {
  var pane = tui.Pane.new(80, 24, 0)
  _ = pane.push(program.terminal_output().bytes)
  pane.frame(0).text().words().list().join(" ")
}

fn expect_on_screen(program: HostProcess, text: Str) {
  expect becomes_true(2s, () => screen(program).contains(text))
}

fn write_files(prices: Str) {
  write_file("basket.csv", town.basket_file)
  write_file("prices.csv", "{prices_header}{prices}")
}

fn start(options: Str = "") -> HostProcess {
  program = start_command("{arguments} {options}".trim(), has_terminal: true)
  expect_on_screen(program, "All items")
  scenarios.wait(1s)  // Keys are refused until there's been time to read the screen.
  program
}

test "q quits, and Ctrl-C isn't a success" with scenarios {
  (key, code) = each(("q", 0), ("\x03", 130))
  scenarios.run(main, autostart: false, () => {
    write_files("Rice,Bay,2.1,1,kg\n")
    program = start()
    expect_on_screen(program, "All items 30.00 +5.00 +5.00")
    program.type_text(key)
    expect program.wait_for_exit(1s) == code
  })
}

test "the threshold can be raised" with scenarios {
  scenarios.run(main, autostart: false, () => {
    write_files("Rice,Bay,3,1,kg\n")
    expect_on_screen(start("--threshold 50"), "+50.00 +50.00")
    expect run_command("{arguments} --threshold=-1").exit_code == 2
  })
}

test "--decimals 1 shows one decimal, and --decimals 2 is as without it" with scenarios {
  scenarios.run(main, autostart: false, () => {
    write_file("basket.csv", village.basket_file)
    write_file("prices.csv", "{prices_header}{village.mild_prices}")
    expect_on_screen(start("--decimals 1"), "All items 70.00 +2.2 +2.2 │")

    (two, usual) = (start("--decimals 2"), start())
    expect_on_screen(two, "All items 70.00 +2.20 +2.20 │")
    expect two.terminal_output() == usual.terminal_output()
  })
}

test "any other number of decimals stops it, and the help has the option" with scenarios {
  scenarios.run(main, autostart: false, () => {
    write_files("")
    for value in ["0", "3", "1.5", "one"] {
      result = run_command("{arguments} --decimals {value}")
      expect result.exit_code == 2 and result.stderr.contains("--decimals")
    }

    expect run_command("--help").stdout.contains("--decimals N")
  })
}

test "it says why it can't start" with scenarios {
  scenarios.run(main, autostart: false, () => {
    expect run_command(arguments).stderr.contains("can't read the basket")

    write_files("")
    expect run_command(arguments).stderr.contains("can't use the terminal")

    write_file("basket.csv", "{town.basket_file}\nFood,Salt,Bay,1,2,1,")
    result = run_command(arguments)
    expect result.exit_code == 1
    expect result.stderr == "price-index: in the basket, line 8: the unit is missing\n"
  })
}

test "a faulty months_filled stops it, and a blank one doesn't" with scenarios {
  file = "category,item,shop,weight,price,size,unit,months_filled\nFood,Rice,Bay,1,2,1,kg,"
  months = each("-1", "1.5", "two")
  scenarios.run(main, autostart: false, () => {
    write_file("basket.csv", "{file}{months}\n")
    result = run_command(arguments)
    expect result.exit_code == 1 and result.stderr.contains("line 2: months_filled")

    write_file("basket.csv", "{file}\n")
    _ = start()
  })
}

test "it won't start without the decisions that were saved" with scenarios {
  scenarios.run(main, autostart: false, () => {
    write_files("")
    write_file("decisions.json", "shopping list")
    result = run_command(arguments)
    expect result.exit_code == 1 and result.stderr.contains("can't read the decisions")
  })
}

test "a decision that has been shown survives a power cut" with scenarios {
  scenarios.run(main, autostart: false, () => {
    write_files(town.two_jumps)
    program = start()
    program.type_text("a")
    scenarios.wait(2s)
    program.type_text("x")
    expect_on_screen(program, "0 waiting")
    scenarios.power_loss()

    restarted = start()
    expect screen(restarted).contains("✓ Rice, Bay") and screen(restarted).contains("✗ Flour, Bay")
  })
}

test "two screens that decide at once keep both decisions" with scenarios {
  scenarios.run(main, autostart: false, () => {
    write_files(town.two_jumps)
    (first, second) = (start(), start())
    second.type_text("\t\x1b[B")
    scenarios.wait(2s)
    first.type_text("a")
    second.type_text("x")
    for program in [first, second] {
      expect_on_screen(program, "✓ Rice, Bay")
      expect_on_screen(program, "✗ Flour, Bay")
    }
  })
}

test "what's typed before the screen opens decides nothing" with scenarios {
  scenarios.run(main, autostart: false, () => {
    write_files(town.two_jumps)
    program = start_command(arguments, has_terminal: true)
    program.type_text("tail")
    scenarios.wait(2s)
    expect screen(program).contains("2 waiting")
  })
}

test "nor does a key that's pressed while a slow disk holds up a correction" with scenarios {
  scenarios.run(main, autostart: false, () => {
    write_files(town.two_jumps)
    program = start()

    write_files("{town.two_jumps}Rice,Bay,300,1,kg\n")
    scenarios.main_host().edit_disk(disk => { _ = disk.stall("prices.csv") })
    scenarios.wait(3s)
    expect screen(program).contains("? Rice, Bay +50.00%")
    program.type_text("a")
    scenarios.main_host().edit_disk(disk => { _ = disk.stall(none) })
    scenarios.wait(2s)
    expect screen(program).contains("? Rice, Bay +14900.00%")
  })
}

test "nor one that's pressed in a small window, and held up until that's enlarged" with scenarios {
  (columns, rows) = each((59, 24), (60, 15))
  scenarios.run(main, autostart: false, () => {
    write_files(town.two_jumps)
    program = start()
    program.resize(columns, rows)
    scenarios.main_host().edit_disk(disk => { _ = disk.stall("prices.csv") })
    scenarios.wait(3s)

    program.type_text("a")
    program.resize(80, 24)
    program.type_text("a")
    scenarios.main_host().edit_disk(disk => { _ = disk.stall(none) })
    scenarios.wait(2s)
    expect screen(program).contains("2 waiting")
    program.type_text("a")
    expect_on_screen(program, "1 waiting")
  })
}

test "the decisions can't be saved over the price file" with scenarios {
  scenarios.run(main, autostart: false, () => {
    write_file("basket.csv", town.basket_file)
    write_file("prices.csv", "")
    result = run_command("basket.csv prices.csv ./prices.csv")
    expect result.exit_code == 1 and result.stderr.contains("a file of their own")
  })
}

test "nor in the place of one that isn't there yet" with scenarios {
  scenarios.run(main, autostart: false, () => {
    write_file("basket.csv", town.basket_file)
    result = run_command("basket.csv prices.csv ./prices.csv")
    expect result.exit_code == 1 and result.stderr.contains("a file of their own")
  })
}

test "nor over one that appears later behind a link, and is being rewritten" with scenarios {
  scenarios.run(main, autostart: false, () => {
    write_file("basket.csv", town.basket_file)
    scenarios.main_host().edit_disk(disk => with Fs, Disk, FileInfo, FileControl = edit disk {
      file_details.make_symlink("prices.csv", "decisions.json")
    })

    program = start_command(arguments, has_terminal: true)
    expect_on_screen(program, "no such file")
    write_file("prices.csv", "{prices_header}{town.two_jumps}")
    expect_on_screen(program, "2 waiting")
    scenarios.wait(2s)

    write_file("prices.csv", "")
    program.type_text("a")
    expect_on_screen(program, "a file of their own")
    expect scenarios.read_file("prices.csv") == ""
  })
}

test "it may be started before the price file's folder exists" with scenarios {
  scenarios.run(main, autostart: false, () => {
    write_file("basket.csv", town.basket_file)
    program = start_command("basket.csv may/prices.csv decisions.json", has_terminal: true)
    expect_on_screen(program, "no such file")
    write_file("may/prices.csv", "{prices_header}{town.two_jumps}")
    expect_on_screen(program, "2 waiting")
  })
}

fn write_first_month(more_prices: Str = "") {
  write_file("basket.csv", village.basket_file)
  write_file("prices.csv", "{prices_header}{village.steep_prices}{more_prices}")
}

test "a month that has been shown as closed survives a power cut" with scenarios {
  scenarios.run(main, autostart: false, () => {
    write_first_month()
    program = start("--close-to 2027/may")
    program.type_text("cy")
    expect_on_screen(program, "Closed at +8.00%")
    scenarios.power_loss()

    expect scenarios.read_file("2027/may/figures.csv") == village.steep_figures
    expect scenarios.read_file("2027/may/basket.csv") == village.next_basket_file
  })
}

test "of two screens that close at once, one saves and the other says why not" with scenarios {
  scenarios.run(main, autostart: false, () => {
    write_first_month()
    programs = [start("--close-to may"), start("--close-to may")]
    for key in ["c", "y"] {
      for program in programs { program.type_text(key) }
      scenarios.wait(1s)
    }

    for text in ["Closed at +8.00%", "Not closed: figures.csv is already"] {
      expect programs.count(program => screen(program).contains(text)) == 1
    }

    expect scenarios.read_file("may/basket.csv") == village.next_basket_file
  })
}

test "a signal in the middle of a save leaves both files or neither" with scenarios {
  scenarios.run(main, autostart: false, () => {
    write_first_month()
    program = start("--close-to may")
    scenarios.set_disk_fault(:slow(100ms))
    program.type_text("cy")
    scenarios.wait(50ms * each(1..16))
    program.signal(:term)
    expect program.wait_for_exit(10s) is not none

    saved = (scenarios.read_file("may/figures.csv"), scenarios.read_file("may/basket.csv"))
    expect saved is (none, none)
      or (saved.0 == village.steep_figures and saved.1 == village.next_basket_file)
  })
}

test "what's typed before the screen opens closes nothing" with scenarios {
  scenarios.run(main, autostart: false, () => {
    write_first_month()
    program = start_command("{arguments} --close-to may", has_terminal: true)
    program.type_text("policy")
    scenarios.wait(2s)
    expect scenarios.read_file("may/figures.csv") is none
  })
}

test "nor do keys that are typed ahead of a new price, until y is pressed again" with scenarios {
  is_slow = each(true, false)
  scenarios.run(main, autostart: false, () => {
    write_first_month()
    program = start("--close-to may")
    write_first_month("Tuna,Dock,8.00,1,kg\n")
    if is_slow {
      scenarios.main_host().edit_disk(disk => { _ = disk.stall("prices.csv") })
    }

    scenarios.wait(if is_slow { 3s } else { 600ms })
    program.type_text("cy")
    scenarios.main_host().edit_disk(disk => { _ = disk.stall(none) })
    scenarios.wait(2s)
    expect scenarios.read_file("may/figures.csv") is none
    expect screen(program).contains("Headline +6.00%") and screen(program).contains("just changed")

    program.type_text("y")
    expect_on_screen(program, "Closed at +6.00%")
  })
}

test "however long a save takes, there's time to read how it went" with scenarios {
  scenarios.run(main, autostart: false, () => {
    write_first_month()
    program = start("--close-to may")
    program.type_text("c")
    expect_on_screen(program, "Headline +8.00%")
    scenarios.set_disk_fault(:slow(2s))
    program.type_text("y")
    scenarios.wait(5s)
    scenarios.set_disk_fault(:ok)
    expect becomes_true(60s, () => screen(program).contains("Closed at"))
    scenarios.wait(2s)
    expect screen(program).contains("Closed at")
    expect becomes_true(6s, () => screen(program).contains("prices received"))
  })
}
