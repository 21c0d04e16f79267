// These tests run the real main on a simulated machine, where waiting takes no time. They
// cover starting, stopping and saving. Those of hasty keys are in keys.tests.
import file_details
import server/scenarios { read_file, run_command, write_file }
import ./desk { Desk, usual_files, write_files }
import ./fixtures { prices_header }
import ./town
import ./village

test "q quits, and Ctrl-C isn't a success" with scenarios {
  (key, code) = each(("q", 0), ("\x03", 130))
  scenarios.run(main, autostart: false, () => {
    write_files(town.basket_file, "Rice,Bay,2.1,1,kg\n")
    var screen = Desk.open()
    screen.wait_for("All items 30.00 +5.00 +5.00")
    screen.press(key)
    expect screen.program.wait_for_exit(1s) == code
  })
}

test "the threshold can be raised" with scenarios {
  scenarios.run(main, autostart: false, () => {
    write_files(town.basket_file, "Rice,Bay,3,1,kg\n")
    expect Desk.open("--threshold 50").text.contains("+50.00 +50.00")
    expect run_command("{usual_files} --threshold=-1").exit_code == 2
  })
}

test "--decimals 1 shows one decimal, and --decimals 2 is as without it" with scenarios {
  scenarios.run(main, autostart: false, () => {
    write_files(village.basket_file, village.mild_prices)
    expect Desk.open("--decimals 1").text.contains("All items 70.00 +2.2 +2.2 │")

    (two, usual) = (Desk.open("--decimals 2"), Desk.open())
    expect two.text.contains("All items 70.00 +2.20 +2.20 │")
    expect two.program.terminal_output() == usual.program.terminal_output()
  })
}

test "--decimals takes only 1 or 2, and the help has the option" with scenarios {
  scenarios.run(main, autostart: false, () => {
    write_files(town.basket_file, "")
    for value in ["0", "3", "1.5", "one"] {
      result = run_command("{usual_files} --decimals {value}")
      expect result.exit_code == 2 and result.stderr.contains("--decimals")
    }

    expect run_command("--help").stdout.contains("--decimals N")
  })
}

test "the program says why it can't start" with scenarios {
  scenarios.run(main, autostart: false, () => {
    expect run_command(usual_files).stderr.contains("can't read the basket")

    write_files(town.basket_file, "")
    expect run_command(usual_files).stderr.contains("can't use the terminal")

    write_file("basket.csv", "{town.basket_file}\nFood,Salt,Bay,1,2,1,")
    result = run_command(usual_files)
    expect result.exit_code == 1
    expect result.stderr == "price-index: in the basket, line 8: the unit is missing\n"
  })
}

test "a faulty months_filled stops the program, and a blank one doesn't" with scenarios {
  file = "category,item,shop,weight,price,size,unit,months_filled\nFood,Rice,Bay,1,2,1,kg,"
  months = each("-1", "1.5", "two")
  scenarios.run(main, autostart: false, () => {
    write_file("basket.csv", "{file}{months}\n")
    result = run_command(usual_files)
    expect result.exit_code == 1 and result.stderr.contains("line 2: months_filled")

    write_file("basket.csv", "{file}\n")
    _ = Desk.open()
  })
}

test "the program won't start without the decisions that were saved" with scenarios {
  scenarios.run(main, autostart: false, () => {
    write_files(town.basket_file, "")
    write_file("decisions.json", "shopping list")
    result = run_command(usual_files)
    expect result.exit_code == 1 and result.stderr.contains("can't read the decisions")
  })
}

test "a decision that has been shown survives a power cut" with scenarios {
  scenarios.run(main, autostart: false, () => {
    write_files(town.basket_file, town.two_jumps)
    var screen = Desk.open()
    screen.press("a")
    screen.wait(2s)
    screen.press("x")
    screen.wait_for("0 waiting")
    scenarios.power_loss()

    restarted = Desk.open()
    expect restarted.text.contains("✓ Rice, Bay") and restarted.text.contains("✗ Flour, Bay")
  })
}

test "two screens that decide at once keep both decisions" with scenarios {
  scenarios.run(main, autostart: false, () => {
    write_files(town.basket_file, town.two_jumps)
    var screens = [Desk.open(), Desk.open()]
    screens[1].press("\t\x1b[B")
    screens[1].wait(2s)
    screens[0].press("a")
    screens[1].press("x")
    for edit screen in screens {
      screen.wait_for("✓ Rice, Bay")
      screen.wait_for("✗ Flour, Bay")
    }
  })
}

test "the decisions can't be saved over the price file" with scenarios {
  scenarios.run(main, autostart: false, () => {
    write_file("basket.csv", town.basket_file)
    write_file("prices.csv", "")
    result = run_command("basket.csv prices.csv ./prices.csv")
    expect result.exit_code == 1 and result.stderr.contains("a file of their own")
  })
}

test "the decisions can't take the place of a price file that isn't there yet" with scenarios {
  scenarios.run(main, autostart: false, () => {
    write_file("basket.csv", town.basket_file)
    result = run_command("basket.csv prices.csv ./prices.csv")
    expect result.exit_code == 1 and result.stderr.contains("a file of their own")
  })
}

test "a verdict isn't saved through a link to a price file that appears later" with scenarios {
  scenarios.run(main, autostart: false, () => {
    write_file("basket.csv", town.basket_file)
    scenarios.main_host().edit_disk(disk => with Fs, Disk, FileInfo, FileControl = edit disk {
      file_details.make_symlink("prices.csv", "decisions.json")
    })

    var screen = Desk.start()
    screen.wait_for("no such file")
    write_file("prices.csv", "{prices_header}{town.two_jumps}")
    screen.wait_for("2 waiting")
    screen.wait(2s)

    write_file("prices.csv", "")
    screen.press("a")
    screen.wait_for("a file of their own")
    expect read_file("prices.csv") == ""
  })
}

test "the program may be started before the price file's folder exists" with scenarios {
  scenarios.run(main, autostart: false, () => {
    write_file("basket.csv", town.basket_file)
    var screen = Desk.start("basket.csv may/prices.csv decisions.json")
    screen.wait_for("no such file")
    write_file("may/prices.csv", "{prices_header}{town.two_jumps}")
    screen.wait_for("2 waiting")
  })
}

test "a month that has been shown as closed survives a power cut" with scenarios {
  scenarios.run(main, autostart: false, () => {
    write_files(village.basket_file, village.steep_prices)
    var screen = Desk.open("--close-to 2027/may")
    screen.press("cy")
    screen.wait_for("Closed at +8.00%")
    scenarios.power_loss()

    expect read_file("2027/may/figures.csv") == village.steep_figures
    expect read_file("2027/may/basket.csv") == village.next_basket_file
  })
}

test "of two screens that close at once, one saves and the other says why not" with scenarios {
  scenarios.run(main, autostart: false, () => {
    write_files(village.basket_file, village.steep_prices)
    var screens = [Desk.open("--close-to may"), Desk.open("--close-to may")]
    for key in ["c", "y"] {
      for screen in screens { screen.press(key) }
      scenarios.wait(1s)
    }

    for edit screen in screens { screen.look() }
    for text in ["Closed at +8.00%", "Not closed: figures.csv is already"] {
      expect screens.count(screen => screen.text.contains(text)) == 1
    }

    expect read_file("may/basket.csv") == village.next_basket_file
  })
}

test "a signal in the middle of a save leaves both files or neither" with scenarios {
  scenarios.run(main, autostart: false, () => {
    write_files(village.basket_file, village.steep_prices)
    var screen = Desk.open("--close-to may")
    scenarios.set_disk_fault(:slow(100ms))
    screen.press("cy")
    screen.wait(50ms * each(1..16))
    screen.program.signal(:term)
    expect screen.program.wait_for_exit(10s) is not none

    saved = (read_file("may/figures.csv"), read_file("may/basket.csv"))
    expect saved is (none, none)
      or (saved.0 == village.steep_figures and saved.1 == village.next_basket_file)
  })
}

test "however long a save takes, there's time to read how it went" with scenarios {
  scenarios.run(main, autostart: false, () => {
    write_files(village.basket_file, village.steep_prices)
    var screen = Desk.open("--close-to may")
    screen.press("c")
    screen.wait_for("Headline +8.00%")
    scenarios.set_disk_fault(:slow(2s))
    screen.press("y")
    screen.wait(5s)
    scenarios.set_disk_fault(:ok)
    screen.wait_for("Closed at", 60s)
    screen.wait(2400ms)
    expect screen.text.contains("Closed at")
    screen.wait_for("prices received", 6s)
  })
}
