// Accepting and excluding jumps, and saving those verdicts.
import system { FakeDisk }
import /src/review
import /src/town
import ./screen { Screen, notice_time, up }

with Fs, Disk, FileInfo, FileControl = FakeDisk.new()

type Outage = missing | damaged | denied

test "a accepts and x excludes, and each moves on to the next jump" {
  var screen = Screen(town.jumps_and_diesel)
  screen.press("a")
  expect screen.text.contains("✓ Rice, Bay") and screen.text.contains("Rice, Bay: accepted")
  expect screen.text.contains("+30.00 +30.00") and screen.text.contains("1 waiting")

  screen.wait(1s)
  screen.press("x")
  expect screen.text.contains("✗ Flour, Bay -50.00%") and screen.text.contains("0 waiting")
  expect screen.text.contains("+30.00 +30.00")

  screen.wait(notice_time)
  expect screen.text.contains("3 of 6 prices received")
}

test "a verdict can be reversed" {
  var screen = Screen(town.jumps_and_diesel)
  screen.press_slowly(["a", "x", "\t{up}"])
  expect screen.text.contains("If excluded: headline 0.00%")
  screen.press("x")
  expect screen.text.contains("✗ Rice, Bay +50.00%")
    and screen.state.tally.index.figures.headline() == 0
}

test "a jump can't be decided while the rejected lines cover it" {
  var screen = Screen("{town.jumps_and_diesel}nonsense\n", (80, 24))
  screen.press("rax")
  expect not Fs.files.has("decisions.json")
}

test "a decision that can't be saved doesn't count" {
  var screen = Screen(town.jumps_and_diesel)
  Fs.free_bytes = 0
  screen.press("a")
  expect screen.text.contains("Couldn't save") and screen.text.contains("2 waiting")
}

test "a damaged decisions file isn't overwritten" {
  var screen = Screen(town.jumps_and_diesel)
  Fs.files["decisions.json"] = concat(["oops"])
  screen.press("a")
  expect screen.text.contains("Couldn't save") and Fs.files["decisions.json"] == "oops"
}

test "verdicts stand while their file is missing, and no other file takes its place" {
  var screen = Screen(town.jumps_and_diesel)
  screen.press("a")
  _ = Fs.files.swap_remove("decisions.json")
  screen.wait(notice_time)
  expect screen.text.contains("+30.00 +30.00") and screen.text.contains("read: no such file")

  screen.press("x")
  expect screen.text.contains("Couldn't save") and not Fs.files.has("decisions.json")
}

// Each round gives a verdict while the file is out of use, and again once it's back.
test "no trouble with the decisions file loses a verdict, or goes unreported" (
  rounds: List<(Outage, review.Verdict)>,
) {
  set_time_limit(120s)
  var screen = Screen(town.jumps_and_diesel)
  screen.press("a")
  for (outage, verdict) in rounds.first_items(4) {
    key = if verdict is :accepted { "a" } else { "x" }
    (saved, jumps) = (Fs.files["decisions.json"], screen.state.tally.index.jumps)
    match outage {
      :missing => _ = Fs.files.swap_remove("decisions.json")
      :damaged => Fs.files["decisions.json"] = copy saved[..saved.size / 2]
      :denied => Fs.denied = ["decisions.json"]
    }

    screen.wait(notice_time)
    expect screen.text.contains("The decisions file can't be read")
    screen.wait(1s)
    screen.press(key)
    expect screen.text.contains("Couldn't save") and screen.state.tally.index.jumps == jumps

    (Fs.files["decisions.json"], Fs.denied) = (saved, [])
    screen.wait(notice_time)
    expect screen.text.contains("prices received") and screen.state.tally.index.jumps == jumps
    screen.press(key)
    expect screen.text.contains(": {verdict.name}")
  }
}
