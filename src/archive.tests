import file_details
import system { FakeDisk }
import tasks

with Fs, Disk, FileInfo, FileControl = FakeDisk.new()

const may = Contents { figures: "May's figures\n", basket: "June's basket\n" }

fn saved(name: Str) -> Text? {
  Fs.files.get("year/may/{name}").map(bytes => bytes.utf8_lossy())
}

fn has_both(contents: Contents) -> Bool {
  saved("figures.csv") == contents.figures and saved("basket.csv") == contents.basket
}

fn is_saved(contents: Contents) -> Bool {
  save("year/may", contents) catch _ { return false }
  true
}

test "closing makes the folder, and saves both files for good" {
  save("year/may", may)
  Disk.restart(each(0..10))
  expect has_both(may) and Fs.files.size == 2
}

test "a file that's there keeps its contents, and the other isn't made" {
  name = each("figures.csv", "basket.csv")
  Fs.files["year/may/{name}"] = concat([each("", "mine", may.figures, may.basket)])
  before = copy Fs.files
  refusal = NotSaved { reason: "{name} is already in the folder" }
  save("year/may", may) catch e {
    expect e == refusal and Fs.files == before
    return
  }

  panic("it was saved")
}

test "nothing is saved through a broken link" {
  io.make_folders("year/may")
  file_details.make_symlink("elsewhere", "year/may/{each("figures.csv", "basket.csv")}")
  expect not is_saved(may) and Fs.files.is_empty()
}

test "a disk that fills up at any byte is left with neither file" {
  Fs.free_bytes = each(0..may.figures.size + may.basket.size)
  expect save("year/may", may) fails NotSaved { is_untidy: false, .. }
  expect Fs.files.is_empty()
}

test "whichever call fails, it saves both files or neither, and can be tried again" {
  Fs.failing_calls = [each(0..120)]
  if not is_saved(may) {
    expect saved("figures.csv") is none and saved("basket.csv") is none
    save("year/may", may)
  }

  expect has_both(may)
}

test "if taking a file back fails too, it says so, and the basket isn't left alone" {
  Fs.failing_changes = [each(0..25), each(0..6)]
  save("year/may", may) catch e {
    expect e.is_untidy or (saved("figures.csv") is none and saved("basket.csv") is none)
  }

  Disk.restart(each(0..4))
  expect saved("basket.csv") is none or has_both(may)
}

test "after a power cut, the basket exists only if both files are complete" {
  Disk.power_loss_after = each(0..25)
  was_saved = is_saved(may)
  Disk.restart(each(0..10))
  expect has_both(may) or (saved("basket.csv") is none and not was_saved)
  expect saved("figures.csv") is none or saved("figures.csv") == may.figures
}

test "of two that close at once, the files are those of the one that succeeds" {
  other = Contents { figures: each(may.figures, "other figures\n"), basket: "another basket\n" }
  simulate(() => {
    [first, second] = tasks.map([may, other], contents => is_saved(contents)) else panic("two")
    expect not (first and second)
    expect if first {
      has_both(may)
    } else if second {
      has_both(other)
    } else {
      saved("basket.csv") is none or has_both(may) or has_both(other)
    }
  })
}

test "a file that another program has just made isn't taken back" {
  (reason, text) = each((system.FsError.exists, may.basket), (:full, "theirs"))
  Fs.files["year/may/figures.csv"] = concat([may.figures])
  Fs.files["year/may/basket.csv"] = concat([text])
  _ = undo(io.error("year/may/basket.csv", reason), [
    NewFile { path: "year/may/basket.csv", text: may.basket },
    NewFile { path: "year/may/figures.csv", text: may.figures },
  ])
  expect saved("figures.csv") is none and saved("basket.csv") == text
}

test "the tests' faults reach every call and change of a save" {
  Fs.failing_calls = [120]
  save("year/may", may)
  expect not Fs.failing_calls.is_empty() and Disk.changes_tried < 25
}

test "a month can be saved on a shared disk that has no locks or links" {
  (Fs.has_flock, Fs.supports_links, Fs.supports_new_renames) = (false, false, false)
  save("year/may", may)
  expect has_both(may)
}
