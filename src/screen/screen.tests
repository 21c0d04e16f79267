// Runs the view with no terminal, on a fake disk. This folder's tests use it, a subject to a file.
import system { FakeDisk }
import tasks
import extra/term_ui as ui
import /src/app { App }
import /src/figures { Decimals, Percent, signed }
import /src/fixtures { prices_header }
import /src/review
import /src/sight
import /src/town
import /src/view
import /src/village

with Fs, Disk, FileInfo, FileControl = FakeDisk.new()

pub const up = "\x1b[A"
pub const down = "\x1b[B"
pub const right = "\x1b[C"
pub const left = "\x1b[D"
pub const home = "\x1b[H"
pub const escape = "\x1b"

// How often the files are read, and how long the status line keeps a message.
pub const refresh_interval = 500ms
pub const notice_time = 4s

const large_digits = [
  "┏━┓╺┓ ╺━┓╺━┓╻ ╻┏━╸┏━╸╺━┓┏━┓┏━┓ ╻    ",
  "┃ ┃ ┃ ┏━┛ ━┫┗━┫┗━┓┣━┓  ┃┣━┫┗━┫╺╋╸╺━╸",
  "┗━┛╺┻╸┗━╸╺━┛  ╹╺━┛┗━┛  ╹┗━┛╺━┛ ╹    ",
]

pub data Screen { state: App, session: ui.Session, text: Text = "", drawn: Text = "" }

// One line of the tree, as it's drawn. `numbers` ends with the points.
pub data TreeLine { depth: Int, numbers: List<Text> }

pub fn percent(text: Str) -> Percent {
  Percent.read(text.trim_prefix("~").trim_suffix("%")) else panic("{text} isn't a whole figure")
}

fn TreeLine.points(self) -> Percent { percent(@numbers.last() else "") }

// Opening a screen, and acting on it.

// The prices are for the town, unless there's another basket.
pub fn Screen.new(
  prices: Str,
  size: (Int, Int) = (110, 30),
  basket: Str = town.basket_file,
  close_to: Path? = none,
  decimals: Decimals = 2,
  threshold: review.Threshold = 20,
) -> Screen {
  Fs.files["basket.csv"] = copy basket.bytes
  Fs.files["prices.csv"] = concat([prices_header, prices])
  files = app.Files {
    basket: "basket.csv",
    prices: "prices.csv",
    decisions: "decisions.json",
    close_to,
  }

  var screen = Screen { state: App.open(files, threshold, decimals), session: ui.Session.new(size) }
  screen.press("")
  screen.wait(1s)  // Keys are refused until there's been time to read the screen.
  screen
}

// The prices are for the village, unless there's another basket. It closes to the folder may.
pub fn closable(
  prices: Str = village.steep_prices,
  basket: Str = village.basket_file,
  size: (Int, Int) = (80, 24),
) -> Screen {
  Screen(prices, size, basket, close_to: "may")
}

// Keeps the screen's text with single spaces, so that tests don't depend on the columns' widths.
pub fn Screen.press(edit self, keys: Str) {
  @session.send_keys(keys)
  frame =
    @session.render((edit provider) => with ui.View = edit provider { view.show(edit @state) })
  @drawn = frame.text()
  @text = @drawn.words().list().join(" ")
}

// Fires each timer when it's due, and goes on until the pauses that follow them are over.
pub fn Screen.wait(edit self, time: Duration) {
  var remaining = time + 2 * sight.pause
  while remaining > 0s {
    step = min(@session.next_timeout() else remaining, remaining)
    _ = tasks.sleep(step)
    @session.advance(step)
    @press("")
    remaining -= step
  }
}

// Leaves time to read the screen after each.
pub fn Screen.press_slowly(edit self, keys: [Str]) {
  for key in keys {
    @press(key)
    @wait(1s)
  }
}

pub fn Screen.resize(edit self, size: (Int, Int)) {
  @session.resize(size)
  @press("")
}

// Adds to the price file, and waits until the screen has looked at it.
pub fn Screen.receive(edit self, text: Str) {
  Fs.files["prices.csv"] = concat([Fs.files.get("prices.csv") else [], text])
  @wait(refresh_interval)
}

// Reading what it shows, and what it has saved.

// The rows inside the panel that has this title.
pub fn Screen.panel(self, title: Str) -> List<Text> {
  rows = @drawn.lines()
  top = rows.find_where(row => row.contains("╭ {title}")) else panic("{title} isn't on the screen")
  height = rows[top..].find_where(row => row.starts_with("╰")) else panic("a panel has a bottom")
  side = if rows[top].starts_with("╭ {title}") { 1 } else { 3 }
  rows[top + 1..top + height].map(row => Text(row.split_text("│").get(side) else ""))
}

// Whether each of the texts is in that panel in full, wherever it wraps.
pub fn Screen.shows(self, title: Str, texts: [Text]) -> Bool {
  inside = @panel(title).join("").replace(" ", "")
  texts.all(text => inside.contains(text.replace(" ", "")))
}

pub fn Screen.status(self) -> Text {
  rows = @drawn.lines()
  bottom = rows.find_last_where(row => row.starts_with("╰")) else panic("there are panels")
  rows[bottom + 1]
}

pub fn Screen.is_only_a_request(self) -> Bool {
  @text == "Please use a larger window: at least 60 columns and 15 rows."
}

pub fn Screen.has_box(self) -> Bool { @text.contains("Close the month?") }

// No name in the basket has a digit, or starts with a sign.
pub fn Screen.tree(self) -> List<TreeLine> {
  @panel("Contributions")[1..].filter(row => not row.is_blank()).map(row => {
    indent = row.char_list().find_where(char => char is not ' ' | '▸' | '▾') else 0
    numbers = row.words().filter(word => word[0] is '0'..='9' | '+' | '-' | '~')
    TreeLine { depth: indent.ceil_div(2), numbers: numbers.map(number => Text(number)) }
  })
}

// The rest of the line that starts with `label` in the headline's panel.
fn Screen.source(self, label: Str) -> (Percent, Percent) {
  (_, some(rest)) = @text.cut_text("│ {label} ") else panic("{label} isn't on the screen")
  [weight, points, ..] = rest.words().list() else panic("it has two figures")
  (percent(weight), percent(points))
}

// The headline is in plain text if it's too wide for the large digits.
pub fn Screen.has_headline(self, value: Percent) -> Bool {
  (drawn, text) = (@panel("Inflation"), signed(value, @state.tally.decimals))
  drawn[0].trim() == "{text}%" or [0, 1, 2].all(row => {
    strokes = large_digits[row].chars.map(char => "{char}")
    wanted = text.bytes.map(char => match "0123456789+-".find(char) {
      some(at) => strokes[3 * at..3 * at + 3].join("")
      none => if row == 2 { "•" } else { " " }
    })

    drawn[row].replace("%", "").trim() == wanted.join("").trim()
  })
}

pub fn Screen.headline(self) -> Percent? {
  if @text.contains("There's no estimate") { return none }
  total = @tree()[0].points()
  expect @has_headline(total)
  total
}

// The headline that the screen says a verdict would lead to. If it's silent, nothing should move.
pub fn Screen.promise(self, verdict: review.Verdict) -> Percent? {
  details = @panel("Suspicious").join(" ")
  (_, some(rest)) = details.cut_text("If {verdict.name}:") else return @headline()
  match rest.words().list() {
    ["headline", figure] => percent(figure)
    ["no", "estimate"] => none
    else => panic("the promise can't be read: {rest}")
  }
}

pub fn Screen.shows_whole_jump(self) -> Bool {
  jump = @state.jump() else panic("there's a jump")
  entry = @state.tally.basket.entries[jump.entry]
  promise = @state.selection.headline_otherwise.map(
    other => "headline {signed(other, @state.tally.decimals)}%"
  ) else "no estimate"
  not @is_only_a_request() and @shows("Suspicious", [
    "{entry.label()} {signed(figures.percent_change(jump.quote.change, 1, 2), 2)}%",
    "{if entry.months_filled > 0 { "~" } else { "" }}{entry.last_month.label()} → {jump.quote.price.label()}",
    "If {if jump.standing.counts() { "excluded" } else { "accepted" }}: {promise}",
  ])
}

pub fn Screen.shows_whole_gap(self) -> Bool {
  gap = @state.tally.index.gaps[@state.selected_gap]
  @shows("Missing", [@state.tally.basket.entries[gap.entry].label()])
}

pub fn Screen.rejected_lines(self) -> List<Size> {
  @state.tally.survey.rejected.map(fault => fault.line)
}

// The rows of the dialog that lists them.
pub fn Screen.listed_faults(self) -> List<Text> {
  cells = @drawn.split_text("│").map(cell => Text(cell.trim()))
  cells.filter(cell => cell.starts_with("line "))
}

pub fn closed_file(name: Str) -> Text? {
  Fs.files.get("may/{name}").map(bytes => bytes.utf8_lossy())
}

// Checks that several subjects share.

pub fn Screen.expect_split(self, total: Percent) {
  figures = @state.tally.index.figures
  (real_weight, real_points) = @source("Collected")
  (filled_weight, filled_points) = @source("Filled in")
  expect real_weight == figures.root.collected and real_weight + filled_weight == 100
  expect real_points == figures.from_collected and real_points + filled_points == total
}

pub fn Screen.expect_sums(self) {
  figures = @state.tally.index.figures
  expect @headline() == if figures.has_prices { figures.headline() } else { none }
  total = @headline() else return

  lines = @tree()
  expect lines.size == @state.outline.size()
  for row, line in lines {
    figure = @state.outline.figure(figures.root, row)
    expect line.numbers.map(number => percent(number))
      == [figure.weight, figure.collected, figure.change, figure.contribution].last_items(
        line.numbers.size
      )

    below = lines[row + 1..]
    inside = below[..below.find_where(other => other.depth <= line.depth) else below.size]
    parts = inside.filter(other => other.depth == line.depth + 1)
    expect parts.is_empty() or parts.sum(part => part.points().units) == line.points().units
  }

  @expect_split(total)
}

pub fn Screen.expect_unsaved(edit self, reason: Str) {
  expect not @has_box() and @status().contains("Not closed: {reason}")
  before = copy Fs.files
  @press("y")
  expect Fs.files == before
}
