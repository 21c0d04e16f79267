// Runs the real main on a simulated machine, and watches its screen as time passes.
import extra/tui
import server/scenarios { HostProcess, read_file, start_command, write_file }
import ./fixtures { prices_header }
import ./review { Decisions }
import ./village

// How often the screen is looked at.
const tick = 50ms

pub const usual_files = "basket.csv prices.csv decisions.json"

pub type Desk {
  pub readonly program: HostProcess,
  pane: tui.Pane,
  bytes_drawn: Size = 0,
  // The screen when it was last looked at, with single spaces.
  pub readonly text: Text = "",
  now: Duration = 0s,
  // The two prices of the jump that's on the screen, and since when they've been there.
  showing: (Text, Duration)? = none,
  // Those of the last jump that was shown, if it has been there for a second on end.
  pub readonly has_read: Text? = none,
  // About how long it takes to read the files, or none if that takes no time.
  delay: Duration?,
}

pub fn write_files(basket: Str, prices: Str) {
  write_file("basket.csv", basket)
  write_file("prices.csv", "{prices_header}{prices}")
}

// Returns before anything is drawn.
pub fn Desk.start(arguments: Str = usual_files, delay: Duration? = none) -> Desk {
  program = start_command(arguments, has_terminal: true)
  Desk { program, pane: tui.Pane.new(80, 24, 0), delay }
}

// Returns once there's been time to read the screen, since keys are refused until then.
pub fn Desk.open(options: Str = "") -> Desk {
  var desk = Desk.start("{usual_files} {options}".trim())
  desk.wait_for("All items")
  desk.wait(1350ms)  // This ends shortly before the files are next read.
  desk
}

// Writes the files too, and leaves a few seconds to read the screen, however slow the disk is.
pub fn Desk.new(prices: Str, delay: Duration? = none, basket: Str = village.basket_file) -> Desk {
  write_files(basket, prices)
  write_file("decisions.json", "")
  var desk = Desk.start("{usual_files} --close-to may", delay)
  desk.wait(5s)
  desk
}

pub fn Desk.wait(edit self, time: Duration) {
  end = @now + time
  while @now < end {
    scenarios.wait(tick)
    @now += tick
    @hold_up_disk()
    @look()
    @read_jump()
  }
}

// The simulated disk can't be slow to read, but only stall. So the two files take turns to stall,
// which lets one reading through each time round.
fn Desk.hold_up_disk(self) {
  delay = @delay else return
  stall(if @now.ms() % delay.ms() < delay.ms() / 2 { "decisions.json" } else { "prices.csv" })
}

pub fn Desk.speed_up(edit self) {
  @delay = none
  free_disk()
}

// Waiting does this too, but only for the Desk that waits.
pub fn Desk.look(edit self) {
  output = @program.terminal_output()
  if output.size == @bytes_drawn { return }
  _ = @pane.push(output.bytes[@bytes_drawn..])
  (@bytes_drawn, @text) = (output.size, @pane.frame(0).text().words().list().join(" "))
}

fn Desk.read_jump(edit self) {
  prices = @shown_prices() else {
    @showing = none
    return
  }

  if @has_read != prices { @has_read = none }
  if @showing is some((before, since)) and before == prices {
    // They may have been drawn up to a tick before they were seen.
    if @now - since >= 1s - tick { @has_read = prices }
  } else {
    @showing = (prices, @now)
  }
}

fn Desk.shown_prices(self) -> Text? {
  cell = try @text.split_text("│").first_where(cell => cell.contains(" → "))
  Text(cell.trim())
}

pub fn Desk.wait_for(edit self, text: Str, time_limit: Duration = 2s) {
  @look()
  deadline = @now + time_limit
  while not @text.contains(text) and @now < deadline { @wait(tick) }
  expect @text.contains(text)
}

pub fn Desk.press(self, keys: Str) { @program.type_text(keys) }

pub fn Desk.resize(self, columns: Int, rows: Int) { @program.resize(columns, rows) }

pub fn Desk.has_headline(self, figure: Str) -> Bool { @text.contains("{figure} {figure} │") }

pub fn append_prices(lines: Str) {
  earlier = read_file("prices.csv") else panic("there's a price file")
  write_file("prices.csv", "{earlier}{lines}")
}

// Holds up every use of the file, until the disk is freed or another file stalls.
pub fn stall(file: Str) { set_stalled(Text(file)) }

pub fn free_disk() { set_stalled(none) }

fn set_stalled(file: Text?) {
  scenarios.main_host().edit_disk(disk => { _ = disk.stall(file) })
}

pub fn decisions(file: Str = "decisions.json") -> Decisions {
  Decisions.decode(read_file(file) else "")
}

pub fn is_closed() -> Bool { read_file("may/figures.csv") is not none }
