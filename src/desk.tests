// Runs the real main on a simulated machine, and watches its screen as time passes.
import extra/tui
import server/scenarios { HostProcess, read_file, start_command, write_file }
import ./fixtures { first_basket, prices_header }
import ./review { Decisions }

// How often the screen is looked at.
pub const tick = 50ms

pub type Desk {
  program: HostProcess,
  pane: tui.Pane,
  bytes_drawn: Size = 0,
  // With single spaces.
  pub readonly text: Text = "",
  pub readonly now: Duration = 0s,
  prices: Text,
  // About how long it takes to read the files, or none if that takes no time.
  delay: Duration?,
}

// Leaves a few seconds to read the screen.
pub fn Desk.new(prices: Str, delay: Duration? = none) -> Desk {
  write_file("basket.csv", first_basket)
  write_file("prices.csv", "{prices_header}{prices}")
  write_file("decisions.json", "")
  program = start_command("basket.csv prices.csv decisions.json --close-to may", has_terminal: true)
  var desk = Desk { program, pane: tui.Pane.new(80, 24, 0), prices, delay }
  desk.wait(5s)
  desk
}

pub fn Desk.wait(edit self, time: Duration) {
  end = @now + time
  while @now < end {
    scenarios.wait(tick)
    @now += tick
    @hold_up_disk()
    @look()
  }
}

// The simulated disk can't be slow to read, but only stall. So the two files take turns to stall,
// which lets one reading through each time round.
fn Desk.hold_up_disk(self) {
  delay = @delay else return
  file = if @now.ms() % delay.ms() < delay.ms() / 2 { "decisions.json" } else { "prices.csv" }
  scenarios.main_host().edit_disk(disk => { _ = disk.stall(Text(file)) })
}

pub fn Desk.speed_up(edit self) {
  @delay = none
  scenarios.main_host().edit_disk(disk => { _ = disk.stall(none) })
}

fn Desk.look(edit self) {
  output = @program.terminal_output()
  if output.size == @bytes_drawn { return }
  _ = @pane.push(output.bytes[@bytes_drawn..])
  (@bytes_drawn, @text) = (output.size, @pane.frame(0).text().words().list().join(" "))
}

pub fn Desk.wait_for(edit self, text: Str) {
  deadline = @now + 15s
  while not @text.contains(text) and @now < deadline { @wait(tick) }
  expect @text.contains(text)
}

pub fn Desk.press(self, keys: Str) { @program.type_text(keys) }

pub fn Desk.append(edit self, lines: Str) {
  @prices.add(lines)
  write_file("prices.csv", "{prices_header}{@prices}")
}

pub fn Desk.has_headline(self, figure: Str) -> Bool { @text.contains("{figure} {figure} │") }

pub fn decisions() -> Decisions { Decisions.decode(read_file("decisions.json") else "") }

pub fn is_closed() -> Bool { read_file("may/figures.csv") is not none }
