// The state of the screen, and what each key or change in the files does to it.
import io
import system
import ./attention { Attention, News }
import ./basket { Basket }
import ./closing { Closing }
import ./figures { Decimals }
import ./index { Jump }
import ./inputs { Inputs }
import ./outline { Outline }
import ./review { Case, Threshold, Verdict }
import ./selection { Selection }
import ./tally { Reading, Tally }
import ./window { Window }
import ./archive
import ./details
import ./sheet

pub data Files { basket: Path, prices: Path, decisions: Path, close_to: Path? = none }

pub data Notice { text: Text, is_warning: Bool, given_at: MonotonicTime }

fn Notice.new(text: Str, is_warning: Bool) -> Notice {
  Notice { text, is_warning, given_at: Clock.monotonic() }
}

pub data CantStart { message: LogLine }

// This is copied for each event, so whatever is large is Frozen.
pub type App {
  pub readonly inputs: Inputs,
  pub readonly tally: Tally,
  pub readonly selection: Selection,
  attention: Attention = Attention(),
  pub readonly close_to: Path?,
  // The month that waits to be confirmed, while its box is open.
  pub readonly closing: Frozen<Closing>? = none,
  pub readonly window: Window = Window { columns: 0, rows: 0 },
  // The view changes the rest itself.
  pub outline: Outline,
  pub notice: Notice? = none,
  pub selected_gap: Size = 0,
  pub shows_rejected: Bool = false,
  pub is_refresh_due: Bool = false,
}
  claim @selection.is_up_to_date(@tally)
  // The box is only open on the month that the screen holds.
  claim if @closing is some(shown) {
    Closing(@tally.basket.value, @tally.survey.value, @tally.index.value) returns month
      and shown.value == month
  }
  // However another jump or another price comes to be selected, it hasn't been read yet.
  claim every method {
    if @attention.allows_verdict() {
      @selection.price(@tally) == (old @selection).price(old @tally)
    }
  }

pub fn App.open(files: Files, threshold: Threshold, decimals: Decimals) -> App {
  // Any other mix-up fails below, since only an empty file could pass for both.
  is_shared = inputs.is_one_file(files.decisions, files.prices) catch e {
    fail CantStart { message: "can't look at a file: {e}" }
  }

  if is_shared {
    fail CantStart { message: "the decisions need a file of their own" }
  }

  basket = Basket.read(io.read(files.basket)) catch e {
    fail match e {
      io.Error(problem) => CantStart { message: "can't read the basket: {problem}" }
      sheet.Fault(fault) => CantStart {
        message: "in the basket, {system.unquoted_line(fault.describe())}",
      }
    }
  }

  tally = Tally(basket, threshold, decimals)
  var app = App {
    outline: Outline(tally.index.figures.root),
    selection: Selection(tally, 0),
    tally,
    inputs: Inputs(files.prices, files.decisions),
    close_to: files.close_to,
  }

  app.refresh()
  if app.inputs.decisions.problem is some(problem) {
    fail CantStart { message: "can't read the decisions: {system.unquoted_line(problem)}" }
  }

  app
}

pub fn App.refresh(edit self) {
  // The box may close, but another month never takes its place.
  claim @closing is none or identical(@closing, old @closing)

  // It stays open only if the files could be read, and nothing in them has changed.
  claim if @closing is not none {
    @inputs.prices.problem is none
      and @inputs.decisions.problem is none
      and identical(@tally, old @tally)
  }

  if @closing is not none { return @refresh_behind_box() }
  if @inputs.read(@tally) is some(reading) { @take_in(reading, :files_changed) }
}

// The box stays open only while the files can be read, and still have its month.
fn App.refresh_behind_box(edit self) {
  if @inputs.read(@tally) is some(reading) and @tally.difference(reading) is some(change) {
    @closing = none
    @take_in(reading, :change_announced)
    @refuse_to_close(@inputs.problem() else change)
  } else if @inputs.problem() is some(problem) {
    @refuse_to_close(problem)
  }
}

// This is for a change that no key of this screen has made.
fn App.take_in(edit self, reading: Reading, news: News) {
  proved require @closing is none and reading.survey.is_against(@tally.basket.value)

  shown = @tally.index
  @recompute(reading)
  @attention.note(news)
  if @tally.index.jumps != shown.jumps { @attention.note(:jumps_changed) }
}

fn App.recompute(edit self, reading: Reading) {
  proved require @closing is none and reading.survey.is_against(@tally.basket.value)

  tally = @tally.after(reading)
  selection = @selection.follow(@tally, tally)
  if selection.price(tally) != @selection.price(@tally) { @attention.note(:jump_came_into_view) }
  (@tally, @selection) = (tally, selection)
}

// This doesn't read the files again, so the box has the month that the screen was showing.
pub fn App.begin_closing(edit self) {
  folder = @close_to else return @refuse_to_close("the option --close-to wasn't given")
  if @inputs.problem() is some(problem) { return @refuse_to_close(problem) }
  archive.check_is_free(folder) catch e { return @refuse_to_close(e.reason) }
  month = Closing(@tally.basket.value, @tally.survey.value, @tally.index.value) catch e {
    return @refuse_to_close(e.reason)
  }

  (@closing, @notice) = (Frozen.of(month), none)
  @attention.note(:box_opened)
}

pub fn App.cancel_closing(edit self) { @closing = none }

// The files may have changed since they were last read, and then refreshing closes the box.
pub fn App.confirm_closing(edit self) {
  claim before archive.save(_, contents) {
    App.refresh called and old @closing is some(shown) and contents == shown.contents
  }

  // It's saved only if the files could be read just now, and still have that month.
  claim if archive.save called {
    @inputs.prices.problem is none
      and @inputs.decisions.problem is none
      and identical(@tally, old @tally)
  }

  claim if not (old @attention).allows_closing() { archive.save never called }
  claim never uses files except [files.read, archive.save]

  if not @attention.allows_closing() {
    @notice =
      Notice("The figures have just changed. Check them, and press again.", is_warning: true)

    return
  }

  @refresh()
  (some(month), some(folder)) = (@closing, @close_to) else return
  @closing = none
  archive.save(folder, month.contents) catch e {
    if not e.is_untidy { return @refuse_to_close(e.reason) }
    @notice = Notice("Not closed, but a file may be left: {e.reason}", is_warning: true)
    return
  }

  headline = figures.signed(month.headline, @tally.decimals)
  @notice =
    Notice("Closed at {headline}%. The figures and the basket are saved.", is_warning: false)
}

fn App.refuse_to_close(edit self, reason: Str) {
  (@closing, @notice) = (none, Notice("Not closed: {reason}", is_warning: true))
}

// The figures only follow the decisions file, so a verdict that shows has been saved.
pub fn App.decide(edit self, verdict: Verdict) {
  // A key only ever decides the selected jump, at the prices that the screen had.
  claim before Inputs.save_verdict(_, case, given) {
    (old @tally.index).jumps.get(old @selection.position) is some(shown)
      and (old @tally.basket).entries.get(shown.entry) is some(listed)
      and case == Case(listed, shown.quote.price)
      and given == verdict
  }

  // And only while the window has room for all of it.
  claim if (old self).jump_details() is none { Inputs.save_verdict never called }
  claim if old @window.columns < 60 or old @window.rows < 15 { Inputs.save_verdict never called }

  claim if old @closing is not none { Inputs.save_verdict never called }
  claim if not (old @attention).allows_verdict() { Inputs.save_verdict never called }

  claim never uses files except [files.read, Inputs.save_verdict]
  claim identical(@tally.survey, old @tally.survey)
  claim Inputs.save_verdict returned _ or identical(@tally.index, old @tally.index)

  if @closing is not none { return }
  jump = @jump() else return
  if @jump_details() is none {
    @notice = Notice("Please use a larger window to decide this jump.", is_warning: true)
    return
  }

  if not @attention.allows_verdict() {
    @notice = Notice("The list has just changed. Check it, and press again.", is_warning: true)

    return
  }

  entry = @tally.basket.entries[jump.entry]
  selected = Case(entry, jump.quote.price)
  @inputs.save_verdict(selected, verdict) catch e {
    @notice = Notice("Couldn't save the decision: {e}", is_warning: true)
    return
  }

  @notice = Notice("{entry.label()}: {verdict.name}", is_warning: false)

  // The prices aren't reloaded, so only another screen's verdict can change which jump is next.
  var expected = copy @tally.decisions.value
  expected.set(selected, verdict)
  if @inputs.read_decisions() is some(decisions) {
    @recompute(Reading { survey: @tally.survey, decisions })
  }

  if @tally.decisions.value != expected { @attention.note(:another_screen_decided) }

  if @tally.index.waiting_count() > 0 { @select_jump(0) }
}

pub fn App.jump(self) -> Jump? { @selection.jump(@tally) }

// The rows that show the selected jump in full, if the window has room for them.
pub fn App.jump_details(self) -> List<Text>? {
  jump = try @jump()
  details.of_jump(
    @tally.basket.entries[jump.entry],
    jump,
    @selection.headline_otherwise,
    @tally.decimals,
    @window,
  )
}

pub fn App.resize(edit self, size: Window) {
  if size == @window { return }
  if @window.is_too_small() { @attention.note(:figures_came_into_view) }
  was_hidden = @jump_details() is none
  @window = size

  // A jump that comes into view takes time to read, and any request for room has been met.
  if was_hidden and @jump_details() is not none {
    @attention.note(:jump_came_into_view)
    @notice = none
  }
}

// The view has to call this each time that it runs.
pub fn App.keep_time(edit self) {
  shows_figures = not @window.is_too_small() and not @shows_rejected
  shows_jump = shows_figures and @closing is none and @jump_details() is not none
  @attention.keep_time(shows_figures, shows_jump)
}

pub fn App.select_jump(edit self, position: Size) {
  if position == @selection.position { return }
  @selection = Selection(@tally, position)
  @attention.note(:jump_came_into_view)
}
