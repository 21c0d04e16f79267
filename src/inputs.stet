// The two files that are followed while the screen is open: the prices and the decisions.
import error
import io
import ./basket { Basket }
import ./review { Case, Decisions, Verdict }
import ./survey { Survey }
import ./tally { Reading, Tally }
import ./watched { Watched }

// Another screen may be saving a decision of its own.
const time_to_wait_for_turn = 2s

pub type Inputs { pub readonly prices: Watched, pub readonly decisions: Watched }

pub fn Inputs.new(prices: Path, decisions: Path) -> Inputs {
  Inputs { prices: Watched(prices), decisions: Watched(decisions, missing_is_empty: true) }
}

// Why one of the files can't be used, if it can't.
pub fn Inputs.problem(self) -> Text? {
  if @prices.problem is some(problem) { return "the prices can't be read: {problem}" }
  "the decisions can't be read: {try @decisions.problem}"
}

// Returns none unless a file has changed and can be used. For one that can't, what the tally has
// stands, and `problem` says why.
pub fn Inputs.read(edit self, tally: Tally) -> Reading? {
  (survey, decisions) = (@read_prices(tally.basket.value), @read_decisions())
  if survey is none and decisions is none { return none }
  Reading { survey: survey else tally.survey, decisions: decisions else tally.decisions }
}

// Returns none unless the file has changed and can be used.
fn Inputs.read_prices(edit self, basket: Basket) -> Frozen<Survey>? {
  bytes = try @prices.read_if_changed()
  survey = Survey.read(bytes, basket) catch fault {
    @prices.problem = fault.describe()
    return none
  }

  Frozen.of(survey)
}

// Returns none unless the file has changed and can be used.
pub fn Inputs.read_decisions(edit self) -> Frozen<Decisions>? {
  bytes = try @decisions.read_if_changed()
  decisions = Decisions.decode(bytes) catch e {
    @decisions.problem = "{e}"
    return none
  }

  Frozen.of(decisions)
}

// This adds to what the file holds now, so it keeps what another screen has just decided.
pub fn Inputs.save_verdict(self, case: Case, verdict: Verdict) {
  claim if succeeds { io.update returned _ }

  // The check at the start can't see through a link or another spelling to a missing file.
  if io.is_same_file(@decisions.path, @prices.path) {
    fail error.other("the decisions need a file of their own")
  }

  io.update(@decisions.path, wait: time_to_wait_for_turn, saved => {
    if saved is none and not @decisions.missing_is_empty {
      fail io.error(@decisions.path, :missing)
    }

    var decisions = Decisions.decode(saved else [])
    decisions.set(case, verdict)
    decisions.encode().into_bytes()
  })
}

// A missing file only has its name to go by, since the limits rule out a look at its folder.
pub fn is_one_file(a: Path, b: Path) -> Bool {
  io.is_same_file(a, b) or a.display().trim_prefix("./") == b.display().trim_prefix("./")
}
