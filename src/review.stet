// Which prices may count: those with an ordinary change, and the jumps that an economist accepted.
import json { Json }
import ./basket { Entry, EntryKey }
import ./figures { Percent }
import ./price { Change, Price, is_change, scaled_cost }

pub type Threshold = Percent where 0 <= it <= 100_000_000

pub type Verdict = accepted | excluded

pub type Standing = ordinary | waiting | accepted | excluded

// What a verdict is about. If either price is corrected, that's a new case.
pub data Case { entry: EntryKey, last_month: Price, this_month: Price }

pub type Decisions { pub readonly verdicts: Map<Case, Verdict> = Map() }

data Decision { case: Case, verdict: Verdict }
data DecisionFile { decisions: List<Decision> }

DecisionFile is Json { is_saved = true }

pub fn Case.new(entry: Entry, this_month: Price) -> Case {
  Case { entry: entry.key(), last_month: entry.last_month, this_month }
}

pub fn Decisions.new() -> Decisions { Decisions {} }

// Whether these are the `earlier` decisions, with that one verdict given or changed.
pub spec fn Decisions.is_after(self, earlier: Decisions, case: Case, verdict: Verdict) -> Bool {
  @verdicts.get(case) == verdict and every other: Case {
    other == case or @verdicts.get(other) == earlier.verdicts.get(other)
  }
}

pub fn Decisions.set(edit self, case: Case, verdict: Verdict) {
  claim @is_after(old self, case, verdict)

  @verdicts[case] = verdict
}

// An empty file has no decisions.
pub fn Decisions.decode(bytes: [u8]) -> Decisions {
  if bytes.is_empty() { return Decisions() }
  file = json.decode<DecisionFile>(bytes)
  Decisions { verdicts: Map.of(file.decisions, decision => (decision.case, decision.verdict)) }
}

pub fn Decisions.encode(self) -> Text {
  decisions = @verdicts.map((case, verdict) => Decision { case, verdict })
  "{json.pretty(json.encode(DecisionFile { decisions }))}\n"
}

// A verdict comes before the threshold, so raising that can't bring an excluded price back.
pub fn standing(change: Change, verdict: Verdict?, threshold: Threshold) -> Standing {
  match verdict {
    some(:accepted) => :accepted
    some(:excluded) => :excluded
    none => if change.abs() > threshold.units * figures.last_digit { :waiting } else { :ordinary }
  }
}

pub fn Standing.counts(self) -> Bool { self is :ordinary | :accepted }

// Whether the price per unit has moved by more than the threshold, with no rounding at all.
pub spec fn is_suspicious(before: Price, now: Price, threshold: Threshold) -> Bool {
  (was, became) = (scaled_cost(before, now), scaled_cost(now, before))
  (became - was).abs() * 10_000 > threshold.units * was
}

// Rounding a change never carries it across the threshold, in either direction.
pub proof fn the_threshold_is_exact(
  change: Change,
  before: Price,
  now: Price,
  threshold: Threshold,
) {
  require is_change(change, before, now)

  claim standing(change, none, threshold)
    == if is_suspicious(before, now, threshold) { :waiting } else { :ordinary }
}
