// Which prices may count: those with an ordinary change, and the jumps that an economist accepted.
import json { Json }
import ./basket { Entry, EntryKey }
import ./figures { Percent }
import ./price { Change, Price }

pub type Threshold = Percent where 0 <= it <= 100_000_000

pub type Verdict = accepted | excluded

pub type Standing = ordinary | waiting | accepted | excluded

// What a verdict is about. If either price is corrected, that's a new case.
pub data Case { entry: EntryKey, last_month: Price, this_month: Price }

pub type Decisions { pub readonly verdicts: Map<Case, Verdict> = Map() }

data Decision { case: Case, verdict: Verdict }
data DecisionFile { decisions: List<Decision> }

DecisionFile is Json { is_saved = true }

pub fn Case.new(entry: Entry, this_month: Price) -> Case {
  Case { entry: EntryKey(entry.item, entry.shop), last_month: entry.last_month, this_month }
}

pub fn Decisions.new() -> Decisions { Decisions {} }

pub fn Decisions.set(edit self, case: Case, verdict: Verdict) { @verdicts[case] = verdict }

// An empty file has no decisions.
pub fn Decisions.decode(bytes: [u8]) -> Decisions {
  if bytes.is_empty() { return Decisions() }
  file = json.decode<DecisionFile>(bytes)
  Decisions { verdicts: Map.of(file.decisions, decision => (decision.case, decision.verdict)) }
}

pub fn Decisions.encode(self) -> Text {
  decisions = @verdicts.map((case, verdict) => Decision { case, verdict })
  "{json.pretty(json.encode(DecisionFile { decisions }))}\n"
}

// A verdict comes before the threshold, so raising that can't bring an excluded price back.
pub fn standing(change: Change, verdict: Verdict?, threshold: Threshold) -> Standing {
  match verdict {
    some(:accepted) => :accepted
    some(:excluded) => :excluded
    none => if change.abs() > threshold.units * figures.last_digit { :waiting } else { :ordinary }
  }
}

pub fn Standing.counts(self) -> Bool { self is :ordinary | :accepted }
