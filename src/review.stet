// Which prices may count: those with an ordinary change, and the jumps that an economist accepted.
import ./basket { Entry, EntryKey }
import ./figures { Percent }
import ./price { Change, Price }

pub type Threshold = Percent where 0 <= it <= 100_000_000

pub type Verdict = accepted | excluded

pub type Standing = ordinary | waiting | accepted | excluded

// What a verdict is about. If either price is corrected, that's a new case.
pub data Case { entry: EntryKey, last_month: Price, this_month: Price }

pub type Decisions { pub readonly verdicts: Map<Case, Verdict> = Map() }

pub fn Case.new(entry: Entry, this_month: Price) -> Case {
  Case { entry: EntryKey(entry.item, entry.shop), last_month: entry.last_month, this_month }
}

pub fn Decisions.new() -> Decisions { Decisions {} }

// A verdict of none takes the decision back.
pub fn Decisions.set(edit self, case: Case, verdict: Verdict?) {
  claim @verdicts.get(case) == verdict
  claim every other: Case {
    if other != case { @verdicts.get(other) == (old @verdicts).get(other) }
  }

  if verdict is some(given) { @verdicts[case] = given } else { _ = @verdicts.swap_remove(case) }
}

// A verdict comes before the threshold, so raising that can't bring an excluded price back.
pub fn standing(change: Change, verdict: Verdict?, threshold: Threshold) -> Standing {
  match verdict {
    some(:accepted) => :accepted
    some(:excluded) => :excluded
    none => if change.abs() > threshold.units * figures.last_digit { :waiting } else { :ordinary }
  }
}

pub fn Standing.counts(self) -> Bool { self is :ordinary | :accepted }
