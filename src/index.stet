// The state of the index, worked out afresh from the basket, the prices and the decisions.
import ./basket { Basket }
import ./estimate { Collected, Estimate }
import ./figures { Figure, Figures, Percent }
import ./review { Case, Decisions, Standing, Threshold, Verdict }
import ./survey { Quote, Survey }

// A price that waits for a verdict, or has had one.
pub data Jump { entry: Size, quote: Quote, standing: Standing }

// A price that the surveyors should still get. `figure` has the estimate that stands in for it.
pub data Gap { entry: Size, figure: Figure, was_excluded: Bool }

pub type Index {
  pub readonly figures: Figures,
  // Those that wait come first, and then those with the most effect on the headline.
  pub readonly jumps: List<Jump>,
  // The largest weight comes first.
  pub readonly gaps: List<Gap>,
  collected: Collected,
}

spec fn may_count(change: Int, verdict: Verdict?, threshold: Threshold) -> Bool {
  is_ordinary = -threshold.units * 100_000 <= change <= threshold.units * 100_000
  verdict is some(:accepted) or (verdict is none and is_ordinary)
}

pub fn Index.new(
  basket: Basket,
  survey: Survey,
  decisions: Decisions,
  threshold: Threshold,
) -> Index {
  var verdicts = Map<Size, Verdict>(), jumps = List<Jump>()
  for entry, quote in survey.quotes {
    verdict = decisions.verdicts.get(Case(basket.entries[entry], quote.price))
    if verdict is some(given) { verdicts[entry] = given }
    standing = review.standing(quote.change, verdict, threshold)
    if standing is not :ordinary { jumps.push(Jump { entry, quote, standing }) }
  }

  jumps.sort_by(jump => {
    effect = i128(basket.entries[jump.entry].weight) * jump.quote.change.abs()
    (jump.standing is not :waiting, -effect, jump.entry)
  })

  collected = prices_that_count(basket.entries.size, survey.quotes, verdicts, threshold)
  shown = Figures(Estimate(basket.tree, collected))

  var gaps = List<Gap>()
  for_each_shop(shown.root, (entry, figure) => {
    was_excluded = verdicts.get(entry) is some(:excluded)
    if was_excluded or not survey.quotes.has(entry) {
      gaps.push(Gap { entry, figure, was_excluded })
    }
  })

  gaps.sort_by(gap => (-basket.entries[gap.entry].weight, gap.entry))

  Index { figures: shown, jumps, gaps, collected }
}

pub fn Index.waiting_count(self) -> Size {
  @jumps.partition_point(jump => jump.standing is :waiting)
}

// Returns the headline with a jump let in, or left out if it counts now, or none if that leaves no
// prices. The jump's own weight isn't enough to go by, since gaps are filled from it too.
pub fn Index.headline_otherwise(self, basket: Basket, jump: Jump) -> Percent? {
  var collected = copy @collected
  collected[jump.entry] = if collected[jump.entry] is none { jump.quote.change } else { none }
  if collected.all(change => change is none) { return none }
  Figures(Estimate(basket.tree, collected)).headline()
}

fn prices_that_count(
  entry_count: Size,
  quotes: Map<Size, Quote>,
  verdicts: Map<Size, Verdict>,
  threshold: Threshold,
) -> Collected {
  claim result.size == entry_count
  claim every entry in 0..entry_count {
    if quotes.get(entry) is some(quote)
        and may_count(quote.change, verdicts.get(entry), threshold) {
      result[entry] == quote.change
    } else {
      result[entry] is none
    }
  }

  List.filled_by(entry_count, entry => {
    quote = try quotes.get(entry)
    if not review.standing(quote.change, verdicts.get(entry), threshold).counts() { return none }
    quote.change
  })
}

fn for_each_shop(figure: Figure, visit: fn(Size, Figure)) {
  if figure.entry is some(entry) { visit(entry, figure) }
  for part in figure.parts { for_each_shop(part, visit) }
}
