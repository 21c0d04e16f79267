// The state of the index, worked out afresh from the basket, the prices and the decisions.
import ./basket { Basket, Entry }
import ./estimate { Collected, Estimate }
import ./figures { Decimals, Figure, Figures, Percent, is_share }
import ./price { Change, Price }
import ./review { Case, Decisions, Standing, Threshold, Verdict, is_suspicious }
import ./rounding { is_rounded_down }
import ./survey { Quote, Survey }
import ./totals { real_impacts, real_weights, weights }

// A price that waits for a verdict, or has had one.
pub data Jump { entry: Size, quote: Quote, standing: Standing }

// A price that the surveyors should still get. `figure` has the estimate that stands in for it.
pub data Gap { entry: Size, figure: Figure, was_excluded: Bool }

pub type Index {
  pub readonly figures: Figures,
  // Those that wait come first, and then those with the most effect on the headline.
  pub readonly jumps: List<Jump>,
  // The largest weight comes first.
  pub readonly gaps: List<Gap>,
  pub readonly collected: Collected,
}

spec fn may_count(change: Int, verdict: Verdict?, threshold: Threshold) -> Bool {
  is_ordinary = -threshold.units * 100_000 <= change <= threshold.units * 100_000
  verdict is some(:accepted) or (verdict is none and is_ordinary)
}

// Only a verdict on this item and shop, with both of these prices, applies.
spec fn verdict_on(entry: Entry, now: Price, decisions: Decisions) -> Verdict? {
  decisions.verdicts.get(Case { entry: entry.key(), last_month: entry.last_month, this_month: now })
}

// This goes by the prices themselves, and not by their rounded change.
spec fn due_standing(entry: Entry, now: Price, decisions: Decisions, limit: Threshold) -> Standing {
  match verdict_on(entry, now, decisions) {
    some(:accepted) => :accepted
    some(:excluded) => :excluded
    none => if is_suspicious(entry.last_month, now, limit) { :waiting } else { :ordinary }
  }
}

// The change that an entry should count with, if any.
spec fn due_change(
  entry: Entry,
  latest: Quote?,
  decisions: Decisions,
  limit: Threshold,
) -> Change? {
  quote = try latest
  match due_standing(entry, quote.price, decisions, limit) {
    :accepted | :ordinary => quote.change
    :excluded | :waiting => none
  }
}

pub fn Index.new(
  basket: Basket,
  survey: Survey,
  decisions: Decisions,
  threshold: Threshold,
  decimals: Decimals,
) -> Index {
  proved require survey.is_against(basket)

  spec entries = basket.entries

  // The figures come from the accepted and the ordinary prices, and from nothing else.
  claim identical(result.figures, figures_from(basket, result.collected, decimals))
  claim result.collected.size == entries.size
  claim every i in 0..entries.size {
    result.collected[i] == due_change(entries[i], survey.quotes.get(i), decisions, threshold)
  }

  // Each jump is listed with the latest price, and with where that stands.
  claim every jump in result.jumps {
    survey.quotes.get(jump.entry) == jump.quote
      and jump.standing is not :ordinary
      and jump.standing == due_standing(entries[jump.entry], jump.quote.price, decisions, threshold)
  }

  // No price is held back, or let in by a verdict, without being listed.
  claim every i, quote in survey.quotes {
    due_standing(entries[i], quote.price, decisions, threshold) is :ordinary
      or any jump in result.jumps { jump.entry == i }
  }

  prove every i, quote in survey.quotes {
    review.standing(quote.change, verdict_on(entries[i], quote.price, decisions), threshold)
      == due_standing(entries[i], quote.price, decisions, threshold)
  } by {
    review.the_threshold_is_exact(quote.change, entries[i].last_month, quote.price, threshold)
  }

  verdicts = find_verdicts(basket.entries, survey.quotes, decisions)
  collected = prices_that_count(basket.entries.size, survey.quotes, verdicts, threshold)
  shown = figures_from(basket, collected, decimals)
  jumps = list_jumps(basket.entries, survey.quotes, verdicts, threshold)
  gaps = list_gaps(basket.entries, survey.quotes, verdicts, shown.root)
  Index { figures: shown, jumps, gaps, collected }
}

pub fn Index.waiting_count(self) -> Size {
  @jumps.partition_point(jump => jump.standing is :waiting)
}

// Returns the headline with a jump let in, or left out if it counts now, or none if that leaves no
// prices. The jump's own weight isn't enough to go by, since gaps are filled from it too.
pub fn Index.headline_otherwise(self, basket: Basket, jump: Jump) -> Percent? {
  var collected = copy @collected
  collected[jump.entry] = if collected[jump.entry] is none { jump.quote.change } else { none }
  other = figures_from(basket, collected, @figures.decimals)
  if other.has_prices { other.headline() } else { none }
}

// "If accepted" and "If excluded" give the headline that the verdict then leads to. This is only
// here for its claim.
pub fn keeps_its_promise(
  basket: Basket,
  survey: Survey,
  decisions: Decisions,
  threshold: Threshold,
  decimals: Decimals,
  position: Size,
) -> Bool {
  proved require survey.is_against(basket)

  claim result

  before = Index(basket, survey, decisions, threshold, decimals)
  jump = before.jumps.get(position) else return true
  case = Case(basket.entries[jump.entry], jump.quote.price)
  verdict: Verdict = if jump.standing.counts() { :excluded } else { :accepted }
  var decided = copy decisions
  decided.set(case, verdict)
  after = Index(basket, survey, decided, threshold, decimals)

  // No two entries have the same names, so the verdict changes this entry and no other.
  spec other: Change? = if jump.standing.counts() { none } else { jump.quote.change }
  prove identical(after.collected, before.collected.with_item_at(jump.entry, other))
  before.headline_otherwise(basket, jump)
    == if after.figures.has_prices { after.figures.headline() } else { none }
}

// The decimals change neither the prices that count nor the list of jumps. This is only here
// for its claim.
pub fn ignores_decimals(
  basket: Basket,
  survey: Survey,
  decisions: Decisions,
  threshold: Threshold,
) -> Bool {
  proved require survey.is_against(basket)

  claim result

  one = Index(basket, survey, decisions, threshold, decimals: 1)
  two = Index(basket, survey, decisions, threshold, decimals: 2)
  one.collected == two.collected and one.jumps == two.jumps
}

fn find_verdicts(
  entries: [Entry],
  quotes: Map<Size, Quote>,
  decisions: Decisions,
) -> Map<Size, Verdict> {
  claim every i, quote in quotes {
    i < entries.size and result.get(i) == verdict_on(entries[i], quote.price, decisions)
  }

  var verdicts = Map<Size, Verdict>()
  for entry, quote in quotes {
    verdict = decisions.verdicts.get(Case(entries[entry], quote.price))
    if verdict is some(given) { verdicts[entry] = given }
  }

  verdicts
}

fn prices_that_count(
  entry_count: Size,
  quotes: Map<Size, Quote>,
  verdicts: Map<Size, Verdict>,
  threshold: Threshold,
) -> Collected {
  claim result.size == entry_count
  claim every entry in 0..entry_count {
    if quotes.get(entry) is some(quote)
        and may_count(quote.change, verdicts.get(entry), threshold) {
      result[entry] == quote.change
    } else {
      result[entry] is none
    }
  }

  List.filled_by(entry_count, entry => {
    quote = try quotes.get(entry)
    if not review.standing(quote.change, verdicts.get(entry), threshold).counts() { return none }
    quote.change
  })
}

fn figures_from(basket: Basket, collected: Collected, decimals: Decimals) -> Figures {
  spec spending = weights(basket.entries).sum()
  spec real_spending = real_weights(basket.entries, collected).sum()
  spec real_impact = real_impacts(basket.entries, collected).sum()

  claim identical(result, Figures(Estimate(basket.tree, collected), decimals))

  // What's shown as collected comes from the real prices alone, however the gaps are filled.
  claim is_share(result.from_collected, real_impact, spending, decimals)
  claim is_rounded_down(result.root.collected.units, real_spending * 10_000, spending)
  claim result.has_prices == (real_spending > 0)

  root = Estimate(basket.tree, collected)
  proof totals.each_entry_counts_once(basket, collected, root)
  Figures(root, decimals)
}

fn list_jumps(
  entries: [Entry],
  quotes: Map<Size, Quote>,
  verdicts: Map<Size, Verdict>,
  threshold: Threshold,
) -> List<Jump> {
  claim every jump in result {
    quotes.get(jump.entry) == jump.quote
      and jump.standing is not :ordinary
      and jump.standing == review.standing(jump.quote.change, verdicts.get(jump.entry), threshold)
  }

  claim every i, quote in quotes {
    review.standing(quote.change, verdicts.get(i), threshold) is :ordinary
      or any jump in result { jump.entry == i }
  }

  var jumps = List<Jump>()
  for entry, quote in quotes {
    standing = review.standing(quote.change, verdicts.get(entry), threshold)
    if standing is not :ordinary { jumps.push(Jump { entry, quote, standing }) }
  }

  jumps.sort_by(jump => {
    effect = i128(entries[jump.entry].weight) * jump.quote.change.abs()
    (jump.standing is not :waiting, -effect, jump.entry)
  })

  jumps
}

fn list_gaps(
  entries: [Entry],
  quotes: Map<Size, Quote>,
  verdicts: Map<Size, Verdict>,
  root: Figure,
) -> List<Gap> {
  var gaps = List<Gap>()
  for_each_shop(root, (entry, figure) => {
    was_excluded = verdicts.get(entry) is some(:excluded)
    if was_excluded or not quotes.has(entry) { gaps.push(Gap { entry, figure, was_excluded }) }
  })

  gaps.sort_by(gap => (-entries[gap.entry].weight, gap.entry))
  gaps
}

fn for_each_shop(figure: Figure, visit: fn(Size, Figure)) {
  if figure.entry is some(entry) { visit(entry, figure) }
  for part in figure.parts { for_each_shop(part, visit) }
}
