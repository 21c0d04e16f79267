// The month so far: the prices and verdicts that have been taken in, and the figures that follow.
import ./basket { Basket }
import ./figures { Decimals, Percent }
import ./index { Index }
import ./review { Decisions, Threshold }
import ./survey { Survey }

// As many as the chart has columns for.
const history_size = 26

// What the prices and the decisions said when they could last be read.
pub data Reading { survey: Frozen<Survey>, decisions: Frozen<Decisions> }

// This is copied for each event, so whatever is large is Frozen.
pub type Tally {
  pub readonly basket: Frozen<Basket>,
  pub readonly threshold: Threshold,
  pub readonly decimals: Decimals,
  pub readonly survey: Frozen<Survey>,
  pub readonly decisions: Frozen<Decisions>,
  pub readonly index: Frozen<Index>,
  // The headline's latest values, as they were shown. No two in a row are the same.
  pub readonly history: List<Percent> = [],
}
  claim @survey.is_against(@basket.value)
  // What the screen draws is never out of date.
  claim identical(
    @index.value,
    Index(@basket.value, @survey.value, @decisions.value, @threshold, @decimals),
  )

// Starts with no prices and no verdicts.
pub fn Tally.new(take basket: Basket, threshold: Threshold, decimals: Decimals) -> Tally {
  index = Index(basket, Survey {}, Decisions(), threshold, decimals)
  Tally {
    basket: Frozen.of(basket),
    threshold,
    decimals,
    survey: Frozen.of(Survey {}),
    decisions: Frozen.of(Decisions()),
    index: Frozen.of(index),
  }
}

// Says what's new in the reading, if anything is. A blank or repeated line isn't.
pub fn Tally.difference(self, reading: Reading) -> Text? {
  if reading.decisions != @decisions { return "a verdict has changed" }
  if reading.survey != @survey { return "the prices have changed" }
  none
}

pub fn Tally.after(self, reading: Reading) -> Tally {
  proved require reading.survey.is_against(@basket.value)

  claim identical(result.survey, reading.survey) and identical(result.decisions, reading.decisions)

  Reading { survey, decisions } = reading
  index = Index(@basket.value, survey.value, decisions.value, @threshold, @decimals)
  var history = copy @history
  if index.figures.has_prices and history.last() != index.figures.headline() {
    history.push(index.figures.headline())
    if history.size > history_size { _ = history.remove(0) }
  }

  Tally { ..self, survey, decisions, index: Frozen.of(index), history }
}
