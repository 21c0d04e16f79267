// A month that's ready to be closed: what the box shows, and what confirming it saves.
import ./archive { Contents }
import ./basket { Basket }
import ./carry
import ./figures { Percent }
import ./index { Index }
import ./report
import ./survey { Survey }

pub data Closing {
  headline: Percent,
  collected: Percent,
  filled_count: Size,
  rejected_count: Size,
  contents: Contents,
}

pub data Refusal { reason: Text }

pub fn Closing.new(basket: Basket, survey: Survey, index: Index) -> Closing {
  claim if succeeds {
    index.figures.has_prices and index.waiting_count() == 0 and not survey.has_unfinished_line
  }

  // The box and both files are of one month.
  claim if succeeds {
    result.headline == index.figures.headline()
      and result.collected == index.figures.root.collected
      and result.contents.figures == report.write(index.figures)
      and carry.next_basket(basket, survey, index) returns text
      and result.contents.basket == text
  }

  if survey.has_unfinished_line { fail Refusal { reason: "the last price line is unfinished" } }
  if index.waiting_count() > 0 { fail Refusal { reason: "a jump is waiting for a verdict" } }
  if not index.figures.has_prices { fail Refusal { reason: "there's no estimate yet" } }

  next = carry.next_basket(basket, survey, index) catch e { fail Refusal { reason: e.reason } }
  Closing {
    headline: index.figures.headline(),
    collected: index.figures.root.collected,
    filled_count: index.gaps.size,
    rejected_count: survey.rejected.size,
    contents: Contents { figures: report.write(index.figures), basket: next },
  }
}
