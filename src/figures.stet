// The numbers on the screen, rounded so that they still add up.
import ./basket { Weight }
import ./estimate { Estimate }
import ./price
import ./rounding { apportion, is_near, is_nearest, is_rounded_down }

// A percentage, or a number of percentage points.
pub type Percent = Decimal(2)

// The change that the last digit of a Percent stands for.
pub const last_digit = price.whole / 10_000

// One line of the tree.
pub type Figure {
  pub readonly name: Text,
  pub readonly entry: Size?,
  // Its share of all spending.
  pub readonly weight: Percent,
  // How much of its own spending has real prices.
  pub readonly collected: Percent,
  pub readonly change: Percent,
  // How many points of the headline it accounts for.
  pub readonly contribution: Percent,
  pub readonly filled_from: Text?,
  pub readonly parts: List<Figure>,
}
  claim @parts.is_empty() or @parts.sum(part => part.contribution.units) == @contribution.units

// The headline is the root's contribution.
pub type Figures {
  pub readonly root: Figure,
  pub readonly from_collected: Percent,
  pub readonly from_filled: Percent,
  pub readonly has_prices: Bool,
  // The largest change or contribution of any line, which the screen has to make room for.
  pub readonly largest: Percent,
}
  claim @from_collected.units + @from_filled.units == @root.contribution.units

// No line is left out, and each has its own estimate's numbers. A contribution is rounded down or
// up, and no line overstates how much of it was collected.
spec fn is_faithful(figure: Figure, estimate: Estimate, all_spending: Int) -> Bool {
  figure.name == estimate.name
    and figure.entry == estimate.entry
    and figure.filled_from == estimate.filled_from
    and is_nearest(figure.weight.units, estimate.weight * 10_000, all_spending)
    and is_rounded_down(figure.collected.units, estimate.collected_weight * 10_000, estimate.weight)
    and is_nearest(figure.change.units, estimate.impact, estimate.weight * 100_000)
    and is_near(figure.contribution.units, estimate.impact, all_spending * 100_000)
    and figure.parts.size == estimate.parts.size
    and every i in 0..figure.parts.size {
      is_faithful(figure.parts[i], estimate.parts[i], all_spending)
    }
}

pub fn Figures.new(estimate: Estimate) -> Figures {
  spec exact_step = estimate.weight * 100_000

  claim is_nearest(result.headline().units, estimate.impact, exact_step)
  claim result.root.change == result.headline()
  claim is_faithful(result.root, estimate, estimate.weight)
  claim is_near(result.from_collected.units, estimate.collected_impact, exact_step)
  claim is_near(result.from_filled.units, estimate.impact - estimate.collected_impact, exact_step)
  claim result.has_prices == (estimate.collected_weight > 0)

  step = i128(estimate.weight) * last_digit
  headline = percent_change(estimate.impact, estimate.weight).units
  filled_impact = estimate.impact - estimate.collected_impact
  sources = apportion([estimate.collected_impact, filled_impact], step, headline)
  root = figure(estimate, headline, step, estimate.weight)
  Figures {
    largest: largest_in(root),
    root,
    from_collected: Percent.units(sources[0]),
    from_filled: Percent.units(sources[1]),
    has_prices: estimate.collected_weight > 0,
  }
}

pub fn Figures.headline(self) -> Percent { @root.contribution }

// Each line shares its rounded contribution among its parts, from the top down.
fn figure(estimate: Estimate, contribution: Int, step: i128, all_spending: Weight) -> Figure {
  proved require step == all_spending * 100_000 and is_near(contribution, estimate.impact, step)

  claim result.contribution.units == contribution and is_faithful(result, estimate, all_spending)
  claim result.change == percent_change(estimate.impact, estimate.weight)

  var parts = List<Figure>()
  if not estimate.parts.is_empty() {
    shares = apportion(estimate.parts.map(part => part.impact), step, contribution)
    for i, part in estimate.parts {
      invariant parts.size == i and parts.sum(each => each.contribution.units) == shares[..i].sum()

      parts.push(figure(part, shares[i], step, all_spending))
    }
  }

  Figure {
    name: estimate.name,
    entry: estimate.entry,
    weight: share(estimate.weight, all_spending, :half_up),
    collected: collected_share(estimate),
    change: percent_change(estimate.impact, estimate.weight),
    contribution: Percent.units(contribution),
    filled_from: estimate.filled_from,
    parts,
  }
}

fn largest_in(line: Figure) -> Percent {
  var largest = max(line.change, line.contribution)
  for part in line.parts { largest = max(largest, largest_in(part)) }
  largest
}

// This is rounded down, so it's never 100% while anything is filled in.
fn collected_share(estimate: Estimate) -> Percent {
  claim is_rounded_down(result.units, estimate.collected_weight * 10_000, estimate.weight)
  claim (result == 100) == (estimate.collected_weight == estimate.weight)

  share(estimate.collected_weight, estimate.weight, :floor)
}

fn share(part: Int, all: Weight, rounding: Round) -> Percent {
  Percent.units(part.mul_div(10_000, all, rounding) else panic("a part is no more than the whole"))
}

pub fn percent_change(impact: i128, weight: Weight = 1) -> Percent {
  Percent.units(Int(impact.div_round(i128(weight) * last_digit, :half_up) else never))
}

// Returns text such as "+0.25", "-0.25" or "0.00".
pub fn signed(value: Percent) -> Text {
  if value > 0 { "+{value}" } else { "{value}" }
}
