// The numbers on the screen, rounded so that they still add up.
import ./basket { Weight }
import ./estimate { Estimate }
import ./price
import ./rounding { apportion, is_near, is_nearest, is_nearest_away, is_rounded_down }

// A percentage, or a number of percentage points.
pub type Percent = Decimal(2)
type Tenths = Decimal(1)

// The change that the last digit of a Percent stands for.
pub const last_digit = price.whole / 10_000

// How many decimals the headline, the changes and the contributions are rounded to.
pub type Decimals = Int where 1 <= it <= 2

// One line of the tree.
pub type Figure {
  pub readonly name: Text,
  pub readonly entry: Size?,
  // Its share of all spending.
  pub readonly weight: Percent,
  // How much of its own spending has real prices.
  pub readonly collected: Percent,
  pub readonly change: Percent,
  // How many points of the headline it accounts for.
  pub readonly contribution: Percent,
  pub readonly filled_from: Text?,
  pub readonly parts: List<Figure>,
}
  claim @parts.is_empty() or @parts.sum(part => part.contribution.units) == @contribution.units

// The headline is the root's contribution.
pub type Figures {
  pub readonly root: Figure,
  pub readonly from_collected: Percent,
  pub readonly from_filled: Percent,
  pub readonly has_prices: Bool,
  pub readonly decimals: Decimals,
  // The screen makes room for these. They always have two decimals, since with narrower figures the
  // tree might take another column, and cut the names short.
  pub readonly largest_change: Percent,
  pub readonly largest_source: Percent,
}
  claim @from_collected.units + @from_filled.units == @root.contribution.units

// Whether the value is `impact / weight`, rounded straight to the nearest with that many decimals.
spec fn is_rounded_once(value: Percent, impact: Int, weight: Int, decimals: Decimals) -> Bool {
  if decimals == 1 {
    value.units % 10 == 0 and is_nearest_away(value.units / 10, impact, weight * 1_000_000)
  } else {
    is_nearest_away(value.units, impact, weight * 100_000)
  }
}

// Whether the value is `impact / weight`, rounded either down or up to that many decimals.
pub spec fn is_share(value: Percent, impact: Int, weight: Int, decimals: Decimals) -> Bool {
  if decimals == 1 {
    value.units % 10 == 0 and is_near(value.units / 10, impact, weight * 1_000_000)
  } else {
    is_near(value.units, impact, weight * 100_000)
  }
}

// No line is left out, and each has its own estimate's numbers. A contribution is rounded down or
// up, and no line overstates how much of it was collected.
spec fn is_faithful(
  figure: Figure,
  estimate: Estimate,
  all_spending: Int,
  decimals: Decimals,
) -> Bool {
  figure.name == estimate.name
    and figure.entry == estimate.entry
    and figure.filled_from == estimate.filled_from
    and is_nearest(figure.weight.units, estimate.weight * 10_000, all_spending)
    and is_rounded_down(figure.collected.units, estimate.collected_weight * 10_000, estimate.weight)
    and is_rounded_once(figure.change, estimate.impact, estimate.weight, decimals)
    and is_share(figure.contribution, estimate.impact, all_spending, decimals)
    and figure.parts.size == estimate.parts.size
    and every i in 0..figure.parts.size {
      is_faithful(figure.parts[i], estimate.parts[i], all_spending, decimals)
    }
}

pub fn Figures.new(estimate: Estimate, decimals: Decimals) -> Figures {
  spec spending = estimate.weight

  claim result.decimals == decimals
  claim is_rounded_once(result.headline(), estimate.impact, spending, decimals)
  claim result.root.change == result.headline()
  claim is_faithful(result.root, estimate, spending, decimals)
  claim is_share(result.from_collected, estimate.collected_impact, spending, decimals)
  claim is_share(
    result.from_filled,
    estimate.impact - estimate.collected_impact,
    spending,
    decimals,
  )
  claim result.has_prices == (estimate.collected_weight > 0)

  headline = nearest_steps(estimate.impact, estimate.weight, decimals)
  (from_collected, from_filled) = sources(estimate, decimals)
  (wide_collected, wide_filled) = sources(estimate, decimals: 2)
  Figures {
    root: figure(estimate, headline, estimate.weight, decimals),
    from_collected,
    from_filled,
    has_prices: estimate.collected_weight > 0,
    decimals,
    largest_change: largest_change(estimate),
    largest_source: max(wide_collected, wide_filled),
  }
}

pub fn Figures.headline(self) -> Percent { @root.contribution }

// Splits the headline into the points from collected prices, and those from filled ones.
fn sources(estimate: Estimate, decimals: Decimals) -> (Percent, Percent) {
  steps = apportion(
    [estimate.collected_impact, estimate.impact - estimate.collected_impact],
    impact_of_step(estimate.weight, decimals),
    nearest_steps(estimate.impact, estimate.weight, decimals),
  )

  (from_steps(steps[0], decimals), from_steps(steps[1], decimals))
}

// Each line shares its rounded contribution, in steps, among its parts, from the top down.
fn figure(estimate: Estimate, steps: Int, all_spending: Weight, decimals: Decimals) -> Figure {
  proved require is_near(steps, estimate.impact, impact_of_step(all_spending, decimals))

  claim result.contribution == from_steps(steps, decimals)
  claim result.change == percent_change(estimate.impact, estimate.weight, decimals)
  claim is_faithful(result, estimate, all_spending, decimals)

  var parts = List<Figure>()
  if not estimate.parts.is_empty() {
    step = impact_of_step(all_spending, decimals)
    shares = apportion(estimate.parts.map(part => part.impact), step, steps)
    for i, part in estimate.parts {
      invariant parts.size == i
      invariant parts.sum(each => each.contribution.units)
        == shares[..i].sum() * step_size(decimals)

      parts.push(figure(part, shares[i], all_spending, decimals))
    }
  }

  Figure {
    name: estimate.name,
    entry: estimate.entry,
    weight: share(estimate.weight, all_spending, :half_up),
    collected: collected_share(estimate),
    change: percent_change(estimate.impact, estimate.weight, decimals),
    contribution: from_steps(steps, decimals),
    filled_from: estimate.filled_from,
    parts,
  }
}

fn largest_change(line: Estimate) -> Percent {
  var largest = percent_change(line.impact, line.weight, decimals: 2)
  for part in line.parts { largest = max(largest, largest_change(part)) }
  largest
}

// This is rounded down, so it's never 100% while anything is filled in.
fn collected_share(estimate: Estimate) -> Percent {
  claim is_rounded_down(result.units, estimate.collected_weight * 10_000, estimate.weight)
  claim (result == 100) == (estimate.collected_weight == estimate.weight)

  share(estimate.collected_weight, estimate.weight, :floor)
}

fn share(part: Int, all: Weight, rounding: Round) -> Percent {
  Percent.units(part.mul_div(10_000, all, rounding) else panic("a part is no more than the whole"))
}

pub fn percent_change(impact: i128, weight: Weight, decimals: Decimals) -> Percent {
  from_steps(nearest_steps(impact, weight, decimals), decimals)
}

// A step is 1 in the last decimal that's shown. This is its size in hundredths.
fn step_size(decimals: Decimals) -> Int {
  if decimals == 1 { 10 } else { 1 }
}

fn impact_of_step(weight: Weight, decimals: Decimals) -> i128 {
  i128(weight) * last_digit * step_size(decimals)
}

fn nearest_steps(impact: i128, weight: Weight, decimals: Decimals) -> Int {
  Int(impact.div_round(impact_of_step(weight, decimals), :half_up) else never)
}

fn from_steps(steps: Int, decimals: Decimals) -> Percent {
  Percent.units(steps * step_size(decimals))
}

// Returns text such as "0.25" or "-0.3". It never rounds, so nothing is rounded twice.
pub fn plain(value: Percent, decimals: Decimals) -> Text {
  require value.units % step_size(decimals) == 0

  if decimals == 1 { "{Tenths.units(value.units / 10)}" } else { "{value}" }
}

// Returns text such as "+0.25", "-0.25" or "0.00".
pub fn signed(value: Percent, decimals: Decimals) -> Text {
  "{if value > 0 { "+" } else { "" }}{plain(value, decimals)}"
}
