// Combines the collected price changes by their weights, and fills the gaps from similar goods.
import ./basket { Node, Weight }
import ./price { Change }

// The change of each entry whose price counts, by its position in the basket.
pub type Collected = Map<Size, Change>

// One node of the basket's tree, with the gaps below it filled.
//
// An impact is a weight times a change. Impacts add up with no rounding, and the root's, divided by
// its weight, is the month's inflation.
pub type Estimate {
  pub readonly name: Text,
  pub readonly entry: Size? = none,
  pub readonly weight: Weight,
  pub readonly impact: i128,
  pub readonly collected_weight: Int = 0,
  pub readonly collected_impact: i128 = 0,
  // The group whose change was borrowed, if this node has no price of its own.
  pub readonly filled_from: Text? = none,
  pub readonly parts: List<Estimate> = [],
}
  claim 0 <= @collected_weight <= @weight
  claim @parts.is_empty()
    or (@weight == @parts.sum(part => part.weight)
      and @impact == @parts.sum(part => part.impact)
      and @collected_weight == @parts.sum(part => part.collected_weight)
      and @collected_impact == @parts.sum(part => part.collected_impact))

// Each shop is there with its weight. One that has a price counts with that price alone, and no
// other counts as collected.
spec fn uses_real_prices(node: Node, estimate: Estimate, collected: Collected) -> Bool {
  match node {
    :shop(_, entry, weight) => estimate.weight == weight
      and if collected.get(entry) is some(change) {
        estimate.impact == weight * change
          and estimate.collected_weight == weight
          and estimate.collected_impact == estimate.impact
      } else {
        estimate.collected_weight == 0 and estimate.collected_impact == 0
      }
    :group(_, parts) => parts.size == estimate.parts.size
      and every i in 0..parts.size { uses_real_prices(parts[i], estimate.parts[i], collected) }
  }
}

spec fn has_a_price(node: Node, collected: Collected) -> Bool {
  match node {
    :shop(_, entry, _) => collected.has(entry)
    :group(_, parts) => any part in parts { has_a_price(part, collected) }
  }
}

spec fn is_measure(node: Node, measured: Estimate?, collected: Collected) -> Bool {
  if measured is some(estimate) {
    uses_real_prices(node, estimate, collected)
  } else {
    not has_a_price(node, collected)
  }
}

// This always starts from the prices, so an earlier estimate can't linger. Until the first price
// comes, there's nothing to fill from, and every impact is 0.
pub fn Estimate.new(tree: Node, collected: Collected) -> Estimate {
  claim uses_real_prices(tree, result, collected)

  measure(tree, collected) else fill(tree, 0, none)
}

// The average change of the node's prices, real or filled in.
pub fn Estimate.change(self) -> Change { average(@impact, @weight) }

fn average(impact: i128, weight: Weight) -> Change {
  Change(impact.div_round(weight, :half_even) else never)
}

// Returns none if there's no price at or below the node.
fn measure(node: Node, collected: Collected) -> Estimate? {
  claim is_measure(node, result, collected)

  match node {
    :shop(name, entry, weight) => {
      impact = i128(weight) * try collected.get(entry)
      Estimate { name, entry, weight, impact, collected_weight: weight, collected_impact: impact }
    }
    :group(name, parts) => {
      var measured = List<Estimate?>()
      for i, part in parts {
        invariant measured.size == i
          and every k in 0..i { is_measure(parts[k], measured[k], collected) }

        measured.push(measure(part, collected))
      }

      if measured.all(part => part is none) { return none }
      combine(name, fill_gaps(name, parts, measured), none)
    }
  }
}

// The parts that have no prices are given the average change of the others, so filling them
// doesn't move the group.
fn fill_gaps(group: Str, parts: [Node], take measured: List<Estimate?>) -> List<Estimate> {
  require measured.size == parts.size

  claim result.size == parts.size
  claim every collected: Collected {
    every i in 0..parts.size {
      if is_measure(parts[i], (old measured)[i], collected) {
        uses_real_prices(parts[i], result[i], collected)
      }
    }
  }

  change =
    average(measured.sum(part => part?.impact else 0), measured.sum(part => part?.weight else 0))
  var estimates = List<Estimate>()
  for i, part in take measured {
    invariant estimates.size == i

    estimates.push(part else fill(parts[i], change, group))
  }

  estimates
}

fn fill(node: Node, change: Change, source: Str?) -> Estimate {
  claim every collected: Collected {
    if not has_a_price(node, collected) { uses_real_prices(node, result, collected) }
  }

  match node {
    :shop(name, entry, weight) => Estimate {
      name,
      entry,
      weight,
      impact: i128(weight) * change,
      filled_from: source,
    }
    :group(name, parts) => combine(name, parts.map(part => fill(part, change, source)), source)
  }
}

fn combine(name: Str, take parts: List<Estimate>, filled_from: Str?) -> Estimate {
  require not parts.is_empty()

  Estimate {
    name,
    weight: parts.sum(part => part.weight),
    impact: parts.sum(part => part.impact),
    collected_weight: parts.sum(part => part.collected_weight),
    collected_impact: parts.sum(part => part.collected_impact),
    filled_from,
    parts,
  }
}
