// Combines the collected price changes by their weights, and fills the gaps from similar goods.
import ./basket { Node, Weight }
import ./price { Change }
import ./rounding { is_nearest }

// Each entry's change, by its position in the basket, or none if it has no price that counts.
pub type Collected = List<Change?>

// One node of the basket's tree, with the gaps below it filled.
//
// An impact is a weight times a change. Impacts add up with no rounding, and the root's, divided by
// its weight, is the month's inflation.
pub type Estimate {
  pub readonly name: Text,
  pub readonly entry: Size? = none,
  pub readonly weight: Weight,
  pub readonly impact: i128,
  pub readonly collected_weight: Int = 0,
  pub readonly collected_impact: i128 = 0,
  // The group whose change was borrowed, if this node has no price of its own.
  pub readonly filled_from: Text? = none,
  pub readonly parts: List<Estimate> = [],
}
  claim 0 <= @collected_weight <= @weight
  claim @parts.is_empty()
    or (@weight == @parts.sum(part => part.weight)
      and @impact == @parts.sum(part => part.impact)
      and @collected_weight == @parts.sum(part => part.collected_weight)
      and @collected_impact == @parts.sum(part => part.collected_impact))

// Each shop is there with its weight. One that has a price counts with that price alone, and no
// other counts as collected.
pub spec fn uses_real_prices(node: Node, estimate: Estimate, collected: Collected) -> Bool {
  match node {
    :shop(name, entry, weight) => estimate.name == name
      and estimate.entry == entry
      and estimate.weight == weight
      and estimate.parts.is_empty()
      and if collected.get(entry) is some(some(change)) {
        estimate.impact == weight * change
          and estimate.collected_weight == weight
          and estimate.collected_impact == estimate.impact
      } else {
        estimate.collected_weight == 0 and estimate.collected_impact == 0
      }
    :group(name, parts) => estimate.name == name
      and estimate.entry is none
      and parts.size == estimate.parts.size
      and every i in 0..parts.size { uses_real_prices(parts[i], estimate.parts[i], collected) }
  }
}

spec fn has_a_price(node: Node, collected: Collected) -> Bool {
  match node {
    :shop(_, entry, _) => collected.get(entry) is some(some(_))
    :group(_, parts) => any part in parts { has_a_price(part, collected) }
  }
}

spec fn is_measure(node: Node, measured: Estimate?, collected: Collected) -> Bool {
  if measured is some(estimate) {
    uses_real_prices(node, estimate, collected)
  } else {
    not has_a_price(node, collected)
  }
}

// Whether the node, and all that's below it, has no price and takes `change` from `source`.
spec fn is_filled(estimate: Estimate, change: Int, source: Str?) -> Bool {
  estimate.collected_weight == 0
    and estimate.impact == estimate.weight * change
    and estimate.filled_from == source
    and every part in estimate.parts { is_filled(part, change, source) }
}

// Whether a part of a group takes the average change of the parts that have prices.
spec fn takes_average(gap: Estimate, group: Str, parts: [Estimate]) -> Bool {
  change = gap.impact / gap.weight
  impact = parts.sum(part => if part.collected_weight > 0 { part.impact } else { 0 })
  weight = parts.sum(part => if part.collected_weight > 0 { part.weight } else { 0 })
  is_filled(gap, change, group) and is_nearest(change, impact, weight)
}

// The node has a price, and each gap below it is filled from the nearest group that has one.
spec fn fills_from_nearest(estimate: Estimate) -> Bool {
  estimate.collected_weight > 0 and estimate.filled_from is none and every part in estimate.parts {
    fills_from_nearest(part) or takes_average(part, estimate.name, estimate.parts)
  }
}

// This always starts from the prices, so an earlier estimate can't linger. Until the first price
// comes, there's nothing to fill from, and every impact is 0.
pub fn Estimate.new(tree: Node, collected: Collected) -> Estimate {
  claim uses_real_prices(tree, result, collected)
  claim fills_from_nearest(result) or is_filled(result, 0, none)

  measure(tree, collected) else fill(tree, 0, none)
}

// The average change of the node's prices, real or filled in.
pub fn Estimate.change(self) -> Change { average(@impact, @weight) }

// Whether the entry's shop is at or below the node, and has that change.
pub spec fn has_shop(estimate: Estimate, entry: Size, change: Int) -> Bool {
  (estimate.entry == entry and is_nearest(change, estimate.impact, estimate.weight))
    or any part in estimate.parts { has_shop(part, entry, change) }
}

// Each shop's change, real or filled in, by its entry's position in the basket.
pub fn Estimate.shop_changes(self) -> Map<Size, Change> {
  claim every entry, change in result { has_shop(self, entry, change) }

  var changes = Map<Size, Change>()
  add_shop_changes(self, edit changes)
  changes
}

fn add_shop_changes(estimate: Estimate, edit changes: Map<Size, Change>) {
  claim every entry, change in changes {
    (old changes).get(entry) == change or has_shop(estimate, entry, change)
  }

  if estimate.entry is some(entry) { changes[entry] = estimate.change() }
  for part in estimate.parts { add_shop_changes(part, edit changes) }
}

fn average(impact: i128, weight: Weight) -> Change {
  Change(impact.div_round(weight, :half_even) else never)
}

// Returns none if there's no price at or below the node.
fn measure(node: Node, collected: Collected) -> Estimate? {
  claim is_measure(node, result, collected)
  claim if result is some(estimate) { fills_from_nearest(estimate) }

  match node {
    :shop(name, entry, weight) => {
      impact = i128(weight) * try collected[entry]
      Estimate { name, entry, weight, impact, collected_weight: weight, collected_impact: impact }
    }
    :group(name, parts) => {
      var measured = List<Estimate?>()
      for i, part in parts {
        invariant measured.size == i
          and every k in 0..i { is_measure(parts[k], measured[k], collected) }
        invariant every each in measured {
          if each is some(priced) { fills_from_nearest(priced) }
        }

        measured.push(measure(part, collected))
      }

      if measured.all(part => part is none) { return none }
      combine(name, fill_gaps(name, parts, measured), none)
    }
  }
}

// The parts that have no prices are given the average change of the others, so filling them
// doesn't move the group.
fn fill_gaps(group: Str, parts: [Node], take measured: List<Estimate?>) -> List<Estimate> {
  require measured.size == parts.size
  proved require every part in measured {
    if part is some(priced) { priced.collected_weight > 0 }
  }

  spec given = old measured

  claim result.size == parts.size
  claim every i in 0..parts.size {
    if given[i] is some(priced) {
      identical(result[i], priced)
    } else {
      takes_average(result[i], group, result)
    }
  }

  claim every collected: Collected {
    every i in 0..parts.size {
      if is_measure(parts[i], given[i], collected) {
        uses_real_prices(parts[i], result[i], collected)
      }
    }
  }

  change =
    average(measured.sum(part => part?.impact else 0), measured.sum(part => part?.weight else 0))
  var estimates = List<Estimate>()
  for i, part in take measured {
    invariant estimates.size == i
    invariant every k in 0..i {
      if given[k] is some(priced) {
        identical(estimates[k], priced)
      } else {
        is_filled(estimates[k], change, group)
      }
    }

    invariant estimates.sum(each => if each.collected_weight > 0 { each.impact } else { 0 })
      == given[..i].sum(each => each?.impact else 0)
    invariant estimates.sum(each => if each.collected_weight > 0 { each.weight } else { 0 })
      == given[..i].sum(each => each?.weight else 0)

    estimates.push(part else fill(parts[i], change, group))
  }

  estimates
}

fn fill(node: Node, change: Change, source: Str?) -> Estimate {
  claim is_filled(result, change, source)
  claim every collected: Collected {
    if not has_a_price(node, collected) { uses_real_prices(node, result, collected) }
  }

  match node {
    :shop(name, entry, weight) => Estimate {
      name,
      entry,
      weight,
      impact: i128(weight) * change,
      filled_from: source,
    }
    :group(name, parts) => {
      filled = parts.map(part => fill(part, change, source))

      // All the parts have one change, so their total has it too.
      proof sum_scaled(filled, change, part => part.weight, part => part.impact)
      combine(name, filled, source)
    }
  }
}

fn combine(name: Str, take parts: List<Estimate>, filled_from: Str?) -> Estimate {
  require not parts.is_empty()

  Estimate {
    name,
    weight: parts.sum(part => part.weight),
    impact: parts.sum(part => part.impact),
    collected_weight: parts.sum(part => part.collected_weight),
    collected_impact: parts.sum(part => part.collected_impact),
    filled_from,
    parts,
  }
}
