// Proves that the tree's totals are plain sums over the basket's entries. None of this is built.
import ./basket { Basket, Entry, Node, lists_only, times_listed }
import ./estimate { Collected, Estimate, uses_real_prices }

pub spec fn weights(entries: [Entry]) -> [Int] { entries.map(entry => Int(entry.weight)) }

// Each entry's weight, or 0 if it has no price that counts.
pub spec fn real_weights(entries: [Entry], collected: Collected) -> [Int] {
  range_list(0, entries.size).map(i => {
    if entries.get(i) is some(entry) and collected.get(i) is some(some(_)) {
      Int(entry.weight)
    } else {
      0
    }
  })
}

// Each entry's weight times its change, or 0 if it has no price that counts.
pub spec fn real_impacts(entries: [Entry], collected: Collected) -> [Int] {
  range_list(0, entries.size).map(i => {
    if entries.get(i) is some(entry) and collected.get(i) is some(some(change)) {
      entry.weight * change
    } else {
      0
    }
  })
}

pub proof fn each_entry_counts_once(basket: Basket, collected: Collected, root: Estimate) {
  require uses_real_prices(basket.tree, root, collected)

  claim root.weight == weights(basket.entries).sum()
  claim root.collected_weight == real_weights(basket.entries, collected).sum()
  claim root.collected_impact == real_impacts(basket.entries, collected).sum()

  totals_are_over_shops(basket.tree, root, basket.entries, collected)
  shops_cover_the_list(basket.tree, weights(basket.entries))
  shops_cover_the_list(basket.tree, real_weights(basket.entries, collected))
  shops_cover_the_list(basket.tree, real_impacts(basket.entries, collected))
}

// Adds up the amounts of the entries that are below the node.
spec fn sum_below(node: Node, amounts: [Int]) -> Int {
  match node {
    :shop(_, entry, _) => amounts.get(entry) else 0
    :group(_, parts) => parts.sum(part => sum_below(part, amounts))
  }
}

proof fn totals_are_over_shops(
  node: Node,
  total: Estimate,
  entries: [Entry],
  collected: Collected,
) {
  require uses_real_prices(node, total, collected), lists_only(node, entries)

  claim total.weight == sum_below(node, weights(entries))
  claim total.collected_weight == sum_below(node, real_weights(entries, collected))
  claim total.collected_impact == sum_below(node, real_impacts(entries, collected))

  if node is :group(_, parts) {
    prove every i in 0..parts.size {
      total.parts[i].weight == sum_below(parts[i], weights(entries))
        and total.parts[i].collected_weight == sum_below(parts[i], real_weights(entries, collected))
        and total.parts[i].collected_impact == sum_below(parts[i], real_impacts(entries, collected))
    } by {
      totals_are_over_shops(parts[i], total.parts[i], entries, collected)
    }
  }
}

proof fn shops_cover_the_list(tree: Node, amounts: [Int]) {
  require every i in 0..amounts.size { times_listed(tree, i) == 1 }

  claim sum_below(tree, amounts) == amounts.sum()

  if amounts.last() is some(last) {
    earlier = amounts[..amounts.size - 1]
    shops_cover_the_list(tree, earlier)
    one_more_amount(tree, earlier, last)
  } else {
    no_amounts(tree, amounts)
  }
}

proof fn no_amounts(node: Node, amounts: [Int]) {
  require amounts.is_empty()

  claim sum_below(node, amounts) == 0

  if node is :group(_, parts) {
    prove every part in parts { sum_below(part, amounts) == 0 } by { no_amounts(part, amounts) }
  }
}

proof fn one_more_amount(node: Node, earlier: [Int], last: Int) {
  claim sum_below(node, earlier + [last])
    == sum_below(node, earlier) + times_listed(node, earlier.size) * last

  if node is :group(_, parts) {
    prove every part in parts {
      sum_below(part, earlier + [last])
        == sum_below(part, earlier) + times_listed(part, earlier.size) * last
    } by {
      one_more_amount(part, earlier, last)
    }

    sum_scaled(
      parts,
      last,
      part => times_listed(part, earlier.size),
      part => sum_below(part, earlier + [last]) - sum_below(part, earlier),
    )
  }
}
