// Rounds the parts of a total so that they still add up to it.

// Whether `rounded` is `exact / step`, rounded either down or up.
pub spec fn is_near(rounded: Int, exact: Int, step: Int) -> Bool {
  (rounded - 1) * step < exact < (rounded + 1) * step
}

// Whether `rounded` is `exact / step`, rounded to the nearest. A tie may go either way.
pub spec fn is_nearest(rounded: Int, exact: Int, step: Int) -> Bool {
  2 * (rounded * step - exact).abs() <= step
}

// The same, but a tie goes away from 0.
pub spec fn is_nearest_away(rounded: Int, exact: Int, step: Int) -> Bool {
  is_nearest(rounded, exact, step)
    and if exact >= 0 {
      2 * (exact - rounded * step) < step
    } else {
      2 * (rounded * step - exact) < step
    }
}

pub spec fn is_rounded_down(rounded: Int, exact: Int, step: Int) -> Bool {
  rounded * step <= exact < (rounded + 1) * step
}

// Counts each part in steps. This is the largest remainder method: all are rounded down, and then
// those that lost the most are rounded up instead, the earlier first in a tie. Unlike
// `split_by_weights`, it allows parts of both signs.
pub fn apportion(parts: [i128], step: i128, total: Int) -> List<Int> {
  proved require step > 0 and is_near(total, parts.sum(), step)

  claim result.size == parts.size and result.sum() == total
  claim every i in 0..parts.size { is_near(result[i], parts[i], step) }

  var shares = List<Int>(), losses = List<i128>()
  for i, part in parts {
    invariant shares.size == i and losses.size == i
    invariant every k in 0..i {
      parts[k] == shares[k] * step + losses[k] and 0 <= losses[k] < step
    }

    invariant parts[..i].sum() == shares.sum() * step + losses.sum()

    shares.push(Int(part.floor_div(step)))
    losses.push(part.floor_mod(step))
  }

  var left = total - shares.sum()
  order = largest_first(losses)
  for done, i in order {
    invariant every k in 0..parts.size {
      parts[k] == shares[k] * step + losses[k] and -step < losses[k] < step
    }

    invariant parts.sum() == shares.sum() * step + losses.sum()
    invariant left >= 0 and shares.sum() + left == total
    invariant left == 0 or every k in order[..done] { losses[k] <= 0 }

    if left > 0 and losses[i] > 0 {
      shares[i] += 1
      losses[i] -= step
      left -= 1
    }
  }

  prove left == 0 or every k in 0..losses.size { losses[k] <= 0 }
  prove left == 0 or losses.sum() <= 0
  shares
}

fn largest_first(values: [i128]) -> List<Int> {
  claim every i in result { 0 <= i < values.size }
  claim every i in 0..values.size { result.has(i) }

  List.filled_by(values.size, i => i).sorted_by(i => -values[i])
}
