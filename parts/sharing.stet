// Shares width among columns by their weights.
//
// The result is as if it gave out one unit at a time, as seats are given to parties by
// Sainte-Laguë's method, with ties going to the left. Unlike rounding each share, that never
// narrows a column when the total grows.
import ./characters { Width }

// Widens columns toward their targets until all are there or the widths add up to the total.
pub fn grow(edit widths: [Size], targets: [Size], weights: [Width], total: Int) {
  require targets.size == widths.size, weights.size == widths.size
  claim every at, width in widths {
    (old widths)[at] <= width <= max((old widths)[at], targets[at])
  }

  claim widths.sum() <= max(total, (old widths).sum())
  claim widths.sum() >= total or every at, width in widths { width >= targets[at] }

  // Columns of weight 0 come after all others, and share equally among themselves.
  grow_weighted(edit widths, targets, weights, total)
  grow_weighted(edit widths, targets, List.filled(widths.size, 1), total)
}

// Does the same for just the columns whose weight isn't 0.
fn grow_weighted(edit widths: [Size], targets: [Size], weights: [Width], total: Int) {
  require targets.size == widths.size, weights.size == widths.size
  claim every at, width in widths {
    (old widths)[at] <= width <= max((old widths)[at], targets[at])
  }

  claim widths.sum() <= max(total, (old widths).sum())
  claim widths.sum() >= total
    or every at, width in widths { width >= targets[at] or weights[at] == 0 }

  if sum_of(widths) >= total { return }
  (under, over) = bracket(widths, targets, weights, total)

  // The units between the two are tied, so they're given out from the left.
  var left = total - under.sum()
  for at in 0..widths.size {
    invariant left >= 0 and widths[..at].sum() + under[at..].sum() + left == total
    invariant left == 0 or widths[..at] == over[..at]

    extra = min(left, over[at] - under[at])
    widths[at] = under[at] + extra
    left -= extra
  }
}

spec fn are_in_order(widths: [Size], under: [Size], over: [Size], targets: [Size]) -> Bool {
  under.size == over.size == targets.size == widths.size
    and every at, width in widths { width <= under[at] <= over[at] <= max(width, targets[at]) }
}

// As a common level rises, each column gains in step with its weight. This returns their widths at
// the last level where they fit in the total, and at the next. If their targets fit, it returns
// those for both.
fn bracket(
  widths: [Size],
  targets: [Size],
  weights: [Width],
  total: Int,
) -> (List<Size>, List<Size>) {
  require targets.size == widths.size, weights.size == widths.size, sum_of(widths) < total
  claim are_in_order(widths, result.0, result.1, targets) and result.0.sum() <= total
  claim result.1.sum() > total
    or every at, width in result.1 { width >= targets[at] or weights[at] == 0 }

  var under = copy widths
  var over: List<Size> = List.filled_by(widths.size, at => if weights[at] == 0 {
    widths[at]
  } else {
    max(widths[at], targets[at])
  })

  if sum_of(over) <= total { return (over, over) }

  scale = scale_for(weights)
  var low: i128 = 0, high = scale * (i128(total) + 1)
  while high - low > 1 {
    invariant are_in_order(widths, under, over, targets) and under.sum() <= total < over.sum()
    decreases high - low

    level = (low + high) / 2
    tried: List<Size> = List.filled_by(
      widths.size,
      at => Int((widths[at] + gain_at(level, scale, weights[at])).clamp(under[at], over[at])),
    )

    if sum_of(tried) <= total {
      (low, under) = (level, tried)
    } else {
      (high, over) = (level, tried)
    }
  }

  (under, over)
}

// Returns `level / scale * weight`, to the nearest unit. It's split so that it can't overflow.
fn gain_at(level: i128, scale: i128, weight: Width) -> i128 {
  level / scale * weight + (level % scale * weight + scale / 2) / scale
}

// A column's nth unit comes at (2n - 1) / (2 * weight). Two such fractions that differ are at least
// 1 / scale apart, so units that come at the same level are truly tied.
fn scale_for(weights: [Width]) -> i128 {
  heaviest = i128(weights.max() else 0)
  2 * heaviest * heaviest
}

// Targets can be so large that their sum isn't an Int.
fn sum_of(widths: [Size]) -> i128 {
  claim result == widths.sum()

  widths.sum(width => i128(width))
}
