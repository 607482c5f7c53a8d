// Why the halves miss nothing.

part of halves

// Whatever the bundles make is something from before the cut, plus something from after it.
proof fn splits_at_cut(bundles: [Bundle], cut: Int, total: Int, count: Int) {
  require 0 <= cut <= bundles.size, makes(bundles, total, count)
  claim any left_total in 0..=total {
    any left_count in 0..=count {
      makes(bundles[..cut], left_total, left_count)
        and makes(bundles[cut..], total - left_total, count - left_count)
    }
  }

  if cut == bundles.size { return }

  last = bundles[bundles.size - 1]
  rest = bundles[..bundles.size - 1]
  if makes(rest, total, count) {
    splits_at_cut(rest, cut, total, count)
  } else {
    splits_at_cut(rest, cut, total - last.total, count - last.count)
  }
}

pub proof fn nearest_pair_is_nearest(
  built: Halves,
  found: Best?,
  bundles: [Bundle],
  reach: Int,
  target: Int,
  side: Side,
) {
  require built.covers(bundles, reach)
  require is_nearest_pair(found, built.left, built.right, reach, target, side)
  claim is_nearest(found, bundles, reach, target, side)

  prove every total in 0..=reach {
    every count in 0..=total {
      if makes(bundles, total, count) and side.has(total, target) {
        found is some(best) and best.beats(total, count, side)
      }
    }
  } by {
    splits_at_cut(bundles, built.cut, total, count)
  }
}
