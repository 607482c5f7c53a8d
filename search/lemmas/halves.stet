// Why the halves miss nothing, and make nothing up.

part of halves

pub proof fn nearest_pair_is_nearest(
  built: Halves,
  found: Best?,
  bundles: [Bundle],
  reach: Int,
  target: Int,
  side: Side,
) {
  require built.covers(bundles, reach)
  require is_nearest_pair(found, built.left, built.right, reach, target, side)
  claim is_nearest(found, bundles, reach, target, side)

  prove every total in 0..=reach {
    every count in 0..=total {
      if makes(bundles, total, count) and side.has(total, target) {
        found is some(best) and best.beats(total, count, side)
      }
    }
  } by {
    splits_at_cut(bundles, built.cut, total, count)
  }
}

proof fn later_bits_are_ignored(half: [Bundle], a: u64, b: u64, total: Int, count: Int) {
  require every at in 0..half.size { has_bit(a, at) == has_bit(b, at) }
  claim bits_make(half, a, total, count) == bits_make(half, b, total, count)

  last = half.last() else return
  later_bits_are_ignored(half[..half.size - 1], a, b, total, count)
  later_bits_are_ignored(half[..half.size - 1], a, b, total - last.total, count - last.count)
}

// A subtotal is still true once there's another bundle, whether it takes that or not.
proof fn subtotals_stay_true(subtotals: [Subtotal], half: [Bundle], bundle: Bundle) {
  require every subtotal in subtotals { subtotal.is_from(half) }
  claim every subtotal in subtotals { subtotal.is_from(half + [bundle]) }
  claim every subtotal in subtotals {
    every grown: Subtotal {
      if half.size < 64 and grown.is_grown_from(subtotal, bundle, u64(1) << half.size) {
        grown.is_from(half + [bundle])
      }
    }
  } by {
    later_bits_are_ignored(half, subtotal.taken, grown.taken, subtotal.total, subtotal.count)
  }
}
