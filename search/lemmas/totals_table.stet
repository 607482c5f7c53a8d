// Why a table with a cell for each multiple of the unit misses nothing.

part of totals_table

proof fn total_is_whole_cells(bundle: Bundle, unit: Int) {
  require unit >= 1, bundle.size % unit == 0
  claim bundle.total / unit * unit == bundle.total and bundle.count <= bundle.total / unit
}

proof fn made_total_is_whole_cells(bundles: [Bundle], unit: Int, total: Int, count: Int) {
  require unit >= 1, every bundle in bundles { bundle.size % unit == 0 }
  require makes(bundles, total, count)
  claim total / unit * unit == total and count <= total / unit

  last = bundles.last() else return
  rest = bundles[..bundles.size - 1]
  if makes(rest, total, count) {
    made_total_is_whole_cells(rest, unit, total, count)
  } else {
    made_total_is_whole_cells(rest, unit, total - last.total, count - last.count)
    total_is_whole_cells(last, unit)
  }
}

proof fn every_total_has_a_cell(built: Table, bundles: [Bundle], reach: Int) {
  require 0 <= reach <= Int.max_value(), every bundle in bundles { bundle.size % built.unit == 0 }
  require built.cells.size == min(bundles.sum(bundle => bundle.total), reach) / built.unit + 1
  require built.cells.size <= unreachable, bounds_counts(built.cells, built.unit, bundles)
  claim built.covers(bundles, reach)

  prove every total in 0..=reach {
    every count in 0..=total {
      if makes(bundles, total, count) {
        at = total / built.unit
        at * built.unit == total
          and at < built.cells.size
          and built.cells[at] <= count < unreachable
      }
    }
  } by {
    made_total_is_whole_cells(bundles, built.unit, total, count)
  }
}

proof fn some_share_is_found(
  left: Table,
  right: Table,
  bundles: [Bundle],
  cut: Int,
  whole: Best,
  fewest: Int,
) {
  require 0 <= cut <= bundles.size, makes(bundles, whole.total, whole.count)
  require left.covers(bundles[..cut], whole.total), right.covers(bundles[cut..], whole.total)
  require none_takes_fewer(left, right, left.cells.size, whole.total, fewest)
  claim fewest <= whole.count and fewest < 2 * unreachable

  splits_at_cut(bundles, cut, whole.total, whole.count)
}

proof fn parts_fit(bundles: [Bundle], cut: Int, reach: Int) {
  require 0 <= cut <= bundles.size, fits(bundles, reach)
  claim every less in 0..=reach { fits(bundles[..cut], less) and fits(bundles[cut..], less) }
}
