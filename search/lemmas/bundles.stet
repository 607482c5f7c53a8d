// Why whatever the bundles make is a selection of the pieces, and how it divides between them.

part of bundles

// How many of each piece it takes to make the total.
spec fn counts_for(pieces: [Piece], bundles: [Bundle], total: Int, count: Int) -> [Int] {
  require every bundle in bundles { bundle.is_of(pieces) }
  claim result.size == pieces.size
  claim every kind in 0..pieces.size { 0 <= result[kind] <= amount(bundles, kind) }

  last = bundles.last() else return pieces.map(_ => 0)
  rest = bundles[..bundles.size - 1]
  if makes(rest, total, count) { return counts_for(pieces, rest, total, count) }

  counts = counts_for(pieces, rest, total - last.total, count - last.count)
  counts.with_item_at(last.kind, counts[last.kind] + last.count)
}

proof fn counts_add_up(pieces: [Piece], bundles: [Bundle], total: Int, count: Int) {
  require every bundle in bundles { bundle.is_of(pieces) }, makes(bundles, total, count)
  claim total_of(pieces, counts_for(pieces, bundles, total, count)) == total

  if bundles.size == 0 { return }

  last = bundles[bundles.size - 1]
  rest = bundles[..bundles.size - 1]
  if makes(rest, total, count) {
    counts_add_up(pieces, rest, total, count)
  } else {
    counts_add_up(pieces, rest, total - last.total, count - last.count)
    counts = counts_for(pieces, rest, total - last.total, count - last.count)
    supply.total_of_more(pieces, counts, last.kind, last.count)
  }
}

proof fn made_total_can_be_made(pieces: [Piece], bundles: [Bundle], total: Int, count: Int) {
  require pieces.size <= Size.max_items(), come_from(bundles, pieces), makes(bundles, total, count)
  claim can_make(pieces, total)

  counts_add_up(pieces, bundles, total, count)
}

pub proof fn made_totals_can_be_made(pieces: [Piece], bundles: [Bundle], totals: [Int]) {
  require pieces.size <= Size.max_items(), come_from(bundles, pieces), makes_each(bundles, totals)
  claim every total in totals { can_make(pieces, total) }

  prove every total in totals {
    every count in 0..=total {
      if makes(bundles, total, count) { can_make(pieces, total) }
    }
  } by {
    made_total_can_be_made(pieces, bundles, total, count)
  }
}

// Whatever the bundles make is something from before the cut, plus something from after it.
pub proof fn splits_at_cut(bundles: [Bundle], cut: Int, total: Int, count: Int) {
  require 0 <= cut <= bundles.size, makes(bundles, total, count)
  claim any left_total in 0..=total {
    any left_count in 0..=count {
      makes(bundles[..cut], left_total, left_count)
        and makes(bundles[cut..], total - left_total, count - left_count)
    }
  }

  if cut == bundles.size { return }

  last = bundles[bundles.size - 1]
  rest = bundles[..bundles.size - 1]
  if makes(rest, total, count) {
    splits_at_cut(rest, cut, total, count)
  } else {
    splits_at_cut(rest, cut, total - last.total, count - last.count)
  }
}
