// Answers `fewest`, `nearest` and `reachable` by a search, with whichever method the limits choose.

import ../budget { Limits, TooLarge }
import ../supply {
  Nearest, Piece, Selection, are_valid, can_make, can_take, is_in_stock, rises_within,
  spans_at_most, stock_of, total_of,
}
import ./bundles {
  Best, Bundle, Side, add_up_to, amount, are_among, come_from, has_every_total, is_nearest,
  loses_nothing, made_totals_can_be_made, makes, makes_each, pack,
}
import ./halves { Halves }
import ./overshoot
import ./totals_table { Table }

pub fn fewest(pieces: [Piece], target: Int, limits: Limits) -> Selection? {
  proved require are_valid(pieces) and target >= 0
  claim if fails TooLarge(refusal) { refusal.is_owed(limits) }
  claim if fails { Table.build never called and halves.list_totals never called }
  claim if limits == (Limits {}) and is_quick_to_search(pieces, target) { succeeds }
  claim if succeeds { is_fewest(result, pieces, target) }

  proof supply.can_take_any_selection(pieces)

  // The search reaches no further than the target, so that's the only total on this side.
  built = Search.build(pieces, target, selections: 1, limits: limits)
  unpack(pieces, try built.nearest(target, :above))
}

// Looks only at the totals that fit in an Int.
pub fn nearest(pieces: [Piece], target: Int, limits: Limits) -> Nearest {
  proved require are_valid(pieces) and target >= 1
  claim if fails TooLarge(refusal) { refusal.is_owed(limits) }
  claim if fails { Table.build never called and halves.list_totals never called }
  claim if limits == (Limits {}) and is_quick_to_search(pieces, target) { succeeds }
  claim if succeeds { is_nearest_on(:below, result.below, pieces, target) }
  claim if succeeds { is_nearest_on(:above, result.above, pieces, target) }
  claim if succeeds { result.below is not none }

  proof supply.can_take_any_selection(pieces)
  margin = overshoot.worst(pieces, target)
  built = Search.build(pieces, target.saturating_add(margin else 0), selections: 2, limits: limits)
  below = unpack(pieces, built.nearest(target, :below) else panic("0 wasn't found"))
  if below.total == target { return Nearest { below, above: below } }

  // If the smaller pieces fall short, the search stopped at the target, and one piece is next. That
  // happens when the bulk leaves less than a piece to make, as with 5 left from sizes of 6.
  if margin is none {
    return Nearest { below, above: overshoot.smallest_large_piece(pieces, target) }
  }

  Nearest { below, above: built.nearest(target, :above).map(choice => unpack(pieces, choice)) }
}

// Every total from 0 to `reach` that the pieces make, in rising order, unless it's refused.
pub fn every_total(pieces: [Piece], reach: Int, limits: Limits) -> List<Int> {
  proved require are_valid(pieces) and reach >= 0
  claim if succeeds {
    rises_within(result, reach) and every total in result { can_make(pieces, total) }
  }

  claim every total in 0..=reach {
    every count in 0..=total {
      if succeeds and can_take(pieces, total, count) { result.has(total) }
    }
  }

  claim if fails { Table.build never called and halves.totals never called }

  by_table = totals_table.cost(pieces, reach, selections: 0)
  method = limits.choose_method(by_table, halves.totals_cost(pieces, reach))
  bundles = pack(pieces, reach)
  listed = match method {
    :by_table => Table.build(bundles, reach).totals()
    :by_halves => halves.totals(bundles, reach)
  }

  prove has_every_total(listed, bundles, reach) and makes_each(bundles, listed)
  proof made_totals_can_be_made(pieces, bundles, listed)
  listed
}

type Built = by_table(Table) | by_halves(Halves)

// Knows the totals from 0 to `reach` that the bundles make.
type Search { bundles: List<Bundle>, reach: Int, built: Built }
  claim match @built {
    :by_table(built) => built.covers(@bundles, @reach)
      and built.is_made_by(@bundles)
      and totals_table.fits(@bundles, @reach)
    :by_halves(built) => built.covers(@bundles, @reach) and built.is_made_by(@bundles)
  }

// Does the work, unless it's refused. `selections` is how many choices the caller will ask for.
fn Search.build(pieces: [Piece], reach: Int, selections: Int, limits: Limits) -> Search {
  require reach >= 0, 1 <= selections <= 2
  proved require are_valid(pieces)
  claim if succeeds {
    result.reach == reach
      and loses_nothing(result.bundles, pieces, reach)
      and come_from(result.bundles, pieces)
  }

  claim if fails { Table.build never called and Halves.build never called }

  method =
    limits.choose_method(totals_table.cost(pieces, reach, selections), halves.cost(pieces, reach))
  bundles = pack(pieces, reach)
  built: Built = match method {
    :by_table => :by_table(Table.build(bundles, reach))
    :by_halves => :by_halves(Halves.build(bundles, reach))
  }

  Search { bundles, reach, built }
}

// What a search found, and the bundles that make it.
data Choice { best: Best, bundles: List<Bundle> }

// Chooses the total that's nearest to `target` on one side, with the fewest pieces.
fn Search.nearest(self, target: Int, side: Side) -> Choice? {
  require 0 <= target <= @reach
  claim is_nearest(result?.best, @bundles, @reach, target, side)
  claim if side == :below { result is not none }
  claim if result is some(choice) {
    are_among(choice.bundles, @bundles) and add_up_to(choice.bundles, choice.best)
  }

  // Taking nothing is always a choice.
  prove makes(@bundles, 0, 0)

  match @built {
    :by_table(built) => {
      best = try built.nearest(target, side)
      Choice { best, bundles: built.choose(@bundles, best) }
    }
    :by_halves(built) => {
      found = built.nearest(target, side)
      proof halves.nearest_pair_is_nearest(built, found?.best, @bundles, @reach, target, side)
      pair = try found
      Choice { best: pair.best, bundles: built.choose(@bundles, pair) }
    }
  }
}

// Turns a search's choice into a count for each piece.
fn unpack(pieces: [Piece], choice: Choice) -> Selection {
  proved require are_valid(pieces) and come_from(choice.bundles, pieces)
  proved require add_up_to(choice.bundles, choice.best)
  claim result.is_honest(pieces)
  claim result.total == choice.best.total and result.piece_count <= choice.best.count

  var counts = List.filled(pieces.size, 0), piece_count = 0
  proof supply.total_of_one(pieces, counts, -1)
  for at, bundle in choice.bundles {
    spec done = choice.bundles[..at]

    invariant every kind in 0..pieces.size { counts[kind] == amount(done, kind) }
    invariant total_of(pieces, counts) == done.sum(earlier => earlier.total)
    invariant piece_count == counts.sum() and piece_count == done.sum(earlier => earlier.count)

    proof supply.total_of_more(pieces, counts, bundle.kind, bundle.count)
    counts[bundle.kind] += bundle.count
    piece_count += bundle.count
  }

  Selection { total: choice.best.total, piece_count, counts }
}

// The default limits allow a search of these.
pub spec fn is_quick_to_search(pieces: [Piece], target: Int) -> Bool {
  stock_of(pieces) <= 46 or (pieces.size <= 30 and spans_at_most(pieces, target, 1_000_000))
}

// `found` makes the target, and no selection does with fewer pieces. It's none if none does at all.
pub spec fn is_fewest(found: Selection?, pieces: [Piece], target: Int) -> Bool {
  (if found is some(best) { best.is_honest(pieces) and best.total == target })
    and every counts: List<Int> {
      if is_in_stock(pieces, counts) and total_of(pieces, counts) == target {
        found is some(best) and best.piece_count <= counts.sum()
      }
    }
}

// No selection on that side of the target is nearer than `found`, or as near with fewer pieces. It
// leaves out the totals that don't fit in an Int.
pub spec fn is_nearest_on(side: Side, found: Selection?, pieces: [Piece], target: Int) -> Bool {
  (if found is some(best) { best.is_honest(pieces) and side.has(best.total, target) })
    and every counts: List<Int> {
      total = total_of(pieces, counts)
      if is_in_stock(pieces, counts) and side.has(total, target) and total <= Int.max_value() {
        found is some(best)
          and (Best { total: best.total, count: best.piece_count }).beats(total, counts.sum(), side)
      }
    }
}
