// Finds which totals can be made from limited supplies of whole-number pieces.

pub module

import big { Nat }
import ./budget
import ./easy/bulk { has_small_sizes }
import ./easy/shortcuts
import ./easy/whole_stock
import ./missing
import ./ranking/matches { Request }
import ./ranking/ranking
import ./ranking/ranking_halves
import ./ranking/ranking_table
import ./search/halves
import ./search/overshoot
import ./search/search
import ./search/totals_table { Table }
import ./supply {
  are_valid, can_make, can_make_between, is_in_stock, total_of, ways_to, whole_total,
}
import ./usable { Rule, usable_part }
import ./ways/lemmas/ways_to as facts
import ./ways/ways
import ./ways/ways_halves
import ./ways/ways_table

pub type Piece = supply.Piece
pub type Selection = supply.Selection
pub type Nearest = supply.Nearest
pub type BadPiece = supply.BadPiece
pub type Limits = budget.Limits
pub type Method = budget.Method
pub type Cost = budget.Cost
pub type TooLarge = budget.TooLarge
pub type Order = matches.Order
pub type Shortlist = matches.Shortlist
pub type BadRequest = matches.BadRequest
pub type Gap = missing.Gap
pub type Gaps = missing.Gaps

// The nearest total above a target exists, but is more than an Int holds.
pub data TotalOverflow {}

pub TotalOverflow is Shown {
  fn text(self) -> Text { "the nearest total above the target doesn't fit in an Int" }
}

// Returns every total from 0 to `up_to` that can be made, in rising order.
pub fn reachable(pieces: [Piece], up_to: Int, limits: Limits = Limits {}) -> List<Int>
    fails BadPiece | TooLarge {
  claim (fails BadPiece) == not are_valid(pieces)
  claim if fails TooLarge(refusal) { refusal.is_owed(limits) and not has_started_work() }
  claim if limits == (Limits {}) and (has_few(pieces, 24) or is_small(pieces, up_to)) {
    never fails TooLarge(_)
  }

  claim before Table.build(_, _) { is_allowed(limits, :by_table) }
  claim before halves.list_totals(_, _, _) { is_allowed(limits, :by_halves) }
  claim never panics
  claim terminates
  claim if succeeds { supply.rises_within(result, up_to) }
  claim if succeeds {
    every total in result { can_make(pieces, total) }
  }

  claim every counts: List<Int> {
    total = total_of(pieces, counts)
    if succeeds and is_in_stock(pieces, counts) and total <= up_to {
      result.any(listed => listed == total)
    }
  }

  supply.validate(pieces)
  proof supply.can_take_any_selection(pieces)
  if up_to < 0 { return [] }

  search.every_total(pieces, up_to, limits)
}

// Returns each unbroken run of totals from 0 to `up_to` that can't be made, in rising order. Loop
// over them, or call `list()`. It costs what `reachable` does.
pub fn gaps(pieces: [Piece], up_to: Int, limits: Limits = Limits {}) -> Gaps
    fails BadPiece | TooLarge {
  claim (fails BadPiece) == not are_valid(pieces)
  claim if fails TooLarge(refusal) { refusal.is_owed(limits) and not has_started_work() }
  claim if up_to <= 0 or reachable(pieces, up_to, limits) returned _ { never fails TooLarge(_) }
  claim if fails TooLarge(_) { reachable(pieces, up_to, limits) called }
  claim if limits == (Limits {}) and (has_few(pieces, 24) or is_small(pieces, up_to)) {
    never fails TooLarge(_)
  }

  claim before Table.build(_, _) { is_allowed(limits, :by_table) }
  claim before halves.list_totals(_, _, _) { is_allowed(limits, :by_halves) }
  claim never panics
  claim terminates
  claim if succeeds { missing.rise_apart(result.remaining(), up_to) }
  claim if succeeds {
    every gap in result.remaining() {
      every total in gap.first..=gap.last { not can_make(pieces, total) }
    }
  }

  // The gaps are apart, so a total that's in one is in no other.
  claim every total in 0..=up_to {
    if succeeds and not can_make(pieces, total) {
      any gap in result.remaining() { gap.has(total) }
    }
  }

  supply.validate(pieces)

  // Taking nothing makes 0, so every gap follows a reachable total.
  proof supply.total_of_one(pieces, List.filled(pieces.size, 0), -1)
  if up_to <= 0 { return missing.gaps_after([], up_to) }

  made = reachable(pieces, up_to, limits)
  proof missing.gaps_hold_the_rest(made, up_to, 0)
  missing.gaps_after(made, up_to)
}

// Returns a selection that makes exactly `target` with the fewest pieces, or none if nothing does.
pub fn fewest(pieces: [Piece], target: Int, limits: Limits = Limits {}) -> Selection?
    fails BadPiece | TooLarge {
  claim (fails BadPiece) == not are_valid(pieces)
  claim if fails TooLarge(refusal) { refusal.is_owed(limits) and not has_started_work() }
  claim if is_easy(usable_part(pieces, :whole(target)), target, limits) { never fails TooLarge(_) }

  claim before Table.build(_, _) { is_allowed(limits, :by_table) }
  claim before halves.list_totals(_, _, _) { is_allowed(limits, :by_halves) }
  claim never panics except ["deep recursion"]
  claim terminates
  claim if succeeds and result is some(found) { found.is_honest(pieces) and found.total == target }
  claim every counts: List<Int> {
    if succeeds and is_in_stock(pieces, counts) and total_of(pieces, counts) == target {
      result is some(found) and found.piece_count <= counts.sum()
    }
  }

  supply.validate(pieces)
  if target < 0 { return none }

  proof usable.loses_only_large_pieces(pieces, target)
  rule = Rule.whole(target)
  found = try shortcuts.fewest(usable.entries(pieces, rule), target, limits)
  usable.spread_selection(found, pieces, rule)
}

// Returns how many selections make exactly `target`. Two are different if they take a different
// number of some kind of piece.
pub fn count_ways(pieces: [Piece], target: Int, limits: Limits = Limits {}) -> Nat
    fails BadPiece | TooLarge {
  claim (fails BadPiece) == not are_valid(pieces)
  claim if fails TooLarge(refusal) { refusal.is_owed(limits) and not has_started_work() }
  claim before ways_table.Plan.count(_) { is_allowed(limits, :by_table) }
  claim before ways_halves.list_totals(_, _) { is_allowed(limits, :by_halves) }
  claim never panics except [ways_table.bound_was_wrong]
  claim terminates
  claim if target >= whole_total(pieces) { never fails TooLarge(_) }
  claim if limits == (Limits {}) and has_few(pieces, 24) { never fails TooLarge(_) }
  claim if succeeds { result.value() == ways_to(pieces, target) }

  // It's never 0 for a total that can be made, and never more for one that can't.
  claim if succeeds { (result.value() > 0) == can_make(pieces, target) }

  supply.validate(pieces)
  proof facts.has_a_way_if_it_can_be_made(pieces, target)
  if target < 0 { return Nat.zero() }
  if whole_stock.total_within(pieces, target) is some(total) {
    proof whole_stock.has_one_way(pieces, target)
    return Nat.from_u64(if total == target { 1 } else { 0 })
  }

  ways.count(pieces, target, limits)
}

// Returns the largest total that's at most `target`, and the smallest that's at least `target`. If
// the target can be made, it's both.
pub fn nearest(pieces: [Piece], target: Int, limits: Limits = Limits {}) -> Nearest
    fails BadPiece | TooLarge | TotalOverflow {
  claim (fails BadPiece) == not are_valid(pieces)
  claim if fails TooLarge(refusal) { refusal.is_owed(limits) and not has_started_work() }
  claim if is_easy(usable_part(pieces, :whole(target)), target, limits) { never fails TooLarge(_) }

  claim before Table.build(_, _) { is_allowed(limits, :by_table) }
  claim before halves.list_totals(_, _, _) { is_allowed(limits, :by_halves) }
  claim never panics except ["deep recursion"]
  claim terminates
  claim if succeeds and result.below is some(found) {
    found.is_honest(pieces) and found.total <= target
  }

  claim if succeeds and result.above is some(found) {
    found.is_honest(pieces) and found.total >= target
  }

  // Some selection is above the target, and none is near enough for an Int.
  claim if fails TotalOverflow(_) {
    can_make_between(pieces, target, 2 * target)
      and not can_make_between(pieces, target, Int.max_value())
  }

  // Every other selection on that side is further away, or has the same total and no fewer pieces.
  claim every counts: List<Int> {
    total = total_of(pieces, counts)
    if succeeds and is_in_stock(pieces, counts) and total <= target {
      result.below is some(found)
        and (total < found.total or (total == found.total and found.piece_count <= counts.sum()))
    }
  }

  claim every counts: List<Int> {
    total = total_of(pieces, counts)
    if succeeds and is_in_stock(pieces, counts) and total >= target {
      result.above is some(found)
        and (total > found.total or (total == found.total and found.piece_count <= counts.sum()))
    }
  }

  supply.validate(pieces)
  if target <= 0 {
    proof supply.can_take_any_selection(pieces)
    nothing = Selection { total: 0, piece_count: 0, counts: List.filled(pieces.size, 0) }
    return Nearest { below: if target == 0 { nothing } else { none }, above: nothing }
  }

  proof usable.loses_only_large_pieces(pieces, target)
  rule = Rule.whole(target)
  found = shortcuts.nearest(usable.entries(pieces, rule), target, limits)
  below = found.below.map(less => usable.spread_selection(less, pieces, rule))

  // A piece that was left out may be as near by itself, and then no selection has fewer pieces.
  if overshoot.smallest_large_piece(pieces, target) is some(single)
      and single.total <= (found.above?.total else Int.max_value()) {
    return Nearest { below, above: single }
  }

  // Only totals that fit in an Int are found. If the stock passes the target, there's another.
  if found.above is none and whole_stock.total_within(pieces, target) is none {
    proof overshoot.some_total_is_above(pieces, target)
    fail TotalOverflow {}
  }

  Nearest { below, above: found.above.map(more => usable.spread_selection(more, pieces, rule)) }
}

// Returns the best `wanted` of the selections that have a total from `lowest` to `highest` and at
// most `max_pieces` pieces, in order, and says whether there are more. An end of the range that's
// left out is the target.
pub fn shortlist(
  pieces: [Piece],
  target: Int,
  wanted: Int,
  lowest: Int? = none,
  highest: Int? = none,
  order: Order = :closest_first,
  max_pieces: Int? = none,
  limits: Limits = Limits {},
) -> Shortlist fails BadPiece | BadRequest | TooLarge {
  spec asked = Request {
    target,
    wanted,
    lowest: lowest else target,
    highest: highest else target,
    order,
    max_pieces: max_pieces else Int.max_value(),
  }

  claim (fails BadPiece) == not are_valid(pieces)
  claim (fails BadRequest) == (are_valid(pieces) and not asked.is_valid())
  claim if fails BadRequest(problem) { problem == asked.first_problem() }
  claim if fails TooLarge(refusal) { refusal.is_owed(limits) and not has_started_work() }
  claim if asked.lowest >= whole_total(pieces) or asked.highest < 0 { never fails TooLarge(_) }
  claim if limits == (Limits {}) and asked.is_promised(pieces) { never fails TooLarge(_) }
  claim before ranking_table.Table.build(_, _) { is_allowed(limits, :by_table) }
  claim before ranking_halves.Halves.build(_, _, _) { is_allowed(limits, :by_halves) }
  claim never panics
  claim terminates
  claim if succeeds { asked.starts_with(result.selections, pieces) }
  claim if succeeds {
    result.has_more == asked.has_more_than(result.selections, pieces)
  }

  claim if succeeds {
    result.selections.size == wanted or (result.selections.size < wanted and not result.has_more)
  }

  // Whatever the order's rules are, no counts are listed twice, and none that fit are hidden.
  claim if succeeds { result.selections.all_distinct(found => found.counts) }
  claim every other: Selection {
    if succeeds
        and other.is_honest(pieces)
        and other.total == target
        and other.piece_count <= asked.max_pieces {
      result.has_more or result.selections.has(other)
    }
  }

  supply.validate(pieces)
  request = Request {
    target,
    wanted,
    lowest: lowest else target,
    highest: highest else target,
    order,
    max_pieces: max_pieces else Int.max_value(),
  }

  request.validate()
  if request.highest < 0 { return Shortlist { selections: [], has_more: false } }
  if request.lowest >= 0
      and whole_stock.selection_within(pieces, request.lowest) is some(everything) {
    proof whole_stock.has_one_selection(pieces, everything)
    is_accepted = request.accepts(everything.total, everything.piece_count)
    return Shortlist { selections: if is_accepted { [everything] } else { [] }, has_more: false }
  }

  ranking.shortlist(pieces, request, limits)
}

// The promises above are written in these terms.

// The default limits always allow this few pieces in all, whatever their sizes.
spec fn has_few(pieces: [Piece], most: Int) -> Bool { supply.stock_of(pieces) <= most }

// They also allow this, whatever the stock.
spec fn is_small(pieces: [Piece], target: Int) -> Bool { pieces.size <= 30 and target <= 1_000_000 }

// All that `fewest` and `nearest` promise to answer, given the usable entries. proved.stet shows
// that this covers a problem that's easy with every entry counted.
internal spec fn is_easy(pieces: [Piece], target: Int, limits: Limits) -> Bool {
  target >= whole_total(pieces)
    or (limits == (Limits {})
      and (has_small_sizes(pieces) or has_few(pieces, 46) or is_small(pieces, target)))
}

// The work is filling a table or listing totals, and only these functions do either.
spec fn has_started_work() -> Bool {
  Table.build called
    or halves.list_totals called
    or ways_table.Plan.count called
    or ways_halves.list_totals called
    or ranking_table.Table.build called
    or ranking_halves.Halves.build called
}

// The costs have been set against the caller's limits, and this method was picked.
spec fn is_allowed(limits: Limits, method: Method) -> Bool {
  last Limits.choose_method(limits) returned method
}
