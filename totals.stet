// Finds which totals can be made from limited supplies of whole-number pieces.

pub module

import big { Nat }
import ./budget
import ./easy/bulk { has_small_sizes }
import ./easy/whole_stock
import ./missing
import ./ranking/matches { Request }
import ./ranking/ranking
import ./ranking/ranking_halves
import ./ranking/ranking_table
import ./search/bundles { Best, Side, add_up_to, amount, come_from }
import ./search/halves
import ./search/overshoot
import ./search/search { Choice, Search }
import ./search/totals_table { Table }
import ./supply {
  are_valid, can_make, can_make_between, is_in_stock, spans_at_most, total_of, ways_to, whole_total,
}
import ./usable { usable_part }
import ./ways/lemmas/ways_to as facts
import ./ways/ways
import ./ways/ways_halves
import ./ways/ways_table

pub type Piece = supply.Piece
pub type Selection = supply.Selection
pub type BadPiece = supply.BadPiece
pub type Limits = budget.Limits
pub type Method = budget.Method
pub type Cost = budget.Cost
pub type TooLarge = budget.TooLarge
pub type Order = matches.Order
pub type Shortlist = matches.Shortlist
pub type BadRequest = matches.BadRequest
pub type Gap = missing.Gap
pub type Gaps = missing.Gaps

// The nearest totals on either side of a target, each made with the fewest pieces. `below` is none
// for a negative target, and `above` is none if the whole stock falls short.
pub data Nearest { below: Selection?, above: Selection? }

// The nearest total above a target exists, but is more than an Int holds.
pub data TotalOverflow {}

pub TotalOverflow is Shown {
  fn text(self) -> Text { "the nearest total above the target doesn't fit in an Int" }
}

// Returns every total from 0 to `up_to` that can be made, in rising order.
pub fn reachable(pieces: [Piece], up_to: Int, limits: Limits = Limits {}) -> List<Int>
    fails BadPiece | TooLarge {
  claim (fails BadPiece) == not are_valid(pieces)
  claim if fails TooLarge(refusal) { refusal.is_owed(limits) and not has_started_work() }
  claim if limits == (Limits {}) and (has_few(pieces, 24) or is_small(pieces, up_to)) {
    never fails TooLarge(_)
  }

  claim before Table.build(_, _) { is_allowed(limits, :by_table) }
  claim before halves.list_totals(_, _, _) { is_allowed(limits, :by_halves) }
  claim never panics
  claim terminates
  claim if succeeds { supply.rises_within(result, up_to) }
  claim if succeeds {
    every total in result { can_make(pieces, total) }
  }

  claim every counts: List<Int> {
    total = total_of(pieces, counts)
    if succeeds and is_in_stock(pieces, counts) and total <= up_to {
      result.any(listed => listed == total)
    }
  }

  supply.validate(pieces)
  proof supply.can_take_any_selection(pieces)
  if up_to < 0 { return [] }

  search.every_total(pieces, up_to, limits)
}

// Returns each unbroken run of totals from 0 to `up_to` that can't be made, in rising order. Loop
// over them, or call `list()`. It costs what `reachable` does.
pub fn gaps(pieces: [Piece], up_to: Int, limits: Limits = Limits {}) -> Gaps
    fails BadPiece | TooLarge {
  claim (fails BadPiece) == not are_valid(pieces)
  claim if fails TooLarge(refusal) { refusal.is_owed(limits) and not has_started_work() }
  claim if up_to <= 0 or reachable(pieces, up_to, limits) returned _ { never fails TooLarge(_) }
  claim if fails TooLarge(_) { reachable(pieces, up_to, limits) called }
  claim if limits == (Limits {}) and (has_few(pieces, 24) or is_small(pieces, up_to)) {
    never fails TooLarge(_)
  }

  claim before Table.build(_, _) { is_allowed(limits, :by_table) }
  claim before halves.list_totals(_, _, _) { is_allowed(limits, :by_halves) }
  claim never panics
  claim terminates
  claim if succeeds { missing.rise_apart(result.remaining(), up_to) }
  claim if succeeds {
    every gap in result.remaining() {
      every total in gap.first..=gap.last { not can_make(pieces, total) }
    }
  }

  // The gaps are apart, so a total that's in one is in no other.
  claim every total in 0..=up_to {
    if succeeds and not can_make(pieces, total) {
      any gap in result.remaining() { gap.has(total) }
    }
  }

  supply.validate(pieces)

  // Taking nothing makes 0, so every gap follows a reachable total.
  proof supply.total_of_one(pieces, List.filled(pieces.size, 0), -1)
  if up_to <= 0 { return missing.gaps_after([], up_to) }

  made = reachable(pieces, up_to, limits)
  proof missing.gaps_hold_the_rest(made, up_to, 0)
  missing.gaps_after(made, up_to)
}

// Returns a selection that makes exactly `target` with the fewest pieces, or none if nothing does.
pub fn fewest(pieces: [Piece], target: Int, limits: Limits = Limits {}) -> Selection?
    fails BadPiece | TooLarge {
  claim (fails BadPiece) == not are_valid(pieces)
  claim if fails TooLarge(refusal) { refusal.is_owed(limits) and not has_started_work() }
  claim if is_easy(pieces, target, limits) { never fails TooLarge(_) }
  claim if is_easy(usable_part(pieces, :whole(target)), target, limits) { never fails TooLarge(_) }

  claim before Table.build(_, _) { is_allowed(limits, :by_table) }
  claim before halves.list_totals(_, _, _) { is_allowed(limits, :by_halves) }
  claim never panics except ["deep recursion"]
  claim terminates
  claim if succeeds and result is some(found) { found.is_honest(pieces) and found.total == target }
  claim every counts: List<Int> {
    if succeeds and is_in_stock(pieces, counts) and total_of(pieces, counts) == target {
      result is some(found) and found.piece_count <= counts.sum()
    }
  }

  supply.validate(pieces)
  if target < 0 { return none }

  proof usable.is_no_harder(pieces, target)
  proof usable.loses_only_large_pieces(pieces, target)
  found = try fewest_of_all(usable.entries(pieces, :whole(target)), target, limits)
  usable.spread_selection(found, pieces, :whole(target))
}

// Returns how many selections make exactly `target`. Two are different if they take a different
// number of some kind of piece.
pub fn count_ways(pieces: [Piece], target: Int, limits: Limits = Limits {}) -> Nat
    fails BadPiece | TooLarge {
  claim (fails BadPiece) == not are_valid(pieces)
  claim if fails TooLarge(refusal) { refusal.is_owed(limits) and not has_started_work() }
  claim before ways_table.Plan.count(_) { is_allowed(limits, :by_table) }
  claim before ways_halves.list_totals(_, _) { is_allowed(limits, :by_halves) }
  claim never panics except [ways_table.bound_was_wrong]
  claim terminates
  claim if target >= whole_total(pieces) { never fails TooLarge(_) }
  claim if limits == (Limits {}) and has_few(pieces, 24) { never fails TooLarge(_) }
  claim if succeeds { result.value() == ways_to(pieces, target) }

  // It's never 0 for a total that can be made, and never more for one that can't.
  claim if succeeds { (result.value() > 0) == can_make(pieces, target) }

  supply.validate(pieces)
  proof facts.has_a_way_if_it_can_be_made(pieces, target)
  if target < 0 { return Nat.zero() }
  if whole_stock.total_within(pieces, target) is some(total) {
    proof whole_stock.has_one_way(pieces, target)
    return Nat.from_u64(if total == target { 1 } else { 0 })
  }

  ways.count(pieces, target, limits)
}

// Returns the largest total that's at most `target`, and the smallest that's at least `target`. If
// the target can be made, it's both.
pub fn nearest(pieces: [Piece], target: Int, limits: Limits = Limits {}) -> Nearest
    fails BadPiece | TooLarge | TotalOverflow {
  claim (fails BadPiece) == not are_valid(pieces)
  claim if fails TooLarge(refusal) { refusal.is_owed(limits) and not has_started_work() }
  claim if is_easy(pieces, target, limits) { never fails TooLarge(_) }
  claim if is_easy(usable_part(pieces, :whole(target)), target, limits) { never fails TooLarge(_) }

  claim before Table.build(_, _) { is_allowed(limits, :by_table) }
  claim before halves.list_totals(_, _, _) { is_allowed(limits, :by_halves) }
  claim never panics except ["deep recursion"]
  claim terminates
  claim if succeeds and result.below is some(found) {
    found.is_honest(pieces) and found.total <= target
  }

  claim if succeeds and result.above is some(found) {
    found.is_honest(pieces) and found.total >= target
  }

  // Some selection is above the target, and none is near enough for an Int.
  claim if fails TotalOverflow(_) {
    can_make_between(pieces, target, 2 * target)
      and not can_make_between(pieces, target, Int.max_value())
  }

  // Every other selection on that side is further away, or has the same total and no fewer pieces.
  claim every counts: List<Int> {
    total = total_of(pieces, counts)
    if succeeds and is_in_stock(pieces, counts) and total <= target {
      result.below is some(found)
        and (total < found.total or (total == found.total and found.piece_count <= counts.sum()))
    }
  }

  claim every counts: List<Int> {
    total = total_of(pieces, counts)
    if succeeds and is_in_stock(pieces, counts) and total >= target {
      result.above is some(found)
        and (total > found.total or (total == found.total and found.piece_count <= counts.sum()))
    }
  }

  supply.validate(pieces)
  if target <= 0 { return search_nearest(pieces, target, limits) }

  proof usable.is_no_harder(pieces, target)
  proof usable.loses_only_large_pieces(pieces, target)
  found = nearest_of_all(usable.entries(pieces, :whole(target)), target, limits)
  below = found.below.map(less => usable.spread_selection(less, pieces, :whole(target)))

  // A piece that was left out may be as near by itself, and then no selection has fewer pieces.
  if overshoot.smallest_large_piece(pieces, target) is some(single)
      and single.total <= (found.above?.total else Int.max_value()) {
    return Nearest { below, above: single }
  }

  if found.above is none and whole_stock.total_within(pieces, target) is none {
    proof overshoot.some_total_is_above(pieces, target)
    fail TotalOverflow {}
  }

  Nearest {
    below,
    above: found.above.map(more => usable.spread_selection(more, pieces, :whole(target))),
  }
}

// Returns the best `wanted` of the selections that have a total from `lowest` to `highest` and at
// most `max_pieces` pieces, in order, and says whether there are more. An end of the range that's
// left out is the target.
pub fn shortlist(
  pieces: [Piece],
  target: Int,
  wanted: Int,
  lowest: Int? = none,
  highest: Int? = none,
  order: Order = :closest_first,
  max_pieces: Int? = none,
  limits: Limits = Limits {},
) -> Shortlist fails BadPiece | BadRequest | TooLarge {
  spec asked = Request {
    target,
    wanted,
    lowest: lowest else target,
    highest: highest else target,
    order,
    max_pieces: max_pieces else Int.max_value(),
  }

  claim (fails BadPiece) == not are_valid(pieces)
  claim (fails BadRequest) == (are_valid(pieces) and not asked.is_valid())
  claim if fails BadRequest(problem) { problem == asked.first_problem() }
  claim if fails TooLarge(refusal) { refusal.is_owed(limits) and not has_started_work() }
  claim if asked.lowest >= whole_total(pieces) or asked.highest < 0 { never fails TooLarge(_) }
  claim if limits == (Limits {}) and asked.is_promised(pieces) { never fails TooLarge(_) }
  claim before ranking_table.Table.build(_, _) { is_allowed(limits, :by_table) }
  claim before ranking_halves.Halves.build(_, _, _) { is_allowed(limits, :by_halves) }
  claim never panics
  claim terminates
  claim if succeeds { asked.starts_with(result.selections, pieces) }
  claim if succeeds {
    result.has_more == asked.has_more_than(result.selections, pieces)
  }

  claim if succeeds {
    result.selections.size == wanted or (result.selections.size < wanted and not result.has_more)
  }

  // Whatever the order's rules are, no counts are listed twice, and none that fit are hidden.
  claim if succeeds { result.selections.all_distinct(found => found.counts) }
  claim every other: Selection {
    if succeeds
        and other.is_honest(pieces)
        and other.total == target
        and other.piece_count <= asked.max_pieces {
      result.has_more or result.selections.has(other)
    }
  }

  supply.validate(pieces)
  request = Request {
    target,
    wanted,
    lowest: lowest else target,
    highest: highest else target,
    order,
    max_pieces: max_pieces else Int.max_value(),
  }

  request.validate()
  if request.highest < 0 { return Shortlist { selections: [], has_more: false } }
  if request.lowest >= 0
      and whole_stock.selection_within(pieces, request.lowest) is some(everything) {
    proof whole_stock.has_one_selection(pieces, everything)
    is_accepted = request.accepts(everything.total, everything.piece_count)
    return Shortlist { selections: if is_accepted { [everything] } else { [] }, has_more: false }
  }

  ranking.shortlist(pieces, request, limits)
}

// Answers as `fewest` does, but leaves no entry out.
fn fewest_of_all(pieces: [Piece], target: Int, limits: Limits) -> Selection? {
  proved require are_valid(pieces) and target >= 0
  claim if fails TooLarge(refusal) { refusal.is_owed(limits) and not has_started_work() }
  claim if is_easy(pieces, target, limits) { never fails TooLarge(_) }
  claim if succeeds and result is some(found) { found.is_honest(pieces) and found.total == target }
  claim every counts: List<Int> {
    if succeeds and is_in_stock(pieces, counts) and total_of(pieces, counts) == target {
      result is some(found) and found.piece_count <= counts.sum()
    }
  }

  if whole_stock.selection_within(pieces, target) is some(everything) {
    return if everything.total == target { everything } else { none }
  }

  aside = bulk.set_aside(pieces, target) else return search_fewest(pieces, target, limits)
  aside.added_to(try search_fewest(aside.rest, target - aside.taken.total, limits), pieces)
}

// Answers as `nearest` does, but leaves no entry out, and gives none above if that total doesn't
// fit in an Int.
fn nearest_of_all(pieces: [Piece], target: Int, limits: Limits) -> Nearest {
  proved require are_valid(pieces) and target >= 1
  claim if fails TooLarge(refusal) { refusal.is_owed(limits) and not has_started_work() }
  claim if is_easy(pieces, target, limits) { never fails TooLarge(_) }
  claim if succeeds { is_nearest(result.below, pieces, target, :below) }
  claim if succeeds { is_nearest(result.above, pieces, target, :above) }

  if whole_stock.selection_within(pieces, target) is some(everything) {
    return Nearest {
      below: everything,
      above: if everything.total == target { everything } else { none },
    }
  }

  aside = bulk.set_aside(pieces, target) else return search_nearest(pieces, target, limits)
  rest = search_nearest(aside.rest, target - aside.taken.total, limits)
  below = aside.added_to(rest.below else panic("0 wasn't found"), pieces)
  above = rest.above else return Nearest { below, above: none }
  if above.total > Int.max_value() - aside.taken.total { return Nearest { below, above: none } }
  Nearest { below, above: aside.added_to(above, pieces) }
}

// Answers as `fewest` does, by a search alone.
fn search_fewest(pieces: [Piece], target: Int, limits: Limits) -> Selection? {
  proved require are_valid(pieces) and target >= 0
  claim if fails TooLarge(refusal) { refusal.is_owed(limits) and not has_started_work() }
  claim if limits == (Limits {}) and is_quick_to_search(pieces, target) { never fails TooLarge(_) }
  claim if succeeds and result is some(found) { found.is_honest(pieces) and found.total == target }
  claim every counts: List<Int> {
    if succeeds and is_in_stock(pieces, counts) and total_of(pieces, counts) == target {
      result is some(found) and found.piece_count <= counts.sum()
    }
  }

  proof supply.can_take_any_selection(pieces)

  // The search reaches no further than the target, so that's the only total on this side.
  built = Search.build(pieces, target, selections: 1, limits: limits)
  unpack(pieces, try built.nearest(target, :above))
}

// Answers as `nearest_of_all` does, by a search alone.
fn search_nearest(pieces: [Piece], target: Int, limits: Limits) -> Nearest {
  proved require are_valid(pieces)
  claim if fails TooLarge(refusal) { refusal.is_owed(limits) and not has_started_work() }
  claim if limits == (Limits {}) and is_quick_to_search(pieces, target) { never fails TooLarge(_) }
  claim if succeeds { is_nearest(result.below, pieces, target, :below) }
  claim if succeeds { is_nearest(result.above, pieces, target, :above) }
  claim if succeeds and target >= 0 { result.below is not none }

  proof supply.can_take_any_selection(pieces)
  if target <= 0 {
    nothing = Selection { total: 0, piece_count: 0, counts: List.filled(pieces.size, 0) }
    return Nearest { below: if target == 0 { nothing } else { none }, above: nothing }
  }

  margin = overshoot.worst(pieces, target)
  reach = target.saturating_add(margin else 0)
  built = Search.build(pieces, reach, selections: 2, limits: limits)
  below = unpack(pieces, built.nearest(target, :below) else panic("0 wasn't found"))
  if below.total == target { return Nearest { below, above: below } }
  if margin is none {
    return Nearest { below, above: overshoot.smallest_large_piece(pieces, target) }
  }

  above = built.nearest(target, :above) else {
    if reach == Int.max_value() { return Nearest { below, above: none } }
    panic("no total was found within one piece of the target")
  }

  Nearest { below, above: unpack(pieces, above) }
}

// Turns a search's choice into a count for each piece.
fn unpack(pieces: [Piece], choice: Choice) -> Selection {
  proved require are_valid(pieces) and come_from(choice.bundles, pieces)
  proved require add_up_to(choice.bundles, choice.best)
  claim result.is_honest(pieces)
  claim result.total == choice.best.total and result.piece_count <= choice.best.count

  var counts = List.filled(pieces.size, 0), piece_count = 0
  proof supply.total_of_one(pieces, counts, -1)
  for at, bundle in choice.bundles {
    spec done = choice.bundles[..at]

    invariant every kind in 0..pieces.size { counts[kind] == amount(done, kind) }
    invariant total_of(pieces, counts) == done.sum(earlier => earlier.total)
    invariant piece_count == counts.sum() and piece_count == done.sum(earlier => earlier.count)

    proof supply.total_of_more(pieces, counts, bundle.kind, bundle.count)
    counts[bundle.kind] += bundle.count
    piece_count += bundle.count
  }

  Selection { total: choice.best.total, piece_count, counts }
}

// The default limits always allow this few pieces in all, whatever their sizes.
spec fn has_few(pieces: [Piece], most: Int) -> Bool { supply.stock_of(pieces) <= most }

// They also allow this, whatever the stock.
spec fn is_small(pieces: [Piece], target: Int) -> Bool { pieces.size <= 30 and target <= 1_000_000 }

// All that `fewest` and `nearest` promise to answer.
spec fn is_easy(pieces: [Piece], target: Int, limits: Limits) -> Bool {
  target >= whole_total(pieces)
    or (limits == (Limits {})
      and (has_small_sizes(pieces) or has_few(pieces, 46) or is_small(pieces, target)))
}

// A search alone is within the default limits.
spec fn is_quick_to_search(pieces: [Piece], target: Int) -> Bool {
  has_few(pieces, 46) or (pieces.size <= 30 and spans_at_most(pieces, target, 1_000_000))
}

// No selection on that side of the target is nearer than `found`, or as near with fewer pieces. It
// leaves out the totals that don't fit in an Int.
spec fn is_nearest(found: Selection?, pieces: [Piece], target: Int, side: Side) -> Bool {
  (if found is some(best) { best.is_honest(pieces) and side.has(best.total, target) })
    and every counts: List<Int> {
      total = total_of(pieces, counts)
      if is_in_stock(pieces, counts) and side.has(total, target) and total <= Int.max_value() {
        found is some(best)
          and (Best { total: best.total, count: best.piece_count }).beats(total, counts.sum(), side)
      }
    }
}

// The work is filling a table or listing totals, and only these functions do either.
spec fn has_started_work() -> Bool {
  Table.build called
    or halves.list_totals called
    or ways_table.Plan.count called
    or ways_halves.list_totals called
    or ranking_table.Table.build called
    or ranking_halves.Halves.build called
}

// The costs have been set against the caller's limits, and this method was picked.
spec fn is_allowed(limits: Limits, method: Method) -> Bool {
  last Limits.cheaper(limits) returned method
}
