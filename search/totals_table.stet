// The table method: one cell for each total, which holds the fewest pieces that make it. Its cost
// depends on how large the totals are, and hardly on how many selections there are.

part lemmas/totals_table

import ../budget { Cost, Limits }
import ../span { Span }
import ../supply { Piece, are_valid, divides_usable, rises_within, spans_at_most, usable_total }
import ./bundles {
  Best, Bundle, Side, add_up_to, amount, are_among, bundle_bytes, bundle_count, common_unit,
  divides_all, doublings, highest_total, makes, splits_at_cut,
}

// Marks a total that can't be made. A count is at most its cell's position, so in a table of at
// most this many cells every count is smaller, and adding one to this mark still fits a u32.
pub const unreachable: u32 = 1 << 31

// What a selection takes for each entry, at most: the copy of the usable entries, and its counts
// before and after the others are put back.
const entry_bytes = 32

// `cells[i]` is for the total `i * unit`. The totals in between can't be made.
pub type Table { unit: Int, cells: List<u32> } where unit >= 1
  claim @cells.size >= 1 and (@cells.size - 1) * @unit <= Int.max_value()

// What it costs to build a table, and then to `choose` that many selections. It goes by the pieces,
// since their bundles may be more than the limits allow.
pub fn cost(pieces: [Piece], reach: Int, selections: Int) -> Cost {
  require reach >= 0, 0 <= selections <= 2
  proved require are_valid(pieces)
  claim never allocates
  claim result == budget.impossible or pieces_fit(pieces, reach)

  // For the proof of what's always answered: 998 passes, five times over, just fit the default
  // steps.
  claim if spans_at_most(pieces, reach, 2_000_000) and doublings(pieces, reach) <= 990 {
    (Limits {}).covers(:by_table, result)
  }

  last = last_cell(pieces, reach)
  if last >= unreachable { return budget.impossible }

  // There's a pass for each bundle, and a few more to fill the rows and to read them.
  packed = bundle_count(pieces, reach)
  passes = (packed + 8) * (1 + 2 * selections)

  // `choose` holds three rows beside the table's own. A list of `totals` takes as much as two.
  rows = if selections > 0 { 4 } else { 3 }

  // Each bundle that's chosen is worth at least a cell.
  chosen = min(packed, last)
  bookkeeping =
    (packed + selections * chosen) * bundle_bytes + selections * pieces.size * entry_bytes

  // The other half of the fixed allowance is left for the small things that aren't counted here.
  allowance = pieces.size * budget.allowance_per_entry + budget.fixed_allowance / 2
  Cost {
    bytes: (last + 1) * rows * 4 + max(bookkeeping - allowance, 0),
    steps: (last + 1).saturating_mul(passes),
  }
}

// The position of the last cell in the table that these pieces' bundles would have.
fn last_cell(pieces: [Piece], reach: Int) -> Int {
  proved require are_valid(pieces) and reach >= 0
  claim 0 <= result <= reach
  claim if spans_at_most(pieces, reach, 2_000_000) { result <= 2_000_000 }
  claim if result < unreachable { pieces_fit(pieces, reach) }

  span = Span(pieces, reach)
  span.highest / span.unit
}

// Covers the totals from 0 to `reach`. Each row gets room for at least `capacity` cells.
pub fn Table.build(bundles: [Bundle], reach: Int, capacity: Size = 0) -> Table {
  require reach >= 0
  proved require fits(bundles, reach)
  claim result.covers(bundles, reach) and result.is_made_by(bundles)

  unit = common_unit(bundles)
  size = highest_total(bundles, reach) / unit + 1

  // The common unit is the largest there is, so a table that fits in any unit fits in this one.
  prove size <= unreachable

  var cells = new_row(size, capacity), next = new_row(size, capacity)
  cells[0] = 0
  for done, bundle in bundles {
    invariant bounds_counts(cells, unit, bundles[..done])

    // No cell is too low either, since each is the count of a real selection.
    invariant holds_real_counts(cells, unit, bundles[..done])

    shift = bundle.total / unit
    proof total_is_whole_cells(bundle, unit)
    if shift >= size { continue }

    add_bundle(cells, edit next, shift, u32(bundle.count))
    swap(edit cells, edit next)
  }

  proof every_total_has_a_cell(Table { unit, cells }, bundles, reach)
  Table { unit, cells }
}

fn new_row(size: Size, capacity: Size) -> List<u32> {
  claim result.size == size and every count in result { count == unreachable }

  var row = List<u32>()
  row.reserve_exact(max(size, capacity))
  row.grow_by(size, unreachable)
  row
}

// Nearly all of the method's time is spent here. It writes to a second row so that it vectorizes.
pub simd fn add_bundle(cells: [u32], edit next: [u32], shift: Int, count: u32) {
  require next.size == cells.size, 0 <= shift <= cells.size
  claim every at in 0..cells.size { is_no_worse(cells, next, at, shift, count) }
  claim every at in 0..cells.size {
    next[at] == cells[at] or (at >= shift and next[at] == cells[at - shift] +% count)
  }

  next[..shift].copy_from(cells[..shift])
  for at in shift..cells.size { next[at] = min(cells[at], cells[at - shift] +% count) }
}

// The fewest pieces that make a total, or none if nothing in the table does.
fn Table.fewest(self, total: Int) -> Int? {
  claim if result is some(count) { @holds(Best { total, count }) }
  claim every at, count in @cells {
    if at * @unit == total and count < unreachable { result == Int(count) }
  }

  if total % @unit != 0 { return none }
  count = try @cells.get(total / @unit)
  if count < unreachable { Int(count) } else { none }
}

// Every total in the table that can be made, in rising order.
pub fn Table.totals(self) -> List<Int> {
  claim rises_within(result, (@cells.size - 1) * @unit)
  claim every at, count in @cells {
    if count < unreachable { result.has(at * @unit) }
  }

  claim every total in result { @has_cell_for(total) }

  var totals = List<Int>()
  totals.reserve(@cells.count(count => count < unreachable))
  for at, count in @cells {
    invariant rises_within(totals, (at - 1) * @unit)

    if count < unreachable { totals.push(at * @unit) }
  }

  totals
}

// The nearest total to `target` on one side that the table has, and the fewest pieces that make it.
pub fn Table.nearest(self, target: Int, side: Side) -> Best? {
  require target >= 0
  claim @is_nearest_cell(result, target, side)
  claim if result is some(best) { @holds(best) }

  at = match side {
    :below => {
      last = min(target / @unit, @cells.size - 1)
      try @cells[..last + 1].find_last_where(count => count < unreachable)
    }
    :above => {
      first = min(target.ceil_div(@unit), @cells.size)
      first + try @cells[first..].find_where(count => count < unreachable)
    }
  }

  Best { total: at * @unit, count: @cells[at] }
}

// Returns the bundles that make what this table found.
pub fn Table.choose(self, bundles: [Bundle], best: Best) -> List<Bundle> {
  proved require makes(bundles, best.total, best.count) and fits(bundles, best.total)
  claim are_among(result, bundles)
  claim add_up_to(result, best)

  var chosen = List<Bundle>()
  chosen.reserve_exact(min(bundles.size, best.count))
  add_choice(bundles, best, @cells.size, edit chosen)
  chosen
}

// To trace an answer back through one table would take a row for each bundle. This finds how much
// of the total each half of the bundles makes, and then looks into each half. That's twice the
// work of one table, in the memory of three rows. Those all get the same `capacity`, so that each
// can take the place of one that was freed.
fn add_choice(bundles: [Bundle], best: Best, capacity: Size, edit chosen: List<Bundle>) {
  proved require makes(bundles, best.total, best.count) and fits(bundles, best.total)
  decreases bundles.size
  claim every bundle in chosen { (old chosen).has(bundle) or bundles.has(bundle) }
  claim every kind: Size {
    amount(chosen, kind) <= amount(old chosen, kind) + amount(bundles, kind)
  }

  claim chosen.sum(each => each.total) == (old chosen).sum(each => each.total) + best.total
  claim chosen.sum(each => each.count) <= (old chosen).sum(each => each.count) + best.count

  if best.total == 0 { return }
  if bundles.size <= 1 {
    chosen.extend(bundles)
    return
  }

  middle = bundles.size / 2
  proof parts_fit(bundles, middle, best.total)
  shares = best_shares(bundles, middle, best, capacity)
  add_choice(bundles[..middle], shares.left, capacity, edit chosen)
  add_choice(bundles[middle..], shares.right, capacity, edit chosen)
}

// What the bundles on each side of a cut make.
data Shares { left: Best, right: Best }

// Shares a total between the two sides, so that it takes the fewest pieces.
fn best_shares(bundles: [Bundle], cut: Size, whole: Best, capacity: Size) -> Shares {
  proved require cut <= bundles.size and makes(bundles, whole.total, whole.count)
  proved require fits(bundles, whole.total)
  claim result.make(bundles, cut, whole.total) and result.count() <= whole.count

  proof parts_fit(bundles, cut, whole.total)
  left_table = Table.build(bundles[..cut], whole.total, capacity)
  right_table = Table.build(bundles[cut..], whole.total, capacity)
  var best: Shares? = none, fewest = Int.max_value()
  for at, left_count in left_table.cells {
    invariant if best is some(shares) {
      shares.make(bundles, cut, whole.total) and shares.count() == fewest
    } else {
      fewest == Int.max_value()
    }

    invariant none_takes_fewer(left_table, right_table, at, whole.total, fewest)

    if left_count == unreachable { continue }
    share = at * left_table.unit
    right_count = right_table.fewest(whole.total - share) else continue
    if right_count + left_count < fewest {
      fewest = right_count + left_count
      best = Shares {
        left: Best { total: share, count: left_count },
        right: Best { total: whole.total - share, count: right_count },
      }
    }
  }

  proof some_share_is_found(left_table, right_table, bundles, cut, whole, fewest)
  best else panic("the bundles don't make a total that the table said they did")
}

spec fn Shares.count(self) -> Int { @left.count + @right.count }

spec fn Shares.make(self, bundles: [Bundle], cut: Int, total: Int) -> Bool {
  0 <= cut <= bundles.size
    and makes(bundles[..cut], @left.total, @left.count)
    and makes(bundles[cut..], @right.total, @right.count)
    and @left.total + @right.total == total
}

// None of the first `done` cells on the left makes the total with a cell on the right in fewer
// pieces than this.
spec fn none_takes_fewer(left: Table, right: Table, done: Int, total: Int, fewest: Int) -> Bool {
  every at in 0..min(done, left.cells.size) {
    every other, count in right.cells {
      if at * left.unit + other * right.unit == total and max(left.cells[at], count) < unreachable {
        fewest <= left.cells[at] + count
      }
    }
  }
}

// In some unit, a table for these bundles needs no more cells than a table may have.
pub spec fn fits(bundles: [Bundle], reach: Int) -> Bool {
  any unit: Int {
    divides_all(unit, bundles)
      and min(bundles.sum(bundle => bundle.total), reach) < unit * unreachable
  }
}

// The same, before the pieces are packed.
pub spec fn pieces_fit(pieces: [Piece], reach: Int) -> Bool {
  require are_valid(pieces), reach >= 0

  any unit: Int {
    divides_usable(unit, pieces, reach)
      and min(usable_total(pieces, reach), reach) < unit * unreachable
  }
}

// No cell is above the count of any way to make its total.
spec fn bounds_counts(cells: [u32], unit: Int, bundles: [Bundle]) -> Bool {
  every at in 0..cells.size {
    every count: Int {
      if makes(bundles, at * unit, count) { cells[at] <= count }
    }
  }
}

// Each cell is either unreachable or the count of some way to make its total.
spec fn holds_real_counts(cells: [u32], unit: Int, bundles: [Bundle]) -> Bool {
  every at in 0..cells.size {
    cells[at] == unreachable or (cells[at] < unreachable and makes(bundles, at * unit, cells[at]))
  }
}

pub spec fn Table.is_made_by(self, bundles: [Bundle]) -> Bool {
  holds_real_counts(@cells, @unit, bundles)
}

pub spec fn Table.has_cell_for(self, total: Int) -> Bool {
  any at, count in @cells { at * @unit == total and count < unreachable }
}

pub spec fn Table.holds(self, best: Best) -> Bool {
  any at, count in @cells {
    at * @unit == best.total and count == best.count and count < unreachable
  }
}

spec fn is_no_worse(cells: [u32], next: [u32], at: Int, shift: Int, count: Int) -> Bool {
  next[at] <= cells[at] and if at >= shift { next[at] <= cells[at - shift] + count }
}

// The table ends within reach, and misses nothing that the bundles make up to there.
pub spec fn Table.covers(self, bundles: [Bundle], reach: Int) -> Bool {
  (@cells.size - 1) * @unit <= reach and every total in 0..=reach {
    every count in 0..=total {
      if makes(bundles, total, count) {
        at = total / @unit
        at * @unit == total and at < @cells.size and @cells[at] <= count < unreachable
      }
    }
  }
}

pub spec fn Table.is_nearest_cell(self, found: Best?, target: Int, side: Side) -> Bool {
  (if found is some(best) {
    side.has(best.total, target) and 0 <= best.total <= (@cells.size - 1) * @unit
  })
    and every at in 0..@cells.size {
      if @cells[at] < unreachable and side.has(at * @unit, target) {
        found is some(best) and best.beats(at * @unit, @cells[at], side)
      }
    }
}
