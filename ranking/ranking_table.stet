// Guides a shortlist by a table, which has a row for each entry and a cell for each total. A cell
// holds the fewest pieces that make its total from that entry and the later ones.

part lemmas/ranking_table

import ../budget { Cost }
import ../search/bundles
import ../search/totals_table { add_bundle, unreachable }
import ../span { Span }
import ../supply {
  Piece, are_single, are_trimmed, are_valid, divides_sizes, selection_count, whole_total,
}
import ./matches { Request, Sums }
import ./prefixes { Branch, Fork, Lead, Problem, can_finish, lead_bytes }

// budget.stet explains the four kinds of number in an estimate.

// Derived: a List takes three words besides its items, and a cell is a u32.
const row_bytes = 24
const cell_bytes = 4

// Derived: each total in the range may have a lead, and sorting those takes a spare list.
const bytes_per_total = 2 * lead_bytes

// A weight, for making and sorting that lead.
const steps_per_total = 200

// A weight, for the passes that copy and fill a row before any bundle is added to it.
const passes_per_row = 4

// A weight: each lead looks twice at a cell for each amount of each entry, and a look is two steps.
const steps_per_amount = 4

// Measured, and only used to guess the quicker method, which test/shortlist_times.stet checks. A
// look that misses the processor's cache takes about this many times as long as one that doesn't,
// and the cache holds about 1 MiB of a row.
const miss_factor = 8
const cells_in_cache = 1 << 18

// Derived: a cache line is 64 bytes, so looks that are this far apart never share one.
const cells_per_line = 64 / cell_bytes

// These two are for the proof that the default limits allow the shortlists that are promised, and
// are rounded up. The most bytes are for 120 entries: 122 rows of 4 MB, and 80 MB of leads.
const promised_bytes = 600_000_000

// The most steps are for 20 entries without end: 8.1 billion for the looks of 101 leads, 1.4
// billion for the passes, and 0.2 billion for the totals.
const promised_steps = 9_700_000_000

// The cells of a row stand for the totals 0, `unit`, twice `unit` and so on, up to cell `last`.
pub type Scale { unit: Int, last: Int } where unit >= 1 and last >= 0

pub fn Scale.new(pieces: [Piece], reach: Int) -> Scale {
  proved require are_valid(pieces) and reach >= 0 and are_trimmed(pieces, reach)
  claim result.spans(pieces, reach)

  span = Span(pieces, reach)
  Scale { unit: span.unit, last: span.highest / span.unit }
}

// How many cells are within the request's range.
fn Scale.cells_in_range(self, request: Request) -> Int {
  claim 0 <= result <= @last + 1

  max(@last.saturating_add(1) - max(request.lowest, 0) / @unit, 0)
}

// How many matches there would be if the selections were spread evenly over the cells, or 1 if
// less.
pub fn Scale.likely_matches(self, pieces: [Piece], request: Request) -> Int {
  proved require are_valid(pieces)
  claim result >= 1

  max(selection_count(pieces).saturating_mul(@cells_in_range(request)) / @last.saturating_add(1), 1)
}

// `rows[n]` is for the last `n` entries.
pub type Table { scale: Scale, rows: List<List<u32>> }

// What it costs to build a table, and to guide this many leads through each entry.
pub fn cost(pieces: [Piece], request: Request, scale: Scale, leads: Int) -> Cost {
  proved require are_valid(pieces) and request.highest >= 0 and leads >= 1
  claim result == budget.impossible or scale.fits()
  claim if scale.last <= 1_000_000
      and leads <= 101
      and (pieces.size <= 20 or (are_single(pieces) and pieces.size <= 120)) {
    result.bytes <= promised_bytes and result.steps <= promised_steps
  }

  if scale.last >= unreachable { return budget.impossible }

  // There's a row for each entry, one for no entries, and a spare. Each bundle takes a pass.
  rows = pieces.size + 2
  passes = bundles.bundle_count(pieces, request.highest) + passes_per_row * rows
  totals = scale.cells_in_range(request)

  var amounts = 0
  for at, piece in pieces {
    invariant amounts >= 0 and if scale.last <= 1_000_000 { amounts <= 1_000_001 * at }
    invariant if are_single(pieces) { amounts <= 2 * at and supply.stock_of(pieces[..at]) <= at }

    amounts = amounts.saturating_add(min(piece.stock, scale.last) + 1)
  }

  Cost { bytes: totals * bytes_per_total, steps: totals * steps_per_total }
    .plus(Cost {
      bytes: rows.saturating_mul(row_bytes + budget.resident_bytes((scale.last + 1) * cell_bytes)),
      steps: passes.saturating_mul(scale.last + 1),
    })
    .plus(Cost { bytes: 0, steps: leads.saturating_mul(amounts).saturating_mul(steps_per_amount) })
}

// The steps of `cost`, with each look weighed by how slow it's likely to be. The looks at one entry
// are its size apart, so more of them miss the cache as the size and the row get longer.
pub fn likely_steps(pieces: [Piece], request: Request, scale: Scale, leads: Int) -> Int {
  proved require are_valid(pieces) and request.highest >= 0 and leads >= 1

  var steps = cost(pieces, request, scale, leads).steps

  // The last entry isn't weighed, since most leads have little left for it to make.
  for piece in pieces[..max(pieces.size - 1, 0)] {
    for_size = piece.size / scale.unit / (cells_per_line / miss_factor)
    slowness = min(for_size, scale.last / cells_in_cache).clamp(1, miss_factor)
    looks = piece.stock.saturating_mul(leads).saturating_mul(steps_per_amount)
    steps = steps.saturating_add(looks.saturating_mul(slowness - 1))
  }

  steps
}

pub fn Table.build(pieces: [Piece], scale: Scale) -> Table {
  proved require are_valid(pieces) and divides_sizes(scale.unit, pieces) and scale.fits()
  claim every reach: Int {
    if scale.spans(pieces, reach) { result.covers(pieces, reach) }
  }

  var rows = List<List<u32>>(), of_nothing = List.filled(scale.last + 1, unreachable)
  of_nothing[0] = 0
  rows.reserve_exact(pieces.size + 1)
  rows.push(of_nothing)
  for done in 0..pieces.size {
    invariant rows.size == done + 1
    invariant every listed, row in rows { scale.is_row(row, pieces, pieces.size - listed) }

    at = pieces.size - 1 - done
    row = with_piece(rows[done], pieces[at].size / scale.unit, pieces[at].stock)
    proof makes_the_next_row(scale, row, rows[done], pieces, at)
    rows.push(row)
  }

  Table { scale, rows }
}

// Adds a piece that's `stride` cells long to a row, in bundles of 1, 2, 4 and so on.
fn with_piece(row: [u32], stride: Int, stock: Int) -> List<u32> {
  proved require stride >= 1 and stock >= 0 and 1 <= row.size <= unreachable
  proved require every count in row { count <= unreachable }
  claim adds_up_to(result, row, stride, stock)

  usable = min(stock, (row.size - 1) / stride)
  var cells = copy row, next = List.filled(row.size, unreachable), packed = 0
  while packed < usable {
    // The bundles so far offer every amount up to `packed`.
    invariant 0 <= packed <= usable
      and next.size == row.size
      and adds_up_to(cells, row, stride, packed)

    count = min(packed + 1, usable - packed)
    add_bundle(cells, edit next, count * stride, u32(count))
    proof adds_a_bundle(next, cells, row, stride, packed, count)
    swap(edit cells, edit next)
    packed += count
  }

  cells
}

// A lead for each total that has a match.
pub fn Table.first_leads(self, pieces: [Piece], request: Request) -> List<Lead> {
  spec problem = Problem { pieces, request, is_by_total: true }

  proved require are_valid(pieces) and @covers(pieces, request.highest)
  claim problem.has_just(result, 0)

  row = @rows[pieces.size]
  first = min(max(request.lowest, 0) / @scale.unit, row.size)
  var leads = List<Lead>()
  leads.reserve_exact(row.size - first)
  for cell in first..row.size {
    invariant leads.all_distinct(lead => lead)
    invariant every lead in leads { @scale.has_lead(row, lead, request, cell) }
    invariant every lead: Lead {
      if @scale.has_lead(row, lead, request, cell) { leads.has(lead) }
    }

    best = Sums { total: cell * @scale.unit, count: row[cell] }
    if best.count < unreachable and request.accepts(best.total, best.count) {
      leads.push(Lead { counts: [], best })
    }
  }

  prove every lead: Lead {
    problem.has(lead, 0) == @scale.has_lead(row, lead, request, row.size)
  } by {
    reads_a_lead(@scale, row, problem, lead)
  }

  leads
}

// The first branch at entry `at` that has the same total as `from`, and doesn't come before it. The
// earlier entries come to `spent`.
pub fn Table.next_branch(
  self,
  pieces: [Piece],
  request: Request,
  at: Size,
  spent: Sums,
  from: Branch,
) -> Branch? {
  spec fork = Fork { pieces, request, is_by_total: true, at, spent }

  proved require @covers(pieces, request.highest) and fork.leads_to(from.best)
  claim fork.is_next(result, from, 0)

  proof has_a_cell(
    @scale,
    pieces,
    request.highest,
    at,
    from.best.total - spent.total,
    from.best.count - spent.count,
  )
  later = @rows[pieces.size - 1 - at]
  cell = (from.best.total - spent.total) / @scale.unit
  stride = pieces[at].size / @scale.unit
  least = from.best.count - spent.count
  var chosen: Int? = none, fewest = min(request.max_pieces - spent.count, cell) + 1
  prove every branch: Branch {
    if branch.best.total == from.best.total {
      fork.has(branch) == is_in_row(fork, branch, later, cell, stride)
    }
  } by {
    reads_a_branch(@scale, later, fork, branch, cell, stride)
  }

  for taken in reverse 0..min(pieces[at].stock, cell / stride) + 1 {
    invariant least <= fewest <= min(request.max_pieces - spent.count, cell) + 1
    invariant (chosen is none) == (fewest == min(request.max_pieces - spent.count, cell) + 1)
    invariant if chosen is some(amount) {
      taken <= amount <= pieces[at].stock
        and amount * stride <= cell
        and fewest == count_with(later, cell, stride, amount)
        and fewest > least
    }

    invariant every other in taken..=pieces[at].stock {
      found = count_with(later, cell, stride, other)
      if other * stride <= cell and (found > least or (found == least and other <= from.taken)) {
        fewest < found or (fewest == found and (chosen else other) >= other)
      }
    }

    count = taken + later[cell - taken * stride]
    if count >= fewest or count < least or (count == least and taken > from.taken) { continue }
    chosen = taken
    fewest = count
    if count == least { break }
  }

  Branch { taken: try chosen, best: Sums { total: from.best.total, count: spent.count + fewest } }
}

// There's a cell for each total up to `reach` that the pieces make.
pub spec fn Scale.spans(self, pieces: [Piece], reach: Int) -> Bool {
  divides_sizes(@unit, pieces) and reach >= 0 and @last == min(whole_total(pieces), reach) / @unit
}

pub spec fn Scale.fits(self) -> Bool { @last < unreachable }

pub spec fn Table.covers(self, pieces: [Piece], reach: Int) -> Bool {
  @scale.spans(pieces, reach)
    and @scale.fits()
    and @rows.size == pieces.size + 1
    and every listed, row in @rows { @scale.is_row(row, pieces, pieces.size - listed) }
}

spec fn Scale.is_row(self, row: [u32], pieces: [Piece], at: Int) -> Bool {
  row.size == @last + 1 and every cell, fewest in row { @is_cell(cell, fewest, pieces, at) }
}

// The cell holds the fewest pieces that make its total from the entries from `at` on.
spec fn Scale.is_cell(self, cell: Int, fewest: Int, pieces: [Piece], at: Int) -> Bool {
  (fewest == unreachable or (fewest <= cell and can_finish(pieces, at, cell * @unit, fewest)))
    and every count in 0..=cell {
      if can_finish(pieces, at, cell * @unit, count) { fewest <= count }
    }
}

// How many pieces a cell's total needs, if `taken` are `stride` cells long and the row has the
// rest.
spec fn count_with(row: [u32], cell: Int, stride: Int, taken: Int) -> Int {
  if 0 <= cell - taken * stride < row.size {
    taken + row[cell - taken * stride]
  } else {
    Int(unreachable)
  }
}

// Each cell is the best that comes of adding up to `most` of one piece to the row.
spec fn adds_up_to(cells: [u32], row: [u32], stride: Int, most: Int) -> Bool {
  cells.size == row.size
    and every cell, fewest in cells { is_fewest_with(fewest, row, cell, stride, most) }
}

spec fn is_fewest_with(fewest: Int, row: [u32], cell: Int, stride: Int, most: Int) -> Bool {
  fewest <= unreachable
    and (any taken in 0..=most { fewest == count_with(row, cell, stride, taken) })
    and every taken in 0..=most { fewest <= count_with(row, cell, stride, taken) }
}
