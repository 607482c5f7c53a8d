// Guides a shortlist by a table, which has a row for each entry and a cell for each total. A cell
// holds the fewest pieces that make its total from that entry and the later ones.

import ../budget { Cost }
import ../search/bundles
import ../search/totals_table { add_bundle, unreachable }
import ../supply { Piece }
import ./matches { Branch, Lead, Request, Sums, lead_bytes }

const row_bytes = 24
const cell_bytes = 4

// Each total in the range may have a lead, and sorting those takes a spare list.
const bytes_per_total = 2 * lead_bytes
const steps_per_total = 200

// The cells of a row stand for the totals 0, `unit`, twice `unit` and so on, up to cell `last`.
data Scale { unit: Int, last: Int } where unit >= 1 and last >= 0

fn Scale.new(pieces: [Piece], reach: Int) -> Scale {
  var unit = 0, highest = 0
  for piece in pieces {
    unit = unit.gcd(piece.size)
    highest += min(piece.usable_stock(reach) * piece.size, reach - highest)
  }

  Scale { unit: max(unit, 1), last: highest / max(unit, 1) }
}

// `rows[n]` is for the last `n` entries.
pub type Table { scale: Scale, rows: List<List<u32>> }

// What it costs to build a table, and to guide this many leads through each entry.
pub fn cost(pieces: [Piece], request: Request, leads: Int) -> Cost {
  scale = Scale(pieces, request.highest)
  if scale.last >= unreachable { return budget.impossible }

  // There's a pass for each bundle, and a few more to make each row.
  rows = pieces.size + 2
  passes = bundles.bundle_count(pieces, request.highest) + 4 * rows
  totals = max(scale.last + 1 - max(request.lowest, 0) / scale.unit, 0)

  // Each lead looks twice at a cell for each amount of each entry, and a look is two steps.
  var amounts = 0
  for piece in pieces {
    amounts = amounts.saturating_add(min(piece.stock, scale.last) + 1)
  }

  Cost { bytes: totals * bytes_per_total, steps: totals * steps_per_total }
    .plus(Cost {
      bytes: rows.saturating_mul(row_bytes + (scale.last + 1) * cell_bytes),
      steps: passes.saturating_mul(scale.last + 1),
    })
    .plus(Cost { bytes: 0, steps: leads.saturating_mul(amounts).saturating_mul(4) })
}

// Covers the totals from 0 to `reach`.
pub fn Table.build(pieces: [Piece], reach: Int) -> Table {
  scale = Scale(pieces, reach)
  var rows = List<List<u32>>(), of_nothing = List.filled(scale.last + 1, unreachable)
  of_nothing[0] = 0
  rows.reserve_exact(pieces.size + 1)
  rows.push(of_nothing)
  for done in 0..pieces.size {
    rows.push(with_piece(rows[done], pieces[pieces.size - 1 - done], scale.unit))
  }

  Table { scale, rows }
}

// Adds the piece's stock to a row, in bundles of 1, 2, 4 and so on.
fn with_piece(row: [u32], piece: Piece, unit: Int) -> List<u32> {
  stride = piece.size / unit
  stock = min(piece.stock, (row.size - 1) / stride)
  var cells = copy row, next = List.filled(row.size, unreachable), packed = 0
  while packed < stock {
    count = min(packed + 1, stock - packed)
    add_bundle(cells, edit next, count * stride, u32(count))
    swap(edit cells, edit next)
    packed += count
  }

  cells
}

// A lead for each total that has a match.
pub fn Table.first_leads(self, request: Request) -> List<Lead> {
  row = @rows[@rows.size - 1]
  first = min(max(request.lowest, 0) / @scale.unit, row.size)
  var leads = List<Lead>()
  leads.reserve_exact(row.size - first)
  for cell in first..row.size {
    best = Sums { total: cell * @scale.unit, count: row[cell] }
    if best.count < unreachable and request.accepts(best.total, best.count) {
      leads.push(Lead { counts: [], best })
    }
  }

  leads
}

// The first branch at entry `at` that has the same total as `from`, and doesn't come before it. The
// earlier entries come to `spent`.
pub fn Table.next_branch(
  self,
  pieces: [Piece],
  request: Request,
  at: Size,
  spent: Sums,
  from: Branch,
) -> Branch? {
  later = @rows[pieces.size - 1 - at]
  cell = (from.best.total - spent.total) / @scale.unit
  stride = pieces[at].size / @scale.unit
  least = from.best.count - spent.count
  var chosen: Int? = none, fewest = min(request.max_pieces - spent.count, cell) + 1
  for taken in reverse 0..min(pieces[at].stock, cell / stride) + 1 {
    count = taken + later[cell - taken * stride]
    if count >= fewest or count < least or (count == least and taken > from.taken) { continue }
    chosen = taken
    fewest = count
    if count == least { break }
  }

  Branch { taken: try chosen, best: Sums { total: from.best.total, count: spent.count + fewest } }
}
