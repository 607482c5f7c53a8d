// Guides a shortlist by halves. It lists the totals that the entries after a cut make, and matches
// each selection of the earlier entries against those, however large the totals are.

import ../budget { Cost }
import ../supply { Piece }
import ./matches { Branch, Lead, Request, Sums, add_up, count_bytes, lead_bytes, selection_count }

// With more entries than this, one half would have more selections than an Int can count.
const max_entries = 126
const list_bytes = 24
const total_bytes = 8
const steps_per_total = 40
const steps_per_lead = 400

// Item `count` holds the totals that exactly that many pieces make, in rising order. Keeping them
// apart lets one binary search find the closest total that's within a cap.
type Row = List<List<Int>>

// `rows[n]` is for the last `n` entries, and the rows end at the cut.
pub type Halves { rows: List<Row> }

// How many of the last entries to list, and what the method then costs.
pub data Plan { listed: Size, cost: Cost }

// The quickest way to build the halves, and to guide this many leads through each entry.
pub fn Plan.new(pieces: [Piece], leads: Int) -> Plan {
  var best = Plan { listed: 0, cost: budget.impossible }
  if pieces.size > max_entries { return best }
  for listed in 0..pieces.size + 1 {
    plan = Plan { listed, cost: cost_with_cut(pieces, pieces.size - listed, leads) }
    if plan.cost.steps < best.cost.steps { best = plan }
  }

  best
}

fn cost_with_cut(pieces: [Piece], cut: Size, leads: Int) -> Cost {
  var cost = Cost { bytes: (pieces.size + 2) * list_bytes + total_bytes, steps: 0 }
  var totals = 1, groups = 1
  for at in reverse cut..pieces.size {
    // Each lead that reaches this entry or leaves it searches the later row for every amount.
    amounts = pieces[at].stock.saturating_add(1)
    reaching = min(selection_count(pieces[..at]), leads)
    scans = reaching.saturating_add(min(reaching.saturating_mul(amounts), leads))
    cost = cost.plus(cost_to_search(totals, groups).times(scans).times(amounts))

    totals = totals.saturating_mul(amounts)
    groups = groups.saturating_add(pieces[at].stock)
    cost = cost
      .plus(Cost { bytes: total_bytes, steps: steps_per_total }.times(totals))
      .plus(Cost { bytes: list_bytes, steps: steps_per_total }.times(groups))
  }

  // Each sort takes a spare list. No group has more than half of its row's totals.
  first_lead = Cost {
    bytes: 2 * (lead_bytes + list_bytes + cut * count_bytes),
    steps: steps_per_lead,
  }

  cost
    .plus(Cost { bytes: total_bytes, steps: 0 }.times(totals / 2))
    .plus(first_lead.plus(cost_to_search(totals, groups)).times(selection_count(pieces[..cut])))
}

// There's a binary search in each group.
fn cost_to_search(totals: Int, groups: Int) -> Cost {
  Cost { bytes: 0, steps: 4 * (totals / groups).bit_width() + 10 }.times(groups)
}

// Lists what the last `listed` entries make, as far as the request's highest total.
pub fn Halves.build(pieces: [Piece], listed: Size, reach: Int) -> Halves {
  var rows = List<Row>()
  rows.reserve_exact(listed + 1)
  rows.push([[0]])
  for done in 0..listed {
    rows.push(with_piece(rows[done], pieces[pieces.size - 1 - done], reach))
  }

  Halves { rows }
}

fn with_piece(row: Row, piece: Piece, reach: Int) -> Row {
  stock = piece.usable_stock(reach)
  List.filled_by(row.size + stock, count => group_with(row, piece.size, stock, count, reach))
}

// The totals up to `reach` that `count` pieces make, where up to `stock` of them have this size and
// the others come from the row.
fn group_with(row: Row, size: Int, stock: Int, count: Int, reach: Int) -> List<Int> {
  first = max(count - stock, 0)
  end = min(count + 1, row.size)
  var totals = List<Int>()
  totals.reserve_exact(row[first..end].sum(group => group.size))
  for others in first..end {
    added = (count - others) * size
    for total in row[others] {
      if total <= reach - added { totals.push(total + added) }
    }
  }

  totals.sort_with((a, b) => a < b)
  totals.dedup()
  totals
}

// A lead for each selection from the entries before the cut that some match begins with.
pub fn Halves.first_leads(self, pieces: [Piece], request: Request) -> List<Lead> {
  listed = @rows.size - 1
  var starts: List<List<Int>> = [[]]
  for _ in 0..pieces.size - listed { starts = with_next_entry(starts, pieces, request) }

  var leads = List<Lead>()
  leads.reserve_exact(starts.size)
  for counts in take starts {
    best = best_in(@rows[listed], request, add_up(pieces, counts)) else continue
    leads.push(Lead { counts, best })
  }

  leads
}

// Adds each amount of the next entry that's within the highest total and the cap to each start.
fn with_next_entry(starts: [List<Int>], pieces: [Piece], request: Request) -> List<List<Int>> {
  var longer = List<List<Int>>()
  for counts in starts {
    for taken in 0..=request.most_of(pieces[counts.size], add_up(pieces, counts)) {
      longer.push(counts + [taken])
    }
  }

  longer
}

// The first branch at entry `at` that doesn't come before `from`. The earlier entries come to
// `spent`.
pub fn Halves.next_branch(
  self,
  pieces: [Piece],
  request: Request,
  at: Size,
  spent: Sums,
  from: Branch,
) -> Branch? {
  later = @rows[pieces.size - 1 - at]
  var chosen: Branch? = none
  for taken in reverse 0..=request.most_of(pieces[at], spent) {
    best = best_in(later, request, spent.adding(pieces[at], taken)) else continue
    if request.prefers(best, from.best) or (best == from.best and taken > from.taken) { continue }
    if chosen is some(branch) and not request.prefers(best, branch.best) { continue }
    chosen = Branch { taken, best }
    if best == from.best { break }
  }

  chosen
}

// The best match that adds one of the row's totals to `spent`.
fn best_in(row: Row, request: Request, spent: Sums) -> Sums? {
  var best: Sums? = none
  for count, group in row {
    if count > request.max_pieces - spent.count { break }

    // Only the nearest total on each side of the target can be the best of its group.
    edge = group.partition_point(total => total < max(request.target, 0) - spent.total)
    for total in group[max(edge - 1, 0)..min(edge + 1, group.size)] {
      if total > request.highest - spent.total or spent.total + total < request.lowest { continue }
      best = better(best, Sums { total: spent.total + total, count: spent.count + count }, request)
    }
  }

  best
}

fn better(best: Sums?, other: Sums, request: Request) -> Sums {
  if best is some(sums) and request.prefers(sums, other) { sums } else { other }
}
