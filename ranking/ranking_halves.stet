// Guides a shortlist by halves. It lists the totals that the entries after a cut make, and matches
// each selection of the earlier entries against those, however large the totals are.

part lemmas/ranking_halves

import ../budget { Cost }
import ../lists { followed_by }
import ../supply { Piece, are_single, are_valid, selection_count, stock_of, total_of }
import ./matches { Request, Sums }
import ./prefixes {
  Branch, Fork, Lead, Problem, add_up, can_finish, counts_bytes, is_start, lead_bytes,
}

// budget.stet explains the four kinds of number in an estimate.

// Derived: with more entries than this, one half would have more selections than an Int can count.
const max_entries = 126

// Derived: a List takes three words besides its items, and a total is one Int.
const list_bytes = 24
const total_bytes = 8

// A weight, for listing and sorting one total, or for starting one group.
const steps_per_total = 40

// Weights, for making and sorting a lead at the cut, and for each of its counts.
const steps_per_lead = 240
const steps_per_count = 30

// Weights, for each halving in a binary search, and for comparing what it finds in one group.
const steps_per_halving = 4
const steps_per_group = 10

// The rest are for the proof that the default limits allow what `is_few` describes. It works out
// the cost of one plan, which lists this many entries, and the plan that's chosen takes no more
// steps.
const few_listed = 23

// A search of that plan's longest row has 24 groups, and up to 24 halvings in each. That's 2,544
// steps.
const few_search_steps = 2600

// At each listed entry, 101 leads come and 101 go, and each searches for two amounts. That's just
// over a million steps.
const few_entry_steps = 2_000_000

// The whole plan, rounded up. Listing 2^24 totals is 671 million steps, and the 23 entries add 46
// million. Then the 2^17 leads at the cut take 3,350 steps each, which is 439 million. It can't be
// rounded much further, since `steps_bound_bytes` has to get from it to `few_bytes`.
const few_steps = 1_160_000_000

// This leaves enough of the default 1 GiB for the leads.
const few_bytes = 1_000_000_000

// Item `count` holds the totals that exactly that many pieces make, in rising order. Keeping them
// apart lets one binary search find the closest total that's within a cap.
type Row = List<List<Int>>

// `rows[n]` is for the last `n` entries, and the rows end at the cut.
pub type Halves { rows: List<Row> }

// How many of the last entries to list, and what the method then costs.
pub data Plan { listed: Size, cost: Cost }

// The quickest way to build the halves, and to guide this many leads through each entry.
pub fn Plan.new(pieces: [Piece], leads: Int) -> Plan {
  proved require are_valid(pieces) and leads >= 1
  claim can_list(pieces, result.listed)
  claim if is_few(pieces, leads) {
    result.cost.bytes <= few_bytes and result.cost.steps <= few_steps
  }

  var best = Plan { listed: 0, cost: budget.impossible }
  if pieces.size > max_entries { return best }
  for listed in 0..pieces.size + 1 {
    invariant can_list(pieces, best.listed) and steps_bound_bytes(best.cost, 0)
    invariant if is_few(pieces, leads) and listed > min(pieces.size, few_listed) {
      best.cost.steps <= few_steps
    }

    plan = Plan { listed, cost: cost_with_cut(pieces, pieces.size - listed, leads) }
    if plan.cost.steps < best.cost.steps { best = plan }
  }

  best
}

// The plan's steps if there are only this many leads and matches. A selection from before the cut
// only becomes a lead if a match begins with it.
pub fn Plan.likely_steps(self, pieces: [Piece], leads: Int, matches: Int) -> Int {
  proved require are_valid(pieces) and @listed <= pieces.size and leads >= 1 and matches >= 1

  if pieces.size > max_entries { return @cost.steps }
  cut = pieces.size - @listed
  unmatched = max(selection_count(pieces[..cut]) - matches, 0)
  cost_with_cut(pieces, cut, leads).steps.saturating_sub(unmatched.saturating_mul(steps_per_lead))
}

fn cost_with_cut(pieces: [Piece], cut: Size, leads: Int) -> Cost {
  proved require are_valid(pieces) and leads >= 1 and cut <= pieces.size <= max_entries
  claim steps_bound_bytes(result, 0)
  claim if is_few(pieces, leads) and cut == max(pieces.size - few_listed, 0) {
    result.steps <= few_steps
  }

  claim result.steps == Int.max_value() or can_list(pieces, pieces.size - cut)

  // This is the list of rows, and the row for no entries, which has one group of one total.
  var cost = Cost { bytes: (pieces.size + 2) * list_bytes + total_bytes, steps: 0 }
  var totals = 1, groups = 1
  for at in reverse cut..pieces.size {
    invariant totals >= 1 and groups == min(1 + stock_of(pieces[at..]), Int.max_value())
    invariant cost.steps >= 0 and steps_bound_bytes(cost, totals)
    invariant if is_few(pieces, leads) and pieces.size - at <= few_listed {
      totals <= 1 << (pieces.size - at)
        and groups <= pieces.size - at + 1
        and cost.steps
          <= 2 * steps_per_total * (1 << (pieces.size - at)) + few_entry_steps * (pieces.size - at)
    }

    // Each lead that reaches this entry or leaves it searches the later row for every amount.
    amounts = pieces[at].stock.saturating_add(1)
    reaching = min(selection_count(pieces[..at]), leads)
    scans = reaching.saturating_add(min(reaching.saturating_mul(amounts), leads))
    cost = cost.plus(cost_to_search(totals, groups).times(scans).times(amounts))

    totals = totals.saturating_mul(amounts)
    groups = groups.saturating_add(pieces[at].stock)
    cost = cost
      .plus(Cost {
        bytes: budget.resident_bytes_of_many(groups, totals),
        steps: totals.saturating_mul(steps_per_total),
      })
      .plus(Cost { bytes: list_bytes, steps: steps_per_total }.times(groups))
  }

  // Each selection before the cut is a list of counts, and then a lead. Both are counted twice, for
  // the shorter lists that they're made from and for the sort's spare list.
  first_lead = Cost {
    bytes: 2 * (lead_bytes + list_bytes + counts_bytes(cut)),
    steps: steps_per_lead + cut * steps_per_count,
  }

  // A group's sort takes a spare list too. No group has more than half of its row's totals.
  cost
    .plus(Cost { bytes: total_bytes, steps: 0 }.times(totals / 2))
    .plus(first_lead.plus(cost_to_search(totals, groups)).times(selection_count(pieces[..cut])))
}

// There's a binary search in each group.
fn cost_to_search(totals: Int, groups: Int) -> Cost {
  proved require totals >= 1 and groups >= 1
  claim result.bytes == 0 and result.steps >= 0
  claim if totals <= 1 << few_listed and groups <= few_listed + 1 {
    result.steps <= few_search_steps
  }

  halvings = (totals / groups).bit_width()
  Cost { bytes: 0, steps: steps_per_halving * halvings + steps_per_group }.times(groups)
}

// Lists what the last `listed` entries make, as far as the request's highest total.
pub fn Halves.build(pieces: [Piece], listed: Size, reach: Int) -> Halves {
  proved require are_valid(pieces) and can_list(pieces, listed) and reach >= 0
  claim result.covers(pieces, reach) and result.cut(pieces) == pieces.size - listed

  var rows = List<Row>()
  rows.reserve_exact(listed + 1)
  rows.push([[0]])
  for done in 0..listed {
    at = pieces.size - 1 - done
    rows.push(with_entry(rows[done], pieces, at, reach))
  }

  Halves { rows }
}

// How many entries come after the cut.
pub fn Halves.listed(self) -> Int { @rows.size - 1 }

fn with_entry(later: Row, pieces: [Piece], at: Size, reach: Int) -> Row {
  proved require are_valid(pieces) and at < pieces.size and can_list(pieces, pieces.size - at)
  proved require reach >= 0 and is_row(later, pieces, at + 1, reach)
  claim is_row(result, pieces, at, reach)

  stock = pieces[at].usable_stock(reach)
  var row = List<List<Int>>()
  row.reserve_exact(later.size + stock)
  for count in 0..later.size + stock {
    group = group_with(later, pieces[at].size, stock, count, reach)
    proof makes_a_group(group, later, pieces, at, stock, count, reach)
    row.push(group)
  }

  row
}

// The totals up to `reach` that `count` pieces make, where up to `stock` of them have this size and
// the others come from the row.
fn group_with(row: Row, size: Int, stock: Int, count: Int, reach: Int) -> List<Int> {
  proved require size >= 1
    and stock >= 0
    and stock * size <= reach
    and 0 <= count < row.size + stock
  proved require count < Int.max_value() and every group in row { is_rising(group) }
  claim is_rising(result)
    and lists_all(result, row, size, max(count - stock, 0), count + 1, count, reach)
  claim every total in result { comes_from(total, row, size, stock, count, reach) }

  first = max(count - stock, 0)
  end = min(count + 1, row.size)
  var totals = List<Int>(), most = 0
  for group in row[first..end] { most = most.saturating_add(group.size) }
  totals.reserve_exact(most)
  for others in first..end {
    invariant lists_all(totals, row, size, first, others, count, reach)
    invariant every listed in totals { comes_from(listed, row, size, stock, count, reach) }

    added = (count - others) * size
    for done, total in row[others] {
      invariant lists_grown(totals, row[others][..done], added, reach)

      if total <= reach - added { totals.push(total + added) }
    }
  }

  totals.sort_with((a, b) => a < b)
  totals.dedup()
  totals
}

// A lead for each selection from the entries before the cut that some match begins with.
pub fn Halves.first_leads(self, pieces: [Piece], request: Request) -> List<Lead> {
  spec problem = Problem { pieces, request, is_by_total: false }

  proved require are_valid(pieces) and request.is_valid() and @covers(pieces, request.highest)
  claim problem.has_just(result, @cut(pieces))

  listed = @listed()
  cut = pieces.size - listed
  var starts: List<List<Int>> = [[]]
  for at in 0..cut {
    invariant are_the_starts(starts, pieces, request, at)

    longer = with_next_entry(starts, pieces, request, at)
    proof makes_every_start(longer, starts, pieces, request, at)
    starts = longer
  }

  var leads = List<Lead>()
  leads.reserve_exact(starts.size)
  spec all = starts
  for done, counts in take starts {
    invariant leads.all_distinct(lead => lead)
    invariant every lead in leads { problem.has(lead, cut) and all[..done].has(lead.counts) }
    invariant every lead: Lead {
      if problem.has(lead, cut) and all[..done].has(lead.counts) { leads.has(lead) }
    }

    spent = add_up(pieces, counts)
    found = best_in(@rows[listed], request, spent)
    proof reads_a_lead(found, @rows[listed], problem, counts, spent)
    if found is some(best) { leads.push(Lead { counts, best }) }
  }

  leads
}

// Adds each amount of the next entry that's within the highest total and the cap to each start.
fn with_next_entry(
  starts: [List<Int>],
  pieces: [Piece],
  request: Request,
  at: Size,
) -> List<List<Int>> {
  proved require are_valid(pieces)
    and at < pieces.size
    and are_the_starts(starts, pieces, request, at)
  claim extends_all(result, starts, pieces, request, at)

  var longer = List<List<Int>>()
  for done, counts in starts {
    invariant extends_all(longer, starts[..done], pieces, request, at)

    spec earlier = longer
    most = request.most_of(pieces[at], add_up(pieces, counts))
    for taken in 0..=most { longer.push(followed_by(counts, taken, capacity: at + 1)) }

    proof extends_one_more(longer, earlier, starts[..done], counts, pieces, request, most)
  }

  longer
}

// The first branch at entry `at` that doesn't come before `from`. The earlier entries come to
// `spent`.
pub fn Halves.next_branch(
  self,
  pieces: [Piece],
  request: Request,
  at: Size,
  spent: Sums,
  from: Branch,
) -> Branch? {
  spec fork = Fork { pieces, request, is_by_total: false, at, spent }

  proved require @covers(pieces, request.highest)
    and at >= @cut(pieces)
    and fork.leads_to(from.best)
  claim fork.is_next(result, from, 0)

  later = @rows[pieces.size - 1 - at]
  var chosen: Branch? = none
  for taken in reverse 0..=request.most_of(pieces[at], spent) {
    invariant fork.is_next(chosen, from, taken + 1)

    with_taken = spent.adding(pieces[at], taken)
    found = best_in(later, request, with_taken)
    proof reads_a_branch(found, later, fork, taken, with_taken)
    best = found else continue
    if request.prefers(best, from.best) or (best == from.best and taken > from.taken) { continue }
    if chosen is some(branch) and not request.prefers(best, branch.best) { continue }
    chosen = Branch { taken, best }
    if best == from.best { break }
  }

  chosen
}

// The best match that adds one of the row's totals to `spent`.
fn best_in(row: Row, request: Request, spent: Sums) -> Sums? {
  proved require request.is_valid() and request.has_room_for(spent.total, spent.count)
  proved require every group in row { is_rising(group) }
  claim is_best_in(result, row, row.size, request, spent)

  var best: Sums? = none
  for count, group in row {
    if count > request.max_pieces - spent.count { break }
    found = best_of_group(group, request, spent.total, spent.count + count) else continue
    best = better(best, found, request)
  }

  best
}

// The best match of `count` pieces that adds one of the group's totals to `start`.
fn best_of_group(group: [Int], request: Request, start: Int, count: Int) -> Sums? {
  proved require request.is_valid() and 0 <= start <= request.highest and is_rising(group)
  proved require count <= request.max_pieces
  claim if result is some(best) {
    request.allows(best) and best.count == count and group.any(total => start + total == best.total)
  }

  claim every other: Sums {
    if request.allows(other)
        and other.count == count
        and group.any(total => start + total == other.total) {
      result is some(best) and not request.ranks_before(other, best)
    }
  }

  // Only the nearest total on each side of the target can be the best.
  edge = group.partition_point(total => total < max(request.target, 0) - start)
  var best: Sums? = none
  if group.get(edge - 1) is some(below) and start + below >= request.lowest {
    best = Sums { total: start + below, count }
  }

  if group.get(edge) is some(above) and above <= request.highest - start {
    best = better(best, Sums { total: start + above, count }, request)
  }

  best
}

fn better(best: Sums?, other: Sums, request: Request) -> Sums {
  if best is some(sums) and request.prefers(sums, other) { sums } else { other }
}

// The default limits allow these, which are up to 100 selections, and one to show that there are
// more, from 40 single pieces.
spec fn is_few(pieces: [Piece], leads: Int) -> Bool {
  are_single(pieces) and pieces.size <= 40 and leads <= 101
}

// Only for the proof. A plan is chosen by its steps, so this shows that few steps mean few bytes.
//
// No part of a cost has more than 5 bytes for 6 steps. The nearest are a group, with 33 bytes for
// 40 steps, and a count of a lead, with nearly 25 for 30. Only the list of rows has bytes and no
// steps. That's about 3,100 at most, and 20,000 covers six times as many.
spec fn steps_bound_bytes(cost: Cost, totals: Int) -> Bool {
  spare_list = totals * total_bytes / 2
  cost.steps == Int.max_value() or 6 * (cost.bytes + spare_list) <= 5 * cost.steps + 20_000
}

// An Int can count the groups in a row for the last `listed` entries.
pub spec fn can_list(pieces: [Piece], listed: Int) -> Bool {
  0 <= listed <= pieces.size and stock_of(pieces[pieces.size - listed..]) < Int.max_value()
}

pub spec fn Halves.cut(self, pieces: [Piece]) -> Int { pieces.size + 1 - @rows.size }

pub spec fn Halves.covers(self, pieces: [Piece], reach: Int) -> Bool {
  reach >= 0
    and 1 <= @rows.size <= pieces.size + 1
    and every listed, row in @rows { is_row(row, pieces, pieces.size - listed, reach) }
}

// The row lists just what the entries from `at` on make, up to `reach`.
spec fn is_row(row: [List<Int>], pieces: [Piece], at: Int, reach: Int) -> Bool {
  0 <= at <= pieces.size
    and 1 <= row.size <= 1 + stock_of(pieces[at..])
    and (every count, group in row { is_group(group, pieces, at, count, reach) })
    and takes_fewer_than(row.size, pieces, at, reach)
}

spec fn is_group(group: [Int], pieces: [Piece], at: Int, count: Int, reach: Int) -> Bool {
  is_rising(group)
    and (every total in group { can_finish(pieces, at, total, count) })
    and every total in 0..=reach {
      if can_finish(pieces, at, total, count) { lists(group, total) }
    }
}

spec fn takes_fewer_than(groups: Int, pieces: [Piece], at: Int, reach: Int) -> Bool {
  every total in 0..=reach {
    every count in 0..=total {
      if can_finish(pieces, at, total, count) { count < groups }
    }
  }
}

spec fn is_rising(group: [Int]) -> Bool {
  every at in 0..group.size {
    group[at] >= 0 and every earlier in 0..at { group[earlier] <= group[at] }
  }
}

spec fn lists(group: [Int], total: Int) -> Bool {
  any listed in group { listed == total }
}

spec fn lists_grown(totals: [Int], group: [Int], added: Int, reach: Int) -> Bool {
  every total in group { total + added > reach or lists(totals, total + added) }
}

// The totals include the row's groups from `first` to before `end`, each made up to `count` pieces.
spec fn lists_all(
  totals: [Int],
  row: [List<Int>],
  size: Int,
  first: Int,
  end: Int,
  count: Int,
  reach: Int,
) -> Bool {
  every others, group in row {
    if first <= others < end { lists_grown(totals, group, (count - others) * size, reach) }
  }
}

spec fn comes_from(
  total: Int,
  row: [List<Int>],
  size: Int,
  stock: Int,
  count: Int,
  reach: Int,
) -> Bool {
  0 <= total <= reach and any others, group in row {
    0 <= count - others <= stock and lists(group, total - (count - others) * size)
  }
}

// A match comes to `end` by adding a total from one of the row's first few groups to `spent`.
spec fn ends_in(row: [List<Int>], groups: Int, request: Request, spent: Sums, end: Sums) -> Bool {
  count = end.count - spent.count
  request.allows(end)
    and 0 <= count < min(groups, row.size)
    and lists(row[count], end.total - spent.total)
}

spec fn is_best_in(
  found: Sums?,
  row: [List<Int>],
  groups: Int,
  request: Request,
  spent: Sums,
) -> Bool {
  (if found is some(best) { ends_in(row, groups, request, spent, best) }) and every other: Sums {
    if ends_in(row, groups, request, spent, other) {
      found is some(best) and not request.ranks_before(other, best)
    }
  }
}

// The counts are for the first `depth` entries, and aren't past the highest total or the cap.
spec fn has_room(counts: [Int], pieces: [Piece], request: Request, depth: Int) -> Bool {
  counts.size == depth
    and is_start(pieces, counts)
    and request.has_room_for(total_of(pieces[..depth], counts), counts.sum())
}

spec fn are_the_starts(starts: [List<Int>], pieces: [Piece], request: Request, depth: Int) -> Bool {
  starts.all_distinct(counts => counts)
    and (every counts in starts { has_room(counts, pieces, request, depth) })
    and every counts: List<Int> {
      if has_room(counts, pieces, request, depth) { starts.has(counts) }
    }
}

// `longer` has each start that adds entry `at` to one of `starts`, once.
spec fn extends_all(
  longer: [List<Int>],
  starts: [List<Int>],
  pieces: [Piece],
  request: Request,
  at: Size,
) -> Bool {
  longer.all_distinct(counts => counts)
    and (every counts in longer {
      has_room(counts, pieces, request, at + 1) and starts.has(counts[..at])
    })
    and every counts: List<Int> {
      if has_room(counts, pieces, request, at + 1) and starts.has(counts[..at]) {
        longer.has(counts)
      }
    }
}

// After `earlier`, `longer` has these counts followed by each of the first few amounts.
spec fn adds_amounts(
  longer: [List<Int>],
  earlier: [List<Int>],
  counts: [Int],
  amounts: Int,
) -> Bool {
  longer.size == earlier.size + amounts and every at, start in longer {
    start == if at < earlier.size { earlier[at][..] } else { counts + [at - earlier.size] }
  }
}
