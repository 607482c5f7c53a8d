// The halves method: list the totals that each half of the bundles makes, in order, and then walk
// up one list and down the other. Its cost is about the square root of the number of selections,
// however large the totals are.

part lemmas/halves

import ../budget { Cost, Limits }
import ../supply { Piece, are_valid }
import ./bundles {
  Best, Bundle, Side, add_up_to, are_among, bundle_count, doublings, has_every_total, is_nearest,
  makes, makes_each, pack, splits_at_cut,
}

// A subtotal has one bit for each bundle in its half.
const max_bundles = 64
const subtotal_bytes = 24
const steps_per_subtotal = 40

// A total that one half makes, and the fewest pieces that make it. Bit `i` of `taken` says whether
// they include bundle `i`.
data Subtotal { total: Int, count: Int, taken: u64 } where 0 <= count <= total

// `left` is for the bundles before `cut`, and `right` is for the rest.
pub type Halves { reach: Int, cut: Size, left: List<Subtotal>, right: List<Subtotal> }
  claim is_rising(@left, @reach) and is_rising(@right, @reach)

// A subtotal from each half.
pub type Pair { pub best: Best, left_taken: u64, right_taken: u64 }

// What it costs to build the halves and to match them.
pub fn cost(pieces: [Piece], reach: Int) -> Cost {
  proved require are_valid(pieces) and reach >= 0
  claim result == budget.impossible or doublings(pieces, reach) <= 2 * max_bundles
  claim if doublings(pieces, reach) <= 46 { (Limits {}).covers(:by_halves, result) }

  // So few bundles are within the fixed allowance, and can be packed before the limits are checked.
  if bundle_count(pieces, reach) > 2 * max_bundles { return budget.impossible }
  cut = best_cut(pack(pieces, reach))

  // A list that's being built is held twice, before and after its next bundle.
  subtotals = cut.left.saturating_add(cut.right)
  Cost {
    bytes: subtotals.saturating_add(max(cut.left, cut.right)).saturating_mul(subtotal_bytes),
    steps: subtotals.saturating_mul(steps_per_subtotal),
  }
}

// A position in the bundles, and the most totals that those on each side of it could make.
data Cut { at: Size, left: Int, right: Int }

// The cut that leaves the fewest totals to list, with neither half too long for its bits. It may
// fall inside one piece's stock.
fn best_cut(bundles: [Bundle]) -> Cut {
  proved require bundles.size <= 2 * max_bundles
  claim result.at <= min(bundles.size, max_bundles) and bundles.size - result.at <= max_bundles
  claim result.left >= 1 and result.right >= 1
  claim if bundles.size <= 46 { result.left + result.right <= 1 << 24 }

  left = most_totals(bundles)
  right = most_totals(bundles.reversed()).reversed()
  earliest = max(bundles.size - max_bundles, 0)
  var best = earliest
  for at in earliest + 1..min(bundles.size, max_bundles) + 1 {
    invariant every other in earliest..at {
      min(left[best] + right[best], Int.max_value()) <= left[other] + right[other]
    }

    if left[at].saturating_add(right[at]) < left[best].saturating_add(right[best]) { best = at }
  }

  spec middle = bundles.size / 2
  prove if bundles.size <= 46 { left[middle] <= 1 << 23 and right[middle] <= 1 << 23 }
  Cut { at: best, left: left[best], right: right[best] }
}

// Item `n` is the most totals that the first `n` bundles could make.
fn most_totals(bundles: [Bundle]) -> List<Int> {
  claim result.size == bundles.size + 1 and every most in result { most >= 1 }
  claim every at, most in result { most <= 1 << at }

  var most: List<Int> = [1], of_earlier_kinds = 1, amounts = 1, stock = 0
  for at, bundle in bundles {
    invariant most.size == at + 1 and of_earlier_kinds >= 1 and amounts >= 1 and stock >= 0
    invariant of_earlier_kinds * amounts <= 1 << at
    invariant every earlier, totals in most { 1 <= totals <= 1 << earlier }

    if at > 0 and bundle.kind != bundles[at - 1].kind {
      of_earlier_kinds = most[at]
      amounts = 1
      stock = 0
    }

    // A bundle at most doubles the amounts that can be taken, and they all lie within the stock.
    stock = stock.saturating_add(bundle.count)
    amounts = min(amounts.saturating_mul(2), stock.saturating_add(1))
    most.push(of_earlier_kinds.saturating_mul(amounts))
  }

  most
}

// What `totals` costs.
pub fn totals_cost(pieces: [Piece], reach: Int) -> Cost {
  proved require are_valid(pieces) and reach >= 0
  claim result == budget.impossible or doublings(pieces, reach) <= max_bundles
  claim if doublings(pieces, reach) <= 24 { (Limits {}).covers(:by_halves, result) }

  if bundle_count(pieces, reach) > max_bundles { return budget.impossible }
  bundles = pack(pieces, reach)
  subtotals = most_totals(bundles)[bundles.size]
  Cost {
    bytes: subtotals.saturating_mul(2 * subtotal_bytes),
    steps: subtotals.saturating_mul(steps_per_subtotal),
  }
}

// Every total up to `reach` that the bundles make, in rising order. Matching two halves would save
// nothing when all the totals are wanted, so this lists the bundles as one.
pub fn totals(bundles: [Bundle], reach: Int) -> List<Int> {
  require reach >= 0
  proved require bundles.size <= max_bundles
  claim has_every_total(result, bundles, reach) and makes_each(bundles, result)

  list_totals(bundles, reach, most_totals(bundles)[bundles.size]).map(subtotal => subtotal.total)
}

// Covers the totals from 0 to `reach`.
pub fn Halves.build(bundles: [Bundle], reach: Int) -> Halves {
  require reach >= 0
  proved require bundles.size <= 2 * max_bundles
  claim result.covers(bundles, reach) and result.is_made_by(bundles)

  cut = best_cut(bundles)
  Halves {
    reach,
    cut: cut.at,
    left: list_totals(bundles[..cut.at], reach, cut.left),
    right: list_totals(bundles[cut.at..], reach, cut.right),
  }
}

// Returns a subtotal for each total up to `reach` that the bundles make, in rising order. No list
// is given room for more than `most` subtotals, which is what the estimate allowed for.
fn list_totals(bundles: [Bundle], reach: Int, most: Int) -> List<Subtotal> {
  require reach >= 0
  proved require bundles.size <= max_bundles
  claim is_rising(result, reach) and misses_nothing(result, bundles, reach)
  claim every subtotal in result { subtotal.is_from(bundles) }

  // Two lists take turns. They start with so much room that any they outgrow is given back.
  capacity = min(most, budget.least_bytes_given_back.ceil_div(subtotal_bytes))
  var subtotals = List<Subtotal>(), merged = List<Subtotal>()
  subtotals.reserve_exact(capacity)
  subtotals.push(Subtotal { total: 0, count: 0, taken: 0 })
  for at, bundle in bundles {
    proof subtotals_stay_true(subtotals, bundles[..at], bundle)
    needed = min(2 * subtotals.size, most)
    if needed > capacity { merged = [] } else { merged.clear() }
    merged.reserve_exact(max(needed, capacity))
    add_bundle(subtotals, bundle, u64(1) << at, reach, edit merged)
    swap(edit subtotals, edit merged)
  }

  subtotals
}

// Merges the subtotals as they are with the same subtotals once they've taken the bundle.
fn add_bundle(
  subtotals: [Subtotal],
  bundle: Bundle,
  bit: u64,
  reach: Int,
  edit merged: List<Subtotal>,
) {
  proved require is_rising(subtotals, reach) and merged.size == 0
  claim is_rising(merged, reach)
  claim lists_all(merged, subtotals) and lists_all_grown(merged, subtotals, bundle, reach)
  claim lists_no_others(merged, subtotals, bundle, bit)

  var copied = 0
  for at, subtotal in subtotals {
    invariant comes_before(merged, subtotals[copied..], 0)
      and comes_before(merged, subtotals[at..], bundle.total)

    // Nothing that's been passed on either side of the merge has been lost.
    invariant lists_all(merged, subtotals[..copied])
      and lists_all_grown(merged, subtotals[..at], bundle, reach)

    if subtotal.total > reach - bundle.total { break }
    grown = Subtotal {
      total: subtotal.total + bundle.total,
      count: subtotal.count + bundle.count,
      taken: subtotal.taken | bit,
    }

    while copied < subtotals.size and subtotals[copied].total < grown.total {
      invariant comes_before(merged, subtotals[copied..], 0)
        and comes_before(merged, subtotals[at..], bundle.total)

      merged.push(subtotals[copied])
      copied += 1
    }

    if copied < subtotals.size and subtotals[copied].total == grown.total {
      merged.push(if subtotals[copied].count <= grown.count { subtotals[copied] } else { grown })
      copied += 1
    } else {
      merged.push(grown)
    }
  }

  merged.extend(subtotals[copied..])
}

// The pair whose total is nearest to `target` on one side, with the fewest pieces.
pub fn Halves.nearest(self, target: Int, side: Side) -> Pair? {
  require 0 <= target <= @reach
  claim is_nearest_pair(result?.best, @left, @right, @reach, target, side)
  claim if result is some(pair) { @holds(pair) }

  var nearest: Pair? = none, edge = @right.size
  for at, left in @left {
    invariant at == @left.size or every past in edge..@right.size {
      is_past(@right[past].total, target - @left[at].total, side)
    }

    invariant is_nearest_pair(nearest?.best, @left[..at], @right, @reach, target, side)

    // The right subtotals from `edge` on take this one past the target, or up to it if we look
    // above.
    wanted = target - left.total
    while edge > 0 and is_past(@right[edge - 1].total, wanted, side) { edge -= 1 }

    right = @right.get(if side == :above { edge } else { edge - 1 }) else continue
    if right.total > @reach - left.total { continue }

    best = Best { total: left.total + right.total, count: left.count + right.count }
    if nearest is some(pair) and not is_better(best, pair.best, side) { continue }
    nearest = Pair { best, left_taken: left.taken, right_taken: right.taken }
  }

  nearest
}

fn is_past(total: Int, wanted: Int, side: Side) -> Bool {
  if side == :above { total >= wanted } else { total > wanted }
}

fn is_better(a: Best, b: Best, side: Side) -> Bool {
  if a.total == b.total { return a.count < b.count }
  if side == :above { a.total < b.total } else { a.total > b.total }
}

// The bundles that a pair stands for.
pub fn Halves.choose(self, bundles: [Bundle], pair: Pair) -> List<Bundle> {
  proved require @is_made_by(bundles) and @holds(pair)
  claim are_among(result, bundles) and add_up_to(result, pair.best)

  taken_from(bundles[..@cut], pair.left_taken) + taken_from(bundles[@cut..], pair.right_taken)
}

fn taken_from(half: [Bundle], bits: u64) -> List<Bundle> {
  proved require half.size <= max_bundles
  claim are_among(result, half)
  claim are_what_bits_make(result, half, bits)

  var taken = List<Bundle>()
  for at, bundle in half {
    invariant are_among(taken, half[..at])
    invariant are_what_bits_make(taken, half[..at], bits)

    if (bits >> at) & 1 == 1 { taken.push(bundle) }
  }

  taken
}

spec fn is_rising(subtotals: [Subtotal], reach: Int) -> Bool {
  every at in 0..subtotals.size {
    subtotals[at].total <= reach
      and every earlier in 0..at { subtotals[earlier].total < subtotals[at].total }
  }
}

spec fn comes_before(merged: [Subtotal], waiting: [Subtotal], offset: Int) -> Bool {
  merged.size == 0 or waiting.size == 0 or merged[merged.size - 1].total < waiting[0].total + offset
}

// There's a subtotal for the total, with no more pieces than this.
spec fn lists(subtotals: [Subtotal], total: Int, count: Int) -> Bool {
  any subtotal in subtotals { subtotal.total == total and subtotal.count <= count }
}

spec fn lists_all(merged: [Subtotal], subtotals: [Subtotal]) -> Bool {
  every subtotal in subtotals { lists(merged, subtotal.total, subtotal.count) }
}

spec fn lists_all_grown(
  merged: [Subtotal],
  subtotals: [Subtotal],
  bundle: Bundle,
  reach: Int,
) -> Bool {
  every subtotal in subtotals {
    total = subtotal.total + bundle.total
    total > reach or lists(merged, total, subtotal.count + bundle.count)
  }
}

spec fn Subtotal.is_grown_from(self, subtotal: Subtotal, bundle: Bundle, bit: u64) -> Bool {
  @total == subtotal.total + bundle.total
    and @count == subtotal.count + bundle.count
    and @taken == subtotal.taken | bit
}

spec fn lists_no_others(
  merged: [Subtotal],
  subtotals: [Subtotal],
  bundle: Bundle,
  bit: u64,
) -> Bool {
  every listed in merged {
    any subtotal in subtotals {
      listed == subtotal or listed.is_grown_from(subtotal, bundle, bit)
    }
  }
}

spec fn has_bit(bits: u64, at: Int) -> Bool { 0 <= at < 64 and (bits >> at) & 1 == 1 }

// The bundles whose bits are set add up to this total, with this many pieces.
spec fn bits_make(half: [Bundle], bits: u64, total: Int, count: Int) -> Bool {
  claim if result { makes(half, total, count) }

  last = half.last() else return total == 0 and count == 0
  rest = half[..half.size - 1]
  if has_bit(bits, rest.size) {
    bits_make(rest, bits, total - last.total, count - last.count)
  } else {
    bits_make(rest, bits, total, count)
  }
}

// The subtotal's bits say truly which of these bundles make it.
spec fn Subtotal.is_from(self, half: [Bundle]) -> Bool {
  bits_make(half, @taken, @total, @count) and every at in half.size..64 { not has_bit(@taken, at) }
}

spec fn are_what_bits_make(taken: [Bundle], half: [Bundle], bits: u64) -> Bool {
  every total: Int {
    every count: Int {
      if bits_make(half, bits, total, count) {
        taken.sum(bundle => bundle.total) == total and taken.sum(bundle => bundle.count) == count
      }
    }
  }
}

pub spec fn Halves.is_made_by(self, bundles: [Bundle]) -> Bool {
  @cut <= min(bundles.size, max_bundles)
    and bundles.size - @cut <= max_bundles
    and (every subtotal in @left { subtotal.is_from(bundles[..@cut]) })
    and (every subtotal in @right { subtotal.is_from(bundles[@cut..]) })
}

pub spec fn Halves.holds(self, pair: Pair) -> Bool {
  any left in @left {
    any right in @right {
      pair.left_taken == left.taken
        and pair.right_taken == right.taken
        and pair.best.total == left.total + right.total
        and pair.best.count == left.count + right.count
    }
  }
}

spec fn misses_nothing(subtotals: [Subtotal], bundles: [Bundle], reach: Int) -> Bool {
  every total in 0..=reach {
    every count in 0..=total {
      if makes(bundles, total, count) { lists(subtotals, total, count) }
    }
  }
}

pub spec fn Halves.covers(self, bundles: [Bundle], reach: Int) -> Bool {
  @reach == reach
    and @cut <= bundles.size
    and misses_nothing(@left, bundles[..@cut], reach)
    and misses_nothing(@right, bundles[@cut..], reach)
}

spec fn is_nearest_pair(
  found: Best?,
  lefts: [Subtotal],
  rights: [Subtotal],
  reach: Int,
  target: Int,
  side: Side,
) -> Bool {
  (if found is some(best) { side.has(best.total, target) and 0 <= best.total <= reach })
    and every left in lefts {
      every right in rights {
        total = left.total + right.total
        if total <= reach and side.has(total, target) {
          found is some(best) and best.beats(total, left.count + right.count, side)
        }
      }
    }
}
