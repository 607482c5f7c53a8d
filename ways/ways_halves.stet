// Counts ways by listing the total of every selection from each half of the pieces, and counting
// the pairs that add up to the target.

part lemmas/ways_halves

import big { Integer, Nat }
import sorted/numbers { sort_ints }
import ../budget { Cost, Limits }
import ../lists { followed_by }
import ../supply { Piece, are_trimmed, are_valid, selection_count, stock_of, ways_to, ways_with }
import ./lemmas/ways_to as facts

const steps_per_total = 25

// Counts the selections from two lists of pieces that together make `target`.
type Match { left: List<Piece>, right: List<Piece>, target: Int }
  claim are_valid(@left) and are_valid(@right) and @target >= 0

// Each selection is counted by exactly one of the matches.
pub type Plan { matches: [Match; 2] }

// Whole pieces may not divide evenly, so the one with the largest stock is shared. An amount of it
// is a number of full blocks, from the right half, and the loose pieces that are left, from the
// left half. The amounts that take every full block have fewer loose pieces to draw on, so they're
// matched apart.
pub fn Plan.new(pieces: [Piece], target: Int) -> Plan {
  proved require pieces.size >= 1 and are_valid(pieces)
  proved require are_trimmed(pieces, target)
  claim result.ways() == ways_to(pieces, target)
  claim if stock_of(pieces) <= 24 {
    result.matches[0].is_short() and result.matches[1].is_short()
  }

  shared_at = pieces.find_max_by(piece => piece.stock) else panic("there are no pieces")
  Piece { size, stock } = pieces[shared_at]

  var left = List<Piece>(), right = List<Piece>(), left_count = 1, right_count = 1

  // A plan is made before the limits are checked, so its lists have to be within the allowance for
  // each entry. They wouldn't be if they grew by doubling.
  left.reserve_exact(pieces.size)
  right.reserve_exact(pieces.size)
  for at, piece in pieces {
    invariant stock_of(left) + stock_of(right) + (if shared_at < at { stock } else { 0 })
      == stock_of(pieces[..at])
    invariant are_valid(left) and are_valid(right)
    invariant is_permutation(
      right + left + if shared_at < at { [pieces[shared_at]] } else { [] },
      pieces[..at],
    )

    if at == shared_at { continue }
    if left_count <= right_count {
      left.push(piece)
      left_count = left_count.saturating_mul(piece.stock.saturating_add(1))
    } else {
      right.push(piece)
      right_count = right_count.saturating_mul(piece.stock.saturating_add(1))
    }
  }

  // Any block size gives the right count. This one makes the two halves about equally long.
  block = (F64(stock) * F64(right_count) / F64(left_count)).sqrt().round().to_int_clamped(1, stock)
  blocks = stock / block
  loose = Piece { size, stock: block - 1 }
  in_blocks = Piece { size: size * block, stock: blocks - 1 }
  short_of_every_block = Match {
    left: followed_by(left, loose, capacity: left.size + 1),
    right: followed_by(right, in_blocks, capacity: right.size + 1),
    target,
  }

  with_every_block = Match {
    left: left + [Piece { size, stock: stock % block }],
    right,
    target: target - size * block * blocks,
  }

  proof matches_count_each_way_once(
    pieces,
    target,
    pieces[shared_at],
    block,
    short_of_every_block,
    with_every_block,
  )
  Plan { matches: [short_of_every_block, with_every_block] }
}

pub fn Plan.cost(self) -> Cost {
  claim if @matches[0].is_short() and @matches[1].is_short() {
    (Limits {}).covers(:by_halves, result)
  }

  listed = @matches[0].listed_count().saturating_add(@matches[1].listed_count())
  Cost {
    bytes: max(@matches[0].held_count(), @matches[1].held_count()).saturating_mul(8),
    steps: listed.saturating_mul(steps_per_total),
  }
}

// The most totals that it holds at once. A sort may need a second copy of its list, and the left
// list is sorted before the right one is made.
fn Match.held_count(self) -> Int {
  left = selection_count(@left)
  left.saturating_add(max(left, selection_count(@right).saturating_mul(2)))
}

// The most totals that its two lists hold.
fn Match.listed_count(self) -> Int {
  selection_count(@left).saturating_add(selection_count(@right))
}

pub fn Plan.count(self) -> Nat {
  claim result.value() == @ways()

  Integer.from_i128(@matches[0].count() + @matches[1].count()).magnitude
}

fn Match.count(self) -> i128 {
  claim result == @ways()

  left = list_totals(@left, @target)
  right = list_totals(@right, @target)

  // `right[start..end]` are the totals that complete the current left one.
  var ways: i128 = 0, start = right.size, end = right.size
  for at, total in left {
    invariant ways == completions(left[..at], @right, @target)
    invariant 0 <= start <= right.size and 0 <= end <= right.size
    invariant at == left.size or every past in end..right.size { right[past] > @target - left[at] }
    invariant at == left.size
      or every past in start..right.size { right[past] >= @target - left[at] }

    wanted = @target - total
    while end > 0 and right[end - 1] > wanted { end -= 1 }
    while start > 0 and right[start - 1] >= wanted { start -= 1 }
    proof run_holds_every_repeat(right, start, end, wanted)
    proof repeats_are_ways(right, @right, @target, wanted)
    ways += end - start
  }

  proof listed_totals_complete(left, @left, @target, @right, @target)
  ways
}

// The total of each selection that's within `reach`, in rising order and with its repeats.
fn list_totals(pieces: [Piece], reach: Int) -> List<Int> {
  proved require are_valid(pieces) and reach >= 0
  claim is_permutation(result, totals_of(pieces, reach))
  claim every at, total in result {
    total >= 0 and every earlier in 0..at { result[earlier] <= total }
  }

  // It starts with so much room that any list it outgrows is given back.
  var totals = List<Int>()
  totals.reserve_exact(min(selection_count(pieces), budget.least_bytes_given_back / 8))
  totals.push(0)
  for done, piece in pieces {
    invariant totals == totals_of(pieces[..done], reach)

    totals.reserve_exact(grown_count(totals, piece, reach))
    spec before = totals
    for at in 0..totals.size {
      invariant totals == before + all_grown(before[..at], piece, reach)

      spec earlier = totals
      var total = totals[at]
      for taken in 0..piece.stock {
        invariant total == before[at] + taken * piece.size
        invariant totals == earlier + grown(before[at], piece.size, taken, reach)

        if total > reach - piece.size {
          proof no_more_fit(before[at], piece.size, taken, piece.stock, reach)
          break
        }

        total += piece.size
        totals.push(total)
      }
    }
  }

  sort_ints(edit totals)
  totals
}

// How many totals a piece adds to a list. When few pieces fit within `reach`, that's far below what
// the estimate allows for, which may be more memory than the machine has.
fn grown_count(totals: [Int], piece: Piece, reach: Int) -> Int {
  whole_stock = piece.size.saturating_mul(piece.stock)
  var count = 0
  for total in totals {
    // Most totals have room for the whole stock, and a division for each would be slow.
    distance = reach - total
    count = count.saturating_add(
      if distance > whole_stock { piece.stock } else { piece.usable_stock(distance) }
    )
  }

  count
}

// The number that `count` has to return.
pub spec fn Plan.ways(self) -> Int { @matches[0].ways() + @matches[1].ways() }

spec fn Match.is_short(self) -> Bool { stock_of(@left) <= 24 and stock_of(@right) <= 24 }

spec fn Match.ways(self) -> Int { ways_to(@right + @left, @target) }

// The total of each selection that's within `reach`, in the order that they're found.
spec fn totals_of(pieces: [Piece], reach: Int) -> [Int] {
  claim if are_valid(pieces) {
    every total in result { total >= 0 }
  }

  last = pieces.last() else return [0]
  before = totals_of(pieces[..pieces.size - 1], reach)
  before + all_grown(before, last, reach)
}

spec fn all_grown(totals: [Int], piece: Piece, reach: Int) -> [Int] {
  claim if piece.size >= 1 and every total in totals { total >= 0 } {
    every total in result { total >= 0 }
  }

  last = totals.last() else return []
  all_grown(totals[..totals.size - 1], piece, reach) + grown(last, piece.size, piece.stock, reach)
}

// What a total becomes with from 1 to `most` more pieces of this size, as far as `reach`.
spec fn grown(total: Int, size: Int, most: Int, reach: Int) -> [Int] {
  claim if size >= 1 {
    every larger in result { larger > total }
  }

  if most <= 0 { return [] }
  fewer = grown(total, size, most - 1, reach)
  if total + most * size <= reach { fewer + [total + most * size] } else { fewer }
}

// The ways to get from any of these totals to the target, with the other pieces.
spec fn completions(totals: [Int], others: [Piece], target: Int) -> Int {
  totals.sum(total => ways_to(others, target - total))
}
