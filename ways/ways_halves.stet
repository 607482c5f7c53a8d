// Counts ways by listing the total of every selection from each half of the pieces, and counting
// the pairs that add up to the target.

import big { Integer, Nat }
import sorted/numbers { sort_ints }
import ../budget { Cost }
import ../supply { Piece }

const steps_per_total = 25

// Counts the selections from two lists of pieces that together make `target`.
data Match { left: List<Piece>, right: List<Piece>, target: Int }

// Each selection is counted by exactly one of the matches.
pub type Plan { matches: [Match; 2] }

// There has to be a piece, and each one's stock has to be at least 1 and within the target.
//
// Whole pieces may not divide evenly, so the one with the largest stock is shared. An amount of it
// is a number of full blocks, from the right half, and the loose pieces that are left, from the
// left half. The amounts that take every full block have fewer loose pieces to draw on, so they're
// matched apart.
pub fn Plan.new(pieces: [Piece], target: Int) -> Plan {
  shared_at = pieces.find_max_by(piece => piece.stock) else panic("there are no pieces")
  Piece { size, stock } = pieces[shared_at]

  var left = List<Piece>(), right = List<Piece>(), left_count = 1, right_count = 1
  for at, piece in pieces {
    if at == shared_at { continue }
    if left_count <= right_count {
      left.push(piece)
      left_count = left_count.saturating_mul(piece.stock.saturating_add(1))
    } else {
      right.push(piece)
      right_count = right_count.saturating_mul(piece.stock.saturating_add(1))
    }
  }

  // Any block size gives the right count. This one makes the two halves about equally long.
  block = (F64(stock) * F64(right_count) / F64(left_count)).sqrt().round().to_int_clamped(1, stock)
  blocks = stock / block
  short_of_every_block = Match {
    left: left + [Piece { size, stock: block - 1 }],
    right: right + [Piece { size: size * block, stock: blocks - 1 }],
    target,
  }

  with_every_block = Match {
    left: left + [Piece { size, stock: stock % block }],
    right,
    target: target - size * block * blocks,
  }

  Plan { matches: [short_of_every_block, with_every_block] }
}

pub fn Plan.cost(self) -> Cost {
  listed = @matches[0].listed_count().saturating_add(@matches[1].listed_count())
  Cost {
    bytes: max(@matches[0].held_count(), @matches[1].held_count()).saturating_mul(8),
    steps: listed.saturating_mul(steps_per_total),
  }
}

// The most totals that it holds at once. A sort may need a second copy of its list, and the left
// list is sorted before the right one is made.
fn Match.held_count(self) -> Int {
  left = selection_count(@left)
  left.saturating_add(max(left, selection_count(@right).saturating_mul(2)))
}

// The most totals that its two lists hold.
fn Match.listed_count(self) -> Int {
  selection_count(@left).saturating_add(selection_count(@right))
}

fn selection_count(pieces: [Piece]) -> Int {
  var count = 1
  for piece in pieces { count = count.saturating_mul(piece.stock.saturating_add(1)) }
  count
}

pub fn Plan.count(self) -> Nat {
  Integer.from_i128(@matches[0].count() + @matches[1].count()).magnitude
}

fn Match.count(self) -> i128 {
  left = list_totals(@left, @target)
  right = list_totals(@right, @target)

  // `right[start..end]` are the totals that complete the current left one.
  var ways: i128 = 0, start = right.size, end = right.size
  for total in left {
    wanted = @target - total
    while end > 0 and right[end - 1] > wanted { end -= 1 }
    while start > 0 and right[start - 1] >= wanted { start -= 1 }
    ways += end - start
  }

  ways
}

// The total of each selection that's within `reach`, in rising order and with its repeats.
fn list_totals(pieces: [Piece], reach: Int) -> List<Int> {
  var totals: List<Int> = [0]
  totals.reserve(selection_count(pieces) - 1)
  for piece in pieces {
    for at in 0..totals.size {
      var total = totals[at]
      for _ in 0..piece.stock {
        if total > reach - piece.size { break }
        total += piece.size
        totals.push(total)
      }
    }
  }

  sort_ints(edit totals)
  totals
}
