// A slow, plain version for the tests to compare with. It tries every selection, and calls none of
// the package's code.

import ./missing { Gap }
import ./ranking/matches { Request, Shortlist }
import ./supply { Piece, Selection }

// What one selection comes to. An i128 holds the totals that an Int can't.
pub data Outcome { total: i128, piece_count: Int }

pub fn every_outcome(pieces: [Piece]) -> List<Outcome> {
  var outcomes: List<Outcome> = [Outcome { total: 0, piece_count: 0 }]
  for piece in pieces {
    outcomes = outcomes.flat_map(before => List.filled_by(piece.stock + 1, count => Outcome {
      total: before.total + i128(piece.size) * i128(count),
      piece_count: before.piece_count + count,
    }))
  }

  outcomes
}

// For a supply that has too many selections to try them all.
pub fn outcomes_of_two_at_most(pieces: [Piece]) -> List<Outcome> {
  var outcomes: List<Outcome> = [Outcome { total: 0, piece_count: 0 }]
  for at, piece in pieces {
    for count in 1..=min(piece.stock, 2) {
      outcomes.push(Outcome { total: i128(piece.size) * i128(count), piece_count: count })
    }

    for other in pieces[..at] {
      if piece.stock == 0 or other.stock == 0 { continue }
      outcomes.push(Outcome { total: i128(piece.size) + i128(other.size), piece_count: 2 })
    }
  }

  outcomes
}

// The best outcome for each total up to `highest`, from a table that takes one piece at a time.
// It's for stocks that are too large to try every selection.
pub fn best_outcomes(pieces: [Piece], highest: Int) -> List<Outcome> {
  var fewest: List<Int?> = List.filled_by(highest + 1, total => if total == 0 { 0 } else { none })
  for piece in pieces {
    for _ in 0..min(piece.stock, highest / piece.size) {
      for total in reverse piece.size..=highest {
        before = fewest[total - piece.size] else continue
        fewest[total] = min(before + 1, fewest[total] else Int.max_value())
      }
    }
  }

  var outcomes = List<Outcome>()
  for total, count in fewest {
    if count is some(piece_count) { outcomes.push(Outcome { total, piece_count }) }
  }

  outcomes
}

// The outcome with this total that has the fewest pieces.
pub fn best_at(outcomes: [Outcome], total: i128) -> Outcome? {
  copy try outcomes.filter(outcome => outcome.total == total).min_by(outcome => outcome.piece_count)
}

pub fn best_below(outcomes: [Outcome], target: i128) -> Outcome? {
  best_at(
    outcomes,
    try outcomes.map(outcome => outcome.total).filter(total => total <= target).max(),
  )
}

pub fn best_above(outcomes: [Outcome], target: i128) -> Outcome? {
  best_at(
    outcomes,
    try outcomes.map(outcome => outcome.total).filter(total => total >= target).min(),
  )
}

// Looks at each total in turn. One that can't be made adds to the gap before it, or starts another.
pub fn gaps(outcomes: [Outcome], up_to: Int) -> List<Gap> {
  made = Set.of(outcomes.map(outcome => outcome.total))
  var found = List<Gap>()
  for total in 0..=up_to {
    if made.has(total) { continue }
    if found.last()?.last == total - 1 {
      found[found.size - 1].last = total
    } else {
      found.push(Gap { first: total, last: total })
    }
  }

  found
}

// Lists every match, sorts them in the order that README.md gives, and takes the first few.
pub fn shortlist(pieces: [Piece], request: Request) -> Shortlist {
  var every_counts: List<List<Int>> = [[]]
  for piece in pieces {
    every_counts =
      every_counts.flat_map(counts => List.filled_by(piece.stock + 1, count => counts + [count]))
  }

  var found = List<Selection>()
  for counts in every_counts {
    var total: i128 = 0
    for at, count in counts { total += i128(pieces[at].size) * i128(count) }
    if request.lowest <= total <= request.highest and counts.sum() <= request.max_pieces {
      found.push(Selection { total: Int(total), piece_count: counts.sum(), counts })
    }
  }

  found.sort_by(selection => {
    offset = i128(selection.total) - i128(request.target)
    distance = max(offset, -offset)
    first_keys = match request.order {
      :closest_first => (distance, i128(selection.piece_count))
      :fewest_first => (i128(selection.piece_count), distance)
    }

    (first_keys, selection.total, selection.counts.map(count => -count))
  })

  Shortlist { selections: found.first_items(request.wanted), has_more: found.size > request.wanted }
}

// Expects a selection to be within the stock and to state its sums truly, and returns those.
pub fn audit(pieces: [Piece], answer: Selection?) -> Outcome? {
  selection = try answer
  expect selection.counts.size == pieces.size
  var total: i128 = 0
  for at, count in selection.counts {
    expect 0 <= count <= pieces[at].stock
    total += i128(pieces[at].size) * i128(count)
  }

  expect selection.total == total and selection.piece_count == selection.counts.sum()
  Outcome { total, piece_count: selection.piece_count }
}

// Sizes this small make many selections share a total.
pub data SmallPiece { size: Int, stock: Int } where 1 <= size <= 14 and 0 <= stock <= 5
pub type SmallSupply = List<SmallPiece> where it.size <= 4

pub fn scaled(supply: [SmallPiece], unit: Int) -> List<Piece> {
  supply.map(piece => Piece { size: piece.size * unit, stock: piece.stock })
}

// Every target from just below 0 to just past the whole stock.
pub fn every_target(pieces: [Piece]) -> List<Int> {
  List.filled_by(pieces.sum(piece => piece.size * piece.stock) + 5, at => at - 2)
}

pub fn pieces_of(sizes_and_stocks: [(Int, Int)]) -> List<Piece> {
  sizes_and_stocks.map(((size, stock)) => Piece { size, stock })
}

// Any size at all, so that sums overflow.
pub data WildPiece { size: Int, stock: Int } where size >= 1 and 0 <= stock <= 3
pub type WildSupply = List<WildPiece> where it.size <= 4
