// How far past a target the next total can be, which decides how far a search has to reach.

part lemmas/overshoot

import ../supply {
  Piece, Selection, are_valid, can_make_between, is_in_stock, total_of, whole_total,
}

// Adding the pieces that are smaller than `target`, one at a time, passes it by at most this much.
// Returns none if all of those together fall short.
pub fn worst(pieces: [Piece], target: Int) -> Int? {
  proved require are_valid(pieces) and target >= 1
  claim if result is some(overshoot) {
    overshoot >= 0 and can_make_between(pieces, target, target + overshoot)
  } else {
    needs_a_large_piece(pieces, target)
  }

  claim if result is some(overshoot) { overshoot < target }

  var missing = target, largest = 1
  for at, piece in pieces {
    invariant largest >= 1 and missing == max(target - small_total(pieces[..at], target), 0)

    if piece.size >= target or piece.stock == 0 { continue }
    missing -= min(piece.size.saturating_mul(piece.stock), missing)
    largest = max(largest, piece.size)
  }

  if missing == 0 {
    proof small_pieces_come_close(pieces, target, largest)
    return largest - 1
  }

  proof small_pieces_fall_short(pieces, target)
  none
}

// The smallest piece that reaches `target` by itself. It may be far too large for a table to cover.
pub fn smallest_large_piece(pieces: [Piece], target: Int) -> Selection? {
  claim if result is some(found) {
    found.is_honest(pieces) and found.total >= target and found.piece_count == 1
  }

  claim every piece in pieces {
    if is_large(piece, target) { result is some(found) and found.total <= piece.size }
  }

  proved require are_valid(pieces)

  var smallest: Size? = none
  for at, piece in pieces {
    invariant if smallest is some(kind) { kind < at and is_large(pieces[kind], target) }

    if piece.size < target or piece.stock == 0 { continue }
    if smallest is some(other) and pieces[other].size <= piece.size { continue }
    smallest = at
  }

  kind = try smallest
  var counts = List.filled(pieces.size, 0)
  counts[kind] = 1
  proof supply.total_of_one(pieces, counts, kind)
  Selection { total: pieces[kind].size, piece_count: 1, counts }
}

pub spec fn is_large(piece: Piece, target: Int) -> Bool { piece.stock > 0 and piece.size >= target }

// Every selection that reaches the target is at least as large as some piece that does so alone.
pub spec fn needs_a_large_piece(pieces: [Piece], target: Int) -> Bool {
  every counts: List<Int> {
    if is_in_stock(pieces, counts) and total_of(pieces, counts) >= target {
      holds_a_large_piece(pieces, counts, target)
    }
  }
}

pub spec fn holds_a_large_piece(pieces: [Piece], counts: [Int], target: Int) -> Bool {
  counts.sum() >= 1 and any piece in pieces {
    is_large(piece, target) and piece.size <= total_of(pieces, counts)
  }
}

// What the whole stock of the pieces that are smaller than `target` adds up to.
spec fn small_total(pieces: [Piece], target: Int) -> Int {
  last = pieces.last() else return 0
  small_total(pieces[..pieces.size - 1], target)
    + if last.size < target { last.size * last.stock } else { 0 }
}

spec fn bounds_small_pieces(pieces: [Piece], target: Int, largest: Int) -> Bool {
  every piece in pieces {
    piece.size >= target or piece.stock == 0 or piece.size <= largest
  }
}
