// Most of a large target is made of the largest pieces. This sets those aside, so that a search
// only has to make the rest, which doesn't grow with the target.
//
// Two sizes can be traded for each other at a common multiple, as five of 6 for three of 10. A
// trade up to the larger size keeps the total, and adds no pieces. So if an entry has enough stock
// left for a trade, each smaller one need only be used for less than a trade, and the larger ones
// can't give more than their stock. Whatever is still missing has to come from the entry itself.

import ./supply { Piece, Selection, are_valid }

// Every two entries are compared before the limits are checked, which is only quick for so many.
const max_entries = 64

// `taken` is set aside, and `rest` is the stock that's left.
pub data Bulk { taken: Selection, rest: List<Piece> }

// Sets aside pieces that some best selection has, for the target and for the nearest total on each
// side of it. Returns none if there are too many entries, or the target is less than a trade.
pub fn set_aside(pieces: [Piece], target: Int) -> Bulk? {
  proved require are_valid(pieces) and target >= 0

  if pieces.size > max_entries { return none }
  trade = try largest_trade(pieces, target)

  var counts = List<Int>(), rest = List<Piece>(), total = 0, piece_count = 0
  for kind, piece in pieces {
    count = sure_count(pieces, kind, target, trade)
    counts.push(count)
    rest.push(Piece { ..piece, stock: piece.stock - count })
    total += count * piece.size
    piece_count += count
  }

  Bulk { taken: Selection { total, piece_count, counts }, rest }
}

// Adds what was set aside to a selection from the rest.
pub fn Bulk.added_to(self, found: Selection) -> Selection {
  Selection {
    total: @taken.total + found.total,
    piece_count: @taken.piece_count + found.piece_count,
    counts: List.filled_by(found.counts.size, kind => @taken.counts[kind] + found.counts[kind]),
  }
}

// The largest least common multiple of two sizes, or none if that's more than `target`.
fn largest_trade(pieces: [Piece], target: Int) -> Int? {
  proved require are_valid(pieces)

  var largest = 0
  for at, piece in pieces {
    for other in pieces[..at + 1] {
      multiple = try (piece.size / piece.size.gcd(other.size)).checked_mul(other.size)
      if multiple > target { return none }
      largest = max(largest, multiple)
    }
  }

  largest
}

// How many of one entry a best selection can be sure to take.
fn sure_count(pieces: [Piece], kind: Size, target: Int, trade: Int) -> Int {
  proved require are_valid(pieces) and kind < pieces.size and target >= 0 and trade >= 0

  piece = pieces[kind]
  var missing = target
  for at, other in pieces {
    if at == kind { continue }
    most = if outranks(other, at, piece, kind) {
      other.size.saturating_mul(other.stock)
    } else {
      trade
    }

    missing -= min(most, missing)
  }

  // Once there's too little stock left for a trade, the smaller entries may give any amount.
  min(missing / piece.size, max(piece.stock - trade / piece.size, 0))
}

// Trades go up to the larger size, and between two entries of one size, to the earlier.
fn outranks(piece: Piece, at: Int, other: Piece, other_at: Int) -> Bool {
  piece.size > other.size or (piece.size == other.size and at < other_at)
}
