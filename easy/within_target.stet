// Leaves out the entries that have no stock or are larger than the target, so that they can't make
// an easy problem look hard.

part lemmas/within_target

import ../search/overshoot { holds_a_large_piece }
import ../supply { Piece, Selection, are_valid, is_in_stock, stock_of, total_of, whole_total }
import ./bulk { has_small_sizes }

// The usable entries, with all their stock, since the total above a target may need it.
pub fn entries(pieces: [Piece], target: Int) -> List<Piece> {
  claim result == usable_part(pieces, target)

  (copy pieces).into_filtered(piece => is_usable(piece, target))
}

// Turns a selection from those entries into one that has a count for each piece.
pub fn spread(found: Selection, pieces: [Piece], target: Int) -> Selection {
  proved require are_valid(pieces) and found.is_honest(usable_part(pieces, target))
  claim result.is_honest(pieces)
  claim result.total == found.total and result.piece_count == found.piece_count

  var counts = List<Int>(), used = 0
  counts.reserve_exact(pieces.size)
  for at, piece in pieces {
    invariant used == usable_part(pieces[..at], target).size and used <= found.counts.size
    invariant is_in_stock(pieces[..at], counts) and counts.sum() == found.counts[..used].sum()
    invariant total_of(pieces[..at], counts)
      == total_of(usable_part(pieces[..at], target), found.counts[..used])

    proof entries_keep_their_order(pieces, target, at + 1)
    if is_usable(piece, target) {
      counts.push(found.counts[used])
      used += 1
    } else {
      counts.push(0)
    }
  }

  Selection { total: found.total, piece_count: found.piece_count, counts }
}

fn is_usable(piece: Piece, target: Int) -> Bool { piece.stock > 0 and piece.size <= target }

pub spec fn usable_part(pieces: [Piece], target: Int) -> [Piece] {
  claim result == pieces.filter(piece => piece.stock > 0 and piece.size <= target)
  claim result.size <= pieces.size and if are_valid(pieces) { are_valid(result) }

  last = pieces.last() else return []
  rest = usable_part(pieces[..pieces.size - 1], target)
  if last.stock > 0 and last.size <= target { rest + [last] } else { rest }
}
