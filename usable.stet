// Leaves out the entries that a call can't use, so that they cost it next to nothing and can't make
// an easy problem look hard. Every call leaves out those that have no stock, or are larger than the
// highest total that it's asked about. The calls differ in how much they keep of the others.

part lemmas/usable

import ./easy/bulk { has_small_sizes }
import ./ranking/matches { takes_more_first }
import ./ranking/prefixes
import ./search/overshoot { holds_a_large_piece }
import ./supply {
  Piece, Selection, are_single, are_trimmed, are_valid, is_in_stock, stock_of, total_of,
  whole_total,
}

// How much of a usable entry's stock is kept.
//
// - `nearest` keeps it `whole`, since the total above a target can take more of a piece than fits
//   within it, as three of 4 do above 9. `fewest` does too, so that both calls take the same
//   shortcuts.
// - `count_ways` and `shortlist` never look past `highest`, and their costs grow with the stock. So
//   theirs is `trimmed` to what fits, and a shortlist's to its cap on pieces as well.
//
// `reachable` and `gaps` need no list of entries, and `bundles.pack` skips what they can't use.
pub type Rule = whole(target: Int) | trimmed(highest: Int, max_pieces: Int)

// The usable entries, in order, each with the stock that's kept.
pub fn entries(pieces: [Piece], rule: Rule) -> List<Piece> {
  proved require rule is :whole(_) or can_narrow(pieces, rule)
  claim result == usable_part(pieces, rule)

  pieces
    .map(piece => Piece { ..piece, stock: kept_stock(piece, rule) })
    .into_filtered(piece => piece.stock > 0)
}

// Turns a count for each of those entries into a count for each piece.
pub fn spread(counts: [Int], pieces: [Piece], rule: Rule) -> List<Int> {
  proved require can_narrow(pieces, rule) and is_in_stock(usable_part(pieces, rule), counts)
  claim is_spread(result, counts, pieces, rule)

  var full = List<Int>(), used = 0
  full.reserve_exact(pieces.size)
  for at, piece in pieces {
    invariant used == usable_part(pieces[..at], rule).size and used <= counts.size
    invariant is_spread(full, counts[..used], pieces[..at], rule)

    proof entries_keep_their_order(pieces, rule, at + 1)
    if kept_stock(piece, rule) > 0 {
      full.push(counts[used])
      used += 1
    } else {
      full.push(0)
    }
  }

  full
}

// The same for a whole selection.
pub fn spread_selection(found: Selection, pieces: [Piece], rule: Rule) -> Selection {
  proved require can_narrow(pieces, rule) and found.is_honest(usable_part(pieces, rule))
  claim result.is_honest(pieces)
  claim result.total == found.total and result.piece_count == found.piece_count

  counts = spread(found.counts, pieces, rule)
  proof spreading_keeps_sums(counts, found.counts, pieces, rule)
  Selection { total: found.total, piece_count: found.piece_count, counts }
}

fn kept_stock(piece: Piece, rule: Rule) -> Int {
  match rule {
    :whole(target) => if piece.size <= target { piece.stock } else { 0 }
    :trimmed(highest, max_pieces) => min(piece.usable_stock(highest), max_pieces)
  }
}

// The claims are written in these terms. They don't call the code above, so that one slip can't
// change both.

pub spec fn can_narrow(pieces: [Piece], rule: Rule) -> Bool {
  are_valid(pieces) and if rule is :trimmed(highest, max_pieces) { min(highest, max_pieces) >= 0 }
}

spec fn most_usable(piece: Piece, rule: Rule) -> Int {
  match rule {
    :whole(target) => if piece.size > target { 0 } else { piece.stock }
    :trimmed(highest, max_pieces) => min(min(piece.stock, highest / max(piece.size, 1)), max_pieces)
  }
}

pub spec fn usable_part(pieces: [Piece], rule: Rule) -> [Piece] {
  claim if are_single(pieces) { are_single(result) }
  claim result.size <= pieces.size
  claim if are_valid(pieces) { are_valid(result) and stock_of(result) <= stock_of(pieces) }
  claim if rule is :trimmed(highest, _) and are_valid(pieces) { are_trimmed(result, highest) }
  claim result == pieces
    .map(piece => Piece { ..piece, stock: most_usable(piece, rule) })
    .filter(piece => piece.stock > 0)

  last = pieces.last() else return []
  rest = usable_part(pieces[..pieces.size - 1], rule)
  stock = most_usable(last, rule)
  if stock > 0 { rest + [Piece { ..last, stock }] } else { rest }
}

// `full` takes these counts of the usable entries, and nothing of the others.
pub spec fn is_spread(full: [Int], counts: [Int], pieces: [Piece], rule: Rule) -> Bool {
  claim if result {
    full.size == pieces.size and counts.size == usable_part(pieces, rule).size
  }

  piece = pieces.last() else return full.size == 0 and counts.size == 0
  taken = full.last() else return false
  most = most_usable(piece, rule)
  if most <= 0 {
    return taken == 0 and is_spread(full[..full.size - 1], counts, pieces[..pieces.size - 1], rule)
  }

  0 <= taken <= most
    and counts.last() == taken
    and is_spread(full[..full.size - 1], counts[..counts.size - 1], pieces[..pieces.size - 1], rule)
}
