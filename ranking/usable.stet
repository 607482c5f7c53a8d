// Leaves out the stock that no match could take, so that it costs a shortlist next to nothing.

part lemmas/usable

import ../supply { Piece, are_valid, is_in_stock, total_of }
import ./matches { Request, are_single, takes_more_first }
import ./prefixes

// The entries that a match could take some of, each with the most that it could take.
pub fn entries(pieces: [Piece], request: Request) -> List<Piece> {
  proved require can_narrow(pieces, request)
  claim result == usable_part(pieces, request)

  pieces
    .map(piece => Piece {
      ..piece,
      stock: min(piece.usable_stock(request.highest), request.max_pieces),
    })
    .into_filtered(piece => piece.stock > 0)
}

// Turns a count for each of those entries into a count for each piece.
pub fn spread(counts: [Int], pieces: [Piece], request: Request) -> List<Int> {
  proved require can_narrow(pieces, request) and is_in_stock(usable_part(pieces, request), counts)
  claim is_spread(result, counts, pieces, request)

  var full = List<Int>(), used = 0
  full.reserve_exact(pieces.size)
  for at, piece in pieces {
    invariant used == usable_part(pieces[..at], request).size and used <= counts.size
    invariant is_spread(full, counts[..used], pieces[..at], request)

    proof entries_keep_their_order(pieces, request, at + 1)
    if min(piece.usable_stock(request.highest), request.max_pieces) > 0 {
      full.push(counts[used])
      used += 1
    } else {
      full.push(0)
    }
  }

  full
}

pub spec fn can_narrow(pieces: [Piece], request: Request) -> Bool {
  are_valid(pieces) and request.is_valid() and request.highest >= 0
}

spec fn most_usable(piece: Piece, request: Request) -> Int {
  min(min(piece.stock, request.highest / max(piece.size, 1)), request.max_pieces)
}

pub spec fn usable_part(pieces: [Piece], request: Request) -> [Piece] {
  claim if are_single(pieces) { are_single(result) }
  claim result.size <= pieces.size and if are_valid(pieces) { are_valid(result) }
  claim result == pieces
    .map(piece => Piece { ..piece, stock: most_usable(piece, request) })
    .filter(piece => piece.stock > 0)

  last = pieces.last() else return []
  rest = usable_part(pieces[..pieces.size - 1], request)
  stock = most_usable(last, request)
  if stock > 0 { rest + [Piece { ..last, stock }] } else { rest }
}

// `full` takes these counts of the usable entries, and nothing of the others.
pub spec fn is_spread(full: [Int], counts: [Int], pieces: [Piece], request: Request) -> Bool {
  claim if result {
    full.size == pieces.size and counts.size == usable_part(pieces, request).size
  }

  piece = pieces.last() else return full.size == 0 and counts.size == 0
  taken = full.last() else return false
  most = most_usable(piece, request)
  if most <= 0 {
    return taken == 0
      and is_spread(full[..full.size - 1], counts, pieces[..pieces.size - 1], request)
  }

  0 <= taken <= most
    and counts.last() == taken
    and is_spread(
      full[..full.size - 1],
      counts[..counts.size - 1],
      pieces[..pieces.size - 1],
      request,
    )
}
