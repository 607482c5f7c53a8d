// Leaves out the stock that no match could take, so that it costs a shortlist next to nothing.

import ../supply { Piece }
import ./matches { Request, Sums }

// The entries that a match could take some of, each with the most that it could take.
pub fn entries(pieces: [Piece], request: Request) -> List<Piece> {
  pieces
    .map(piece => Piece { ..piece, stock: stock_of(piece, request) })
    .into_filtered(piece => piece.stock > 0)
}

// Turns a count for each of those entries into a count for each piece.
pub fn spread(counts: [Int], pieces: [Piece], request: Request) -> List<Int> {
  var spread_out = List.filled(pieces.size, 0), used = 0
  for at, piece in pieces {
    if stock_of(piece, request) == 0 { continue }
    spread_out[at] = counts[used]
    used += 1
  }

  spread_out
}

fn stock_of(piece: Piece, request: Request) -> Int {
  request.most_of(piece, Sums { total: 0, count: 0 })
}
