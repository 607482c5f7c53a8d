// The helpers for the calls that test/costs.sh and test/memory.sh measure. Those scripts run their
// lines against this file, so they can use whatever it defines or imports.

import ../tests/helpers { estimate, run_at_estimate, shortlist_up_to }
import ../totals {
  BadPiece, BadRequest, Limits, Method, Piece, TooLarge, TotalOverflow, count_ways, fewest, gaps,
  nearest, reachable, shortlist,
}
import ./peak { allowance }
import ./supplies { coins, endless, repeating, singles, with_giant, with_odd_piece }

// Goes through all the gaps, so that reading them is measured too.
pub fn read_gaps(pieces: [Piece], up_to: Int, limits: Limits) -> Int {
  gaps(pieces, up_to, limits).count()
}

// Each size is more than all the stock before it, so no two selections have the same total.
pub fn stocked(stocks: [Int]) -> List<Piece> {
  List.filled_by(stocks.size, at => Piece { size: 1 << (9 * at), stock: stocks[at] })
}

// Makes the call, and returns the most heap that it and its pieces may have held.
pub fn memory_allowed<R>(
  pieces: [Piece],
  max_bytes: Int,
  call: fn([Piece], Limits) -> R fails BadPiece | BadRequest | TooLarge | TotalOverflow,
) -> Int {
  if_refused = 16 * pieces.size + allowance(pieces)
  _ = call(pieces, Limits { max_bytes }) catch TooLarge(_) { return if_refused }
  if_refused + max_bytes
}

// The same, for a call that has just the memory that a refusal says the method needs.
pub fn memory_at_estimate<R>(
  pieces: [Piece],
  method: Method,
  call: fn([Piece], Limits) -> R fails BadPiece | BadRequest | TooLarge | TotalOverflow,
) -> Int {
  var max_bytes = 0
  _ = call(pieces, Limits { max_bytes }) catch TooLarge(_) {
    max_bytes = run_at_estimate(method, limits => call(pieces, limits)).bytes
  }

  16 * pieces.size + allowance(pieces) + max_bytes
}
