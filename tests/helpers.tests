// The supplies, limits and checks that several files of tests share.

import ../model { audit, pieces_of }
import ../test/support/refusals { least_limits, stated_cost }
import ../totals {
  BadPiece, BadRequest, Cost, Limits, Method, Piece, Shortlist, TooLarge, TotalOverflow, count_ways,
  nearest, shortlist,
}

pub const largest = Int.max_value()
pub const trillion = 1_000_000_000_000

pub const euros: List<Int> = [1, 2, 5, 10, 20, 50, 100, 200, 500, 1000, 2000, 5000, 10_000, 20_000]

pub fn each_method() -> Limits { Limits { only: each(Method.all) } }

pub fn till() -> List<Piece> { pieces_of([(50, 1), (20, 4), (5, 2)]) }

pub fn endless(sizes: [Int]) -> List<Piece> { sizes.map(size => Piece { size, stock: largest }) }

// What the method would cost, for a call that has to need one.
pub fn estimate<R>(
  method: Method,
  call: fn(Limits) -> R fails BadPiece | BadRequest | TooLarge | TotalOverflow,
) -> Cost {
  stated_cost(method, call) else panic("it wasn't refused")
}

// Makes the call with limits of exactly its estimate, and returns that.
pub fn run_at_estimate<R>(
  method: Method,
  call: fn(Limits) -> R fails BadPiece | BadRequest | TooLarge | TotalOverflow,
) -> Cost {
  cost = estimate(method, call)
  _ = call(Limits { max_bytes: cost.bytes, max_steps: cost.steps, only: method })
  cost
}

// Two hundred huge sizes that have no common factor.
pub fn hopeless() -> List<Piece> {
  List.filled_by(200, at => Piece { size: (1 << 50) + at, stock: 1 })
}

// The highest limits there are, with the table ruled out.
pub const unlimited_halves = Limits {
  max_bytes: Int.max_value(),
  max_steps: Int.max_value(),
  only: :by_halves,
}

// Sizes from 1 up that never run out, so every table is full.
pub fn coins(kinds: Int) -> List<Piece> {
  List.filled_by(kinds, at => Piece { size: at + 1, stock: Int.max_value() })
}

// Sizes from 1 to `sizes`, over and over.
pub fn repeating(kinds: Int, sizes: Int, stock: Int) -> List<Piece> {
  List.filled_by(kinds, at => Piece { size: at % sizes + 1, stock })
}

// One each of some huge sizes. No two selections have the same total, so every list is full.
pub fn singles(kinds: Int) -> List<Piece> {
  List.filled_by(kinds, at => Piece { size: (1 << 55) + (1 << at), stock: 1 })
}

// Adds a piece that's above the target. `count_ways` leaves it out, but it keeps the target below
// the whole stock.
pub fn with_giant(pieces: [Piece]) -> List<Piece> { pieces + [Piece { size: 1 << 62, stock: 1 }] }

// Adds a piece that's just below the target, so that no bulk is set aside before the search.
pub fn with_odd_piece(pieces: [Piece], target: Int) -> List<Piece> {
  pieces + [Piece { size: target - 3, stock: 1 }]
}

pub fn shortlist_up_to(pieces: [Piece], target: Int, wanted: Int, limits: Limits) -> Shortlist {
  shortlist(pieces, target, wanted, lowest: 0, limits: limits)
}

pub fn ways_text(pieces: [Piece], target: Int, limits: Limits = Limits {}) -> Text {
  count_ways(pieces, target, limits).decimal()
}

pub fn expect_nearest(pieces: [Piece], outcomes: [model.Outcome], target: Int, limits: Limits) {
  above = model.best_above(outcomes, target)
  if above is some(outcome) and outcome.total > Int.max_value() {
    expect nearest(pieces, target, limits) fails TotalOverflow {}
    return
  }

  found = nearest(pieces, target, limits)
  expect audit(pieces, found.below) == model.best_below(outcomes, target)
  expect audit(pieces, found.above) == above
}

// Returns the answer that the call gives at its estimate.
pub fn expect_refusal_below_estimate<R>(
  call: fn(Limits) -> R fails BadPiece | BadRequest | TooLarge | TotalOverflow,
) -> R {
  enough = least_limits(each(Method.all), call)
  expect call(Limits { ..enough, max_bytes: enough.max_bytes - 1 }) fails TooLarge { .. }
  expect call(Limits { ..enough, max_steps: enough.max_steps - 1 }) fails TooLarge { .. }
  call(enough)
}

// What NOTES.md lets a call take beyond `max_bytes`.
pub fn allowance(pieces: [Piece]) -> Int { 100 * pieces.size + (64 << 10) }

pub data Stocked { size: Int, stock: Int } where 1 <= size <= 9 and 0 <= stock <= 60
