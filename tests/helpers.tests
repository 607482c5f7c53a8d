// The limits and checks that several files of tests share. What a script's program needs too is in
// test_support/.

import ../model { audit }
import ../test_support/refusals { least_limits, stated_cost }
import ../totals {
  BadPiece, BadRequest, Cost, Limits, Method, Piece, Shortlist, TooLarge, TotalOverflow, count_ways,
  nearest, shortlist,
}

pub fn each_method() -> Limits { Limits { only: each(Method.all) } }

// What the method would cost, for a call that has to need one.
pub fn estimate<R>(
  method: Method,
  call: fn(Limits) -> R fails BadPiece | BadRequest | TooLarge | TotalOverflow,
) -> Cost {
  stated_cost(method, call) else panic("it wasn't refused")
}

// Makes the call with limits of exactly its estimate, and returns that.
pub fn run_at_estimate<R>(
  method: Method,
  call: fn(Limits) -> R fails BadPiece | BadRequest | TooLarge | TotalOverflow,
) -> Cost {
  cost = estimate(method, call)
  _ = call(Limits { max_bytes: cost.bytes, max_steps: cost.steps, only: method })
  cost
}

// The highest limits there are, with the table ruled out.
pub const unlimited_halves = Limits {
  max_bytes: Int.max_value(),
  max_steps: Int.max_value(),
  only: :by_halves,
}

pub fn shortlist_up_to(pieces: [Piece], target: Int, wanted: Int, limits: Limits) -> Shortlist {
  shortlist(pieces, target, wanted, lowest: 0, limits: limits)
}

pub fn ways_text(pieces: [Piece], target: Int, limits: Limits = Limits {}) -> Text {
  count_ways(pieces, target, limits).decimal()
}

pub fn expect_nearest(pieces: [Piece], outcomes: [model.Outcome], target: Int, limits: Limits) {
  above = model.best_above(outcomes, target)
  if above is some(outcome) and outcome.total > Int.max_value() {
    expect nearest(pieces, target, limits) fails TotalOverflow {}
    return
  }

  found = nearest(pieces, target, limits)
  expect audit(pieces, found.below) == model.best_below(outcomes, target)
  expect audit(pieces, found.above) == above
}

// Returns the answer that the call gives at its estimate.
pub fn expect_refusal_below_estimate<R>(
  call: fn(Limits) -> R fails BadPiece | BadRequest | TooLarge | TotalOverflow,
) -> R {
  enough = least_limits(each(Method.all), call)
  expect call(Limits { ..enough, max_bytes: enough.max_bytes - 1 }) fails TooLarge { .. }
  expect call(Limits { ..enough, max_steps: enough.max_steps - 1 }) fails TooLarge { .. }
  call(enough)
}

pub data Stocked { size: Int, stock: Int } where 1 <= size <= 9 and 0 <= stock <= 60

pub fn summary(found: Shortlist) -> Text {
  listed = found.selections.map(selection => "{selection.counts} ").join("")
  listed + if found.has_more { "and more" } else { "and no more" }
}
