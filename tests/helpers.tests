// The supplies, limits and checks that several files of tests share.

import ../model { pieces_of }
import ../test/support/refusals { stated_cost }
import ../totals { BadPiece, BadRequest, Cost, Limits, Method, Piece, TooLarge, TotalOverflow }

pub const largest = Int.max_value()
pub const trillion = 1_000_000_000_000

pub const euros: List<Int> = [1, 2, 5, 10, 20, 50, 100, 200, 500, 1000, 2000, 5000, 10_000, 20_000]

pub fn each_method() -> Limits { Limits { only: each(Method.all) } }

pub fn till() -> List<Piece> { pieces_of([(50, 1), (20, 4), (5, 2)]) }

pub fn endless(sizes: [Int]) -> List<Piece> { sizes.map(size => Piece { size, stock: largest }) }

// What the method would cost, for a call that has to need one.
pub fn estimate<R>(
  method: Method,
  call: fn(Limits) -> R fails BadPiece | BadRequest | TooLarge | TotalOverflow,
) -> Cost {
  stated_cost(method, call) else panic("it wasn't refused")
}

// Makes the call with limits of exactly its estimate, and returns that.
pub fn run_at_estimate<R>(
  method: Method,
  call: fn(Limits) -> R fails BadPiece | BadRequest | TooLarge | TotalOverflow,
) -> Cost {
  cost = estimate(method, call)
  _ = call(Limits { max_bytes: cost.bytes, max_steps: cost.steps, only: method })
  cost
}
