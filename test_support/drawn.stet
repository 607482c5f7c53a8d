// Draws problems for every call and both methods, which need far more memory than the margin.

import random { Rng }
import totals { Limits, Method, Order, Piece }
import ./refusals { stated_cost }

// The gaps hold just what the reachable totals do.
type Call = fewest | nearest | reachable | count_ways | short_list | long_list

pub type Problem {
  pub pieces: List<Piece>,
  call: Call,
  target: Int,
  slack: Int,
  wanted: Int,
  order: Order,
}

// A problem, and limits with exactly the memory that it needs by one method.
pub fn problem(seed: Int) -> (Problem, Limits) {
  var rng = random.new(seed)
  call = Call.all[seed % Call.all.size]
  method = Method.all[seed / Call.all.size % 2]
  loop {
    found = draw(edit rng, call)
    cost = stated_cost(method, limits => found.solve(limits)) else continue
    if 80_000_000 <= cost.bytes <= 400_000_000 and cost.steps <= 1_500_000_000 {
      return (found, Limits { max_bytes: cost.bytes, only: method })
    }
  }
}

fn draw(edit rng: Rng, call: Call) -> Problem {
  size_bits = rng.choice([2, 8, 18, 36]) else 0
  run_bits = rng.choice([1, 1, 3, 7, 12]) else 0
  var pieces = List<Piece>()
  for _ in 0..number(edit rng, 4) {
    size = number(edit rng, size_bits)
    step = rng.choice([0, 1, size / 7]) else 0
    stock = number(edit rng, rng.choice([1, 1, 2, 6, 24]) else 0)
    for at in 0..number(edit rng, run_bits) { pieces.push(Piece { size: size + at * step, stock }) }
  }

  whole = pieces.sum(piece => i128(piece.size) * i128(piece.stock))
  percent = rng.choice([rng.between(1, 99), 50, 99]) else 0
  share = Int(min(whole * i128(percent) / 100, 1 << 60))
  target = 1 + if rng.chance(0.8) { share } else { min(share, number(edit rng, 27)) }
  Problem {
    pieces,
    call,
    target,
    slack: rng.choice([0, 100, target]) else 0,
    wanted: if call == :long_list { 10_000 + number(edit rng, 21) } else { number(edit rng, 6) },
    order: Order.all[rng.below(2)],
  }
}

// A number of up to this many bits, where each length is as likely as another.
fn number(edit rng: Rng, bits: Int) -> Int {
  least = 1 << rng.below(bits)
  least + rng.below(least)
}

pub fn Problem.solve(self, limits: Limits) {
  match @call {
    :fewest => _ = totals.fewest(@pieces, @target, limits)
    :nearest => _ = totals.nearest(@pieces, @target, limits)
    :reachable => _ = totals.reachable(@pieces, @target, limits)
    :count_ways => _ = totals.count_ways(@pieces, @target, limits)
    :short_list | :long_list => {
      lowest = @target - @slack
      _ = totals.shortlist(
        @pieces,
        @target,
        @wanted,
        lowest,
        @target + @slack,
        @order,
        limits: limits,
      )
    }
  }
}
