// Makes one call, and checks how far it raises this program's peak resident size. The peak never
// falls, so test/resident.sh runs this afresh for each call.

import totals { Limits, Piece, TooLarge }
import ./drawn
import ./peak { allowance, margin, peak_bytes }
import ./supplies { largest }

// The margin is the same at any limit. An excess that grows with the limit could hide in it at the
// sizes here, so this allows only half.
fn allowed_beyond_limit(pieces: [Piece]) -> Int { allowance(pieces) + margin / 2 }

// The call may be refused. If it isn't, it has to give the right answer.
fn check(
  pieces: [Piece],
  limits: Limits,
  is_right: fn(
    Limits,
  ) -> Bool fails totals.BadPiece | totals.BadRequest | TooLarge | totals.TotalOverflow,
) {
  before = peak_bytes()
  is_wrong = not (is_right(limits) catch TooLarge(_) { true })
  rise = peak_bytes() - before
  if is_wrong { panic("the answer is wrong") }
  Console.print("{rise.with_commas()} bytes, with a limit of {limits.max_bytes.with_commas()}")
  if rise > limits.max_bytes + allowed_beyond_limit(pieces) { panic("it took too much memory") }
}

fn check_huge_stock(thousands: Int, max_bytes: Int) {
  pieces = [Piece { size: 7, stock: 1 }, Piece { size: 1000, stock: largest }]
  check(pieces, Limits { max_bytes }, limits => {
    found = totals.shortlist(pieces, 1000 * thousands, wanted: 2, limits: limits)
    found.selections.map(selection => selection.counts) == [[0, thousands]] and not found.has_more
  })
}

fn check_uneven_tables() {
  sizes = [1, 141_727, 141_727, 1, 141_727, 47_242, 1, 141_727, 1]
  stocks = [1, 1, 44, 44, 1, 44, 44, 44, 1]
  pieces = List.filled_by(sizes.size, at => Piece { size: sizes[at], stock: stocks[at] })
  check(pieces, Limits { max_bytes: 116_500_000, only: :by_table }, limits => {
    totals.fewest(pieces, 7_275_357, limits)?.piece_count == 90
  })
}

fn check_long_list(max_bytes: Int) {
  pieces = List.filled_by(90, at => Piece { size: 1 + at % 4, stock: 1 })
  check(pieces, Limits { max_bytes }, limits => {
    found = totals.shortlist(pieces, 111, wanted: 31_000, limits: limits)
    found.has_more and found.selections.count(selection => selection.piece_count == 30) == 31_000
  })
}

// The limit is exactly what a refusal says that the call needs, so it has to be answered.
fn check_drawn(seed: Int) {
  (problem, limits) = drawn.problem(seed)
  check(problem.pieces, limits, _ => {
    problem.solve(limits) catch TooLarge(_) { return false }
    true
  })
}

fn main() {
  [name] = Env.args() else panic("give the name of one case, or a seed")
  match name.utf8_lossy()[..] {
    "huge_stock" => check_huge_stock(29_800_000, Limits {}.max_bytes)
    "large_stock" => check_huge_stock(2_700_000, 100_000_000)
    "large_stock_with_room" => check_huge_stock(2_700_000, 140_000_000)
    "uneven_tables" => check_uneven_tables()
    "long_list" => check_long_list(100_000_000)
    else => check_drawn(name.to_int() else panic("there's no such case"))
  }
}
