// Checks several calls on the same supplies. Each call and each other subject has a file in tests/.

import ./model { SmallSupply, audit, best_at, every_outcome, pieces_of, scaled }
import ./tests/helpers { Stocked, each_method, expect_nearest, ways_text }

test "sizes and targets of any size agree with trying every selection" (
  wild: model.WildSupply,
  anywhere: Int,
) {
  pieces = wild.map(piece => Piece { size: piece.size, stock: piece.stock })
  outcomes = every_outcome(pieces)
  var targets: List<Int> = [anywhere, Int.min_value(), Int.max_value()]
  for outcome in outcomes.last_items(30) + outcomes.first_items(30) {
    for offset in [-1, 0, 1] {
      if Int.of(outcome.total + offset) is some(target) { targets.push(target) }
    }
  }

  for target in targets {
    expect audit(pieces, fewest(pieces, target)) == best_at(outcomes, target)
    expect_nearest(pieces, outcomes, target, Limits {})
    expect ways_text(pieces, target) == "{outcomes.count(outcome => outcome.total == target)}"
  }
}

test "the methods agree on stocks too large to try in full" (kinds: [Stocked; 4], target: u8) {
  pieces = kinds.map(piece => Piece { size: piece.size, stock: piece.stock })
  by_table = Limits { only: :by_table }
  by_halves = Limits { only: :by_halves }
  expect count_ways(pieces, target, by_table) == count_ways(pieces, target, by_halves)
  expect audit(pieces, fewest(pieces, target, by_table))
    == audit(pieces, fewest(pieces, target, by_halves))
}

test "both methods agree with trying every selection at the top of Int's range" (
  small: SmallSupply,
) {
  unit = Int.max_value() / 14
  pieces = scaled(small, unit)
  outcomes = every_outcome(pieces)
  limits = each_method()
  for units in 0..=14 {
    for target in [units * unit - 1, units * unit, units * unit + Int.max_value() % unit] {
      expect audit(pieces, fewest(pieces, target, limits)) == best_at(outcomes, target)
      expect_nearest(pieces, outcomes, target, limits)
      expect ways_text(pieces, target, limits)
        == "{outcomes.count(outcome => outcome.total == target)}"
    }
  }
}

fn expect_every_call_to_report(pieces: [Piece], bad: BadPiece) {
  expect failure_of(() => fewest(pieces, 5)) == bad
  expect failure_of(() => nearest(pieces, 5)) == bad
  expect failure_of(() => count_ways(pieces, 5)) == bad
  expect failure_of(() => reachable(pieces, 5)) == bad
  expect failure_of(() => gaps(pieces, 5)) == bad
  expect failure_of(() => shortlist(pieces, 5, wanted: 1)) == bad
}

fn failure_of<R>(
  call: fn() -> R fails BadPiece | BadRequest | TooLarge | TotalOverflow,
) -> BadPiece? {
  _ = call() catch BadPiece(bad) { return bad }
  none
}

test "every call reports the first bad piece, and its size before its stock" {
  expect_every_call_to_report(pieces_of([(5, 1), (3, -1), (0, 1)]), :stock(1))
  expect_every_call_to_report(pieces_of([(0, -1)]), :size(0))
}
