import ../model { SmallSupply, every_outcome, every_target, pieces_of, scaled }
import ../test_support/supplies { hopeless }
import ../totals { BadPiece, TooLarge, reachable }
import ./helpers { each_method }

test "the reachable totals are listed in order, once each" {
  expect reachable(pieces_of([(5, 2), (10, 1), (3, 1)]), 20, each_method())
    == [0, 3, 5, 8, 10, 13, 15, 18, 20]
  expect reachable(pieces_of([(1 << 62, 3), (1, 1)]), Int.max_value())
    == [0, 1, 1 << 62, (1 << 62) + 1]
  expect reachable(hopeless(), Int.max_value()) fails TooLarge { .. }
  expect reachable(pieces_of([(0, 1)]), 5) fails BadPiece.size(0)
}

test "reachable agrees with trying every selection" (small: SmallSupply) {
  pieces = scaled(small, each(1, 3))
  var totals = every_outcome(pieces).map(outcome => Int(outcome.total)).sorted()
  totals.dedup()
  limits = each_method()
  for up_to in every_target(pieces) {
    expect reachable(pieces, up_to, limits) == totals.filter(total => total <= up_to)
  }
}
