import ../model { SmallSupply, every_outcome, every_target, pieces_of, scaled }
import ../test_support/supplies { coins, hopeless }
import ../totals { BadPiece, Limits, Piece, TooLarge, count_ways }
import ./helpers { each_method, estimate, unlimited_halves, ways_text }

test "there are 292 ways to change a dollar" {
  coins = [1, 5, 10, 25, 50].map(size => Piece { size, stock: Int.max_value() })
  expect ways_text(coins, 100, each_method()) == "292"
}

test "two entries of one size are two kinds" {
  expect ways_text(pieces_of([(5, 2), (5, 2)]), 10) == "3"
  expect ways_text(pieces_of([(5, 4)]), 10) == "1"
}

// These are 200 choose 100, and the partitions of 500.
test "a count past 64 bits is exact" {
  expect ways_text(List.filled(200, Piece { size: 7, stock: 1 }), 700)
    == "90548514656103281165404177077484163874504589675413336841320"
  expect ways_text(List.filled_by(500, at => Piece { size: at + 1, stock: 500 }), 500)
    == "2300165032574323995027"
}

test "counting refuses bad pieces and hopeless problems" {
  expect count_ways(pieces_of([(-1, 1)]), 5) fails BadPiece.size(0)
  expect count_ways(hopeless(), 100 << 50) fails TooLarge { .. }
}

// The other calls are proved to accept these. Equal sizes give the widest counts.
test "the default limits allow counting 30 kinds up to a million" {
  pieces = each(coins(30), List.filled(30, Piece { size: 1, stock: Int.max_value() }))
  cost = estimate(:by_table, limits => count_ways(pieces, 1_000_000, limits))
  expect cost.bytes <= Limits {}.max_bytes and cost.steps <= Limits {}.max_steps
}

test "count_ways agrees with trying every selection" (small: SmallSupply) {
  pieces = scaled(small, each(1, 3))
  outcomes = every_outcome(pieces)
  limits = each_method()
  for target in every_target(pieces) {
    expect ways_text(pieces, target, limits)
      == "{outcomes.count(outcome => outcome.total == target)}"
  }
}

test "one huge stock is counted in halves" {
  expect ways_text(pieces_of([(1, Int.max_value()), (1_000_000, 4)]), 100_000_000) == "5"
}

// Pieces 0, 1 and 5 make it, as do 0, 2 and 4, and 1, 2 and 3.
test "three of a hundred huge pieces are counted, once the limits allow it" {
  expect ways_text(hopeless()[..100], (3 << 50) + 6, unlimited_halves) == "3"
}
