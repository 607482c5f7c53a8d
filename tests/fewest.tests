import ../model { SmallSupply, audit, best_at, every_outcome, every_target, pieces_of, scaled }
import ../test_support/supplies { with_giant, with_odd_piece }
import ../totals { BadPiece, Piece, Selection, fewest }
import ./helpers { each_method }

test "the fewest pieces aren't always the largest ones" {
  pieces = pieces_of([(1, 9), (3, 9), (4, 9)])
  expect fewest(pieces, 6) == Selection { total: 6, piece_count: 2, counts: [0, 2, 0] }
}

test "a piece that has run out is made up with others" {
  expect fewest(pieces_of([(50, 1), (20, 3), (10, 0)]), 110)?.counts == [1, 3, 0]
  expect fewest(pieces_of([(50, 1), (20, 2), (10, 0)]), 110) is none
}

test "taking nothing makes 0, and nothing makes less" {
  expect fewest([], 0) == Selection { total: 0, piece_count: 0, counts: [] }
  expect fewest([], 1) is none
  expect fewest(pieces_of([(1, 1)]), Int.min_value()) is none
}

test "a bad piece is named" {
  expect fewest(pieces_of([(1, 1), (0, 1)]), 1) fails BadPiece.size(1)
  expect fewest(pieces_of([(1, -1)]), -1) fails BadPiece.stock(0)
  expect "{BadPiece.size(1)}" == "the size of pieces[1] is less than 1"
  expect "{BadPiece.stock(0)}" == "the stock of pieces[0] is negative"
}

test "fewest agrees with trying every selection" (small: SmallSupply) {
  pieces = scaled(small, each(1, 3))
  outcomes = every_outcome(pieces)
  limits = each_method()
  for target in every_target(pieces) {
    expect audit(pieces, fewest(pieces, target, limits)) == best_at(outcomes, target)
  }
}

test "a common factor doesn't make the table any larger" {
  billion = 1_000_000_000
  pieces = List.filled_by(100, at => Piece { size: (at + 1) * billion, stock: 1 })
  expect fewest(pieces, 297 * billion)?.piece_count == 3
  expect fewest(pieces, 297 * billion + 1) is none
}

test "a few huge sizes are matched in halves" {
  pieces = List.filled_by(24, at => Piece { size: (1 << 50) + (1 << at), stock: 1 })
  found = fewest(pieces, (3 << 50) + 0b1000_0000_0000_0000_0000_0101) else panic("none was found")
  expect found.piece_count == 3 and found.counts[0] + found.counts[2] + found.counts[23] == 3
}

test "one huge stock is shared between the halves" {
  pieces = pieces_of([(1_000_003, Int.max_value()), (1, 2)])
  target = 1_000_003 * 10_000_000 + 2
  expect fewest(pieces, target)?.counts == [10_000_000, 2]
  expect fewest(with_giant(pieces), target)?.counts == [10_000_000, 2, 0]
  expect fewest(with_odd_piece(pieces, target), target)?.counts == [10_000_000, 2, 0]
}
