// An entry with no stock, or that's larger than the target, never gets `fewest` or `nearest`
// refused.

import ../model { pieces_of }
import ../totals { BadPiece, Nearest, Piece, Selection, fewest, nearest }

fn endless(sizes: [Int]) -> List<Piece> {
  sizes.map(size => Piece { size, stock: Int.max_value() })
}

fn euros() -> List<Piece> {
  endless([1, 2, 5, 10, 20, 50, 100, 200, 500, 1000, 2000, 5000, 10_000, 20_000])
}

test "euros are counted beside sold-out entries, or a piece that's too large" {
  unusable = pieces_of(each([(9999, 0)][..], [(30_000_001, 1)][..], List.filled(60, (1, 0))[..]))
  counts = [0, 1, 1, 1, 1, 0, 0, 0, 0, 0, 0, 0, 0, 1250] + List.filled(unusable.size, 0)
  best = Selection { total: 25_000_037, piece_count: 1254, counts }
  expect fewest(euros() + unusable, 25_000_037) == best
  expect nearest(euros() + unusable, 25_000_037) == Nearest { below: best, above: best }
}

test "a bad piece is reported at its own place, even with no stock" {
  expect fewest(euros() + pieces_of([(0, 0)]), 25_000_037) fails BadPiece.size(14)
  expect nearest(pieces_of([(3, 0), (99, 1), (0, 0)]), 5) fails BadPiece.size(2)
}

test "a hundred sold-out entries each get a count of 0" {
  sold_out = List.filled_by(100, at => Piece { size: at + 1, stock: 0 })
  expect fewest(sold_out + endless([23, 31, 53]), 1_000_000_000)?.counts
    == List.filled(100, 0) + [1, 7, 18_867_920]
}

const trillion = 1_000_000_000_000

test "one piece that's larger than the target can be the nearest total above" {
  tied = nearest(pieces_of([(trillion + 2, 1)]) + endless([6, 10, 14]), trillion + 1)
  expect tied.below?.total == trillion and tied.below?.piece_count == 71_428_571_430
  expect tied.above == Selection { total: trillion + 2, piece_count: 1, counts: [1, 0, 0, 0] }

  further = nearest(pieces_of([(trillion + 3, 1)]) + endless([6, 10, 14]), trillion + 1)
  expect further.below == tied.below
  expect further.above?.total == trillion + 2 and further.above?.piece_count == 71_428_571_429
}
