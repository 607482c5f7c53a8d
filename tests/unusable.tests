// What each call makes of an entry that has no stock or is larger than the target. It never gets
// `fewest` or `nearest` refused.

import ../model { audit, pieces_of }
import ../test_support/refusals { least_limits, no_room, refusal_of }
import ../test_support/supplies { endless, euros, largest, till, trillion }
import ../totals {
  BadPiece, Method, Nearest, Piece, Selection, TotalOverflow, fewest, nearest, shortlist,
}
import ./helpers { each_method, summary, ways_text }

test "euros are counted beside sold-out entries, or a piece that's too large" {
  unusable = pieces_of(each([(9999, 0)][..], [(30_000_001, 1)][..], List.filled(60, (1, 0))[..]))
  counts = [0, 1, 1, 1, 1, 0, 0, 0, 0, 0, 0, 0, 0, 1250] + List.filled(unusable.size, 0)
  best = Selection { total: 25_000_037, piece_count: 1254, counts }
  expect fewest(endless(euros) + unusable, 25_000_037) == best
  expect nearest(endless(euros) + unusable, 25_000_037) == Nearest { below: best, above: best }
}

test "a bad piece is reported at its own place, even with no stock" {
  expect fewest(endless(euros) + pieces_of([(0, 0)]), 25_000_037) fails BadPiece.size(14)
  expect nearest(pieces_of([(3, 0), (99, 1), (0, 0)]), 5) fails BadPiece.size(2)
}

test "a hundred sold-out entries each get a count of 0" {
  sold_out = List.filled_by(100, at => Piece { size: at + 1, stock: 0 })
  expect fewest(sold_out + endless([23, 31, 53]), 1_000_000_000)?.counts
    == List.filled(100, 0) + [1, 7, 18_867_920]
}

test "one piece that's larger than the target can be the nearest total above" {
  tied = nearest(pieces_of([(trillion + 2, 1)]) + endless([6, 10, 14]), trillion + 1)
  expect tied.below?.total == trillion and tied.below?.piece_count == 71_428_571_430
  expect tied.above == Selection { total: trillion + 2, piece_count: 1, counts: [1, 0, 0, 0] }

  further = nearest(pieces_of([(trillion + 3, 1)]) + endless([6, 10, 14]), trillion + 1)
  expect further.below == tied.below
  expect further.above?.total == trillion + 2 and further.above?.piece_count == 71_428_571_429
}

test "such a piece is also the total above where the others pass what an Int holds" {
  found = nearest(pieces_of([(1 << 62, 2), (Int.max_value(), 1)]), (1 << 62) + 1)
  expect found.below?.counts == [1, 0] and found.above?.counts == [0, 1]
  expect nearest(
    pieces_of([(1 << 62, 2), (Int.max_value(), 0)]),
    (1 << 62) + 1,
  ) fails TotalOverflow {}
}

// A stock of any length, from a few pieces to one without end.
data Usable { size: Int, stock_bits: Int } where 1 <= size <= 12 and 0 <= stock_bits <= 62

// A run of entries, which goes in at some place. They're sold out, or else this far past the
// target.
data Unusable { place: u8, entries: Int, is_sold_out: Bool, size: Int }
  where 1 <= entries <= 70 and 1 <= size <= 10_000

fn mixed(usable: [Piece], runs: [Unusable], target: Int) -> List<Piece> {
  var pieces = copy usable
  for run in runs {
    piece = if run.is_sold_out {
      Piece { size: run.size, stock: 0 }
    } else {
      Piece { size: target + run.size, stock: run.entries }
    }

    at = Int(run.place) % (pieces.size + 1)
    pieces = pieces[..at] + List.filled(run.entries, piece) + pieces[at..]
  }

  pieces
}

test "whatever is answered without the unusable entries is answered with them" (
  kinds: [Usable; 3],
  runs: [Unusable; 2],
  offset: u8,
) {
  target = each(0, 1000, trillion) + Int(offset)
  usable = kinds
    .map(kind => Piece { size: kind.size, stock: Int.max_value() >> kind.stock_bits })
    .filter(piece => piece.size <= target)
  pieces = mixed(usable, runs, target)
  method = each(Method.all)

  for_fewest = least_limits(method, limits => fewest(usable, target, limits))
  expect audit(pieces, fewest(pieces, target, for_fewest)) == audit(usable, fewest(usable, target))

  without = nearest(usable, target)
  found = nearest(pieces, target, least_limits(method, limits => nearest(usable, target, limits)))
  expect audit(pieces, found.below) == audit(usable, without.below)

  // The total above is the best of the usable entries' own, and of each larger piece alone.
  var above = pieces
    .filter(piece => piece.stock > 0 and piece.size > target)
    .map(piece => model.Outcome { total: piece.size, piece_count: 1 })
  if audit(usable, without.above) is some(outcome) { above.push(outcome) }
  expect audit(pieces, found.above) == model.best_above(above, target)
}

test "the whole usable stock needs no room, beside a piece that's too large" {
  pieces = till() + pieces_of([(500, 1)])
  everything = Selection { total: 140, piece_count: 7, counts: [1, 4, 2, 0] }
  expect fewest(pieces, 140, no_room) == everything
  expect fewest(pieces, 141, no_room) is none
  expect nearest(pieces, 141, no_room) == Nearest {
    below: everything,
    above: Selection { total: 500, piece_count: 1, counts: [0, 0, 0, 1] },
  }
}

test "stock that's past the target is still there for a total above it" {
  pieces = pieces_of([(9, 0), (4, 3), (13, 1)])
  limits = each_method()
  expect nearest(pieces, 9, limits) == Nearest {
    below: Selection { total: 8, piece_count: 2, counts: [0, 2, 0] },
    above: Selection { total: 12, piece_count: 3, counts: [0, 3, 0] },
  }

  expect ways_text(pieces, 9, limits) == "0"
  expect summary(shortlist(pieces, 9, wanted: 5, lowest: 8, highest: 13, limits: limits))
    == "[0, 2, 0] [0, 3, 0] [0, 0, 1] and no more"
  expect summary(shortlist(pieces, 9, 5, lowest: 8, highest: 13, max_pieces: 2, limits: limits))
    == "[0, 2, 0] [0, 0, 1] and no more"
}

test "a sold-out entry doesn't hide the common factor that rules out a target" {
  expect ways_text(pieces_of([(6, largest), (3, 0), (10, largest)]), trillion + 1, no_room) == "0"
}

test "a refusal states the same costs with the unusable entries" {
  usable = pieces_of([(1, 40), (7, 40), (12, 40)])
  pieces = pieces_of([(3, 0)]) + usable + pieces_of([(101, 1)])
  of_fewest = refusal_of(() => fewest(usable, 100, no_room)) else panic("it wasn't refused")
  expect refusal_of(() => fewest(pieces, 100, no_room)) == of_fewest

  of_nearest = refusal_of(() => nearest(usable, 100, no_room)) else panic("it wasn't refused")
  expect refusal_of(() => nearest(pieces, 100, no_room)) == of_nearest
}
