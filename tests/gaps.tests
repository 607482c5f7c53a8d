import ../model { SmallSupply, WildSupply, every_outcome, every_target, pieces_of, scaled }
import ../test_support/refusals { least_limits, no_room, refusal_of }
import ../test_support/supplies { largest, till }
import ../totals { BadPiece, Gap, Gaps, Limits, Method, Piece, TooLarge, gaps, reachable }
import ./helpers { each_method }

fn ends(pieces: [Piece], up_to: Int, limits: Limits = Limits {}) -> List<(Int, Int)> {
  gaps(pieces, up_to, limits).map(gap => (gap.first, gap.last))
}

test "a gap that goes on past the bound ends at the bound" {
  limits = Limits { only: each(none, Method.by_table, Method.by_halves) }
  expect ends(till(), 22, limits) == [(1, 4), (6, 9), (11, 19), (21, 22)]
  expect ends(till(), 20, limits) == [(1, 4), (6, 9), (11, 19)]
}

test "packs of 6, 9 and 20 miss 22 totals, in 13 gaps" {
  expect ends(pieces_of([(6, largest), (9, largest), (20, largest)]), 1000) == [
    (1, 5),
    (7, 8),
    (10, 11),
    (13, 14),
    (16, 17),
    (19, 19),
    (22, 23),
    (25, 25),
    (28, 28),
    (31, 31),
    (34, 34),
    (37, 37),
    (43, 43),
  ]
}

test "the totals above the whole stock are a gap" {
  pieces = pieces_of([(1, 1), (2, 2), (5, 1)])
  expect ends(pieces, 10) == []
  expect ends(pieces, 11) == [(11, 11)]
  expect ends(pieces, largest) == [(11, largest)]
}

test "with no stock, everything above 0 is one gap" {
  expect ends([], 7) == [(1, 7)]
  expect ends(pieces_of([(3, 0)]), 7) == [(1, 7)]
}

test "a bound of 0 or less has no gaps, whatever the limits" {
  expect ends(till(), each(0, -1, Int.min_value()), each(Limits {}, no_room)) == []
}

test "a few huge sizes have huge gaps" {
  pieces = pieces_of([(1_000_000_000_000, 1), (1_000_000_000_001, 1), (5_000_000_000_000, 1)])
  expect ends(pieces, 3_000_000_000_000) == [
    (1, 999_999_999_999),
    (1_000_000_000_002, 2_000_000_000_000),
    (2_000_000_000_002, 3_000_000_000_000),
  ]
}

test "no gap follows the largest number" {
  expect ends(pieces_of([(largest, 1)]), largest, each_method()) == [(1, largest - 1)]
}

test "a bad piece is reported before a refusal, and whatever the bound" {
  expect gaps(till(), 22, no_room) fails TooLarge { .. }
  expect gaps(till() + pieces_of([(0, 1)]), each(22, 0, -1), no_room) fails BadPiece.size(3)
}

test "gaps agree with trying every selection" (small: SmallSupply) {
  pieces = scaled(small, each(1, 3))
  outcomes = every_outcome(pieces)
  limits = each_method()
  for up_to in every_target(pieces) {
    expect gaps(pieces, up_to, limits).list() == model.gaps(outcomes, up_to)
  }
}

// These bounds are too large for the model to look at each total, so this counts them.
test "gaps of any size hold all the missing totals, and no others" (wild: WildSupply, bound: Int) {
  pieces = wild.map(piece => Piece { size: piece.size, stock: piece.stock })
  up_to = each(max(bound, 0), largest)
  made = Set.of(every_outcome(pieces).map(outcome => outcome.total).filter(total => total <= up_to))
  found = gaps(pieces, up_to).list()
  for at, gap in found {
    expect 1 <= gap.first <= gap.last <= up_to
    expect at == 0 or found[at - 1].last < gap.first - 1
    expect not made.any(total => gap.first <= total <= gap.last)
  }

  expect found.sum(gap => gap.last - gap.first + 1) == up_to - (made.size - 1)
}

test "gaps are refused just where the reachable totals are" (small: SmallSupply, bound: u8) {
  pieces = scaled(small, each(1, 3))
  up_to = Int(bound) + 1
  refusal = refusal_of(() => reachable(pieces, up_to, no_room)) else panic("it wasn't refused")
  enough = least_limits(each(Method.all), limits => reachable(pieces, up_to, limits))
  expect refusal_of(() => gaps(pieces, up_to, enough)) is none

  short = each(
    Limits { ..enough, max_bytes: enough.max_bytes - 1 },
    Limits { ..enough, max_steps: enough.max_steps - 1 },
  )

  expect refusal_of(() => gaps(pieces, up_to, short)) == TooLarge { ..refusal, limits: short }
}

test "a copy of the gaps that are left keeps its own place" {
  var original = gaps(till(), 22)
  expect original.next() == Gap { first: 1, last: 4 }

  var copied = copy original
  expect_the_last_three(edit original)
  expect_the_last_three(edit copied)
}

fn expect_the_last_three(edit left: Gaps) {
  for (first, last) in [(6, 9), (11, 19), (21, 22)] { expect left.next() == Gap { first, last } }
  expect left.next() is none
  expect left.next() is none
}
