import ../model { SmallSupply, every_outcome, every_target, pieces_of, scaled }
import ../test_support/refusals { no_room }
import ../test_support/supplies { till }
import ../totals { Limits, Nearest, Selection, TotalOverflow, nearest }
import ./helpers { each_method, expect_nearest }

test "the nearest totals are on either side of a target that can't be made" {
  found = nearest(pieces_of([(6, 9), (9, 9), (20, 9)]), 43, each_method())
  expect found.below == Selection { total: 42, piece_count: 5, counts: [1, 4, 0] }
  expect found.above == Selection { total: 44, piece_count: 4, counts: [1, 2, 1] }
}

test "a huge piece above a small target doesn't need a huge table" {
  pieces = pieces_of([(1 << 60, 1), (3, 2), (1 << 55, 2), (1 << 50, 0)])
  found = nearest(pieces, 10, Limits { only: :by_table })
  expect found.below?.total == 6 and found.above?.counts == [0, 0, 1, 0]
}

test "a total that an Int can't hold is reported, and not wrapped" {
  expect nearest(pieces_of([(1 << 62, 2)]), (1 << 62) + 1, each_method()) fails TotalOverflow {}
  expect "{TotalOverflow {}}" == "the nearest total above the target doesn't fit in an Int"
}

test "nearest agrees with trying every selection" (small: SmallSupply) {
  pieces = scaled(small, each(1, 3))
  outcomes = every_outcome(pieces)
  limits = each_method()
  for target in every_target(pieces) { expect_nearest(pieces, outcomes, target, limits) }
}

test "the nearest total to 0 or less is to take nothing, whatever the limits" {
  nothing = Selection { total: 0, piece_count: 0, counts: [0, 0, 0] }
  expect nearest(till(), -5, no_room) == Nearest { below: none, above: nothing }
  expect nearest(till(), 0, no_room) == Nearest { below: nothing, above: nothing }
}
