// Runs each call, by each method, on a problem near the default limits whose answer is known.

import totals { Piece, TooLarge }
import ../test_support/checks { check, check_peak_memory }
import ../test_support/supplies { endless, singles }

// Two of each size from 1 to `count`.
fn small_sizes(count: Int) -> List<Piece> {
  List.filled_by(count, at => Piece { size: at + 1, stock: 2 })
}

fn main() {
  // It takes the 809 largest pieces to reach this target.
  check("fewest by a table", () => totals.fewest(small_sizes(1500), 1_050_000)?.piece_count == 809)
  check("nearest by a table", () => {
    found = totals.nearest(
      small_sizes(1000).map(piece => Piece { ..piece, size: piece.size * 3 }),
      2_251_501,
    )
    found.below?.piece_count == 1000 and found.above?.total == 2_251_503
  })

  check(
    "reachable by a table",
    () => totals.reachable(small_sizes(2100), 2_300_000).size == 2_300_001,
  )
  check("gaps by a table", () => totals.gaps(small_sizes(2100), 2_300_000).count() == 0)

  // The table is as long as the limits allow, and a list of these gaps would be past them.
  check("the most gaps by a table", () => {
    totals.gaps(endless([2]), 178_956_969).count() == 89_478_485
  })

  check("ways by a table", () => {
    totals.count_ways(endless([1, 2]), 60_000_000).to_u64() == 30_000_001
  })

  every_other = (23 << 55) + 0x1555_5555_5555
  check("fewest by halves", () => totals.fewest(singles(47), every_other)?.piece_count == 23)
  check("nearest by halves", () => {
    found = totals.nearest(singles(47), 40 << 55)
    found.below?.total == (39 << 55) + (1 << 47) - (1 << 8)
      and found.above?.total == (40 << 55) + (1 << 40) - 1
  })

  check("reachable by halves", () => totals.reachable(singles(24), Int.max_value()).size == 1 << 24)

  // With the sizes doubled, no two totals are next to each other.
  check("gaps by halves", () => {
    pieces = singles(24).map(piece => Piece { ..piece, size: piece.size * 2 })
    totals.gaps(pieces, Int.max_value()).count() == 1 << 24
  })

  check("ways by halves", () => totals.count_ways(singles(52), every_other).to_u64() == 1)

  // The largest Int is 7 past a multiple of 200, so it takes one piece more than that multiple.
  check("the largest target from twenty small sizes", () => {
    pieces = List.filled_by(20, at => Piece { size: 181 + at, stock: Int.max_value() })
    found = totals.nearest(pieces, Int.max_value())
    totals.fewest(pieces, Int.max_value())?.piece_count == Int.max_value() / 200 + 1
      and found.below?.total == Int.max_value()
      and found.above?.piece_count == Int.max_value() / 200 + 1
  })

  check("one more piece is refused", () => {
    _ = totals.fewest(singles(48), every_other) catch TooLarge(_) { return true }
    false
  })

  check_peak_memory()
}
