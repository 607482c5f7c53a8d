// Runs the largest shortlists that the default limits promise, on supplies whose answers are known.

import totals { Piece }
import ../test_support/checks { check, check_peak_memory }

const million = 1_000_000

// The first few powers of two, out of order. Each total is made by just one selection.
fn powers(count: Int) -> List<Piece> {
  List.filled_by(count, at => Piece { size: 1 << (at * 7 % count), stock: 1 })
}

fn counts_down(found: totals.Shortlist, first: Int, size: Int) -> Bool {
  found.selections.map(selection => selection.total) == List.filled_by(size, at => first - at)
}

fn main() {
  check("40 single pieces, where half of all the selections match", () => {
    target = (1 << 39) + 50
    found = totals.shortlist(powers(40), target, wanted: 100, lowest: 0)
    found.has_more and counts_down(found, target, 100)
  })

  // A million takes the odd piece and any hundred of the others.
  check("120 single pieces, up to a million", () => {
    pieces = List.filled(119, Piece { size: 9901, stock: 1 }) + [Piece { size: 9900, stock: 1 }]
    found = totals.shortlist(pieces, million, wanted: 100, lowest: 0, max_pieces: 101)
    found.has_more
      and found.selections.count(each => each.total == million) == 100
      and found.selections[0].counts[..100].sum() == 100
  })

  // The best amount of each size 1 is the last one that's tried, which is the most work there is.
  check("20 sizes without end, up to a million", () => {
    pieces = List.filled_by(20, at => Piece { size: 1 + at / 19, stock: Int.max_value() })
    found = totals.shortlist(pieces, million, wanted: 100, order: :fewest_first)
    found.has_more
      and found.selections[0].piece_count == 500_000
      and found.selections[1].counts[0] == 2
      and found.selections[99].piece_count == 500_001
  })

  check("every selection from 20 single pieces", () => {
    found = totals.shortlist(powers(20), 1 << 20, wanted: Int.max_value(), lowest: 0)
    not found.has_more and counts_down(found, (1 << 20) - 1, 1 << 20)
  })

  check_peak_memory()
}
