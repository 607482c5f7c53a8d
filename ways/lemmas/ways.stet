// Why the stock that's out of reach can be dropped, and why some targets need no counting.

part of ways

spec fn trimmed_to(pieces: [Piece], reach: Int) -> [Piece] {
  require 0 <= reach <= Int.max_value()

  usable.usable_part(pieces, :trimmed(reach, Int.max_value()))
}

proof fn unusable_stock_is_ignored(pieces: [Piece], reach: Int, total: Int) {
  require are_valid(pieces), 0 <= reach <= Int.max_value(), total <= reach
  decreases (pieces.size, 0)
  claim ways_to(trimmed_to(pieces, reach), total) == ways_to(pieces, total)

  last = pieces.last() else return
  unusable_stock_is_ignored_with(pieces[..pieces.size - 1], reach, last.size, last.stock, total)
}

proof fn unusable_stock_is_ignored_with(
  others: [Piece],
  reach: Int,
  size: Int,
  most: Int,
  total: Int,
) {
  require are_valid(others), 0 <= reach <= Int.max_value(), total <= reach, size >= 1
  decreases (others.size, max(most + 2, 1))
  claim ways_with(trimmed_to(others, reach), size, min(most, reach / size), total)
    == ways_with(others, size, most, total)

  if most < 0 { return }
  unusable_stock_is_ignored_with(others, reach, size, most - 1, total)
  unusable_stock_is_ignored(others, reach, total - most * size)
}

proof fn has_no_ways(pieces: [Piece], unit: Int, total: Int) {
  require are_valid(pieces), unit >= 1, every piece in pieces { piece.size % unit == 0 }
  decreases (pieces.size, 0)
  claim if total > whole_total(pieces) or total % unit != 0 { ways_to(pieces, total) == 0 }

  last = pieces.last() else return
  has_no_ways_with(pieces[..pieces.size - 1], unit, last.size, last.stock, total)
}

proof fn has_no_ways_with(others: [Piece], unit: Int, size: Int, most: Int, total: Int) {
  require are_valid(others), unit >= 1, every piece in others { piece.size % unit == 0 }
  require size >= 1, size % unit == 0
  decreases (others.size, max(most + 2, 1))
  claim if total > whole_total(others) + most * size or total % unit != 0 {
    ways_with(others, size, most, total) == 0
  }

  if most < 0 { return }
  has_no_ways_with(others, unit, size, most - 1, total)
}
