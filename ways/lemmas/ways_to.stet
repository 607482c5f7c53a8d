// Facts about the number of ways, which hold whichever method counts them.

import ../../supply { Piece, are_valid, ways_to, ways_with }

pub proof fn order_is_ignored(a: [Piece], b: [Piece], total: Int) {
  require is_permutation(a, b)
  decreases (a.size, 0)
  claim ways_to(a, total) == ways_to(b, total)

  last = a.last() else return
  prove b.has(last)
  at = b.find(last) else return
  prove b == b[..at] + [last] + b[at + 1..]
  piece_comes_out(b[..at], last, b[at + 1..], total)
  order_is_ignored_with(a[..a.size - 1], b[..at] + b[at + 1..], last.size, last.stock, total)
}

pub proof fn order_is_ignored_with(a: [Piece], b: [Piece], size: Int, most: Int, total: Int) {
  require is_permutation(a, b)
  decreases (a.size, max(most + 2, 1))
  claim ways_with(a, size, most, total) == ways_with(b, size, most, total)

  if most < 0 { return }
  order_is_ignored_with(a, b, size, most - 1, total)
  order_is_ignored(a, b, total - most * size)
}

// Any piece can be counted as if it were the last.
pub proof fn piece_comes_out(front: [Piece], piece: Piece, back: [Piece], total: Int) {
  decreases (back.size, 0)
  claim ways_to(front + [piece] + back, total)
    == ways_with(front + back, piece.size, piece.stock, total)

  last = back.last() else return
  rest = back[..back.size - 1]
  piece_comes_out_with(front, piece, rest, last.size, last.stock, total)
  prove front + back == front + rest + [last]
  pieces_swap(front + rest, piece, last, total)
}

proof fn piece_comes_out_with(
  front: [Piece],
  piece: Piece,
  back: [Piece],
  size: Int,
  most: Int,
  total: Int,
) {
  decreases (back.size, max(most + 2, 1))
  claim ways_with(front + [piece] + back, size, most, total)
    == ways_with(front + back + [piece], size, most, total)

  if most < 0 { return }
  piece_comes_out_with(front, piece, back, size, most - 1, total)
  piece_comes_out(front, piece, back, total - most * size)
}

// The ways that take up to `most_a` of one size and `most_b` of another.
spec fn ways_with_two(
  others: [Piece],
  a: Int,
  most_a: Int,
  b: Int,
  most_b: Int,
  total: Int,
) -> Int {
  decreases max(most_b + 1, 0)
  claim if most_a < 0 { result == 0 }

  if most_b < 0 { return 0 }
  ways_with_two(others, a, most_a, b, most_b - 1, total)
    + ways_with(others, a, most_a, total - most_b * b)
}

proof fn last_amount_comes_out(
  others: [Piece],
  a: Int,
  most_a: Int,
  b: Int,
  most_b: Int,
  total: Int,
) {
  require most_a >= 0
  decreases max(most_b + 1, 0)
  claim ways_with_two(others, a, most_a, b, most_b, total)
    == ways_with_two(others, a, most_a - 1, b, most_b, total)
      + ways_with(others, b, most_b, total - most_a * a)

  if most_b >= 0 {
    last_amount_comes_out(others, a, most_a, b, most_b - 1, total)
  }
}

proof fn sizes_swap(others: [Piece], a: Int, most_a: Int, b: Int, most_b: Int, total: Int) {
  decreases max(most_a + 1, 0)
  claim ways_with_two(others, a, most_a, b, most_b, total)
    == ways_with_two(others, b, most_b, a, most_a, total)

  if most_a < 0 { return }
  sizes_swap(others, a, most_a - 1, b, most_b, total)
  last_amount_comes_out(others, a, most_a, b, most_b, total)
}

proof fn last_is_one_of_two(others: [Piece], last: Piece, size: Int, most: Int, total: Int) {
  decreases max(most + 1, 0)
  claim ways_with(others + [last], size, most, total)
    == ways_with_two(others, last.size, last.stock, size, most, total)

  if most >= 0 { last_is_one_of_two(others, last, size, most - 1, total) }
}

proof fn pieces_swap(others: [Piece], a: Piece, b: Piece, total: Int) {
  claim ways_with(others + [a], b.size, b.stock, total)
    == ways_with(others + [b], a.size, a.stock, total)

  last_is_one_of_two(others, a, b.size, b.stock, total)
  last_is_one_of_two(others, b, a.size, a.stock, total)
  sizes_swap(others, a.size, a.stock, b.size, b.stock, total)
}

// An amount is either below `first`, or it's that many and up to `more` besides.
pub proof fn amounts_split(others: [Piece], size: Int, first: Int, more: Int, total: Int) {
  require first >= 0, more >= -1
  decreases more + 1
  claim ways_with(others, size, first + more, total)
    == ways_with(others, size, first - 1, total)
      + ways_with(others, size, more, total - first * size)

  if more >= 0 { amounts_split(others, size, first, more - 1, total) }
}
