// Facts about the number of ways, which hold whichever method counts them.

import ../../supply { Piece, can_make, is_in_stock, total_of, ways_to, ways_with }

pub proof fn order_is_ignored(a: [Piece], b: [Piece], total: Int) {
  require is_permutation(a, b)
  decreases (a.size, 0)
  claim ways_to(a, total) == ways_to(b, total)

  last = a.last() else return
  at = b.find(last) else return
  piece_comes_out(b[..at], last, b[at + 1..], total)
  order_is_ignored_with(a[..a.size - 1], b[..at] + b[at + 1..], last.size, last.stock, total)
}

pub proof fn order_is_ignored_with(a: [Piece], b: [Piece], size: Int, most: Int, total: Int) {
  require is_permutation(a, b)
  decreases (a.size, max(most + 2, 1))
  claim ways_with(a, size, most, total) == ways_with(b, size, most, total)

  if most < 0 { return }
  order_is_ignored_with(a, b, size, most - 1, total)
  order_is_ignored(a, b, total - most * size)
}

// Any piece can be counted as if it were the last.
pub proof fn piece_comes_out(front: [Piece], piece: Piece, back: [Piece], total: Int) {
  decreases (back.size, 0)
  claim ways_to(front + [piece] + back, total)
    == ways_with(front + back, piece.size, piece.stock, total)

  last = back.last() else return
  rest = back[..back.size - 1]
  piece_comes_out_with(front, piece, rest, last.size, last.stock, total)
  pieces_swap(front + rest, piece, last, total)
}

proof fn piece_comes_out_with(
  front: [Piece],
  piece: Piece,
  back: [Piece],
  size: Int,
  most: Int,
  total: Int,
) {
  decreases (back.size, max(most + 2, 1))
  claim ways_with(front + [piece] + back, size, most, total)
    == ways_with(front + back + [piece], size, most, total)

  if most < 0 { return }
  piece_comes_out_with(front, piece, back, size, most - 1, total)
  piece_comes_out(front, piece, back, total - most * size)
}

// The ways that take up to `most_a` of one size and `most_b` of another.
spec fn ways_with_two(
  others: [Piece],
  a: Int,
  most_a: Int,
  b: Int,
  most_b: Int,
  total: Int,
) -> Int {
  decreases max(most_b + 1, 0)
  claim if most_a < 0 { result == 0 }

  if most_b < 0 { return 0 }
  ways_with_two(others, a, most_a, b, most_b - 1, total)
    + ways_with(others, a, most_a, total - most_b * b)
}

proof fn last_amount_comes_out(
  others: [Piece],
  a: Int,
  most_a: Int,
  b: Int,
  most_b: Int,
  total: Int,
) {
  require most_a >= 0
  decreases max(most_b + 1, 0)
  claim ways_with_two(others, a, most_a, b, most_b, total)
    == ways_with_two(others, a, most_a - 1, b, most_b, total)
      + ways_with(others, b, most_b, total - most_a * a)

  if most_b >= 0 {
    last_amount_comes_out(others, a, most_a, b, most_b - 1, total)
  }
}

proof fn sizes_swap(others: [Piece], a: Int, most_a: Int, b: Int, most_b: Int, total: Int) {
  decreases max(most_a + 1, 0)
  claim ways_with_two(others, a, most_a, b, most_b, total)
    == ways_with_two(others, b, most_b, a, most_a, total)

  if most_a < 0 { return }
  sizes_swap(others, a, most_a - 1, b, most_b, total)
  last_amount_comes_out(others, a, most_a, b, most_b, total)
}

proof fn last_is_one_of_two(others: [Piece], last: Piece, size: Int, most: Int, total: Int) {
  decreases max(most + 1, 0)
  claim ways_with(others + [last], size, most, total)
    == ways_with_two(others, last.size, last.stock, size, most, total)

  if most >= 0 { last_is_one_of_two(others, last, size, most - 1, total) }
}

proof fn pieces_swap(others: [Piece], a: Piece, b: Piece, total: Int) {
  claim ways_with(others + [a], b.size, b.stock, total)
    == ways_with(others + [b], a.size, a.stock, total)

  last_is_one_of_two(others, a, b.size, b.stock, total)
  sizes_swap(others, a.size, a.stock, b.size, b.stock, total)
}

// An amount is either below `first`, or it's that many and up to `more` besides.
pub proof fn amounts_split(others: [Piece], size: Int, first: Int, more: Int, total: Int) {
  require first >= 0, more >= -1
  decreases more + 1
  claim ways_with(others, size, first + more, total)
    == ways_with(others, size, first - 1, total)
      + ways_with(others, size, more, total - first * size)

  if more >= 0 { amounts_split(others, size, first, more - 1, total) }
}

pub proof fn has_a_way_if_it_can_be_made(pieces: [Piece], total: Int) {
  require pieces.size <= Size.max_items()
  claim (ways_to(pieces, total) > 0) == can_make(pieces, total)

  if ways_to(pieces, total) > 0 {
    supply.selection_makes_its_total(pieces, first_way(pieces, total))
  }

  prove every counts: List<Int> {
    if is_in_stock(pieces, counts) { ways_to(pieces, total_of(pieces, counts)) > 0 }
  } by {
    selection_is_a_way(pieces, counts)
  }
}

// An amount of the last piece that leaves the others a way to make the rest.
spec fn first_amount(others: [Piece], size: Int, most: Int, total: Int) -> Int {
  claim if ways_with(others, size, most, total) > 0 {
    0 <= result <= most and ways_to(others, total - result * size) > 0
  }

  if most <= 0 or ways_with(others, size, most - 1, total) == 0 { return most }
  first_amount(others, size, most - 1, total)
}

spec fn first_way(pieces: [Piece], total: Int) -> [Int] {
  claim if ways_to(pieces, total) > 0 {
    is_in_stock(pieces, result) and total_of(pieces, result) == total
  }

  last = pieces.last() else return []
  rest = pieces[..pieces.size - 1]
  taken = first_amount(rest, last.size, last.stock, total)
  first_way(rest, total - taken * last.size) + [taken]
}

proof fn amount_is_counted(others: [Piece], size: Int, most: Int, total: Int, taken: Int) {
  require 0 <= taken <= most
  claim ways_with(others, size, most, total) >= ways_to(others, total - taken * size)

  if taken < most { amount_is_counted(others, size, most - 1, total, taken) }
}

proof fn selection_is_a_way(pieces: [Piece], counts: [Int]) {
  require is_in_stock(pieces, counts)
  claim ways_to(pieces, total_of(pieces, counts)) > 0

  last = pieces.last() else return
  rest = pieces.size - 1
  selection_is_a_way(pieces[..rest], counts[..rest])
  amount_is_counted(pieces[..rest], last.size, last.stock, total_of(pieces, counts), counts[rest])
}
