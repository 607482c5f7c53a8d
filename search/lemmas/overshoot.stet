// Why it takes a large piece to reach a target that the small ones fall short of, and why they come
// close to any other.

part of overshoot

proof fn small_or_large(pieces: [Piece], counts: [Int], target: Int) {
  require are_valid(pieces), is_in_stock(pieces, counts)
  claim total_of(pieces, counts) >= 0 and counts.sum() >= 0
  claim total_of(pieces, counts) <= small_total(pieces, target)
    or holds_a_large_piece(pieces, counts, target)

  if pieces.size > 0 {
    small_or_large(pieces[..pieces.size - 1], counts[..counts.size - 1], target)
  }
}

proof fn small_pieces_fall_short(pieces: [Piece], target: Int) {
  require are_valid(pieces), small_total(pieces, target) < target
  claim needs_a_large_piece(pieces, target)

  prove every counts: List<Int> {
    if is_in_stock(pieces, counts) and total_of(pieces, counts) >= target {
      holds_a_large_piece(pieces, counts, target)
    }
  } by {
    small_or_large(pieces, counts, target)
  }
}

// Takes small pieces, from the first on, until they reach `goal` or run out.
spec fn greedy(pieces: [Piece], target: Int, goal: Int) -> [Int] {
  require are_valid(pieces)
  claim is_in_stock(pieces, result)

  last = pieces.last() else return []
  rest = pieces[..pieces.size - 1]
  counts = greedy(rest, target, goal)
  missing = goal - total_of(rest, counts)
  if last.size >= target or missing <= 0 { return counts + [0] }
  counts + [min(last.stock, (missing + last.size - 1) / last.size)]
}

proof fn greedy_comes_close(pieces: [Piece], target: Int, largest: Int) {
  require are_valid(pieces), target >= 1, largest >= 1, bounds_small_pieces(pieces, target, largest)

  spec total = total_of(pieces, greedy(pieces, target, target))
  claim min(small_total(pieces, target), target) <= total < target + largest

  if pieces.size > 0 {
    greedy_comes_close(pieces[..pieces.size - 1], target, largest)
  }
}

proof fn small_pieces_come_close(pieces: [Piece], target: Int, largest: Int) {
  require pieces.size <= Size.max_items(), are_valid(pieces), small_total(pieces, target) >= target
  require target >= 1, largest >= 1, bounds_small_pieces(pieces, target, largest)
  claim can_make_between(pieces, target, target + largest - 1)

  greedy_comes_close(pieces, target, largest)
}

// Either one piece reaches the target, or the small ones pass it by less than its own size.
pub proof fn some_total_is_above(pieces: [Piece], target: Int) {
  require pieces.size <= Size.max_items(), are_valid(pieces), 1 <= target <= whole_total(pieces)
  claim can_make_between(pieces, target, Int.max_value())
    or can_make_between(pieces, target, 2 * target)

  kind = pieces.find_where(piece => is_large(piece, target)) else {
    all_stock_is_small(pieces, target)
    small_pieces_come_close(pieces, target, target + 1)
    return
  }

  counts = pieces.map(_ => 0).with_item_at(kind, 1)
  supply.total_of_one(pieces, counts, kind)
}

proof fn all_stock_is_small(pieces: [Piece], target: Int) {
  require are_valid(pieces), every piece in pieces { not is_large(piece, target) }
  claim small_total(pieces, target) == whole_total(pieces)

  if pieces.size > 0 { all_stock_is_small(pieces[..pieces.size - 1], target) }
}
