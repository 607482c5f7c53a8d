// Why it takes a large piece to reach a target that the small ones fall short of.

part of overshoot

proof fn small_or_large(pieces: [Piece], counts: [Int], target: Int) {
  require are_valid(pieces), is_in_stock(pieces, counts)
  claim total_of(pieces, counts) >= 0 and counts.sum() >= 0
  claim total_of(pieces, counts) <= small_total(pieces, target)
    or holds_a_large_piece(pieces, counts, target)

  if pieces.size > 0 {
    small_or_large(pieces[..pieces.size - 1], counts[..counts.size - 1], target)
  }
}

proof fn small_pieces_fall_short(pieces: [Piece], target: Int) {
  require are_valid(pieces), small_total(pieces, target) < target
  claim needs_a_large_piece(pieces, target)

  prove every counts: List<Int> {
    if is_in_stock(pieces, counts) and total_of(pieces, counts) >= target {
      holds_a_large_piece(pieces, counts, target)
    }
  } by {
    small_or_large(pieces, counts, target)
  }
}
