// Why the usable entries make all that the pieces do, short of taking one that's past the target,
// and why they're no harder to search.

part of within_target

proof fn entries_keep_their_order(pieces: [Piece], target: Int, at: Int) {
  require 0 <= at <= pieces.size
  claim usable_part(pieces[..at], target).is_prefix_of(usable_part(pieces, target))

  if at < pieces.size {
    entries_keep_their_order(pieces[..pieces.size - 1], target, at)
  }
}

// Drops the counts of the entries that aren't usable.
spec fn narrowed(counts: [Int], pieces: [Piece], target: Int) -> [Int] {
  if pieces.size == 0 or counts.size == 0 { return [] }
  last = pieces[pieces.size - 1]
  rest = narrowed(counts[..counts.size - 1], pieces[..pieces.size - 1], target)
  if last.stock > 0 and last.size <= target { rest + [counts[counts.size - 1]] } else { rest }
}

proof fn usable_or_large(pieces: [Piece], counts: [Int], target: Int) {
  require are_valid(pieces), is_in_stock(pieces, counts)

  spec usable = usable_part(pieces, target)
  spec fewer = narrowed(counts, pieces, target)

  claim total_of(pieces, counts) >= 0 and counts.sum() >= 0 and is_in_stock(usable, fewer)
  claim (total_of(usable, fewer) == total_of(pieces, counts) and fewer.sum() == counts.sum())
    or holds_a_large_piece(pieces, counts, target + 1)

  if pieces.size > 0 {
    usable_or_large(pieces[..pieces.size - 1], counts[..counts.size - 1], target)
  }
}

pub spec fn has_selection(pieces: [Piece], total: Int, count: Int) -> Bool {
  any counts: List<Int> {
    is_in_stock(pieces, counts) and total_of(pieces, counts) == total and counts.sum() == count
  }
}

pub proof fn loses_only_large_pieces(pieces: [Piece], target: Int) {
  require pieces.size <= Size.max_items(), are_valid(pieces)
  claim every counts: List<Int> {
    if is_in_stock(pieces, counts) {
      has_selection(usable_part(pieces, target), total_of(pieces, counts), counts.sum())
        or holds_a_large_piece(pieces, counts, target + 1)
    }
  } by {
    usable_or_large(pieces, counts, target)
  }
}

pub proof fn is_no_harder(pieces: [Piece], target: Int) {
  require are_valid(pieces)

  spec usable = usable_part(pieces, target)

  claim stock_of(usable) <= stock_of(pieces) and whole_total(usable) <= whole_total(pieces)
  claim if has_small_sizes(pieces) { has_small_sizes(usable) }
}
