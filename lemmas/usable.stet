// Why the usable entries have the selections that a call needs, in the same order, and why they're
// no harder to search.

part of usable

pub proof fn spreading_keeps_sums(full: [Int], counts: [Int], pieces: [Piece], rule: Rule) {
  require can_narrow(pieces, rule), is_spread(full, counts, pieces, rule)
  claim is_in_stock(pieces, full) and is_in_stock(usable_part(pieces, rule), counts)
  claim total_of(pieces, full) == total_of(usable_part(pieces, rule), counts)
  claim full.sum() == counts.sum()

  last = pieces.last() else return
  rest = if most_usable(last, rule) > 0 { counts[..counts.size - 1] } else { counts }
  spreading_keeps_sums(full[..full.size - 1], rest, pieces[..pieces.size - 1], rule)
}

pub proof fn spreading_keeps_order(
  full_a: [Int],
  a: [Int],
  full_b: [Int],
  b: [Int],
  pieces: [Piece],
  rule: Rule,
) {
  require is_spread(full_a, a, pieces, rule), is_spread(full_b, b, pieces, rule)
  decreases pieces.size
  claim (full_a == full_b) == (a == b)
  claim takes_more_first(full_a, full_b) == takes_more_first(a, b)

  last = pieces.last() else return
  at = pieces.size - 1
  used = if most_usable(last, rule) > 0 { a.size - 1 } else { a.size }
  spreading_keeps_order(full_a[..at], a[..used], full_b[..at], b[..used], pieces[..at], rule)
}

// Drops the counts of the entries that aren't usable.
pub spec fn narrowed(full: [Int], pieces: [Piece], rule: Rule) -> [Int] {
  if pieces.size == 0 or full.size == 0 { return [] }
  rest = narrowed(full[..full.size - 1], pieces[..pieces.size - 1], rule)
  if most_usable(pieces[pieces.size - 1], rule) > 0 { rest + [full[full.size - 1]] } else { rest }
}

proof fn entries_keep_their_order(pieces: [Piece], rule: Rule, at: Int) {
  require 0 <= at <= pieces.size
  claim usable_part(pieces[..at], rule).is_prefix_of(usable_part(pieces, rule))

  if at < pieces.size {
    entries_keep_their_order(pieces[..pieces.size - 1], rule, at)
  }
}

// Trimming loses no selection that's within its bounds.
pub proof fn trimming_keeps_selection(full: [Int], pieces: [Piece], rule: Rule) {
  require can_narrow(pieces, rule), is_in_stock(pieces, full)
  require rule is :trimmed(highest, max_pieces)
    and total_of(pieces, full) <= highest
    and full.sum() <= max_pieces
  claim is_spread(full, narrowed(full, pieces, rule), pieces, rule)

  last = pieces.last() else return
  at = pieces.size - 1
  prefixes.has_no_more_pieces_than_its_total(pieces, full[..at])
  prove 0 <= full[at] * last.size <= total_of(pieces, full)
  trimming_keeps_selection(full[..at], pieces[..at], rule)
}

proof fn usable_or_large(full: [Int], pieces: [Piece], target: Int) {
  require are_valid(pieces), is_in_stock(pieces, full), Int.min_value() <= target <= Int.max_value()
  claim total_of(pieces, full) >= 0 and full.sum() >= 0
  claim is_spread(full, narrowed(full, pieces, :whole(target)), pieces, :whole(target))
    or holds_a_large_piece(pieces, full, target + 1)

  if pieces.size > 0 {
    usable_or_large(full[..full.size - 1], pieces[..pieces.size - 1], target)
  }
}

pub spec fn has_selection(pieces: [Piece], total: Int, count: Int) -> Bool {
  any counts: List<Int> {
    is_in_stock(pieces, counts) and total_of(pieces, counts) == total and counts.sum() == count
  }
}

// Whole entries lose only the selections that take a piece that's past the target.
pub proof fn loses_only_large_pieces(pieces: [Piece], target: Int) {
  require pieces.size <= Size.max_items(), are_valid(pieces), 0 <= target <= Int.max_value()
  claim every counts: List<Int> {
    if is_in_stock(pieces, counts) {
      has_selection(usable_part(pieces, :whole(target)), total_of(pieces, counts), counts.sum())
        or holds_a_large_piece(pieces, counts, target + 1)
    }
  } by {
    usable_or_large(counts, pieces, target)
    fewer = narrowed(counts, pieces, :whole(target))
    if is_spread(counts, fewer, pieces, :whole(target)) {
      spreading_keeps_sums(counts, fewer, pieces, :whole(target))
    }
  }
}

pub proof fn is_no_harder(pieces: [Piece], target: Int) {
  require are_valid(pieces), Int.min_value() <= target <= Int.max_value()

  spec usable = usable_part(pieces, :whole(target))

  claim whole_total(usable) <= whole_total(pieces)
  claim if has_small_sizes(pieces) { has_small_sizes(usable) }
}
