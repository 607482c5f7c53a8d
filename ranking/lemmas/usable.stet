// Why the usable entries have the same matches as all the pieces, in the same order.

part of usable

pub proof fn spreading_keeps_sums(full: [Int], counts: [Int], pieces: [Piece], request: Request) {
  require can_narrow(pieces, request), is_spread(full, counts, pieces, request)
  claim is_in_stock(pieces, full) and is_in_stock(usable_part(pieces, request), counts)
  claim total_of(pieces, full) == total_of(usable_part(pieces, request), counts)
  claim full.sum() == counts.sum()

  last = pieces.last() else return
  rest = if most_usable(last, request) > 0 { counts[..counts.size - 1] } else { counts }
  spreading_keeps_sums(full[..full.size - 1], rest, pieces[..pieces.size - 1], request)
}

pub proof fn spreading_keeps_order(
  full_a: [Int],
  a: [Int],
  full_b: [Int],
  b: [Int],
  pieces: [Piece],
  request: Request,
) {
  require is_spread(full_a, a, pieces, request), is_spread(full_b, b, pieces, request)
  decreases pieces.size
  claim (full_a == full_b) == (a == b)
  claim takes_more_first(full_a, full_b) == takes_more_first(a, b)

  last = pieces.last() else return
  at = pieces.size - 1
  used = if most_usable(last, request) > 0 { a.size - 1 } else { a.size }
  spreading_keeps_order(full_a[..at], a[..used], full_b[..at], b[..used], pieces[..at], request)
}

// Drops the counts of the entries that aren't usable.
pub spec fn narrowed(full: [Int], pieces: [Piece], request: Request) -> [Int] {
  if pieces.size == 0 or full.size == 0 { return [] }
  rest = narrowed(full[..full.size - 1], pieces[..pieces.size - 1], request)
  if most_usable(pieces[pieces.size - 1], request) > 0 {
    rest + [full[full.size - 1]]
  } else {
    rest
  }
}

pub proof fn match_takes_usable_stock(full: [Int], pieces: [Piece], request: Request) {
  require can_narrow(pieces, request), is_in_stock(pieces, full)
  require total_of(pieces, full) <= request.highest, full.sum() <= request.max_pieces
  claim is_spread(full, narrowed(full, pieces, request), pieces, request)

  last = pieces.last() else return
  at = pieces.size - 1
  prefixes.has_no_more_pieces_than_its_total(pieces, full[..at])
  prove 0 <= full[at] * last.size <= request.highest
  prove full[at] <= most_usable(last, request)
  match_takes_usable_stock(full[..at], pieces[..at], request)
}

proof fn entries_keep_their_order(pieces: [Piece], request: Request, at: Int) {
  require 0 <= at <= pieces.size
  claim usable_part(pieces[..at], request).is_prefix_of(usable_part(pieces, request))

  if at < pieces.size {
    entries_keep_their_order(pieces[..pieces.size - 1], request, at)
  }
}
