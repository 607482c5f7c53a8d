// Most of a large target is made of the largest pieces. This sets those aside, so that a search
// only has to make the rest, which doesn't grow with the target.
//
// Two sizes can be traded for each other at a common multiple, as five of 6 for three of 10. A
// trade up to the larger size keeps the total, and adds no pieces. So if an entry has enough stock
// left for a trade, each smaller one need only be used for less than a trade, and the larger ones
// can't give more than their stock. Whatever is still missing has to come from the entry itself.

part lemmas/bulk

import ../supply {
  Piece, Selection, are_valid, divides_sizes, is_in_stock, spans_at_most, stock_of, total_of,
  whole_total,
}

// Every two entries are compared before the limits are checked, which is only quick for so many.
const max_entries = 64

// `taken` is set aside, and `rest` is the stock that's left.
pub data Bulk { taken: Selection, rest: List<Piece> }

// Sets aside pieces that some best selection has, for the target and for the nearest total on each
// side of it. Returns none if there are too many entries, or the target isn't large.
pub fn set_aside(pieces: [Piece], target: Int) -> Bulk? {
  proved require are_valid(pieces) and 0 <= target <= whole_total(pieces)
  claim if result is some(aside) {
    aside.splits(pieces)
      and aside.loses_nothing(pieces, target)
      and 0 <= aside.taken.total <= target
  }

  claim if result is some(aside) {
    are_valid(aside.rest) and stock_of(aside.rest) <= stock_of(pieces)
  }

  claim if has_small_sizes(pieces) {
    if result is some(aside) {
      spans_at_most(aside.rest, target - aside.taken.total, 1_000_000)
    } else {
      spans_at_most(pieces, target, 1_000_000)
    }
  }

  if pieces.size > max_entries { return none }

  // Up to a trade for each entry is left to search, so a smaller target has little to gain.
  trade = try largest_trade(pieces, target / max(pieces.size, 1))

  counts = List.filled_by(pieces.size, kind => sure_count(pieces, kind, target, trade))
  proof sure_counts_fit(pieces, counts, target, trade)
  proof little_is_left(pieces, counts, target, trade)

  rest = List.filled_by(pieces.size, kind => Piece {
    ..pieces[kind],
    stock: pieces[kind].stock - counts[kind],
  })

  bulk = Bulk { taken: selection_of(pieces, counts), rest }
  proof bulk_loses_nothing(bulk, pieces, target, trade)
  proof rest_is_small(bulk, pieces, target - bulk.taken.total, trade)
  bulk
}

// Adds what was set aside from `pieces` to what a search found in the rest. Returns none if it
// found nothing, or an Int can't hold the sum.
pub fn Bulk.added_to(self, searched: Selection?, pieces: [Piece]) -> Selection? {
  proved require are_valid(pieces) and @splits(pieces) and @taken.total >= 0
  proved require if searched is some(found) { found.is_honest(@rest) }
  claim if searched is some(found) and @taken.total + found.total <= Int.max_value() {
    result is some(sum)
      and sum.is_honest(pieces)
      and sum.total == @taken.total + found.total
      and sum.piece_count == @taken.piece_count + found.piece_count
  } else {
    result is none
  }

  found = try searched
  if found.total > Int.max_value() - @taken.total { return none }

  counts = List.filled_by(pieces.size, kind => @taken.counts[kind] + found.counts[kind])
  proof totals_add(pieces, @rest, @taken.counts, found.counts, counts)
  selection_of(pieces, counts)
}

fn selection_of(pieces: [Piece], take counts: List<Int>) -> Selection {
  proved require are_valid(pieces) and is_in_stock(pieces, counts)
  proved require total_of(pieces, counts) <= Int.max_value()
  claim result.is_honest(pieces) and result.counts == old counts and result.total >= 0

  proof total_bounds_its_parts(pieces, counts)
  var total = 0
  for at, piece in pieces {
    invariant total == total_of(pieces[..at], counts[..at])

    prove total + counts[at] * piece.size == total_of(pieces[..at + 1], counts[..at + 1])
    total += counts[at] * piece.size
  }

  Selection { total, piece_count: counts.sum(), counts }
}

// The largest least common multiple of two sizes, or none if that's more than `most`.
fn largest_trade(pieces: [Piece], most: Int) -> Int? {
  proved require are_valid(pieces)
  claim if result is some(trade) { trade >= 0 and trades_within(pieces, trade) }
  claim if has_small_sizes(pieces) { spans_at_most(pieces, result else most, 40_000) }

  var largest = 0
  for at, piece in pieces {
    invariant largest >= 0 and trades_within(pieces[..at], largest)

    for done, other in pieces[..at + 1] {
      invariant largest >= 0 and trades_within(pieces[..at], largest)
      invariant every earlier in 0..done { trade_of(piece, pieces[earlier]) <= largest }

      proof small_sizes_have_small_trades(pieces, piece, other)
      multiple = try (piece.size / piece.size.gcd(other.size)).checked_mul(other.size)
      if multiple > most { return none }
      largest = max(largest, multiple)
    }
  }

  largest
}

// How many of one entry a best selection can be sure to take.
fn sure_count(pieces: [Piece], kind: Size, target: Int, trade: Int) -> Int {
  proved require are_valid(pieces) and kind < pieces.size and target >= 0 and trade >= 0
  claim result == sure(pieces, kind, target, trade) and 0 <= result <= pieces[kind].stock

  piece = pieces[kind]
  var missing = target
  for at, other in pieces {
    invariant missing == max(target - others_give(pieces[..at], piece, kind, trade), 0)

    if at == kind { continue }
    most = if outranks(other, at, piece, kind) {
      other.size.saturating_mul(other.stock)
    } else {
      trade
    }

    missing -= min(most, missing)
  }

  // Once there's too little stock left for a trade, the smaller entries may give any amount.
  min(missing / piece.size, max(piece.stock - trade / piece.size, 0))
}

// Trades go up to the larger size, and between two entries of one size, to the earlier.
fn outranks(piece: Piece, at: Int, other: Piece, other_at: Int) -> Bool {
  piece.size > other.size or (piece.size == other.size and at < other_at)
}

// The sizes from which the default limits allow any target.
pub spec fn has_small_sizes(pieces: [Piece]) -> Bool {
  pieces.size <= 20
    and ((any unit: Int { are_small_in(pieces, unit) })
      or every piece in pieces { piece.size >= 1 and 20_000 % piece.size == 0 })
}

spec fn are_small_in(pieces: [Piece], unit: Int) -> Bool {
  divides_sizes(unit, pieces) and every piece in pieces { piece.size <= 200 * unit }
}

// What's set aside and the rest are together the whole stock.
pub spec fn Bulk.splits(self, pieces: [Piece]) -> Bool {
  @taken.is_honest(pieces) and @rest.size == pieces.size and every at in 0..pieces.size {
    @rest[at].size == pieces[at].size and @rest[at].stock == pieces[at].stock - @taken.counts[at]
  }
}

// For every selection, there's one that includes the bulk and is no worse.
pub spec fn Bulk.loses_nothing(self, pieces: [Piece], target: Int) -> Bool {
  every counts: List<Int> {
    if is_in_stock(pieces, counts) { @can_match(total_of(pieces, counts), counts.sum(), target) }
  }
}

pub spec fn Bulk.can_match(self, total: Int, count: Int, target: Int) -> Bool {
  any extra: List<Int> {
    is_in_stock(@rest, extra)
      and is_no_worse(
        @taken.total + total_of(@rest, extra),
        @taken.piece_count + extra.sum(),
        total,
        count,
        target,
      )
  }
}

// It's the other's total in no more pieces, or it's nearer to the target from below.
spec fn is_no_worse(
  total: Int,
  count: Int,
  other_total: Int,
  other_count: Int,
  target: Int,
) -> Bool {
  (total == other_total and count <= other_count) or other_total < total <= target
}

// The least common multiple of two sizes.
spec fn trade_of(a: Piece, b: Piece) -> Int {
  require a.size >= 1, b.size >= 1

  a.size / a.size.gcd(b.size) * b.size
}

spec fn trades_within(pieces: [Piece], trade: Int) -> Bool {
  require are_valid(pieces)

  every at in 0..pieces.size {
    every other in 0..=at { trade_of(pieces[at], pieces[other]) <= trade }
  }
}

spec fn ranks_above(piece: Piece, at: Int, other: Piece, other_at: Int) -> Bool {
  piece.size > other.size or (piece.size == other.size and at < other_at)
}

// The most that the entries other than `piece` give, once none can be traded up to it.
spec fn others_give(pieces: [Piece], piece: Piece, kind: Int, trade: Int) -> Int {
  last = pieces.last() else return 0
  at = pieces.size - 1
  others_give(pieces[..at], piece, kind, trade)
    + if at == kind {
      0
    } else if ranks_above(last, at, piece, kind) {
      last.size * last.stock
    } else {
      trade
    }
}

spec fn sure(pieces: [Piece], kind: Int, target: Int, trade: Int) -> Int {
  require are_valid(pieces), 0 <= kind < pieces.size

  piece = pieces[kind]
  missing = max(target - others_give(pieces, piece, kind, trade), 0)
  min(missing / piece.size, max(piece.stock - trade / piece.size, 0))
}

spec fn are_sure(counts: [Int], pieces: [Piece], target: Int, trade: Int) -> Bool {
  require are_valid(pieces)

  counts.size == pieces.size
    and every kind in 0..pieces.size { counts[kind] == sure(pieces, kind, target, trade) }
}
