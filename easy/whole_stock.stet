// A target of the whole stock's total, or more, needs no search.

import ../supply {
  Piece, Selection, are_valid, is_in_stock, stock_of, total_of, ways_to, ways_with, whole_total,
}

// What the whole stock adds up to, or none if that's more than `target`.
pub fn total_within(pieces: [Piece], target: Int) -> Int? {
  proved require are_valid(pieces) and target >= 0
  claim (result is none) == (whole_total(pieces) > target)
  claim if result is some(total) { total == whole_total(pieces) }

  var total = 0
  for at, piece in pieces {
    invariant total == whole_total(pieces[..at]) and total <= target

    if piece.usable_stock(target - total) < piece.stock {
      prove whole_total(pieces[..at + 1]) > target
      prove whole_total(pieces) == whole_total(pieces[..at + 1]) + whole_total(pieces[at + 1..])
      return none
    }

    total += piece.size * piece.stock
  }

  total
}

// The selection that takes everything, or none if its total is more than `target`.
pub fn selection_within(pieces: [Piece], target: Int) -> Selection? {
  proved require are_valid(pieces) and target >= 0
  claim (result is none) == (whole_total(pieces) > target)
  claim if result is some(everything) {
    everything.is_honest(pieces) and everything.total == whole_total(pieces)
  }

  claim every counts: List<Int> {
    if result is some(everything) and is_in_stock(pieces, counts) {
      total_of(pieces, counts) < everything.total
        or (total_of(pieces, counts) == everything.total and counts.sum() == everything.piece_count)
    }
  } by {
    only_everything_makes_the_whole(pieces, counts)
  }

  total = try total_within(pieces, target)
  stocks = pieces.map(piece => piece.stock)
  proof everything_makes_the_whole(pieces, stocks)
  Selection { total, piece_count: stocks.sum(), counts: stocks }
}

proof fn everything_makes_the_whole(pieces: [Piece], counts: [Int]) {
  require are_valid(pieces), counts.size == pieces.size
  require every at, piece in pieces { counts[at] == piece.stock }
  claim total_of(pieces, counts) == whole_total(pieces) and counts.sum() <= whole_total(pieces)

  if pieces.size > 0 {
    everything_makes_the_whole(pieces[..pieces.size - 1], counts[..counts.size - 1])
  }
}

proof fn only_everything_makes_the_whole(pieces: [Piece], counts: [Int]) {
  require are_valid(pieces)
  claim if is_in_stock(pieces, counts) {
    total_of(pieces, counts) < whole_total(pieces)
      or (total_of(pieces, counts) == whole_total(pieces) and counts.sum() == stock_of(pieces))
  }

  if pieces.size > 0 and is_in_stock(pieces, counts) {
    only_everything_makes_the_whole(pieces[..pieces.size - 1], counts[..counts.size - 1])
  }
}

proof fn the_whole_takes_all_the_stock(pieces: [Piece], counts: [Int]) {
  require are_valid(pieces),
    is_in_stock(pieces, counts),
    total_of(pieces, counts) >= whole_total(pieces)
  claim every at, piece in pieces { counts[at] == piece.stock }

  if pieces.size == 0 { return }
  the_whole_takes_all_the_stock(pieces[..pieces.size - 1], counts[..counts.size - 1])
}

// No other selection makes the whole stock's total, or more.
pub proof fn has_one_selection(pieces: [Piece], everything: Selection) {
  require are_valid(pieces), everything.is_honest(pieces), everything.total == whole_total(pieces)
  claim every other: Selection {
    if other.is_honest(pieces) and other.total >= everything.total { other == everything }
  } by {
    the_whole_takes_all_the_stock(pieces, other.counts)
    the_whole_takes_all_the_stock(pieces, everything.counts)
  }
}

// There's one way to make the whole stock's total, and none to make more.
pub proof fn has_one_way(pieces: [Piece], total: Int) {
  require are_valid(pieces), total >= whole_total(pieces)
  decreases (pieces.size, 0)
  claim ways_to(pieces, total) == if total == whole_total(pieces) { 1 } else { 0 }

  last = pieces.last() else return
  has_one_way_with(pieces[..pieces.size - 1], last.size, last.stock, total)
}

proof fn has_one_way_with(others: [Piece], size: Int, most: Int, total: Int) {
  require are_valid(others), size >= 1, most >= 0, total >= whole_total(others) + most * size
  decreases (others.size, most + 2)
  claim ways_with(others, size, most, total)
    == if total == whole_total(others) + most * size { 1 } else { 0 }

  if most > 0 { has_one_way_with(others, size, most - 1, total) }
}
