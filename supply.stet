// The pieces that a caller has, and a selection from them.

// One kind of piece, such as a coin or a pack, and how many of it there are.
pub data Piece { size: Int, stock: Int }

// `counts[i]` is how many to take of `pieces[i]`, and `piece_count` is the sum of those.
pub data Selection { total: Int, piece_count: Int, counts: List<Int> }

// The nearest totals on either side of a target, each made with the fewest pieces. `below` is none
// for a negative target, and `above` is none if the whole stock falls short.
pub data Nearest { below: Selection?, above: Selection? }

// Holds the position of a piece whose size is below 1, or whose stock is negative.
pub type BadPiece = size(Int) | stock(Int)

pub BadPiece is Shown {
  fn text(self) -> Text {
    match self {
      :size(at) => "the size of pieces[{at}] is less than 1"
      :stock(at) => "the stock of pieces[{at}] is negative"
    }
  }
}

pub fn validate(pieces: [Piece]) fails BadPiece {
  claim succeeds == are_valid(pieces)

  for at, piece in pieces {
    if piece.size < 1 { fail :size(at) }
    if piece.stock < 0 { fail :stock(at) }
  }
}

// How many of a piece could be part of a total of at most `reach`.
pub fn Piece.usable_stock(self, reach: Int) -> Int { min(@stock, reach / @size) }

// How many selections the stock could form, or the largest Int if that's less.
pub fn selection_count(pieces: [Piece]) -> Int {
  proved require are_valid(pieces)
  claim 1 <= result <= 1 << stock_of(pieces)
  claim if are_single(pieces) { result <= 1 << pieces.size }

  var count = 1
  for at, piece in pieces {
    proof each_piece_at_most_doubles(count, stock_of(pieces[..at]), piece.stock)
    count = count.saturating_mul(piece.stock.saturating_add(1))
  }

  count
}

// The package's claims are written in these terms.

pub spec fn are_valid(pieces: [Piece]) -> Bool {
  every piece in pieces { piece.size >= 1 and piece.stock >= 0 }
}

pub spec fn are_single(pieces: [Piece]) -> Bool {
  every piece in pieces { piece.stock <= 1 }
}

pub spec fn is_in_stock(pieces: [Piece], counts: [Int]) -> Bool {
  counts.size == pieces.size and every at in 0..pieces.size { 0 <= counts[at] <= pieces[at].stock }
}

// How many pieces there are in all.
pub spec fn stock_of(pieces: [Piece]) -> Int {
  claim if are_valid(pieces) { result >= 0 }

  pieces.sum(piece => piece.stock)
}

// What all the pieces add up to, which may be more than an Int holds.
pub spec fn whole_total(pieces: [Piece]) -> Int {
  claim if are_valid(pieces) { result >= 0 }

  pieces.sum(piece => piece.size * piece.stock)
}

pub spec fn divides_sizes(unit: Int, pieces: [Piece]) -> Bool {
  unit >= 1 and every piece in pieces { piece.size % unit == 0 }
}

pub spec fn is_usable(piece: Piece, reach: Int) -> Bool { piece.stock > 0 and piece.size <= reach }

// What all the stock that's within reach adds up to.
pub spec fn usable_total(pieces: [Piece], reach: Int) -> Int {
  require are_valid(pieces), reach >= 0
  claim result >= 0

  last = pieces.last() else return 0
  usable_total(pieces[..pieces.size - 1], reach) + min(last.stock, reach / last.size) * last.size
}

pub spec fn divides_usable(unit: Int, pieces: [Piece], reach: Int) -> Bool {
  unit >= 1 and every piece in pieces { not is_usable(piece, reach) or piece.size % unit == 0 }
}

// Every entry has some stock, and all of it is within reach.
pub spec fn are_trimmed(pieces: [Piece], reach: Int) -> Bool {
  every piece in pieces { piece.stock >= 1 and piece.size * piece.stock <= reach }
}

// The total is at most this many units, once a common factor of the sizes is divided out.
pub spec fn spans_at_most(pieces: [Piece], total: Int, units: Int) -> Bool {
  claim if total <= units { result }

  prove divides_sizes(1, pieces)

  any unit: Int { divides_sizes(unit, pieces) and total <= units * unit }
}

pub spec fn total_of(pieces: [Piece], counts: [Int]) -> Int {
  if pieces.size == 0 or counts.size == 0 { return 0 }
  total_of(pieces[..pieces.size - 1], counts[..counts.size - 1])
    + counts[counts.size - 1] * pieces[pieces.size - 1].size
}

// Some selection adds up to exactly this total.
pub spec fn can_make(pieces: [Piece], total: Int) -> Bool {
  any counts: List<Int> {
    is_in_stock(pieces, counts) and total_of(pieces, counts) == total
  }
}

// The same for some total in a range, which may go past what an Int holds.
pub spec fn can_make_between(pieces: [Piece], low: Int, high: Int) -> Bool {
  any counts: List<Int> {
    is_in_stock(pieces, counts) and low <= total_of(pieces, counts) <= high
  }
}

// How many selections add up to this total: for each amount of the last piece, the ways that the
// others make what's left.
pub spec fn ways_to(pieces: [Piece], total: Int) -> Int {
  decreases (pieces.size, 0)
  claim result >= 0
  claim if total < 0 and are_valid(pieces) { result == 0 }

  last = pieces.last() else return if total == 0 { 1 } else { 0 }
  ways_with(pieces[..pieces.size - 1], last.size, last.stock, total)
}

// The ways that take from 0 to `most` pieces of this size, and the rest from `others`.
pub spec fn ways_with(others: [Piece], size: Int, most: Int, total: Int) -> Int {
  decreases (others.size, max(most + 2, 1))
  claim result >= 0
  claim if total < 0 and are_valid(others) and size >= 1 { result == 0 }

  if most < 0 { return 0 }
  ways_with(others, size, most - 1, total) + ways_to(others, total - most * size)
}

// The selection is within the stock, and its total and piece count are what its counts add up to.
pub spec fn Selection.is_honest(self, pieces: [Piece]) -> Bool {
  is_in_stock(pieces, @counts)
    and @total == total_of(pieces, @counts)
    and @piece_count == @counts.sum()
}

pub spec fn rises_within(totals: [Int], highest: Int) -> Bool {
  every at in 0..totals.size {
    0 <= totals[at] <= highest and every earlier in 0..at { totals[earlier] < totals[at] }
  }
}

// These counts take just one of `pieces[kind]`, or nothing if there is no such piece.
pub proof fn total_of_one(pieces: [Piece], counts: [Int], kind: Int) {
  require counts.size == pieces.size
  require every at in 0..counts.size {
    counts[at] == if at == kind { 1 } else { 0 }
  }

  claim total_of(pieces, counts) == if 0 <= kind < pieces.size { pieces[kind].size } else { 0 }
  claim counts.sum() == if 0 <= kind < pieces.size { 1 } else { 0 }

  if pieces.size > 0 {
    total_of_one(pieces[..pieces.size - 1], counts[..counts.size - 1], kind)
  }
}

pub proof fn total_of_more(pieces: [Piece], counts: [Int], kind: Int, more: Int) {
  require counts.size == pieces.size, 0 <= kind < pieces.size
  claim total_of(pieces, counts.with_item_at(kind, counts[kind] + more))
    == total_of(pieces, counts) + more * pieces[kind].size

  if kind < pieces.size - 1 {
    total_of_more(pieces[..pieces.size - 1], counts[..counts.size - 1], kind, more)
  }
}

// Whether some selection has this total and this many pieces. The searches are proved in these
// terms.
pub spec fn can_take(pieces: [Piece], total: Int, count: Int) -> Bool {
  claim if result and are_valid(pieces) { 0 <= count <= total }

  last = pieces.last() else return total == 0 and count == 0
  any taken in 0..=last.stock {
    can_take(pieces[..pieces.size - 1], total - taken * last.size, count - taken)
  }
}

pub proof fn can_take_any_selection(pieces: [Piece]) {
  claim every counts: List<Int> {
    if is_in_stock(pieces, counts) { can_take(pieces, total_of(pieces, counts), counts.sum()) }
  }
}

pub proof fn selection_makes_its_total(pieces: [Piece], counts: [Int]) {
  require pieces.size <= Size.max_items(), is_in_stock(pieces, counts)
  claim can_make(pieces, total_of(pieces, counts))
}

proof fn each_piece_at_most_doubles(count: Int, earlier: Int, stock: Int) {
  require earlier >= 0, stock >= 0, 0 <= count <= 1 << earlier
  claim count * (stock + 1) <= 1 << (earlier + stock)

  if stock > 0 { each_piece_at_most_doubles(count, earlier, stock - 1) }
}
