// What a caller asks of a shortlist: which selections match, and the order that they come in.

import ../supply { Piece, Selection }

// Closest first goes by the distance from the target and then by the number of pieces, and fewest
// first the other way round. After that the lower total comes first, and then the selection that
// takes more of the earliest entry where two differ.
pub type Order = closest_first | fewest_first

pub data Request {
  target: Int,
  wanted: Int,
  lowest: Int,
  highest: Int,
  order: Order,
  max_pieces: Int,
}

// The best matches in order, and whether there are others.
pub data Shortlist { selections: List<Selection>, has_more: Bool }

pub type BadRequest = target_outside_range | nothing_wanted | negative_cap

pub BadRequest is Shown {
  fn text(self) -> Text {
    match self {
      :target_outside_range => "the target is outside the range from lowest to highest"
      :nothing_wanted => "fewer than one selection is wanted"
      :negative_cap => "the cap on pieces, max_pieces, is negative"
    }
  }
}

pub fn Request.validate(self) fails BadRequest {
  if not (@lowest <= @target <= @highest) { fail :target_outside_range }
  if @wanted < 1 { fail :nothing_wanted }
  if @max_pieces < 0 { fail :negative_cap }
}

// Whether a selection with this total and this many pieces is within the range and the cap.
pub fn Request.accepts(self, total: Int, count: Int) -> Bool {
  @lowest <= total <= @highest and count <= @max_pieces
}

// What some pieces add up to, and how many they are.
pub data Sums { total: Int, count: Int }

pub fn Sums.adding(self, piece: Piece, taken: Int) -> Sums {
  Sums { total: @total + taken * piece.size, count: @count + taken }
}

// What these counts of the first few entries come to.
pub fn add_up(pieces: [Piece], counts: [Int]) -> Sums {
  var sums = Sums { total: 0, count: 0 }
  for at, count in counts { sums = sums.adding(pieces[at], count) }
  sums
}

// The most of a piece that a match could add to `spent`.
pub fn Request.most_of(self, piece: Piece, spent: Sums) -> Int {
  min(piece.usable_stock(@highest - spent.total), @max_pieces - spent.count)
}

// Whether selections with the sums `a` come before those with `b`.
pub fn Request.prefers(self, a: Sums, b: Sums) -> Bool {
  to_a = @distance(a.total)
  to_b = @distance(b.total)
  if a.count != b.count and (@order == :fewest_first or to_a == to_b) { return a.count < b.count }
  if to_a != to_b { to_a < to_b } else { a.total < b.total }
}

// A total can be further from a negative target than an Int holds.
fn Request.distance(self, total: Int) -> i128 {
  i128(max(total, @target)) - i128(min(total, @target))
}

// Stands for the matches that begin with these counts, and `best` is what the best of them comes
// to. A table looks up one total at a time, so there each total has leads of its own.
pub data Lead { counts: List<Int>, best: Sums }

// A selection takes as much as a lead, and each holds a count for each of its entries.
pub const lead_bytes = 40
pub const count_bytes = 8

// One way to go on from the counts of the earlier entries: take this many of the next entry. `best`
// is what the best match that does so comes to.
pub data Branch { taken: Int, best: Sums }

// How many selections the stock could form, or the largest Int if that's less.
pub fn selection_count(pieces: [Piece]) -> Int {
  var count = 1
  for piece in pieces { count = count.saturating_mul(piece.stock.saturating_add(1)) }
  count
}
