// What a caller asks of a shortlist: which selections match, and the order that they come in.

import ../supply { Piece, Selection, are_single }

// Closest first goes by the distance from the target and then by the number of pieces, and fewest
// first the other way round. After that the lower total comes first, and then the selection that
// takes more of the earliest entry where two differ.
pub type Order = closest_first | fewest_first

pub data Request {
  target: Int,
  wanted: Int,
  lowest: Int,
  highest: Int,
  order: Order,
  max_pieces: Int,
}

// The best matches in order, and whether there are others.
pub data Shortlist { selections: List<Selection>, has_more: Bool }

pub type BadRequest = target_outside_range | nothing_wanted | negative_cap

pub BadRequest is Shown {
  fn text(self) -> Text {
    match self {
      :target_outside_range => "the target is outside the range from lowest to highest"
      :nothing_wanted => "fewer than one selection is wanted"
      :negative_cap => "the cap on pieces, max_pieces, is negative"
    }
  }
}

pub fn Request.validate(self) fails BadRequest {
  claim succeeds == @is_valid()
  claim if fails BadRequest(problem) { problem == @first_problem() }

  if not (@lowest <= @target <= @highest) { fail :target_outside_range }
  if @wanted < 1 { fail :nothing_wanted }
  if @max_pieces < 0 { fail :negative_cap }
}

// Whether a selection with this total and this many pieces is within the range and the cap.
pub fn Request.accepts(self, total: Int, count: Int) -> Bool {
  @lowest <= total <= @highest and count <= @max_pieces
}

// What some pieces add up to, and how many they are.
pub data Sums { total: Int, count: Int }

pub fn Sums.adding(self, piece: Piece, taken: Int) -> Sums {
  Sums { total: @total + taken * piece.size, count: @count + taken }
}

// The most of a piece that a match could add to `spent`.
pub fn Request.most_of(self, piece: Piece, spent: Sums) -> Int {
  proved require piece.size >= 1 and piece.stock >= 0 and @has_room_for(spent.total, spent.count)
  claim 0 <= result <= piece.stock
  claim every taken in 0..=piece.stock {
    (taken <= result) == @has_room_for(spent.total + taken * piece.size, spent.count + taken)
  }

  min(piece.usable_stock(@highest - spent.total), @max_pieces - spent.count)
}

// Whether selections with the sums `a` come before those with `b`.
pub fn Request.prefers(self, a: Sums, b: Sums) -> Bool {
  claim result == @ranks_before(a, b)

  to_a = @distance(a.total)
  to_b = @distance(b.total)
  if a.count != b.count and (@order == :fewest_first or to_a == to_b) { return a.count < b.count }
  if to_a != to_b { to_a < to_b } else { a.total < b.total }
}

// A total can be further from a negative target than an Int holds.
fn Request.distance(self, total: Int) -> i128 {
  i128(max(total, @target)) - i128(min(total, @target))
}

// A shortlist's claims are written in these terms.

pub spec fn Request.is_valid(self) -> Bool {
  @lowest <= @target <= @highest and @wanted >= 1 and @max_pieces >= 0
}

pub spec fn Request.first_problem(self) -> BadRequest {
  if @target < @lowest or @target > @highest { return :target_outside_range }
  if @wanted <= 0 { :nothing_wanted } else { :negative_cap }
}

pub spec fn Request.allows(self, sums: Sums) -> Bool {
  @lowest <= sums.total <= @highest and sums.count <= @max_pieces
}

// Some pieces that come to this aren't yet past the highest total or the cap.
pub spec fn Request.has_room_for(self, total: Int, count: Int) -> Bool {
  0 <= count <= total <= @highest and count <= @max_pieces
}

// The order's first two rules.
pub spec fn Request.ranks_before(self, a: Sums, b: Sums) -> Bool {
  to_a = max(a.total - @target, @target - a.total)
  to_b = max(b.total - @target, @target - b.total)
  if to_a == to_b and a.count == b.count { return a.total < b.total }
  match @order {
    :closest_first => to_a < to_b or (to_a == to_b and a.count < b.count)
    :fewest_first => a.count < b.count or (a.count == b.count and to_a < to_b)
  }
}

// The order's last rule: at the earliest entry where they differ, `a` takes more.
pub spec fn takes_more_first(a: [Int], b: [Int]) -> Bool {
  any at in 0..min(a.size, b.size) {
    a[at] > b[at] and every earlier in 0..at { a[earlier] == b[earlier] }
  }
}

pub spec fn Request.comes_before(self, a: Selection, b: Selection) -> Bool {
  if a.total == b.total and a.piece_count == b.piece_count {
    return takes_more_first(a.counts, b.counts)
  }

  @ranks_before(
    Sums { total: a.total, count: a.piece_count },
    Sums { total: b.total, count: b.piece_count },
  )
}

pub spec fn Request.is_match(self, selection: Selection, pieces: [Piece]) -> Bool {
  selection.is_honest(pieces)
    and @lowest <= selection.total <= @highest
    and selection.piece_count <= @max_pieces
}

// These are matches, in order, and every other match comes after them.
pub spec fn Request.starts_with(self, listed: [Selection], pieces: [Piece]) -> Bool {
  (every at, selection in listed {
    @is_match(selection, pieces)
      and every earlier in 0..at { @comes_before(listed[earlier], selection) }
  })
    and every other: Selection {
      if @is_match(other, pieces) and not listed.has(other) {
        every selection in listed { @comes_before(selection, other) }
      }
    }
}

pub spec fn Request.has_more_than(self, listed: [Selection], pieces: [Piece]) -> Bool {
  any other: Selection { @is_match(other, pieces) and not listed.has(other) }
}

// The default limits always allow these shortlists.
pub spec fn Request.is_promised(self, pieces: [Piece]) -> Bool {
  @wanted <= 100
    and ((are_single(pieces) and pieces.size <= 40)
      or (@highest <= 1_000_000
        and (pieces.size <= 20 or (are_single(pieces) and pieces.size <= 120))))
}
