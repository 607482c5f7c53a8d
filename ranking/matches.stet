// What a caller asks of a shortlist: which selections match, and the order that they come in.

import ../supply { Piece, Selection, are_valid, is_in_stock, total_of }

// Closest first goes by the distance from the target and then by the number of pieces, and fewest
// first the other way round. After that the lower total comes first, and then the selection that
// takes more of the earliest entry where two differ.
pub type Order = closest_first | fewest_first

pub data Request {
  target: Int,
  wanted: Int,
  lowest: Int,
  highest: Int,
  order: Order,
  max_pieces: Int,
}

// The best matches in order, and whether there are others.
pub data Shortlist { selections: List<Selection>, has_more: Bool }

pub type BadRequest = target_outside_range | nothing_wanted | negative_cap

pub BadRequest is Shown {
  fn text(self) -> Text {
    match self {
      :target_outside_range => "the target is outside the range from lowest to highest"
      :nothing_wanted => "fewer than one selection is wanted"
      :negative_cap => "the cap on pieces, max_pieces, is negative"
    }
  }
}

pub fn Request.validate(self) fails BadRequest {
  claim succeeds == @is_valid()
  claim if fails BadRequest(problem) { problem == @first_problem() }

  if not (@lowest <= @target <= @highest) { fail :target_outside_range }
  if @wanted < 1 { fail :nothing_wanted }
  if @max_pieces < 0 { fail :negative_cap }
}

// Whether a selection with this total and this many pieces is within the range and the cap.
pub fn Request.accepts(self, total: Int, count: Int) -> Bool {
  @lowest <= total <= @highest and count <= @max_pieces
}

// What some pieces add up to, and how many they are.
pub data Sums { total: Int, count: Int }

pub fn Sums.adding(self, piece: Piece, taken: Int) -> Sums {
  Sums { total: @total + taken * piece.size, count: @count + taken }
}

// What these counts of the first few entries come to.
pub fn add_up(pieces: [Piece], counts: [Int]) -> Sums {
  proved require are_valid(pieces) and is_start(pieces, counts)
  proved require total_of(pieces[..counts.size], counts) <= Int.max_value()
  claim result.total == total_of(pieces[..counts.size], counts) and result.count == counts.sum()
  claim 0 <= result.count <= result.total

  var sums = Sums { total: 0, count: 0 }
  for at, count in counts {
    invariant sums.total == total_of(pieces[..at], counts[..at])
      and sums.count == counts[..at].sum()
    invariant 0 <= sums.count <= sums.total

    proof totals_only_grow(pieces, counts, at + 1)
    sums = sums.adding(pieces[at], count)
  }

  sums
}

// The most of a piece that a match could add to `spent`.
pub fn Request.most_of(self, piece: Piece, spent: Sums) -> Int {
  proved require piece.size >= 1 and piece.stock >= 0 and @has_room_for(spent.total, spent.count)
  claim 0 <= result <= piece.stock
  claim every taken in 0..=piece.stock {
    (taken <= result) == @has_room_for(spent.total + taken * piece.size, spent.count + taken)
  }

  min(piece.usable_stock(@highest - spent.total), @max_pieces - spent.count)
}

// Whether selections with the sums `a` come before those with `b`.
pub fn Request.prefers(self, a: Sums, b: Sums) -> Bool {
  claim result == @ranks_before(a, b)

  to_a = @distance(a.total)
  to_b = @distance(b.total)
  if a.count != b.count and (@order == :fewest_first or to_a == to_b) { return a.count < b.count }
  if to_a != to_b { to_a < to_b } else { a.total < b.total }
}

// A total can be further from a negative target than an Int holds.
fn Request.distance(self, total: Int) -> i128 {
  i128(max(total, @target)) - i128(min(total, @target))
}

// Stands for the matches that begin with these counts, and `best` is what the best of them comes
// to. A table looks up one total at a time, so there each total has leads of its own.
pub data Lead { counts: List<Int>, best: Sums }

// A selection takes as much as a lead, and each holds a count for each of its entries.
pub const lead_bytes = 40
pub const count_bytes = 8

// The same as `counts + [taken]`, which would set aside room that no estimate allows for.
pub fn followed_by(counts: [Int], taken: Int) -> List<Int> {
  claim result == counts + [taken]

  var longer = List<Int>()
  longer.reserve_exact(counts.size + 1)
  longer.extend(counts)
  longer.push(taken)
  longer
}

// One way to go on from the counts of the earlier entries: take this many of the next entry. `best`
// is what the best match that does so comes to.
pub data Branch { taken: Int, best: Sums }

// How many selections the stock could form, or the largest Int if that's less.
pub fn selection_count(pieces: [Piece]) -> Int {
  proved require are_valid(pieces)
  claim result >= 1 and if are_single(pieces) { result <= 1 << pieces.size }

  var count = 1
  for at, piece in pieces {
    invariant count >= 1 and if are_single(pieces) { count <= 1 << at }

    count = count.saturating_mul(piece.stock.saturating_add(1))
  }

  count
}

// A shortlist's claims are written in these terms.

pub spec fn Request.is_valid(self) -> Bool {
  @lowest <= @target <= @highest and @wanted >= 1 and @max_pieces >= 0
}

pub spec fn Request.first_problem(self) -> BadRequest {
  if @target < @lowest or @target > @highest { return :target_outside_range }
  if @wanted <= 0 { :nothing_wanted } else { :negative_cap }
}

pub spec fn Request.allows(self, sums: Sums) -> Bool {
  @lowest <= sums.total <= @highest and sums.count <= @max_pieces
}

// Some pieces that come to this aren't yet past the highest total or the cap.
pub spec fn Request.has_room_for(self, total: Int, count: Int) -> Bool {
  0 <= count <= total <= @highest and count <= @max_pieces
}

// The order's first two rules.
pub spec fn Request.ranks_before(self, a: Sums, b: Sums) -> Bool {
  to_a = max(a.total - @target, @target - a.total)
  to_b = max(b.total - @target, @target - b.total)
  if to_a == to_b and a.count == b.count { return a.total < b.total }
  match @order {
    :closest_first => to_a < to_b or (to_a == to_b and a.count < b.count)
    :fewest_first => a.count < b.count or (a.count == b.count and to_a < to_b)
  }
}

// The order's last rule: at the earliest entry where they differ, `a` takes more.
pub spec fn takes_more_first(a: [Int], b: [Int]) -> Bool {
  any at in 0..min(a.size, b.size) {
    a[at] > b[at] and every earlier in 0..at { a[earlier] == b[earlier] }
  }
}

pub spec fn Request.comes_before(self, a: Selection, b: Selection) -> Bool {
  if a.total == b.total and a.piece_count == b.piece_count {
    return takes_more_first(a.counts, b.counts)
  }

  @ranks_before(
    Sums { total: a.total, count: a.piece_count },
    Sums { total: b.total, count: b.piece_count },
  )
}

pub spec fn Request.is_match(self, selection: Selection, pieces: [Piece]) -> Bool {
  selection.is_honest(pieces)
    and @lowest <= selection.total <= @highest
    and selection.piece_count <= @max_pieces
}

// These are matches, in order, and every other match comes after them.
pub spec fn Request.starts_with(self, listed: [Selection], pieces: [Piece]) -> Bool {
  (every at, selection in listed {
    @is_match(selection, pieces)
      and every earlier in 0..at { @comes_before(listed[earlier], selection) }
  })
    and every other: Selection {
      if @is_match(other, pieces) and not listed.has(other) {
        every selection in listed { @comes_before(selection, other) }
      }
    }
}

pub spec fn Request.has_more_than(self, listed: [Selection], pieces: [Piece]) -> Bool {
  any other: Selection { @is_match(other, pieces) and not listed.has(other) }
}

pub spec fn are_single(pieces: [Piece]) -> Bool {
  every piece in pieces { piece.stock <= 1 }
}

// The default limits always allow these shortlists.
pub spec fn Request.is_promised(self, pieces: [Piece]) -> Bool {
  @wanted <= 100
    and ((are_single(pieces) and pieces.size <= 40)
      or (@highest <= 1_000_000
        and (pieces.size <= 20 or (are_single(pieces) and pieces.size <= 120))))
}

// The guides are proved in these terms.

// Some selection from the entries from `at` on has this total and this many pieces.
pub spec fn can_finish(pieces: [Piece], at: Int, total: Int, count: Int) -> Bool {
  decreases max(pieces.size - at, 0)
  claim if result and are_valid(pieces) { 0 <= count <= total }

  if at < 0 or at >= pieces.size { return total == 0 and count == 0 }
  any taken in 0..=pieces[at].stock {
    can_finish(pieces, at + 1, total - taken * pieces[at].size, count - taken)
  }
}

// The choice of how many to take of entry `at`, once the earlier ones have come to `spent`. If
// `is_by_total`, each total has branches of its own.
pub spec data Fork {
  pieces: List<Piece>,
  request: Request,
  is_by_total: Bool,
  at: Int,
  spent: Sums,
}

// A match that goes through the fork comes to `end`.
pub spec fn Fork.leads_to(self, end: Sums) -> Bool {
  are_valid(@pieces)
    and @request.is_valid()
    and 0 <= @at < @pieces.size
    and 0 <= @spent.count <= @spent.total
    and @request.allows(end)
    and can_finish(@pieces, @at, end.total - @spent.total, end.count - @spent.count)
}

// A match that takes this many at the fork comes to `end`.
pub spec fn Fork.offers(self, taken: Int, end: Sums) -> Bool {
  0 <= @at < @pieces.size
    and 0 <= taken <= @pieces[@at].stock
    and @request.allows(end)
    and can_finish(
      @pieces,
      @at + 1,
      end.total - @spent.total - taken * @pieces[@at].size,
      end.count - @spent.count - taken,
    )
}

// The branch states its best match truly.
pub spec fn Fork.has(self, branch: Branch) -> Bool {
  @offers(branch.taken, branch.best) and every other: Sums {
    if @offers(branch.taken, other) and (not @is_by_total or other.total == branch.best.total) {
      not @request.ranks_before(other, branch.best)
    }
  }
}

pub spec fn Branch.is_before(self, other: Branch, request: Request) -> Bool {
  request.ranks_before(@best, other.best) or (@best == other.best and @taken > other.taken)
}

pub spec fn Fork.has_from(self, branch: Branch, from: Branch) -> Bool {
  @has(branch)
    and not branch.is_before(from, @request)
    and (not @is_by_total or branch.best.total == from.best.total)
}

// `found` is the first of the branches from `from` on that take at least `least_taken`.
pub spec fn Fork.is_next(self, found: Branch?, from: Branch, least_taken: Int) -> Bool {
  (if found is some(first) { @has_from(first, from) and first.taken >= least_taken })
    and every branch: Branch {
      if @has_from(branch, from) and branch.taken >= least_taken {
        found is some(first) and not branch.is_before(first, @request)
      }
    }
}

// What a search is for. If `is_by_total`, each total has leads of its own.
pub spec data Problem { pieces: List<Piece>, request: Request, is_by_total: Bool }

// These are counts for the first few entries, and are within their stock.
pub spec fn is_start(pieces: [Piece], counts: [Int]) -> Bool {
  counts.size <= pieces.size and is_in_stock(pieces[..counts.size], counts)
}

// A match that begins with these counts comes to `end`.
pub spec fn Problem.offers(self, counts: [Int], end: Sums) -> Bool {
  is_start(@pieces, counts)
    and @request.allows(end)
    and can_finish(
      @pieces,
      counts.size,
      end.total - total_of(@pieces[..counts.size], counts),
      end.count - counts.sum(),
    )
}

// The lead has settled this many entries, and states its best match truly.
pub spec fn Problem.has(self, lead: Lead, depth: Int) -> Bool {
  opaque

  lead.counts.size == depth and @offers(lead.counts, lead.best) and every other: Sums {
    if @offers(lead.counts, other) and (not @is_by_total or other.total == lead.best.total) {
      not @request.ranks_before(other, lead.best)
    }
  }
}

// These are all the leads at one depth, once each, in any order.
pub spec fn Problem.has_just(self, leads: [Lead], depth: Int) -> Bool {
  leads.all_distinct(lead => lead)
    and (every lead in leads { @has(lead, depth) })
    and every lead: Lead {
      if @has(lead, depth) { leads.has(lead) }
    }
}

proof fn totals_only_grow(pieces: [Piece], counts: [Int], at: Int) {
  require are_valid(pieces), is_start(pieces, counts), 0 <= at <= counts.size
  decreases counts.size - at
  claim total_of(pieces[..at], counts[..at]) <= total_of(pieces[..counts.size], counts)

  if at < counts.size { totals_only_grow(pieces, counts, at + 1) }
}

pub proof fn takes_one_more(pieces: [Piece], counts: [Int], taken: Int) {
  require counts.size < pieces.size

  spec at = counts.size
  claim is_start(pieces, counts + [taken])
    == (is_start(pieces, counts) and 0 <= taken <= pieces[at].stock)
  claim total_of(pieces[..at + 1], counts + [taken])
    == total_of(pieces[..at], counts) + taken * pieces[at].size
  claim (counts + [taken]).sum() == counts.sum() + taken
}

pub proof fn has_no_more_pieces_than_its_total(pieces: [Piece], counts: [Int]) {
  require are_valid(pieces), is_start(pieces, counts)
  claim 0 <= counts.sum() <= total_of(pieces[..counts.size], counts)

  if counts.size > 0 {
    has_no_more_pieces_than_its_total(pieces, counts[..counts.size - 1])
  }
}
