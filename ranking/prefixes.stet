// A shortlist is found through the counts of its first few entries. This has what the search and
// its two guides know of such a prefix.

import ../budget
import ../supply { Piece, are_valid, is_in_stock, total_of }
import ./matches { Request, Sums }

// What these counts of the first few entries come to.
pub fn add_up(pieces: [Piece], counts: [Int]) -> Sums {
  proved require are_valid(pieces) and is_start(pieces, counts)
  proved require total_of(pieces[..counts.size], counts) <= Int.max_value()
  claim result.total == total_of(pieces[..counts.size], counts) and result.count == counts.sum()
  claim 0 <= result.count <= result.total

  var sums = Sums { total: 0, count: 0 }
  for at, count in counts {
    invariant sums.total == total_of(pieces[..at], counts[..at])
      and sums.count == counts[..at].sum()
    invariant 0 <= sums.count <= sums.total

    proof totals_only_grow(pieces, counts, at + 1)
    sums = sums.adding(pieces[at], count)
  }

  sums
}

// Stands for the matches that begin with these counts, and `best` is what the best of them comes
// to. A table looks up one total at a time, so there each total has leads of its own.
pub data Lead { counts: List<Int>, best: Sums }

// Derived: a lead is a List and two Ints, and so is a selection. The counts come on top of that.
pub const lead_bytes = 40

pub fn counts_bytes(entries: Size) -> Int { budget.resident_bytes(8 * entries) }

// One way to go on from the counts of the earlier entries: take this many of the next entry. `best`
// is what the best match that does so comes to.
pub data Branch { taken: Int, best: Sums }

// The guides are proved in these terms.

// Some selection from the entries from `at` on has this total and this many pieces.
pub spec fn can_finish(pieces: [Piece], at: Int, total: Int, count: Int) -> Bool {
  decreases max(pieces.size - at, 0)
  claim if result and are_valid(pieces) { 0 <= count <= total }

  if at < 0 or at >= pieces.size { return total == 0 and count == 0 }
  any taken in 0..=pieces[at].stock {
    can_finish(pieces, at + 1, total - taken * pieces[at].size, count - taken)
  }
}

// The choice of how many to take of entry `at`, once the earlier ones have come to `spent`. If
// `is_by_total`, each total has branches of its own.
pub spec data Fork {
  pieces: List<Piece>,
  request: Request,
  is_by_total: Bool,
  at: Int,
  spent: Sums,
}

// A match that goes through the fork comes to `end`.
pub spec fn Fork.leads_to(self, end: Sums) -> Bool {
  are_valid(@pieces)
    and @request.is_valid()
    and 0 <= @at < @pieces.size
    and 0 <= @spent.count <= @spent.total
    and @request.allows(end)
    and can_finish(@pieces, @at, end.total - @spent.total, end.count - @spent.count)
}

// A match that takes this many at the fork comes to `end`.
pub spec fn Fork.offers(self, taken: Int, end: Sums) -> Bool {
  0 <= @at < @pieces.size
    and 0 <= taken <= @pieces[@at].stock
    and @request.allows(end)
    and can_finish(
      @pieces,
      @at + 1,
      end.total - @spent.total - taken * @pieces[@at].size,
      end.count - @spent.count - taken,
    )
}

// The branch states its best match truly.
pub spec fn Fork.has(self, branch: Branch) -> Bool {
  @offers(branch.taken, branch.best) and every other: Sums {
    if @offers(branch.taken, other) and (not @is_by_total or other.total == branch.best.total) {
      not @request.ranks_before(other, branch.best)
    }
  }
}

pub spec fn Branch.is_before(self, other: Branch, request: Request) -> Bool {
  request.ranks_before(@best, other.best) or (@best == other.best and @taken > other.taken)
}

pub spec fn Fork.has_from(self, branch: Branch, from: Branch) -> Bool {
  @has(branch)
    and not branch.is_before(from, @request)
    and (not @is_by_total or branch.best.total == from.best.total)
}

// `found` is the first of the branches from `from` on that take at least `least_taken`.
pub spec fn Fork.is_next(self, found: Branch?, from: Branch, least_taken: Int) -> Bool {
  (if found is some(first) { @has_from(first, from) and first.taken >= least_taken })
    and every branch: Branch {
      if @has_from(branch, from) and branch.taken >= least_taken {
        found is some(first) and not branch.is_before(first, @request)
      }
    }
}

// What a search is for. If `is_by_total`, each total has leads of its own.
pub spec data Problem { pieces: List<Piece>, request: Request, is_by_total: Bool }

// These are counts for the first few entries, and are within their stock.
pub spec fn is_start(pieces: [Piece], counts: [Int]) -> Bool {
  counts.size <= pieces.size and is_in_stock(pieces[..counts.size], counts)
}

// A match that begins with these counts comes to `end`.
pub spec fn Problem.offers(self, counts: [Int], end: Sums) -> Bool {
  is_start(@pieces, counts)
    and @request.allows(end)
    and can_finish(
      @pieces,
      counts.size,
      end.total - total_of(@pieces[..counts.size], counts),
      end.count - counts.sum(),
    )
}

// The lead has settled this many entries, and states its best match truly.
pub spec fn Problem.has(self, lead: Lead, depth: Int) -> Bool {
  opaque

  lead.counts.size == depth and @offers(lead.counts, lead.best) and every other: Sums {
    if @offers(lead.counts, other) and (not @is_by_total or other.total == lead.best.total) {
      not @request.ranks_before(other, lead.best)
    }
  }
}

// These are all the leads at one depth, once each, in any order.
pub spec fn Problem.has_just(self, leads: [Lead], depth: Int) -> Bool {
  leads.all_distinct(lead => lead)
    and (every lead in leads { @has(lead, depth) })
    and every lead: Lead {
      if @has(lead, depth) { leads.has(lead) }
    }
}

proof fn totals_only_grow(pieces: [Piece], counts: [Int], at: Int) {
  require are_valid(pieces), is_start(pieces, counts), 0 <= at <= counts.size
  decreases counts.size - at
  claim total_of(pieces[..at], counts[..at]) <= total_of(pieces[..counts.size], counts)

  if at < counts.size { totals_only_grow(pieces, counts, at + 1) }
}

pub proof fn takes_one_more(pieces: [Piece], counts: [Int], taken: Int) {
  require counts.size < pieces.size

  spec at = counts.size
  claim is_start(pieces, counts + [taken])
    == (is_start(pieces, counts) and 0 <= taken <= pieces[at].stock)
  claim total_of(pieces[..at + 1], counts + [taken])
    == total_of(pieces[..at], counts) + taken * pieces[at].size
  claim (counts + [taken]).sum() == counts.sum() + taken
}

pub proof fn has_no_more_pieces_than_its_total(pieces: [Piece], counts: [Int]) {
  require are_valid(pieces), is_start(pieces, counts)
  claim 0 <= counts.sum() <= total_of(pieces[..counts.size], counts)

  if counts.size > 0 {
    has_no_more_pieces_than_its_total(pieces, counts[..counts.size - 1])
  }
}
