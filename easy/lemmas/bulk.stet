// Why nothing is lost by setting the bulk aside, and why little of the target is left.

part of bulk

proof fn totals_add(pieces: [Piece], rest: [Piece], first: [Int], second: [Int], both: [Int]) {
  require rest.size == pieces.size, first.size == pieces.size
  require second.size == pieces.size, both.size == pieces.size
  require every at in 0..pieces.size {
    rest[at].size == pieces[at].size and both[at] == first[at] + second[at]
  }

  claim total_of(pieces, both) == total_of(pieces, first) + total_of(rest, second)
  claim both.sum() == first.sum() + second.sum()

  if pieces.size == 0 { return }
  last = pieces.size - 1
  totals_add(pieces[..last], rest[..last], first[..last], second[..last], both[..last])
}

proof fn more_make_more(pieces: [Piece], fewer: [Int], more: [Int]) {
  require are_valid(pieces), fewer.size == pieces.size, includes(more, fewer)
  claim total_of(pieces, fewer) <= total_of(pieces, more)

  if pieces.size == 0 { return }
  last = pieces.size - 1
  more_make_more(pieces[..last], fewer[..last], more[..last])
}

proof fn total_bounds_its_parts(pieces: [Piece], counts: [Int]) {
  require are_valid(pieces), is_in_stock(pieces, counts)
  claim 0 <= counts.sum() <= total_of(pieces, counts)
  claim every done in 0..=pieces.size {
    0 <= total_of(pieces[..done], counts[..done]) <= total_of(pieces, counts)
  }

  if pieces.size > 0 {
    total_bounds_its_parts(pieces[..pieces.size - 1], counts[..counts.size - 1])
  }
}

spec fn includes(counts: [Int], least: [Int]) -> Bool {
  counts.size == least.size and every at in 0..least.size { counts[at] >= least[at] }
}

// The entry at `at` is used for more than a trade, and could be traded up to `piece`.
spec fn is_overused(
  pieces: [Piece],
  counts: [Int],
  at: Int,
  piece: Piece,
  kind: Int,
  trade: Int,
) -> Bool {
  0 <= at < min(pieces.size, counts.size)
    and (pieces[at].size < piece.size or (pieces[at].size == piece.size and at > kind))
    and counts[at] * pieces[at].size > trade
}

proof fn others_give_no_more(pieces: [Piece], counts: [Int], piece: Piece, kind: Int, trade: Int) {
  require are_valid(pieces), is_in_stock(pieces, counts), kind >= 0
  require every at in 0..pieces.size { not is_overused(pieces, counts, at, piece, kind, trade) }
  claim total_of(pieces, counts)
    <= others_give(pieces, piece, kind, trade)
      + if kind < pieces.size { counts[kind] * pieces[kind].size } else { 0 }

  if pieces.size == 0 { return }
  last = pieces.size - 1

  others_give_no_more(pieces[..last], counts[..last], piece, kind, trade)
}

// A trade between two entries of one size saves no pieces, but it makes this smaller.
spec fn lateness(counts: [Int]) -> Int {
  claim if every count in counts { count >= 0 } { result >= 0 }

  last = counts.last() else return 0
  lateness(counts[..counts.size - 1]) + last * (counts.size - 1)
}

proof fn lateness_of_more(counts: [Int], kind: Int, more: Int) {
  require 0 <= kind < counts.size
  claim lateness(counts.with_item_at(kind, counts[kind] + more)) == lateness(counts) + more * kind

  if kind < counts.size - 1 { lateness_of_more(counts[..counts.size - 1], kind, more) }
}

// How many of `a` it takes to trade with `b`.
spec fn trade_count(a: Piece, b: Piece) -> Int {
  require a.size >= 1, b.size >= 1

  b.size / a.size.gcd(b.size)
}

proof fn trade_is_even(a: Piece, b: Piece) {
  require a.size >= 1, b.size >= 1
  claim trade_count(a, b) >= 1 and trade_count(b, a) >= 1
  claim trade_count(a, b) * a.size == trade_of(a, b)
    and trade_count(b, a) * b.size == trade_of(a, b)
  claim trade_of(b, a) == trade_of(a, b)
}

// The counts after `given` of one entry are traded for `got` of another.
spec fn traded(pieces: [Piece], counts: [Int], from: Int, given: Int, to: Int, got: Int) -> [Int] {
  opaque

  require are_valid(pieces), is_in_stock(pieces, counts)
  require 0 <= from < pieces.size, 0 <= to < pieces.size
  require pieces[from].size < pieces[to].size
    or (pieces[from].size == pieces[to].size and from > to)
  require 1 <= given <= counts[from], 1 <= got <= pieces[to].stock - counts[to]
  require given * pieces[from].size == got * pieces[to].size
  claim is_in_stock(pieces, result) and total_of(pieces, result) == total_of(pieces, counts)
  claim result.sum() >= 0 and lateness(result) >= 0
  claim result.sum() < counts.sum()
    or (result.sum() == counts.sum() and lateness(result) < lateness(counts))

  fewer = counts.with_item_at(from, counts[from] - given)
  proof supply.total_of_more(pieces, counts, from, -given)
  proof supply.total_of_more(pieces, fewer, to, got)
  proof lateness_of_more(counts, from, -given)
  proof lateness_of_more(fewer, to, got)
  prove if pieces[from].size < pieces[to].size {
    got < given
  } else {
    got == given and got * to < given * from
  }

  fewer.with_item_at(to, fewer[to] + got)
}

// Gives more to an entry that has less than its sure count. That's by a trade if there is one, and
// otherwise the total is so far below the target that there's room for another piece.
spec fn nudged(pieces: [Piece], counts: [Int], kind: Int, target: Int, trade: Int) -> [Int] {
  opaque

  require are_valid(pieces), is_in_stock(pieces, counts), trades_within(pieces, trade), trade >= 0
  require 0 <= kind < pieces.size, counts[kind] < sure(pieces, kind, target, trade)
  claim is_in_stock(pieces, result) and result.sum() >= 0 and lateness(result) >= 0
  claim total_of(pieces, counts) < total_of(pieces, result) <= target
    or (total_of(pieces, result) == total_of(pieces, counts)
      and (result.sum() < counts.sum()
        or (result.sum() == counts.sum() and lateness(result) < lateness(counts))))

  piece = pieces[kind]
  from = range_list(0, pieces.size)
      .find_where(at => is_overused(pieces, counts, at, piece, kind, trade)) else {
    proof others_give_no_more(pieces, counts, piece, kind, trade)
    proof supply.total_of_more(pieces, counts, kind, 1)
    prove (counts[kind] + 1) * piece.size <= target - others_give(pieces, piece, kind, trade)
    return counts.with_item_at(kind, counts[kind] + 1)
  }

  other = pieces[from]
  proof trade_is_even(piece, other)
  prove trade_of(piece, other) <= trade
  prove trade_count(piece, other) <= trade / piece.size
  traded(pieces, counts, from, trade_count(other, piece), kind, trade_count(piece, other))
}

// A selection that's no worse than `counts`, and includes the sure count of every entry.
spec fn improved(pieces: [Piece], counts: [Int], least: [Int], target: Int, trade: Int) -> [Int] {
  opaque

  require are_valid(pieces), is_in_stock(pieces, counts), trades_within(pieces, trade), trade >= 0
  require are_sure(least, pieces, target, trade)
  decreases (
    max(target - total_of(pieces, counts), 0),
    max(counts.sum(), 0),
    max(lateness(counts), 0),
  )
  claim is_in_stock(pieces, result) and includes(result, least)
  claim is_no_worse(
    total_of(pieces, result),
    result.sum(),
    total_of(pieces, counts),
    counts.sum(),
    target,
  )

  kind = range_list(0, pieces.size)
      .find_where(at => (counts.get(at) else 0) < (least.get(at) else 0))
    else return counts
  improved(pieces, nudged(pieces, counts, kind, target, trade), least, target, trade)
}

proof fn sure_counts_fit(pieces: [Piece], least: [Int], target: Int, trade: Int) {
  require are_valid(pieces), trades_within(pieces, trade), trade >= 0, target >= 0
  require are_sure(least, pieces, target, trade)
  claim total_of(pieces, least) <= target

  nothing = pieces.map(_ => 0)
  supply.total_of_one(pieces, nothing, -1)
  more_make_more(pieces, least, improved(pieces, nothing, least, target, trade))
}

proof fn bulk_matches(bulk: Bulk, pieces: [Piece], counts: [Int], target: Int, trade: Int) {
  require are_valid(pieces), is_in_stock(pieces, counts), trades_within(pieces, trade), trade >= 0
  require bulk.splits(pieces), are_sure(bulk.taken.counts, pieces, target, trade)
  claim bulk.can_match(total_of(pieces, counts), counts.sum(), target)

  better = improved(pieces, counts, bulk.taken.counts, target, trade)
  extra = difference(better, bulk.taken.counts)
  totals_add(pieces, bulk.rest, bulk.taken.counts, extra, better)
  prove is_in_stock(bulk.rest, extra)
}

spec fn difference(counts: [Int], least: [Int]) -> [Int] {
  require counts.size == least.size
  claim result.size == counts.size
  claim every at in 0..counts.size { result[at] == counts[at] - least[at] }

  if counts.size == 0 { return [] }
  last = counts.size - 1
  difference(counts[..last], least[..last]) + [counts[last] - least[last]]
}

proof fn bulk_loses_nothing(bulk: Bulk, pieces: [Piece], target: Int, trade: Int) {
  require are_valid(pieces), trades_within(pieces, trade), trade >= 0
  require bulk.splits(pieces), are_sure(bulk.taken.counts, pieces, target, trade)
  claim bulk.loses_nothing(pieces, target)

  prove every counts: List<Int> {
    if is_in_stock(pieces, counts) {
      bulk.can_match(total_of(pieces, counts), counts.sum(), target)
    }
  } by {
    bulk_matches(bulk, pieces, counts, target, trade)
  }
}

// The stock that the entry has left is worth no more than a trade.
spec fn is_spent(piece: Piece, count: Int, trade: Int) -> Bool {
  piece.size * piece.stock - count * piece.size <= trade
}

// The entry that outranks all the others that aren't spent, or -1 if they all are.
spec fn first_unspent(pieces: [Piece], counts: [Int], trade: Int) -> Int {
  require counts.size == pieces.size
  claim -1 <= result < pieces.size
  claim if result >= 0 { not is_spent(pieces[result], counts[result], trade) }
  claim every at in 0..pieces.size {
    if result < 0 or ranks_above(pieces[at], at, pieces[result], result) {
      is_spent(pieces[at], counts[at], trade)
    }
  }

  if pieces.size == 0 { return -1 }
  last = pieces.size - 1
  best = first_unspent(pieces[..last], counts[..last], trade)
  if is_spent(pieces[last], counts[last], trade) { return best }
  if best >= 0 and pieces[best].size >= pieces[last].size { best } else { last }
}

proof fn spent_stock_comes_close(pieces: [Piece], counts: [Int], trade: Int) {
  require counts.size == pieces.size
  require every at in 0..pieces.size { is_spent(pieces[at], counts[at], trade) }
  claim whole_total(pieces) - total_of(pieces, counts) <= pieces.size * trade

  if pieces.size > 0 {
    spent_stock_comes_close(pieces[..pieces.size - 1], counts[..counts.size - 1], trade)
  }
}

proof fn others_come_close(pieces: [Piece], counts: [Int], piece: Piece, kind: Int, trade: Int) {
  require are_valid(pieces), is_in_stock(pieces, counts), kind >= 0
  require every at in 0..pieces.size {
    if ranks_above(pieces[at], at, piece, kind) { is_spent(pieces[at], counts[at], trade) }
  }

  claim others_give(pieces, piece, kind, trade)
      + (if kind < pieces.size { counts[kind] * pieces[kind].size + trade } else { 0 })
    <= total_of(pieces, counts) + pieces.size * trade

  if pieces.size > 0 {
    others_come_close(pieces[..pieces.size - 1], counts[..counts.size - 1], piece, kind, trade)
  }
}

proof fn little_is_left(pieces: [Piece], counts: [Int], target: Int, trade: Int) {
  require are_valid(pieces), is_in_stock(pieces, counts), trades_within(pieces, trade), trade >= 0
  require are_sure(counts, pieces, target, trade), target <= whole_total(pieces)
  claim target - total_of(pieces, counts) <= pieces.size * trade

  kind = first_unspent(pieces, counts, trade)
  if kind < 0 {
    spent_stock_comes_close(pieces, counts, trade)
    return
  }

  piece = pieces[kind]
  prove is_spent(piece, max(piece.stock - trade / piece.size, 0), trade)

  // This entry wasn't held back by its stock, so it took all that the others leave missing.
  prove counts[kind] == max(target - others_give(pieces, piece, kind, trade), 0) / piece.size
  others_come_close(pieces, counts, piece, kind, trade)
}

// No common multiple is less than a trade. The steps are those of Euclid's algorithm.
proof fn trade_is_least(a: Piece, b: Piece, of_a: Int, of_b: Int) {
  require a.size >= 1, b.size >= 1, of_a >= 1, of_a * a.size == of_b * b.size
  decreases of_a
  claim trade_of(a, b) <= of_a * a.size

  times = b.size / of_a
  if b.size % of_a != 0 {
    trade_is_least(a, b, b.size - times * of_a, a.size - times * of_b)
    return
  }

  prove times >= 1 and b.size == times * of_a
  prove a.size % times == 0 and b.size % times == 0
  prove a.size.gcd(b.size) >= times
}

proof fn small_trade(a: Piece, b: Piece, unit: Int) {
  require a.size >= 1, b.size >= 1, unit >= 1
  require a.size % unit == 0, b.size % unit == 0, a.size <= 200 * unit, b.size <= 200 * unit
  claim trade_of(a, b) <= 40_000 * unit

  // Counted in units, the product of the two sizes is a common multiple.
  trade_is_least(a, b, b.size / unit, a.size / unit)
}

proof fn small_sizes_have_small_trades(pieces: [Piece], a: Piece, b: Piece) {
  require are_valid(pieces), pieces.has(a), pieces.has(b)
  claim if has_small_sizes(pieces) { spans_at_most(pieces, trade_of(a, b), 40_000) }

  if every piece in pieces { 20_000 % piece.size == 0 } {
    trade_is_least(a, b, 20_000 / a.size, 20_000 / b.size)
    return
  }

  prove every unit: Int {
    if are_small_in(pieces, unit) { trade_of(a, b) <= 40_000 * unit }
  } by {
    small_trade(a, b, unit)
  }
}

proof fn rest_is_small(bulk: Bulk, pieces: [Piece], left: Int, trade: Int) {
  require bulk.splits(pieces), left <= pieces.size * trade, trade >= 0
  claim if pieces.size <= 20 and spans_at_most(pieces, trade, 40_000) {
    spans_at_most(bulk.rest, left, 1_000_000)
  }
}
