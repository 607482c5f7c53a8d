// Why the halves list just what the entries make, and why leads and branches can be read from them.

part of ranking_halves

proof fn has_enough_groups(later: [List<Int>], pieces: [Piece], at: Int, stock: Int, reach: Int) {
  require are_valid(pieces), 0 <= at < pieces.size, reach >= 0, is_row(later, pieces, at + 1, reach)
  require stock == min(pieces[at].stock, reach / pieces[at].size)
  claim later.size + stock <= 1 + stock_of(pieces[at..])
  claim takes_fewer_than(later.size + stock, pieces, at, reach)

  prove stock_of(pieces[at..]) == pieces[at].stock + stock_of(pieces[at + 1..])
}

proof fn makes_a_group(
  group: [Int],
  later: [List<Int>],
  pieces: [Piece],
  at: Int,
  stock: Int,
  count: Int,
  reach: Int,
) {
  require are_valid(pieces), 0 <= at < pieces.size, reach >= 0, is_row(later, pieces, at + 1, reach)
  require stock == min(pieces[at].stock, reach / pieces[at].size), is_rising(group)
  require lists_all(group, later, pieces[at].size, max(count - stock, 0), count + 1, count, reach)
  require every total in group {
    comes_from(total, later, pieces[at].size, stock, count, reach)
  }

  claim is_group(group, pieces, at, count, reach)

  size = pieces[at].size
  prove every total in group { can_finish(pieces, at, total, count) }
  prove every total in 0..=reach {
    every taken in 0..=pieces[at].stock {
      if can_finish(pieces, at + 1, total - taken * size, count - taken) { lists(group, total) }
    }
  } by {
    prove taken <= stock and 0 <= count - taken < later.size
    prove lists(later[count - taken], total - taken * size)
    prove lists_grown(group, later[count - taken], taken * size, reach)
  }
}

proof fn reads_the_row(
  row: [List<Int>],
  pieces: [Piece],
  at: Int,
  request: Request,
  spent: Sums,
  end: Sums,
) {
  require are_valid(pieces), is_row(row, pieces, at, request.highest), spent.total >= 0
  claim ends_in(row, row.size, request, spent, end)
    == (request.allows(end)
      and can_finish(pieces, at, end.total - spent.total, end.count - spent.count))
}

proof fn reads_a_branch(
  found: Sums?,
  later: [List<Int>],
  fork: Fork,
  taken: Int,
  with_taken: Sums,
) {
  require are_valid(fork.pieces), not fork.is_by_total, 0 <= fork.at < fork.pieces.size
  require 0 <= taken <= fork.pieces[fork.at].stock, with_taken.count == fork.spent.count + taken
  require with_taken.total == fork.spent.total + taken * fork.pieces[fork.at].size,
    with_taken.total >= 0
  require is_row(later, fork.pieces, fork.at + 1, fork.request.highest)
  require is_best_in(found, later, later.size, fork.request, with_taken)
  claim every branch: Branch {
    if branch.taken == taken { fork.has(branch) == (found == branch.best) }
  }

  prove every end: Sums {
    fork.offers(taken, end) == ends_in(later, later.size, fork.request, with_taken, end)
  } by {
    reads_the_row(later, fork.pieces, fork.at + 1, fork.request, with_taken, end)
  }

  prove if found is some(best) { fork.offers(taken, best) }
}

proof fn reads_a_lead(
  found: Sums?,
  row: [List<Int>],
  problem: Problem,
  counts: [Int],
  spent: Sums,
) {
  require are_valid(problem.pieces), not problem.is_by_total, is_start(problem.pieces, counts)
  require spent.total == total_of(problem.pieces[..counts.size], counts),
    spent.total >= 0,
    spent.count == counts.sum()
  require is_row(row, problem.pieces, counts.size, problem.request.highest)
  require is_best_in(found, row, row.size, problem.request, spent)
  claim every lead: Lead {
    if lead.counts == counts { problem.has(lead, counts.size) == (found == lead.best) }
  }

  prove every end: Sums {
    problem.offers(counts, end) == ends_in(row, row.size, problem.request, spent, end)
  } by {
    reads_the_row(row, problem.pieces, counts.size, problem.request, spent, end)
  }

  prove if found is some(best) { problem.offers(counts, best) }
}

proof fn leads_have_room(problem: Problem, depth: Int) {
  require are_valid(problem.pieces)
  claim every lead: Lead {
    if problem.has(lead, depth) {
      has_room(lead.counts, problem.pieces, problem.request, depth)
    }
  } by {
    prefixes.has_no_more_pieces_than_its_total(problem.pieces, lead.counts)
  }
}

proof fn extends_one_more(
  longer: [List<Int>],
  earlier: [List<Int>],
  starts: [List<Int>],
  counts: List<Int>,
  pieces: [Piece],
  request: Request,
  most: Int,
) {
  require counts.size < pieces.size <= Size.max_items(),
    is_start(pieces, counts),
    not starts.has(counts)
  require extends_all(earlier, starts, pieces, request, counts.size),
    adds_amounts(longer, earlier, counts, most + 1)
  require 0 <= most <= pieces[counts.size].stock
  require every taken in 0..=pieces[counts.size].stock {
    total = total_of(pieces[..counts.size], counts) + taken * pieces[counts.size].size
    (taken <= most) == request.has_room_for(total, counts.sum() + taken)
  }

  claim extends_all(longer, starts + [counts], pieces, request, counts.size)

  at = counts.size
  prove every taken: Int {
    has_room(counts + [taken], pieces, request, at + 1) == (0 <= taken <= most)
  } by {
    prefixes.takes_one_more(pieces, counts, taken)
  }

  prove every index in 0..earlier.size {
    longer[index] == earlier[index] and longer[index][..at] != counts
  }

  prove every index in earlier.size..longer.size {
    has_room(longer[index], pieces, request, at + 1)
      and longer[index][..at] == counts
      and longer[index][at] == index - earlier.size
  }

  prove every start: List<Int> {
    if has_room(start, pieces, request, at + 1) and start[..at] == counts { longer.has(start) }
  } by {
    prove start == counts + [start[at]]
    prove longer[earlier.size + start[at]] == start
  }
}

proof fn makes_every_start(
  longer: [List<Int>],
  starts: [List<Int>],
  pieces: [Piece],
  request: Request,
  at: Size,
) {
  require are_valid(pieces),
    are_the_starts(starts, pieces, request, at),
    extends_all(longer, starts, pieces, request, at)
  claim are_the_starts(longer, pieces, request, at + 1)

  prove every counts: List<Int> {
    if has_room(counts, pieces, request, at + 1) { starts.has(counts[..at]) }
  } by {
    prove counts == counts[..at] + [counts[at]]
    prefixes.takes_one_more(pieces, counts[..at], counts[at])
    prefixes.has_no_more_pieces_than_its_total(pieces, counts[..at])
    prove has_room(counts[..at], pieces, request, at)
  }
}
