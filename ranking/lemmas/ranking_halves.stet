// Why the halves list just what the entries make, and why leads and branches can be read from them.

part of ranking_halves

proof fn makes_a_group(
  group: [Int],
  later: [List<Int>],
  pieces: [Piece],
  at: Int,
  stock: Int,
  count: Int,
  reach: Int,
) {
  require are_valid(pieces), 0 <= at < pieces.size, reach >= 0, is_row(later, pieces, at + 1, reach)
  require stock == min(pieces[at].stock, reach / pieces[at].size), is_rising(group)
  require lists_all(group, later, pieces[at].size, max(count - stock, 0), count + 1, count, reach)
  require every total in group {
    comes_from(total, later, pieces[at].size, stock, count, reach)
  }

  claim is_group(group, pieces, at, count, reach)
}

proof fn reads_a_branch(
  found: Sums?,
  later: [List<Int>],
  fork: Fork,
  taken: Int,
  with_taken: Sums,
) {
  require are_valid(fork.pieces), not fork.is_by_total, 0 <= fork.at < fork.pieces.size
  require 0 <= taken <= fork.pieces[fork.at].stock, with_taken.count == fork.spent.count + taken
  require with_taken.total == fork.spent.total + taken * fork.pieces[fork.at].size,
    with_taken.total >= 0
  require is_row(later, fork.pieces, fork.at + 1, fork.request.highest)
  require is_best_in(found, later, later.size, fork.request, with_taken)
  claim every branch: Branch {
    if branch.taken == taken { fork.has(branch) == (found == branch.best) }
  }
}

proof fn reads_a_lead(
  found: Sums?,
  row: [List<Int>],
  problem: Problem,
  counts: [Int],
  spent: Sums,
) {
  require are_valid(problem.pieces), not problem.is_by_total, is_start(problem.pieces, counts)
  require spent.total == total_of(problem.pieces[..counts.size], counts),
    spent.total >= 0,
    spent.count == counts.sum()
  require is_row(row, problem.pieces, counts.size, problem.request.highest)
  require is_best_in(found, row, row.size, problem.request, spent)
  claim every lead: Lead {
    if lead.counts == counts { problem.has(lead, counts.size) == (found == lead.best) }
  }
}

proof fn extends_one_more(
  longer: [List<Int>],
  earlier: [List<Int>],
  starts: [List<Int>],
  counts: List<Int>,
  pieces: [Piece],
  request: Request,
  most: Int,
) {
  require counts.size < pieces.size <= Size.max_items(),
    is_start(pieces, counts),
    not starts.has(counts)
  require extends_all(earlier, starts, pieces, request, counts.size),
    adds_amounts(longer, earlier, counts, most + 1)
  require 0 <= most <= pieces[counts.size].stock
  require every taken in 0..=pieces[counts.size].stock {
    total = total_of(pieces[..counts.size], counts) + taken * pieces[counts.size].size
    (taken <= most) == request.has_room_for(total, counts.sum() + taken)
  }

  claim extends_all(longer, starts + [counts], pieces, request, counts.size)

  at = counts.size

  prove every index in 0..earlier.size {
    longer[index] == earlier[index] and longer[index][..at] != counts
  }

  prove every index in earlier.size..longer.size {
    has_room(longer[index], pieces, request, at + 1)
      and longer[index][..at] == counts
      and longer[index][at] == index - earlier.size
  }

  prove every start: List<Int> {
    if has_room(start, pieces, request, at + 1) and start[..at] == counts { longer.has(start) }
  } by {
    prove start == counts + [start[at]]
    prove longer[earlier.size + start[at]] == start
  }
}

proof fn makes_every_start(
  longer: [List<Int>],
  starts: [List<Int>],
  pieces: [Piece],
  request: Request,
  at: Size,
) {
  require are_valid(pieces),
    are_the_starts(starts, pieces, request, at),
    extends_all(longer, starts, pieces, request, at)
  claim are_the_starts(longer, pieces, request, at + 1)
}
