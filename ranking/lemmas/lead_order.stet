// How leads are ordered, and how a lead is related to its children, which settle one more entry.

part of ranking

proof fn order_is_one_way(a: Lead, b: Lead, request: Request) {
  about precedes(a, b, request)
  claim not (precedes(a, b, request) and precedes(b, a, request))
  claim if a.counts.size == b.counts.size {
    precedes(a, b, request) or precedes(b, a, request) or a == b
  }
}

proof fn order_is_transitive(a: Lead, b: Lead, c: Lead, request: Request) {
  about precedes(a, b, request), precedes(b, c, request)
  claim if precedes(a, b, request) and precedes(b, c, request) { precedes(a, c, request) }
}

proof fn can_be_sorted(leads: [Lead], request: Request, depth: Int) {
  require every lead in leads { lead.counts.size == depth }
  claim is_strict_weak_order(leads, (a, b) => is_ahead(a, b, request))
}

proof fn sorting_puts_the_first_first(
  leads: [Lead],
  unsorted: [Lead],
  problem: Problem,
  depth: Int,
  most_leads: Int,
) {
  require problem.has_just(unsorted, depth), is_permutation(leads, unsorted), most_leads >= 0
  require leads.sorted((a, b) => is_ahead(a, b, problem.request))
  claim are_first(leads[..min(most_leads, leads.size)], problem, depth, most_leads)
}

// The lead adds one entry to these counts, and has this total if that matters.
spec fn is_under(lead: Lead, counts: [Int], total: Int, problem: Problem) -> Bool {
  lead.counts.size == counts.size + 1
    and problem.has(lead, counts.size + 1)
    and lead.counts[..counts.size] == counts
    and (not problem.is_by_total or lead.best.total == total)
}

spec fn is_child(lead: Lead, parent: Lead, problem: Problem) -> Bool {
  is_under(lead, parent.counts, parent.best.total, problem)
}

spec fn is_sibling(lead: Lead, other: Lead, problem: Problem, at: Size) -> Bool {
  other.counts.size == at + 1 and is_under(lead, other.counts[..at], other.best.total, problem)
}

spec fn is_from(lead: Lead, problem: Problem, counts: [Int], from: Branch) -> Bool {
  is_under(lead, counts, from.best.total, problem)
    and not (Branch { taken: lead.counts[counts.size], best: lead.best }).is_before(
      from, problem.request,
    )
}

spec fn is_next_lead(found: Lead?, problem: Problem, counts: [Int], from: Branch) -> Bool {
  (if found is some(next) { is_from(next, problem, counts, from) }) and every other: Lead {
    if is_from(other, problem, counts, from) {
      found is some(next) and not precedes(other, next, problem.request)
    }
  }
}

spec fn is_first_child(first: Lead, parent: Lead, problem: Problem) -> Bool {
  is_child(first, parent, problem) and first.best == parent.best and every other: Lead {
    if is_child(other, parent, problem) { not precedes(other, first, problem.request) }
  }
}

spec fn is_next_sibling(found: Lead?, lead: Lead, problem: Problem, at: Size) -> Bool {
  (if found is some(next) {
    is_sibling(next, lead, problem, at) and precedes(lead, next, problem.request)
  })
    and every other: Lead {
      if is_sibling(other, lead, problem, at) and precedes(lead, other, problem.request) {
        found is some(next) and not precedes(other, next, problem.request)
      }
    }
}

spec fn fork_after(problem: Problem, counts: [Int], spent: Sums) -> Fork {
  Fork {
    pieces: problem.pieces,
    request: problem.request,
    is_by_total: problem.is_by_total,
    at: counts.size,
    spent,
  }
}

spec fn is_spent_on(spent: Sums, counts: [Int], pieces: [Piece]) -> Bool {
  counts.size < pieces.size
    and is_start(pieces, counts)
    and spent.total == total_of(pieces[..counts.size], counts)
    and spent.count == counts.sum()
}

proof fn next_branch_gives_next_lead(
  found: Branch?,
  next: Lead?,
  problem: Problem,
  counts: [Int],
  spent: Sums,
  from: Branch,
) {
  spec fork = fork_after(problem, counts, spent)

  require is_spent_on(spent, counts, problem.pieces), fork.is_next(found, from, 0)
  require (found is none) == (next is none)
  require if found is some(branch) and next is some(lead) {
    lead.counts == counts + [branch.taken] and lead.best == branch.best
  }

  claim is_next_lead(next, problem, counts, from)
}

proof fn parent_offers_as_much(problem: Problem, lead: Lead, at: Size) {
  require problem.has(lead, at + 1)
  claim lead.counts.size == at + 1 and problem.offers(lead.counts[..at], lead.best)
}

proof fn finds_the_first_child(found: Lead?, lead: Lead, problem: Problem, from: Branch) {
  spec at = lead.counts.size

  require at < problem.pieces.size <= Size.max_items(), problem.has(lead, at)
  require from.taken == problem.pieces[at].stock, from.best == lead.best
  require is_next_lead(found, problem, lead.counts, from)

  claim found is some(first) and is_first_child(first, lead, problem)

  prove every other: Lead {
    if is_child(other, lead, problem) { is_from(other, problem, lead.counts, from) }
  }

  total = lead.best.total - total_of(problem.pieces[..at], lead.counts)
  count = lead.best.count - lead.counts.sum()
  prove every taken in 0..=from.taken {
    if prefixes.can_finish(
      problem.pieces,
      at + 1,
      total - taken * problem.pieces[at].size,
      count - taken,
    ) {
      found is some(first) and first.best == lead.best
    }
  } by {
    child = Lead { counts: lead.counts + [taken], best: lead.best }
    prove every end: Sums {
      if problem.offers(child.counts, end) { problem.offers(lead.counts, end) }
    }

    prove found is some(first) and not precedes(child, first, problem.request)
  }
}

spec fn has_a_parent(lead: Lead, problem: Problem, at: Int) -> Bool {
  any parent: Lead { problem.has(parent, at) and is_child(lead, parent, problem) }
}

// Of the matches that begin as the lead does, one is the best, since `end` can't be bettered
// forever.
proof fn finds_a_parent(lead: Lead, problem: Problem, at: Size, end: Sums) {
  spec distance = max(end.total - problem.request.target, problem.request.target - end.total)

  require are_valid(problem.pieces), lead.counts.size == at + 1, problem.has(lead, at + 1)
  require problem.offers(lead.counts[..at], end),
    not problem.is_by_total or end.total == lead.best.total
  require 0 <= end.count <= end.total
  decreases (
    if problem.request.order == :closest_first { distance } else { 0 },
    end.count,
    distance,
    end.total,
  )

  claim has_a_parent(lead, problem, at)

  parent = Lead { counts: lead.counts[..at], best: end }
  if problem.has(parent, at) { return }
  prove every other: Sums {
    if problem.offers(parent.counts, other)
        and (not problem.is_by_total or other.total == end.total)
        and problem.request.ranks_before(other, end) {
      has_a_parent(lead, problem, at)
    }
  } by {
    finds_a_parent(lead, problem, at, other)
  }
}

proof fn every_lead_has_a_parent(problem: Problem, at: Size) {
  require are_valid(problem.pieces)
  claim every lead: Lead {
    if problem.has(lead, at + 1) { has_a_parent(lead, problem, at) }
  } by {
    finds_a_parent(lead, problem, at, lead.best)
  }
}

// A lead's first child comes before every child of a later lead.
proof fn cousins_keep_order(
  first: Lead,
  earlier: Lead,
  child: Lead,
  later: Lead,
  problem: Problem,
  at: Size,
) {
  require problem.has(earlier, at),
    problem.has(later, at),
    precedes(earlier, later, problem.request)
  require is_child(first, earlier, problem),
    first.best == earlier.best,
    is_child(child, later, problem)
  claim precedes(first, child, problem.request)

  parent_offers_as_much(problem, child, at)
}
