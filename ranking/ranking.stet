// Finds the first few matches without listing the rest. It settles the entries' counts one entry at
// a time, and a guide tells it the best match that each choice could still lead to. The first `n`
// matches all come from the best `n` leads, so the other leads can be dropped.

part lemmas/lead_order, lemmas/merge, lemmas/selections

import ../budget { Cost, Limits }
import ../lists { followed_by }
import ../supply { Piece, Selection, are_trimmed, are_valid, selection_count, total_of }
import ../usable { Rule }
import ./matches { Request, Shortlist, Sums, takes_more_first }
import ./prefixes { Branch, Fork, Lead, Problem, add_up, counts_bytes, is_start, lead_bytes }
import ./ranking_halves { Halves }
import ./ranking_table { Table }

// Weights, as budget.stet explains. Settling a lead makes one comparison for each level of the
// heap, and making the lead counts as this many more.
const comparisons_to_make_lead = 8

// A comparison may read every count, and takes this many steps besides.
const steps_per_comparison = 20

// Each count in the answer is spread back to its entry's place.
const steps_per_answer_count = 4

type Guide = by_table(Table) | by_halves(Halves)

// Does the work, unless it's refused.
pub fn shortlist(pieces: [Piece], request: Request, limits: Limits) -> Shortlist {
  proved require are_valid(pieces) and request.is_valid() and request.highest >= 0
  claim if limits == (Limits {}) and request.is_promised(pieces) { succeeds }
  claim if succeeds { request.starts_with(result.selections, pieces) }
  claim if succeeds {
    result.has_more == request.has_more_than(result.selections, pieces)
  }

  claim if succeeds {
    result.selections.size == request.wanted
      or (result.selections.size < request.wanted and not result.has_more)
  }

  // One match beyond those that are wanted shows that there are more.
  most_leads = request.wanted.saturating_add(1)
  rule = Rule.trimmed(request.highest, request.max_pieces)
  entries = usable.entries(pieces, rule)
  guide = Guide.build(entries, request, most_leads, pieces.size, limits)
  found = first_matches(guide, entries, request, most_leads)

  spec problem = guide.problem(entries, request)
  proof settled_leads_are_matches(problem)
  var selections = found.map(lead => Selection {
    total: lead.best.total,
    piece_count: lead.best.count,
    counts: usable.spread(lead.counts, pieces, rule),
  })

  proof first_leads_are_first_matches(selections, found, pieces, problem, most_leads)
  proof can_be_cut_short(selections, pieces, request)
  selections.truncate(request.wanted)
  Shortlist { selections, has_more: found.size > request.wanted }
}

// Builds the guide that's likely to be quicker, if the limits cover it and the rest of the call.
// That finds up to `most_leads` selections, with `width` counts in each.
fn Guide.build(
  pieces: [Piece],
  request: Request,
  most_leads: Int,
  width: Size,
  limits: Limits,
) -> Guide {
  proved require are_valid(pieces)
    and request.is_valid()
    and request.highest >= 0
    and most_leads >= 1
  proved require are_trimmed(pieces, request.highest)
  claim if succeeds { result.is_for(pieces, request) }
  claim if limits == (Limits {})
      and request.is_promised(pieces)
      and most_leads <= 101
      and width <= 120 {
    succeeds
  }

  claim if fails { Table.build never called and Halves.build never called }

  leads = min(most_leads, selection_count(pieces))
  scale = ranking_table.Scale(pieces, request.highest)
  plan = ranking_halves.Plan(pieces, leads)
  by_table = ranking_table.cost(pieces, request, scale, leads)
    .plus(cost_of_leads(pieces, leads, leads, width))
  by_halves = plan.cost.plus(cost_of_leads(pieces, 1, leads, width))

  // The limits go by the worst case, but that's further from the usual one for halves than for a
  // table.
  matches = scale.likely_matches(pieces, request)
  likely_quicker = budget.fewer_steps(
    ranking_table.likely_steps(pieces, request, scale, min(leads, matches)),
    plan.likely_steps(pieces, min(leads, matches), matches),
  )

  match limits.choose_method(by_table, by_halves, likely_quicker) {
    :by_table => :by_table(Table.build(pieces, scale))
    :by_halves => :by_halves(Halves.build(pieces, plan.listed, request.highest))
  }
}

// What the leads and the answer cost, beside a guide that starts with this many leads.
fn cost_of_leads(pieces: [Piece], at_first: Int, most_leads: Int, width: Size) -> Cost {
  proved require are_valid(pieces) and 1 <= at_first <= most_leads
  claim result.steps >= 0

  // The bounds here and in the loop are for the proof that the promised shortlists are allowed.
  // They are loose, and only have to fit in what either guide leaves of the default limits.
  claim if max(pieces.size, width) <= 120 and most_leads <= 101 {
    result.bytes <= 1_000_000 and result.steps <= 50_000_000
  }

  // A list that has grown may be half empty.
  to_hold = Cost { bytes: 2 * lead_bytes + counts_bytes(pieces.size), steps: 0 }

  comparisons = most_leads.bit_width() + comparisons_to_make_lead
  to_settle = Cost { bytes: 0, steps: comparisons * (pieces.size + steps_per_comparison) }
  to_answer = Cost { bytes: lead_bytes, steps: steps_per_answer_count * width }
  var cost = to_hold.plus(to_answer).times(most_leads), leads = at_first, parents = at_first
  for at, piece in pieces {
    invariant 1 <= leads <= most_leads and 1 <= parents <= most_leads and cost.steps >= 0
    invariant if max(pieces.size, width) <= 120 and most_leads <= 101 {
      cost.bytes <= 500_000 and cost.steps <= 400_000 * (at + 1)
    }

    parents = leads
    leads = min(leads.saturating_mul(piece.stock.saturating_add(1)), most_leads)
    cost = cost.plus(to_settle.times(leads))
  }

  // An entry's leads are held beside their parents, and each of those has one child waiting.
  dropped = parents.saturating_mul(2)

  // The answer's counts take the places of those, if they're the same length.
  fresh = if width == pieces.size { max(most_leads - dropped, 0) } else { most_leads }
  cost.plus(to_hold.times(dropped)).plus(Cost { bytes: counts_bytes(width), steps: 0 }.times(fresh))
}

// The first `most_leads` matches, as leads that have settled every entry.
fn first_matches(guide: Guide, pieces: [Piece], request: Request, most_leads: Int) -> List<Lead> {
  spec problem = guide.problem(pieces, request)

  proved require guide.is_for(pieces, request) and most_leads >= 1
  claim are_first(result, problem, pieces.size, most_leads)

  start = if guide is :by_halves(built) { pieces.size - built.listed() } else { 0 }
  var leads = match guide {
    :by_table(built) => built.first_leads(pieces, request)
    :by_halves(built) => built.first_leads(pieces, request)
  }

  spec unsorted = leads
  proof can_be_sorted(leads, request, start)
  leads.sort_with((a, b) => is_ahead(a, b, request))
  proof sorting_puts_the_first_first(leads, unsorted, problem, start, most_leads)
  leads.truncate(most_leads)
  for at in start..pieces.size {
    // Dropping the other leads never costs one of the first at the next entry.
    invariant are_first(leads, problem, at, most_leads)

    leads = settle_entry(leads, guide, pieces, request, at, most_leads)
  }

  leads
}

// Returns the first `most_leads` of the leads that add entry `at` to these, in order. A lead's
// branches are found one at a time, since a large stock has too many to queue them all.
fn settle_entry(
  leads: [Lead],
  guide: Guide,
  pieces: [Piece],
  request: Request,
  at: Size,
  most_leads: Int,
) -> List<Lead> {
  spec problem = guide.problem(pieces, request)

  proved require guide.covers(pieces, request, at) and are_first(leads, problem, at, most_leads)
  claim are_first(result, problem, at + 1, most_leads)

  var settled = List<Lead>(), waiting = Heap<Lead>()
  for place in 0..most_leads {
    invariant settled.size == place and is_queue(waiting.items(), request, at + 1)
    invariant is_merging(problem, at, leads, place, waiting.items(), settled)

    // Each lead has a branch that's as good as itself, so no later lead can fill this place.
    if leads.get(place) is some(lead) {
      spec before = waiting.items()
      first = first_child(lead, guide, pieces, request)
      proof has_one_parent(problem, at, leads, place)
      spec child = first
      enqueue(edit waiting, first, request)
      proof opens_a_lead(problem, at, leads, place, before, waiting.items(), settled, child)
    }

    spec offered = waiting.items()
    proof may_have_opened_all(problem, at, leads, place, offered, settled, most_leads)
    ahead = dequeue(edit waiting, request, proof_only(at + 1)) else break
    next = next_sibling(ahead, guide, pieces, request, at)
    spec found = next
    if take next is some(sibling) { enqueue(edit waiting, sibling, request) }
    proof settles_a_lead(
      problem,
      at,
      leads,
      place + 1,
      offered,
      waiting.items(),
      settled,
      ahead,
      found,
    )
    settled.push(ahead)
  }

  settled
}

// The first of the leads that add one entry to this one.
fn first_child(lead: Lead, guide: Guide, pieces: [Piece], request: Request) -> Lead {
  spec problem = guide.problem(pieces, request)

  proved require guide.covers(pieces, request, lead.counts.size)
    and problem.has(lead, lead.counts.size)
  claim is_first_child(result, lead, problem)

  from = Branch { taken: pieces[lead.counts.size].stock, best: lead.best }
  first = next_lead(guide, pieces, request, lead.counts, from)
  proof finds_the_first_child(first, lead, problem, from)
  first else panic("a lead has no branch")
}

// The next lead that has the same parent as this one.
fn next_sibling(lead: Lead, guide: Guide, pieces: [Piece], request: Request, at: Size) -> Lead? {
  spec problem = guide.problem(pieces, request)

  proved require guide.covers(pieces, request, at) and problem.has(lead, at + 1)
  claim is_next_sibling(result, lead, problem, at)

  from = Branch { taken: lead.counts[at] - 1, best: lead.best }
  next_lead(guide, pieces, request, lead.counts[..at], from)
}

// The first lead that adds one entry to these counts, and doesn't come before the branch `from`.
fn next_lead(
  guide: Guide,
  pieces: [Piece],
  request: Request,
  counts: [Int],
  from: Branch,
) -> Lead? {
  spec problem = guide.problem(pieces, request)

  proved require guide.covers(pieces, request, counts.size) and problem.offers(counts, from.best)
  claim is_next_lead(result, problem, counts, from)

  spent = add_up(pieces, counts)
  found = match guide {
    :by_table(built) => built.next_branch(pieces, request, counts.size, spent, from)
    :by_halves(built) => built.next_branch(pieces, request, counts.size, spent, from)
  }

  // Every lead has room for all the entries, so that a new one can take the place of any other.
  next = found.map(branch => Lead {
    counts: followed_by(counts, branch.taken, capacity: pieces.size),
    best: branch.best,
  })

  proof next_branch_gives_next_lead(found, next, problem, counts, spent, from)
  next
}

fn enqueue(edit waiting: Heap<Lead>, take lead: Lead, request: Request) {
  proved require is_queue(waiting.items(), request, lead.counts.size)
    and not waiting.items().has(lead)
  claim is_queue(waiting.items(), request, lead.counts.size)
  claim every other: Lead {
    waiting.items().has(other) == ((old waiting).items().has(other) or other == lead)
  }

  waiting.push(lead, (a, b) => is_ahead(a, b, request))
}

fn dequeue(edit waiting: Heap<Lead>, request: Request, depth: ProofOnly<Int>) -> Lead? {
  proved require is_queue(waiting.items(), request, depth)
  claim is_queue(waiting.items(), request, depth)
  claim if result is some(first) { (old waiting).items().has(first) }
  claim every other in (old waiting).items() {
    result is some(first) and not precedes(other, first, request)
  }

  claim every other: Lead {
    waiting.items().has(other) == ((old waiting).items().has(other) and result != other)
  }

  spec all = waiting.items()
  first = try waiting.pop((a, b) => is_ahead(a, b, request))
  proof permutation_distinct(waiting.items() + [first], all, each => each)
  first
}

fn is_ahead(a: Lead, b: Lead, request: Request) -> Bool {
  claim if a.counts.size == b.counts.size { result == precedes(a, b, request) }

  if a.best == b.best { a.counts > b.counts } else { request.prefers(a.best, b.best) }
}

spec fn precedes(a: Lead, b: Lead, request: Request) -> Bool {
  opaque

  request.ranks_before(a.best, b.best)
    or (a.best == b.best and takes_more_first(a.counts, b.counts))
}

spec fn Guide.problem(self, pieces: List<Piece>, request: Request) -> Problem {
  Problem { pieces, request, is_by_total: self is :by_table(_) }
}

spec fn Guide.is_for(self, pieces: [Piece], request: Request) -> Bool {
  are_valid(pieces) and request.is_valid() and match self {
    :by_table(built) => built.covers(pieces, request.highest)
    :by_halves(built) => built.covers(pieces, request.highest)
  }
}

// The guide knows the branches at entry `at`.
spec fn Guide.covers(self, pieces: List<Piece>, request: Request, at: Int) -> Bool {
  @is_for(pieces, request)
    and at < pieces.size
    and if self is :by_halves(built) { at >= built.cut(pieces) }
}

// These leads are in order, and every other one at their depth comes after them.
spec fn skips_none(leads: [Lead], problem: Problem, depth: Int) -> Bool {
  (every at, lead in leads {
    problem.has(lead, depth)
      and every earlier in 0..at { precedes(leads[earlier], lead, problem.request) }
  })
    and every other: Lead {
      if problem.has(other, depth) and not leads.has(other) {
        every lead in leads { precedes(lead, other, problem.request) }
      }
    }
}

// These are the first `most_leads` leads at their depth, or all of them if there are fewer.
spec fn are_first(leads: [Lead], problem: Problem, depth: Int, most_leads: Int) -> Bool {
  skips_none(leads, problem, depth) and leads.size <= most_leads and every other: Lead {
    if problem.has(other, depth) and leads.size < most_leads { leads.has(other) }
  }
}
