// Finds the first few matches without listing the rest. It settles the entries' counts one entry at
// a time, and a guide tells it the best match that each choice could still lead to. The first `n`
// matches all come from the best `n` leads, so the other leads can be dropped.

import ../budget { Cost, Limits }
import ../supply { Piece, Selection }
import ./matches {
  Branch, Lead, Request, Shortlist, add_up, count_bytes, lead_bytes, selection_count,
}
import ./ranking_halves { Halves }
import ./ranking_table { Table }
import ./usable

type Guide = by_table(Table) | by_halves(Halves)

// Does the work, unless it's refused.
pub fn shortlist(pieces: [Piece], request: Request, limits: Limits) -> Shortlist {
  entries = usable.entries(pieces, request)

  // One match beyond those that are wanted shows that there are more.
  room = min(request.wanted.saturating_add(1), selection_count(entries))
  per_selection = Cost { bytes: lead_bytes + pieces.size * count_bytes, steps: 4 * pieces.size }
  found = first_matches(entries, request, room, per_selection.times(room), limits)
  selections = found.first_items(request.wanted).map(lead => Selection {
    total: lead.best.total,
    piece_count: lead.best.count,
    counts: usable.spread(lead.counts, pieces, request),
  })

  Shortlist { selections, has_more: found.size > request.wanted }
}

// The first `room` matches, as leads that have settled every entry. The limits also have to cover
// the cost of the answer that's made of them.
fn first_matches(
  pieces: [Piece],
  request: Request,
  room: Int,
  answer: Cost,
  limits: Limits,
) -> List<Lead> {
  scale = ranking_table.Scale(pieces, request.highest)
  plan = ranking_halves.Plan(pieces, room)
  by_table =
    ranking_table.cost(pieces, request, scale, room).plus(cost_of_leads(pieces, room, room))
  by_halves = plan.cost.plus(cost_of_leads(pieces, 1, room))
  guide: Guide = match limits.cheaper(by_table.plus(answer), by_halves.plus(answer)) {
    :by_table => :by_table(Table.build(pieces, scale))
    :by_halves => :by_halves(Halves.build(pieces, plan.listed, request.highest))
  }

  var leads = match guide {
    :by_table(built) => built.first_leads(pieces, request)
    :by_halves(built) => built.first_leads(pieces, request)
  }

  leads.sort_with((a, b) => is_ahead(a, b, request))
  leads.truncate(room)
  unsettled = if guide is :by_halves(_) { plan.listed } else { pieces.size }
  for _ in 0..unsettled {
    leads = settle_next_entry(leads, guide, pieces, request, room)
  }

  leads
}

// What the leads cost, beside a guide that starts with this many leads.
fn cost_of_leads(pieces: [Piece], at_first: Int, room: Int) -> Cost {
  // Three lists of leads are held at once, and a list that has grown may be half empty.
  to_hold = Cost { bytes: 3 * (2 * lead_bytes + pieces.size * count_bytes), steps: 0 }

  // A lead is made, and then compared with others on its way through the heap.
  to_settle = Cost { bytes: 0, steps: (room.bit_width() + 8) * (pieces.size + 20) }
  var cost = to_hold.times(room), leads = at_first
  for piece in pieces {
    leads = min(leads.saturating_mul(piece.stock.saturating_add(1)), room)
    cost = cost.plus(to_settle.times(leads))
  }

  cost
}

// Returns the first `room` of the leads that go one entry further than these, in order. A lead's
// branches are found one at a time, since a large stock has too many to queue them all.
fn settle_next_entry(
  leads: [Lead],
  guide: Guide,
  pieces: [Piece],
  request: Request,
  room: Int,
) -> List<Lead> {
  var settled = List<Lead>(), waiting = Heap<Lead>()
  for place in 0..room {
    // Each lead has a branch that's as good as itself, so no later lead can fill this place.
    if leads.get(place) is some(lead) {
      from = Branch { taken: pieces[lead.counts.size].stock, best: lead.best }
      if next_lead(guide, pieces, request, lead.counts, from) is some(first) {
        waiting.push(first, (a, b) => is_ahead(a, b, request))
      }
    }

    ahead = waiting.pop((a, b) => is_ahead(a, b, request)) else break
    at = ahead.counts.size - 1
    after = Branch { taken: ahead.counts[at] - 1, best: ahead.best }
    if next_lead(guide, pieces, request, ahead.counts[..at], after) is some(next) {
      waiting.push(next, (a, b) => is_ahead(a, b, request))
    }

    settled.push(ahead)
  }

  settled
}

// The first lead that adds one entry to these counts, and doesn't come before the branch `from`.
fn next_lead(
  guide: Guide,
  pieces: [Piece],
  request: Request,
  counts: [Int],
  from: Branch,
) -> Lead? {
  spent = add_up(pieces, counts)
  branch = match guide {
    :by_table(built) => try built.next_branch(pieces, request, counts.size, spent, from)
    :by_halves(built) => try built.next_branch(pieces, request, counts.size, spent, from)
  }

  Lead { counts: counts + [branch.taken], best: branch.best }
}

fn is_ahead(a: Lead, b: Lead, request: Request) -> Bool {
  if a.best == b.best { a.counts > b.counts } else { request.prefers(a.best, b.best) }
}
