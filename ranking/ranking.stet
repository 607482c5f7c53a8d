// Finds the first few matches without listing the rest. It settles the entries' counts one entry at
// a time, and a guide tells it the best match that each choice could still lead to. The first `n`
// matches all come from the best `n` leads, so the other leads can be dropped.

import ../budget { Cost, Limits }
import ../supply { Piece, Selection }
import ./matches { Branch, Request, Shortlist, Sums }
import ./ranking_table { Table }

const selection_bytes = 40
const count_bytes = 8

// Stands for the matches that begin with these counts and have one total. `best` is what the best
// of them comes to.
data Lead { counts: List<Int>, best: Sums }

// Does the work, unless it's refused.
pub fn shortlist(pieces: [Piece], request: Request, limits: Limits) -> Shortlist {
  // One match beyond those that are wanted shows that there are more.
  room = min(request.wanted.saturating_add(1), selection_count(pieces))
  by_table = ranking_table.cost(pieces, request, room).plus(cost_of_leads(pieces, room))
  _ = limits.cheaper(by_table, budget.impossible)

  guide = Table.build(pieces, request.highest)
  var leads = guide.ranked_totals(request).first_items(room).map(best => Lead { counts: [], best })
  for _ in 0..pieces.size {
    leads = settle_next_entry(leads, guide, pieces, request, room)
  }

  selections = leads.first_items(request.wanted).map(lead => Selection {
    total: lead.best.total,
    piece_count: lead.best.count,
    counts: lead.counts,
  })

  Shortlist { selections, has_more: leads.size > request.wanted }
}

// How many selections the stock could form, or the largest Int if that's less.
fn selection_count(pieces: [Piece]) -> Int {
  var count = 1
  for piece in pieces { count = count.saturating_mul(piece.stock.saturating_add(1)) }
  count
}

// What the leads and the shortlist itself cost, beside the guide.
fn cost_of_leads(pieces: [Piece], room: Int) -> Cost {
  // Three lists of leads are held at once, and a list that has grown may be half empty.
  bytes = 3 * (2 * selection_bytes + pieces.size * count_bytes)

  // A lead is made, and then compared with others on its way through the heap.
  steps = (room.bit_width() + 8) * (pieces.size + 20)
  Cost {
    bytes: room.saturating_mul(bytes),
    steps: room.saturating_mul(pieces.size).saturating_mul(steps),
  }
}

// Returns the first `room` of the leads that go one entry further than these, in order. A lead's
// branches are found one at a time, since a large stock has too many to queue them all.
fn settle_next_entry(
  leads: [Lead],
  guide: Table,
  pieces: [Piece],
  request: Request,
  room: Int,
) -> List<Lead> {
  var settled = List<Lead>(), waiting = Heap<Lead>()
  for place in 0..room {
    // Each lead has a branch that's as good as itself, so no later lead can fill this place.
    if leads.get(place) is some(lead) {
      from = Branch { taken: pieces[lead.counts.size].stock, best: lead.best }
      if next_lead(guide, pieces, request, lead.counts, from) is some(first) {
        waiting.push(first, (a, b) => is_ahead(a, b, request))
      }
    }

    ahead = waiting.pop((a, b) => is_ahead(a, b, request)) else break
    at = ahead.counts.size - 1
    after = Branch { taken: ahead.counts[at] - 1, best: ahead.best }
    if next_lead(guide, pieces, request, ahead.counts[..at], after) is some(next) {
      waiting.push(next, (a, b) => is_ahead(a, b, request))
    }

    settled.push(ahead)
  }

  settled
}

// The first lead that adds one entry to these counts, and doesn't come before the branch `from`.
fn next_lead(
  guide: Table,
  pieces: [Piece],
  request: Request,
  counts: [Int],
  from: Branch,
) -> Lead? {
  branch = try guide.next_branch(pieces, request, counts.size, add_up(pieces, counts), from)
  Lead { counts: counts + [branch.taken], best: branch.best }
}

fn add_up(pieces: [Piece], counts: [Int]) -> Sums {
  var sums = Sums { total: 0, count: 0 }
  for at, count in counts {
    sums.total += count * pieces[at].size
    sums.count += count
  }

  sums
}

fn is_ahead(a: Lead, b: Lead, request: Request) -> Bool {
  if a.best == b.best { a.counts > b.counts } else { request.prefers(a.best, b.best) }
}
