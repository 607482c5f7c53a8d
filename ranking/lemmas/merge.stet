// Why merging the children of the first few leads gives the first few leads at the next depth.

part of ranking

spec fn is_queue(waiting: [Lead], request: Request, depth: Int) -> Bool {
  is_heap(waiting, (a, b) => is_ahead(a, b, request))
    and waiting.all_distinct(each => each)
    and every lead in waiting { lead.counts.size == depth }
}

// The lead is a child of one of the first `opened` leads.
spec fn is_open(lead: Lead, problem: Problem, leads: [Lead], opened: Int) -> Bool {
  any place in 0..min(opened, leads.size) { is_child(lead, leads[place], problem) }
}

// For each of the first `opened` leads, just the first of its children that isn't settled is
// waiting.
spec fn is_merging(
  problem: Problem,
  at: Size,
  leads: [Lead],
  opened: Int,
  waiting: [Lead],
  settled: [Lead],
) -> Bool {
  skips_none(settled, problem, at + 1)
    and (every lead in settled { is_open(lead, problem, leads, opened) })
    and (every lead in waiting {
      problem.has(lead, at + 1) and is_open(lead, problem, leads, opened) and not settled.has(lead)
    })
    and (every a in waiting {
      every b in waiting {
        if is_sibling(a, b, problem, at) { a == b }
      }
    })
    and every other: Lead {
      if is_open(other, problem, leads, opened) and not settled.has(other) {
        any lead in waiting {
          is_sibling(other, lead, problem, at) and not precedes(other, lead, problem.request)
        }
      }
    }
}

// No lead that has yet to be settled comes before all that are waiting.
spec fn next_is_waiting(problem: Problem, at: Size, waiting: [Lead], settled: [Lead]) -> Bool {
  every other: Lead {
    if problem.has(other, at + 1) and not settled.has(other) {
      any lead in waiting { not precedes(other, lead, problem.request) }
    }
  }
}

proof fn opens_a_lead(
  problem: Problem,
  at: Size,
  leads: [Lead],
  place: Int,
  before: [Lead],
  waiting: [Lead],
  settled: [Lead],
  first: Lead,
) {
  require are_valid(problem.pieces), skips_none(leads, problem, at), 0 <= place < leads.size
  require is_merging(problem, at, leads, place, before, settled),
    is_first_child(first, leads[place], problem)
  require every other: Lead { waiting.has(other) == (before.has(other) or other == first) }
  claim is_merging(problem, at, leads, place + 1, waiting, settled)
  claim next_is_waiting(problem, at, waiting, settled)

  has_one_parent(problem, at, leads, place)
  prove every lead in before {
    waiting.has(lead) and not is_child(lead, leads[place], problem)
  }

  prove every lead in waiting { before.has(lead) or lead == first }

  every_lead_has_a_parent(problem, at)
  prove every other: Lead {
    every parent: Lead {
      if problem.has(parent, at)
          and is_child(other, parent, problem)
          and not is_open(other, problem, leads, place + 1) {
        precedes(first, other, problem.request)
      }
    }
  } by {
    cousins_keep_order(first, leads[place], other, parent, problem, at)
  }
}

proof fn has_one_parent(problem: Problem, at: Size, leads: [Lead], place: Int) {
  require skips_none(leads, problem, at), 0 <= place < leads.size
  claim every lead in leads { lead.counts.size == at }
  claim every child: Lead {
    if is_child(child, leads[place], problem) { not is_open(child, problem, leads, place) }
  }
}

proof fn may_have_opened_all(
  problem: Problem,
  at: Size,
  leads: [Lead],
  place: Int,
  waiting: [Lead],
  settled: [Lead],
  most_leads: Int,
) {
  require are_valid(problem.pieces), are_first(leads, problem, at, most_leads), place < most_leads
  claim if place >= leads.size and is_merging(problem, at, leads, place, waiting, settled) {
    is_merging(problem, at, leads, place + 1, waiting, settled)
      and next_is_waiting(problem, at, waiting, settled)
  }

  if place < leads.size { return }
  every_lead_has_a_parent(problem, at)
}

proof fn settles_a_lead(
  problem: Problem,
  at: Size,
  leads: [Lead],
  opened: Int,
  before: [Lead],
  waiting: [Lead],
  settled: [Lead],
  ahead: Lead,
  next: Lead?,
) {
  require is_merging(problem, at, leads, opened, before, settled),
    next_is_waiting(problem, at, before, settled)
  require before.has(ahead), every other in before { not precedes(other, ahead, problem.request) }
  require is_next_sibling(next, ahead, problem, at)
  require every other: Lead {
    waiting.has(other) == ((before.has(other) and other != ahead) or next == other)
  }

  claim is_merging(problem, at, leads, opened, waiting, settled + [ahead])

  prove every other: Lead {
    if problem.has(other, at + 1) and not settled.has(other) and other != ahead {
      precedes(ahead, other, problem.request)
    }
  }

  prove skips_none(settled + [ahead], problem, at + 1)
  prove if next is some(sibling) {
    waiting.has(sibling) and is_open(sibling, problem, leads, opened) and not settled.has(sibling)
  }

  prove every lead in before {
    lead == ahead or (waiting.has(lead) and not is_sibling(lead, ahead, problem, at))
  }

  prove every lead in waiting { (before.has(lead) and lead != ahead) or next == lead }
}
