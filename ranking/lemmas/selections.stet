// Why the first leads that have settled every usable entry are the first matches.

part of ranking

spec fn is_settled(lead: Lead, problem: Problem) -> Bool {
  supply.is_in_stock(problem.pieces, lead.counts)
    and problem.request.allows(lead.best)
    and lead.best.total == total_of(problem.pieces, lead.counts)
    and lead.best.count == lead.counts.sum()
}

proof fn settled_leads_are_matches(problem: Problem) {
  claim every lead: Lead {
    problem.has(lead, problem.pieces.size) == is_settled(lead, problem)
  }
}

spec fn rule_for(request: Request) -> Rule { :trimmed(request.highest, request.max_pieces) }

spec fn stands_for(lead: Lead, selection: Selection, pieces: [Piece], request: Request) -> Bool {
  selection.total == lead.best.total
    and selection.piece_count == lead.best.count
    and usable.is_spread(selection.counts, lead.counts, pieces, rule_for(request))
}

proof fn have_the_same_order(
  a: Lead,
  of_a: Selection,
  b: Lead,
  of_b: Selection,
  pieces: [Piece],
  request: Request,
) {
  require stands_for(a, of_a, pieces, request), stands_for(b, of_b, pieces, request)
  claim precedes(a, b, request) == request.comes_before(of_a, of_b) and (a == b) == (of_a == of_b)

  usable.spreading_keeps_order(
    of_a.counts,
    a.counts,
    of_b.counts,
    b.counts,
    pieces,
    rule_for(request),
  )
}

proof fn first_leads_are_first_matches(
  selections: [Selection],
  leads: [Lead],
  pieces: List<Piece>,
  problem: Problem,
  most_leads: Int,
) {
  spec request = problem.request

  require usable.can_narrow(pieces, rule_for(request)),
    problem.pieces == usable.usable_part(pieces, rule_for(request))
  require are_first(leads, problem, problem.pieces.size, most_leads), selections.size == leads.size
  require every at, lead in leads { stands_for(lead, selections[at], pieces, request) }

  claim request.starts_with(selections, pieces)
  claim if selections.size < most_leads { not request.has_more_than(selections, pieces) }

  settled_leads_are_matches(problem)
  prove every at, selection in selections { request.is_match(selection, pieces) } by {
    usable.spreading_keeps_sums(selection.counts, leads[at].counts, pieces, rule_for(request))
  }

  prove every at in 0..leads.size {
    every earlier in 0..at { request.comes_before(selections[earlier], selections[at]) }
  } by {
    have_the_same_order(
      leads[earlier],
      selections[earlier],
      leads[at],
      selections[at],
      pieces,
      request,
    )
  }

  prove every other: Selection {
    if request.is_match(other, pieces) and not selections.has(other) {
      selections.size == most_leads
        and every selection in selections { request.comes_before(selection, other) }
    }
  } by {
    counts = usable.narrowed(other.counts, pieces, rule_for(request))
    usable.trimming_keeps_selection(other.counts, pieces, rule_for(request))
    usable.spreading_keeps_sums(other.counts, counts, pieces, rule_for(request))
    lead = Lead { counts, best: Sums { total: other.total, count: other.piece_count } }
    prove every at in 0..leads.size {
      leads[at] != lead
        and precedes(leads[at], lead, request) == request.comes_before(selections[at], other)
    } by {
      have_the_same_order(leads[at], selections[at], lead, other, pieces, request)
    }
  }
}

proof fn can_be_cut_short(selections: [Selection], pieces: [Piece], request: Request) {
  require request.starts_with(selections, pieces), request.wanted >= 1

  spec kept = selections[..min(request.wanted, selections.size)]
  claim request.starts_with(kept, pieces)
  claim if selections.size > request.wanted { request.has_more_than(kept, pieces) }
}
