// Answers `fewest` and `nearest` with as little searching as it can. The whole stock needs none,
// and a large target only needs it for what's left once the bulk is set aside.

import ../budget { Limits, TooLarge }
import ../search/halves
import ../search/search { is_fewest, is_nearest_on, is_quick_to_search }
import ../search/totals_table { Table }
import ../supply { Nearest, Piece, Selection, are_valid, whole_total }
import ./bulk { has_small_sizes }
import ./whole_stock

pub fn fewest(pieces: [Piece], target: Int, limits: Limits) -> Selection? {
  proved require are_valid(pieces) and target >= 0
  claim if fails TooLarge(refusal) { refusal.is_owed(limits) }
  claim if fails { Table.build never called and halves.list_totals never called }
  claim if is_answered(pieces, target, limits) { succeeds }
  claim if succeeds { is_fewest(result, pieces, target) }

  if whole_stock.selection_within(pieces, target) is some(everything) {
    return if everything.total == target { everything } else { none }
  }

  aside = bulk.set_aside(pieces, target) else return search.fewest(pieces, target, limits)
  aside.added_to(search.fewest(aside.rest, target - aside.taken.total, limits), pieces)
}

// Looks only at the totals that fit in an Int.
pub fn nearest(pieces: [Piece], target: Int, limits: Limits) -> Nearest {
  proved require are_valid(pieces) and target >= 1
  claim if fails TooLarge(refusal) { refusal.is_owed(limits) }
  claim if fails { Table.build never called and halves.list_totals never called }
  claim if is_answered(pieces, target, limits) { succeeds }
  claim if succeeds { is_nearest_on(:below, result.below, pieces, target) }
  claim if succeeds { is_nearest_on(:above, result.above, pieces, target) }

  if whole_stock.selection_within(pieces, target) is some(everything) {
    return Nearest {
      below: everything,
      above: if everything.total == target { everything } else { none },
    }
  }

  aside = bulk.set_aside(pieces, target) else return search.nearest(pieces, target, limits)
  if aside.taken.total == target {
    proof supply.can_take_any_selection(aside.rest)
    return Nearest { below: aside.taken, above: aside.taken }
  }

  rest = search.nearest(aside.rest, target - aside.taken.total, limits)
  Nearest { below: aside.added_to(rest.below, pieces), above: aside.added_to(rest.above, pieces) }
}

// Either there's nothing to search, or the default limits allow what's left.
spec fn is_answered(pieces: [Piece], target: Int, limits: Limits) -> Bool {
  target >= whole_total(pieces)
    or (limits == (Limits {}) and (has_small_sizes(pieces) or is_quick_to_search(pieces, target)))
}
