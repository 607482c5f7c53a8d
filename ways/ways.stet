// Counts the selections that make a total. Bundles would count some of them twice, so this works on
// whole pieces.

part lemmas/ways

import big { Nat }
import ../budget { Limits }
import ../span { Span }
import ../supply { Piece, are_valid, stock_of, ways_to, ways_with, whole_total }
import ../usable
import ./ways_halves
import ./ways_table

pub fn count(pieces: [Piece], target: Int, limits: Limits) -> Nat {
  proved require are_valid(pieces) and target >= 0
  claim if succeeds { result.value() == ways_to(pieces, target) }
  claim if limits == (Limits {}) and stock_of(pieces) <= 24 { succeeds }
  claim if fails {
    ways_table.Plan.count never called and ways_halves.Plan.count never called
  }

  entries = usable.entries(pieces, :trimmed(target, max_pieces: Int.max_value()))
  proof unusable_stock_is_ignored(pieces, target, target)
  if entries.is_empty() {
    return Nat.from_u64(if target == 0 { 1 } else { 0 })
  }

  span = Span(entries, target)
  proof has_no_ways(entries, span.unit, target)
  if span.highest < target or target % span.unit != 0 { return Nat.zero() }

  by_table = ways_table.Plan.new(entries, target, span.unit)
  by_halves = ways_halves.Plan.new(entries, target)
  match limits.choose_method(by_table.cost(), by_halves.cost()) {
    :by_table => by_table.count()
    :by_halves => by_halves.count()
  }
}
