// Counts the selections that make a total. Bundles would count some of them twice, so this works on
// whole pieces.

import big { Nat }
import ../budget { Limits }
import ../supply { Piece, are_valid }
import ./ways_halves
import ./ways_table

pub fn count(pieces: [Piece], target: Int, limits: Limits) -> Nat {
  proved require are_valid(pieces) and target >= 0
  claim if fails {
    ways_table.Plan.count never called and ways_halves.Plan.count never called
  }

  usable = pieces
    .map(piece => Piece { ..piece, stock: piece.usable_stock(target) })
    .filter(piece => piece.stock > 0)
  if usable.is_empty() {
    return Nat.from_u64(if target == 0 { 1 } else { 0 })
  }

  var unit = 0, missing = target
  for piece in usable {
    unit = unit.gcd(piece.size)
    missing -= min(piece.size * piece.stock, missing)
  }

  if missing > 0 or target % unit != 0 { return Nat.zero() }

  by_table = ways_table.Plan.new(usable, target, unit)
  by_halves = ways_halves.Plan.new(usable, target)
  match limits.cheaper(by_table.cost(), by_halves.cost()) {
    :by_table => by_table.count()
    :by_halves => by_halves.count()
  }
}
