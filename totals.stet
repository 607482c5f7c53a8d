// Finds which totals can be made from limited supplies of whole-number pieces.

pub module

import ./budget
import ./search/bundles { Bundle, pack }
import ./search/totals_table { Table }
import ./supply

pub type Piece = supply.Piece
pub type Selection = supply.Selection
pub type BadPiece = supply.BadPiece
pub type Limits = budget.Limits
pub type Cost = budget.Cost
pub type TooLarge = budget.TooLarge

// Returns a selection that makes exactly `target` with the fewest pieces, or none if nothing does.
pub fn fewest(pieces: [Piece], target: Int, limits: Limits = Limits {}) -> Selection?
    fails BadPiece | TooLarge {
  supply.validate(pieces)
  if target < 0 { return none }

  bundles = pack(pieces, target)
  by_table = totals_table.cost(bundles, target, selections: 1)
  if not by_table.fits(limits) { fail TooLarge { by_table, limits } }

  _ = try Table.build(bundles, target).fewest(target)
  unpack(pieces, totals_table.choose(bundles, target))
}

fn unpack(pieces: [Piece], chosen: [Bundle]) -> Selection {
  var counts = List.filled(pieces.size, 0)
  for bundle in chosen { counts[bundle.kind] += bundle.count }
  Selection { total: chosen.sum(bundle => bundle.total), piece_count: counts.sum(), counts }
}
