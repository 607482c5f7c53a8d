// Finds which totals can be made from limited supplies of whole-number pieces.

pub module

import ./search/bundles { Bundle, pack }
import ./search/totals_table { Table }
import ./supply

pub type Piece = supply.Piece
pub type Selection = supply.Selection
pub type BadPiece = supply.BadPiece

// Returns a selection that makes exactly `target` with the fewest pieces, or none if nothing does.
pub fn fewest(pieces: [Piece], target: Int) -> Selection? fails BadPiece {
  supply.validate(pieces)
  if target < 0 { return none }

  bundles = pack(pieces, target)
  _ = try Table.build(bundles, target).fewest(target)
  unpack(pieces, totals_table.choose(bundles, target))
}

fn unpack(pieces: [Piece], chosen: [Bundle]) -> Selection {
  var counts = List.filled(pieces.size, 0)
  for bundle in chosen { counts[bundle.kind] += bundle.count }
  Selection { total: chosen.sum(bundle => bundle.total), piece_count: counts.sum(), counts }
}
