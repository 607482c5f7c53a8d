// Finds which totals can be made from limited supplies of whole-number pieces.

pub module

import ./budget
import ./search/bundles { Choice, pack }
import ./search/search { Search }
import ./supply

pub type Piece = supply.Piece
pub type Selection = supply.Selection
pub type BadPiece = supply.BadPiece
pub type Limits = budget.Limits
pub type Method = budget.Method
pub type Cost = budget.Cost
pub type TooLarge = budget.TooLarge

// Returns a selection that makes exactly `target` with the fewest pieces, or none if nothing does.
pub fn fewest(pieces: [Piece], target: Int, limits: Limits = Limits {}) -> Selection?
    fails BadPiece | TooLarge {
  supply.validate(pieces)
  if target < 0 { return none }

  bundles = pack(pieces, target)
  search = Search.build(bundles, target, selections: 1, limits: limits)
  unpack(pieces, try search.exactly(bundles, target))
}

// Turns a search's choice into a count for each piece. The searches are clever and this isn't, so
// it checks them: a bug there ends in a panic, and not in a wrong selection.
fn unpack(pieces: [Piece], choice: Choice) -> Selection {
  var counts = List.filled(pieces.size, 0), total = 0, piece_count = 0
  for bundle in choice.bundles { counts[bundle.kind] += bundle.count }
  for at, count in counts {
    if not (0 <= count <= pieces[at].stock) { panic("a search took more than the stock") }
    total += count * pieces[at].size
    piece_count += count
  }

  if total != choice.total or piece_count != choice.count {
    panic("a search's bundles don't add up to what it found")
  }

  Selection { total, piece_count, counts }
}
