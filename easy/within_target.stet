// Leaves out the entries that have no stock or are larger than the target, so that they can't make
// an easy problem look hard.

import ../supply { Piece }

pub spec fn usable_part(pieces: [Piece], target: Int) -> [Piece] {
  pieces.filter(piece => piece.stock > 0 and piece.size <= target)
}
