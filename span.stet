// Works out which totals a table needs cells for.

import ./supply {
  Piece, are_trimmed, are_valid, divides_sizes, divides_usable, is_usable, usable_total,
  whole_total,
}

// Each total that some pieces make within a reach is a multiple of `unit`, and at most `highest`.
pub data Span { unit: Int, highest: Int } where unit >= 1 and highest >= 0

// Goes by the stock that's within reach, so an unusable entry can't spoil the common factor.
pub fn Span.new(pieces: [Piece], reach: Int) -> Span {
  proved require are_valid(pieces) and reach >= 0
  claim divides_usable(result.unit, pieces, reach)
  claim result.highest == min(usable_total(pieces, reach), reach)
  claim every other: Int {
    if divides_sizes(other, pieces) and result.highest > 0 { other <= result.unit }
  }

  claim if are_trimmed(pieces, reach) {
    divides_sizes(result.unit, pieces) and result.highest == min(whole_total(pieces), reach)
  }

  var unit = 0, highest = 0
  for at, piece in pieces {
    invariant unit >= 0 and highest == min(usable_total(pieces[..at], reach), reach)
    invariant if are_trimmed(pieces, reach) { highest == min(whole_total(pieces[..at]), reach) }
    invariant every other: Int {
      if divides_sizes(other, pieces) { unit % other == 0 }
    }

    invariant every earlier in pieces[..at] {
      if is_usable(earlier, reach) { unit >= 1 and earlier.size % unit == 0 }
    }

    stock = piece.usable_stock(reach)
    if stock == 0 { continue }
    unit = unit.gcd(piece.size)
    highest += min(stock * piece.size, reach - highest)
  }

  Span { unit: max(unit, 1), highest }
}
