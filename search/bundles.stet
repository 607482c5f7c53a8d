// Packs each piece's stock into bundles of 1, 2, 4 and so on, and one for the remainder. Any number
// up to the stock is the sum of some of those, so a search only has to take or leave each bundle,
// and a stock of a million costs it 20 choices.

import ../supply { Piece }

// `count` of the piece at position `kind`, which add up to `total`.
pub data Bundle { kind: Size, count: Int, total: Int } where 1 <= count <= total

// What a search found: a total, and the fewest pieces that make it.
pub data Best { total: Int, count: Int }

// Which way to look from a target. The target itself is on both sides.
pub type Side = below | above

// Leaves out the stock that couldn't be part of a total of at most `reach`. Each kind's bundles are
// next to each other.
pub fn pack(pieces: [Piece], reach: Int) -> List<Bundle> {
  var bundles = List<Bundle>()
  for kind, piece in pieces {
    stock = piece.usable_stock(reach)
    var packed = 0
    while packed < stock {
      count = min(packed + 1, stock - packed)
      bundles.push(Bundle { kind, count, total: count * piece.size })
      packed += count
    }
  }

  bundles
}

// The largest number that divides every total that the bundles make, or 1 if there are no bundles.
pub fn common_unit(bundles: [Bundle]) -> Int {
  var unit = 0
  for bundle in bundles { unit = unit.gcd(bundle.total) }
  max(unit, 1)
}

// What all the bundles add up to, or `reach` if that's less.
pub fn highest_total(bundles: [Bundle], reach: Int) -> Int {
  var highest = 0
  for bundle in bundles { highest += min(bundle.total, reach - highest) }
  highest
}
