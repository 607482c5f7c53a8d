// Packs each piece's stock into bundles of 1, 2, 4 and so on, and one for the remainder. Any number
// up to the stock is the sum of some of those, so a search only has to take or leave each bundle,
// and a stock of a million costs it 20 choices.

part lemmas/bundles

import ../supply {
  Piece, are_valid, can_make, can_take, is_usable, rises_within, stock_of, total_of, usable_total,
}

// `count` of the piece at position `kind`, which add up to `total`.
pub data Bundle { kind: Size, size: Int, count: Int, total: Int }
  where size >= 1 and 1 <= count <= total and total == count * size

pub const bundle_bytes = 32

// What a search found: a total, and the fewest pieces that make it.
pub data Best { total: Int, count: Int }

// Which way to look from a target. The target itself is on both sides.
pub type Side = below | above

// Leaves out the stock that couldn't be part of a total of at most `reach`. Each kind's bundles are
// next to each other.
pub fn pack(pieces: [Piece], reach: Int) -> List<Bundle> {
  proved require are_valid(pieces) and reach >= 0
  claim loses_nothing(result, pieces, reach)
  claim come_from(result, pieces)
  claim result.size == doublings(pieces, reach)
  claim result.sum(bundle => bundle.total) == usable_total(pieces, reach)
  claim every bundle in result { is_usable(pieces[bundle.kind], reach) }

  var bundles = List<Bundle>()
  bundles.reserve_exact(bundle_count(pieces, reach))
  for kind, piece in pieces {
    invariant loses_nothing(bundles, pieces[..kind], reach)
    invariant every later in kind..pieces.size { amount(bundles, later) == 0 }
    invariant bundles.sum(bundle => bundle.total) == usable_total(pieces[..kind], reach)

    spec earlier = bundles
    stock = piece.usable_stock(reach)
    var packed = 0
    while packed < stock {
      // The next bundle is at most one more than all before it, so it leaves no gap in the amounts.
      invariant offers(bundles, earlier, piece.size, packed)
      invariant every each in bundles { each.is_of(pieces) and is_usable(pieces[each.kind], reach) }
      invariant 0 <= packed <= stock and bundles.size == earlier.size + packed.bit_width()
      invariant bundles.sum(each => each.total)
        == usable_total(pieces[..kind], reach) + packed * piece.size
      invariant packed == stock or packed == (1 << (bundles.size - earlier.size)) - 1
      invariant every other in 0..pieces.size {
        amount(bundles, other) == if other == kind { packed } else { amount(earlier, other) }
      }

      count = min(packed + 1, stock - packed)
      bundle = Bundle { kind, size: piece.size, count, total: count * piece.size }
      proof offers_more(bundles, earlier, piece.size, packed, bundle)
      bundles.push(bundle)
      packed += count
    }

    proof piece_is_not_lost(bundles, earlier, pieces[..kind + 1], reach)
  }

  bundles
}

// How many bundles `pack` would make.
pub fn bundle_count(pieces: [Piece], reach: Int) -> Int {
  proved require are_valid(pieces) and reach >= 0
  claim result == doublings(pieces, reach)
  claim 0 <= result <= min(stock_of(pieces), 63 * pieces.size)
  claim if every piece in pieces { reach / piece.size < 1 << 31 } { result <= 31 * pieces.size }

  var count = 0
  for at, piece in pieces {
    invariant 0 <= count <= min(stock_of(pieces[..at]), 63 * at)
    invariant if every each in pieces { reach / each.size < 1 << 31 } { count <= 31 * at }

    count += piece.usable_stock(reach).bit_width()
  }

  count
}

// The largest number that divides the size of every piece in the bundles, or 1 if there are no
// bundles.
pub fn common_unit(bundles: [Bundle]) -> Int {
  claim result >= 1 and every bundle in bundles { bundle.size % result == 0 }
  claim every other: Int {
    if bundles.size > 0 and divides_all(other, bundles) { other <= result }
  }

  var unit = 0
  for at, bundle in bundles {
    invariant unit >= 0 and (at == 0) == (unit == 0)
    invariant every earlier in bundles[..at] { earlier.size % unit == 0 }
    invariant every other: Int {
      if divides_all(other, bundles) { unit % other == 0 }
    }

    unit = unit.gcd(bundle.size)
  }

  max(unit, 1)
}

// What all the bundles add up to, or `reach` if that's less.
pub fn highest_total(bundles: [Bundle], reach: Int) -> Int {
  require reach >= 0
  claim result == min(bundles.sum(bundle => bundle.total), reach)

  var highest = 0
  for bundle in bundles { highest += min(bundle.total, reach - highest) }
  highest
}

// A usable stock of 1 is one doubling, 2 or 3 is two, and so on.
pub spec fn doublings(pieces: [Piece], reach: Int) -> Int {
  require are_valid(pieces), reach >= 0

  last = pieces.last() else return 0
  doublings(pieces[..pieces.size - 1], reach) + min(last.stock, reach / last.size).bit_width()
}

// Whether some of the bundles add up to this total, with this many pieces.
pub spec fn makes(bundles: [Bundle], total: Int, count: Int) -> Bool {
  claim if result { 0 <= count <= total <= bundles.sum(bundle => bundle.total) }
  claim if total == 0 and count == 0 { result }

  last = bundles.last() else return total == 0 and count == 0
  rest = bundles[..bundles.size - 1]
  makes(rest, total, count) or makes(rest, total - last.total, count - last.count)
}

// The bundles can stand for any selection whose total is within reach.
pub spec fn loses_nothing(bundles: [Bundle], pieces: [Piece], reach: Int) -> Bool {
  every total in 0..=reach {
    every count in 0..=total {
      if can_take(pieces, total, count) { makes(bundles, total, count) }
    }
  }
}

pub spec fn divides_all(unit: Int, bundles: [Bundle]) -> Bool {
  unit >= 1 and every bundle in bundles { bundle.size % unit == 0 }
}

// How many of one kind of piece the bundles hold.
pub spec fn amount(bundles: [Bundle], kind: Int) -> Int {
  claim result >= 0

  bundles.sum(bundle => if bundle.kind == kind { bundle.count } else { 0 })
}

pub spec fn Bundle.is_of(self, pieces: [Piece]) -> Bool {
  @kind < pieces.size and @size == pieces[@kind].size
}

// The bundles hold only these pieces, and no more of any than its stock.
pub spec fn come_from(bundles: [Bundle], pieces: [Piece]) -> Bool {
  (every bundle in bundles { bundle.is_of(pieces) })
    and every kind in 0..pieces.size { amount(bundles, kind) <= pieces[kind].stock }
}

// The chosen bundles are some of these, and hold no more of any kind than these do.
pub spec fn are_among(chosen: [Bundle], bundles: [Bundle]) -> Bool {
  (every bundle in chosen { bundles.has(bundle) })
    and every kind: Size { amount(chosen, kind) <= amount(bundles, kind) }
}

// The chosen bundles make exactly that total, with no more pieces.
pub spec fn add_up_to(chosen: [Bundle], best: Best) -> Bool {
  chosen.sum(bundle => bundle.total) == best.total
    and chosen.sum(bundle => bundle.count) <= best.count
}

// The bundles make each of these totals, with some number of pieces.
pub spec fn makes_each(bundles: [Bundle], totals: [Int]) -> Bool {
  every total in totals {
    any count in 0..=total { makes(bundles, total, count) }
  }
}

// The target itself is on both sides.
pub spec fn Side.has(self, total: Int, target: Int) -> Bool {
  if self == :above { total >= target } else { total <= target }
}

// Looking to one side, `self` is nearer than the total, or is that total in no more pieces.
pub spec fn Best.beats(self, total: Int, count: Int, side: Side) -> Bool {
  if @total == total { @count <= count } else { side.has(total, @total) }
}

// What a search owes: nothing that the bundles make within reach is a better answer than `found`.
pub spec fn is_nearest(
  found: Best?,
  bundles: [Bundle],
  reach: Int,
  target: Int,
  side: Side,
) -> Bool {
  (if found is some(best) { side.has(best.total, target) and 0 <= best.total <= reach })
    and every total in 0..=reach {
      every count in 0..=total {
        if makes(bundles, total, count) and side.has(total, target) {
          found is some(best) and best.beats(total, count, side)
        }
      }
    }
}

// The totals are in rising order and within reach, and include all that the bundles make there.
pub spec fn has_every_total(totals: [Int], bundles: [Bundle], reach: Int) -> Bool {
  rises_within(totals, reach) and every total in 0..=reach {
    every count in 0..=total {
      if makes(bundles, total, count) { totals.has(total) }
    }
  }
}

// To whatever the `earlier` bundles make, `bundles` can add any number of one piece up to `packed`.
spec fn offers(bundles: [Bundle], earlier: [Bundle], size: Int, packed: Int) -> Bool {
  every total: Int {
    every count: Int {
      every taken in 0..=packed {
        if makes(earlier, total, count) { makes(bundles, total + taken * size, count + taken) }
      }
    }
  }
}

proof fn offers_more(bundles: [Bundle], earlier: [Bundle], size: Int, packed: Int, bundle: Bundle) {
  require offers(bundles, earlier, size, packed)
  require bundle.count <= packed + 1, bundle.total == bundle.count * size
  claim offers(bundles + [bundle], earlier, size, packed + bundle.count)
}

proof fn piece_is_not_lost(bundles: [Bundle], earlier: [Bundle], pieces: [Piece], reach: Int) {
  require are_valid(pieces), pieces.size >= 1, reach >= 0
  require loses_nothing(earlier, pieces[..pieces.size - 1], reach)
  require pieces.last() is some(last)
    and offers(bundles, earlier, last.size, min(last.stock, reach / last.size))
  claim loses_nothing(bundles, pieces, reach)
}
