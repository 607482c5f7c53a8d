// The problems that are always answered: the whole stock or more, and a large target from small
// pieces.

import ../model { SmallSupply, audit, best_at, pieces_of, scaled }
import ../test_support/refusals { no_room, stated_cost }
import ../test_support/supplies { endless, euros, trillion }
import ../totals {
  BadPiece, BadRequest, Limits, Method, Nearest, Piece, Selection, TooLarge, TotalOverflow,
  count_ways, fewest, nearest,
}
import ./helpers { Stocked, expect_nearest, expect_refusal_below_estimate, ways_text }

fn sixty_invoices() -> List<Piece> {
  List.filled_by(60, at => Piece { size: 1_000_000_000_000 + (at + 1) * (at + 1), stock: 1 })
}

fn expect_everything(pieces: [Piece], total: Int, target: Int, limits: Limits) {
  counts = pieces.map(piece => piece.stock)
  everything = Selection { total, piece_count: counts.sum(), counts }
  exact = if target == total { everything } else { none }
  expect fewest(pieces, target, limits) == exact
  expect nearest(pieces, target, limits) == Nearest { below: everything, above: exact }
  expect ways_text(pieces, target, limits) == if target == total { "1" } else { "0" }
}

test "a payment that covers sixty huge invoices, or more, is answered whatever the limits" {
  target = each(60_000_000_073_810, 60_000_000_073_811, Int.max_value())
  expect_everything(sixty_invoices(), 60_000_000_073_810, target, each(Limits {}, no_room))
}

test "any whole stock is answered with no room at all" (small: SmallSupply, extra: u8) {
  pieces = scaled(small, each(1, 1 << 50))
  total = pieces.sum(piece => piece.size * piece.stock)
  limits = Limits { ..no_room, only: each(Method.all) }
  expect_everything(pieces, total, total, limits)
  expect_everything(pieces, total, total + extra, limits)
}

test "a whole stock may be as much as an Int holds, and no target reaches one that's more" {
  most = Int.max_value()
  expect_everything(pieces_of([(1, most - 6), (most, 0), (3, 2)]), most, most, no_room)

  more = pieces_of([(most, 1), (1, 1)])
  expect fewest(more, most)?.counts == [1, 0]
  expect ways_text(pieces_of([(most, most), (most, most)]), most) == "2"
}

test "a bad piece is reported even if the target is above the whole stock" {
  pieces = pieces_of([(5, 1), (0, 1)])
  expect fewest(pieces, 100) fails BadPiece.size(1)
  expect nearest(pieces, 100) fails BadPiece.size(1)
  expect count_ways(pieces, 100) fails BadPiece.size(1)
}

test "250,000.37 euros are 1,254 notes and coins" {
  counts: List<Int> = [0, 1, 1, 1, 1, 0, 0, 0, 0, 0, 0, 0, 0, 1250]
  expect fewest(endless(euros), 25_000_037)
    == Selection { total: 25_000_037, piece_count: 1254, counts }
}

test "a large target is made from small pieces, also where the largest runs short" {
  expect fewest(endless([23, 31, 53]), 1_000_000_000)?.counts == [1, 7, 18_867_920]
  expect fewest(endless([23, 31]) + pieces_of([(53, 1_000_000)]), 1_000_000_000)?.counts
    == [3, 30_548_390, 999_997]
}

test "a target that the bulk makes by itself is its own nearest total, whatever the limits" {
  exact = Selection { total: 6 * trillion, piece_count: trillion, counts: [trillion] }
  expect nearest(endless([6]), 6 * trillion, no_room) == Nearest { below: exact, above: exact }
}

test "a large target that can't be made has a nearest total on each side" {
  pieces = endless([6, 10, 14])
  found = nearest(pieces, 1_000_000_000_001)
  expect audit(pieces, found.below)
    == model.Outcome { total: 1_000_000_000_000, piece_count: 71_428_571_430 }
  expect audit(pieces, found.above)
    == model.Outcome { total: 1_000_000_000_002, piece_count: 71_428_571_429 }
}

test "small pieces reach the top of Int's range, and no further" {
  expect fewest(endless([2]), Int.max_value() - 1)?.piece_count == 4_611_686_018_427_387_903
  expect nearest(endless([2]), Int.max_value()) fails TotalOverflow {}
  expect nearest(endless([7]), Int.max_value() - 1).above?.total == Int.max_value()
}

test "a large target from small pieces still keeps to the limits, and to the one method" {
  pieces = endless([23, 31, 53])
  _ = expect_refusal_below_estimate(limits => fewest(pieces, 1_000_000_000, limits))
  _ = expect_refusal_below_estimate(limits => nearest(pieces, 1_000_000_000, limits))
  expect fewest(endless(euros), 25_000_037, Limits { only: :by_halves }) fails TooLarge { .. }
}

data Easy { size: Int, stock_bits: Int } where 1 <= size <= 200 and 0 <= stock_bits <= 63

// The searches would be slow in a test, so this only looks at what they'd cost.
test "the default limits allow any target from twenty small sizes, or from euros" (
  kinds: [Easy; 20],
  share: u8,
) {
  sizes = each(euros, kinds.map(kind => kind.size), kinds.map(kind => kind.size * 1_000_000_007))
  pieces = List.filled_by(sizes.size, at => Piece {
    size: sizes[at],
    stock: Int.max_value() >> kinds[at].stock_bits,
  })

  target = Int.max_value() >> (Int(share) % 50)
  expect_defaults_allow(limits => fewest(pieces, target, limits))
  expect_defaults_allow(limits => nearest(pieces, target, limits))
}

fn expect_defaults_allow<R>(
  call: fn(Limits) -> R fails BadPiece | BadRequest | TooLarge | TotalOverflow,
) {
  cost = stated_cost(:by_table, call) else return
  expect cost.bytes <= Limits {}.max_bytes and cost.steps <= Limits {}.max_steps
}

test "targets that set pieces aside agree with a plain table" (kinds: [Stocked; 4], skip: u8) {
  unit = each(1, 2)
  pieces = kinds.map(piece => Piece { size: piece.size * unit, stock: piece.stock })
  whole = pieces.sum(piece => piece.size * piece.stock)
  outcomes = model.best_outcomes(pieces, whole)
  for target in Int(skip) % 13..=whole by 13 {
    expect audit(pieces, fewest(pieces, target)) == best_at(outcomes, target)
    expect_nearest(pieces, outcomes, target, Limits {})
  }
}
