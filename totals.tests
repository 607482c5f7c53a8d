import sim
import ./model
import ./model { SmallSupply, audit, best_at, every_outcome, every_target, pieces_of, scaled }
import ./test/support/refusals { least_limits, no_room, stated_cost }
import ./tests/helpers { each_method, endless, estimate, euros, run_at_estimate, till }

test "the fewest pieces aren't always the largest ones" {
  pieces = pieces_of([(1, 9), (3, 9), (4, 9)])
  expect fewest(pieces, 6) == Selection { total: 6, piece_count: 2, counts: [0, 2, 0] }
}

test "a piece that has run out is made up with others" {
  expect fewest(pieces_of([(50, 1), (20, 3), (10, 0)]), 110)?.counts == [1, 3, 0]
  expect fewest(pieces_of([(50, 1), (20, 2), (10, 0)]), 110) is none
}

test "taking nothing makes 0, and nothing makes less" {
  expect fewest([], 0) == Selection { total: 0, piece_count: 0, counts: [] }
  expect fewest([], 1) is none
  expect fewest(pieces_of([(1, 1)]), Int.min_value()) is none
}

test "a bad piece is named" {
  expect fewest(pieces_of([(1, 1), (0, 1)]), 1) fails BadPiece.size(1)
  expect fewest(pieces_of([(1, -1)]), -1) fails BadPiece.stock(0)
  expect "{BadPiece.size(1)}" == "the size of pieces[1] is less than 1"
  expect "{BadPiece.stock(0)}" == "the stock of pieces[0] is negative"
}

test "fewest agrees with trying every selection" (small: SmallSupply) {
  pieces = scaled(small, each(1, 3))
  outcomes = every_outcome(pieces)
  limits = each_method()
  for target in every_target(pieces) {
    expect audit(pieces, fewest(pieces, target, limits)) == best_at(outcomes, target)
  }
}

test "a problem is accepted at its cost, and refused just below it" {
  pieces = pieces_of([(1, 40), (7, 40), (12, 40)])
  found = expect_refusal_below_estimate(limits => fewest(pieces, 100, limits))
  expect found?.piece_count == 10
}

// Returns the answer that the call gives at its estimate.
fn expect_refusal_below_estimate<R>(
  call: fn(Limits) -> R fails BadPiece | BadRequest | TooLarge | TotalOverflow,
) -> R {
  enough = least_limits(each(Method.all), call)
  expect call(Limits { ..enough, max_bytes: enough.max_bytes - 1 }) fails TooLarge { .. }
  expect call(Limits { ..enough, max_steps: enough.max_steps - 1 }) fails TooLarge { .. }
  call(enough)
}

test "the other calls are also accepted at their cost, and refused just below it" {
  pieces = pieces_of([(1, 40), (7, 40), (12, 40)])
  _ = expect_refusal_below_estimate(limits => nearest(pieces, 100, limits))
  _ = expect_refusal_below_estimate(limits => reachable(pieces, 100, limits))
  _ = expect_refusal_below_estimate(limits => count_ways(pieces, 100, limits))
  _ = expect_refusal_below_estimate(limits => shortlist_up_to(pieces, 100, 5, limits))
}

// Two hundred huge sizes that have no common factor.
fn hopeless() -> List<Piece> {
  List.filled_by(200, at => Piece { size: (1 << 50) + at, stock: 1 })
}

test "a hopeless problem is refused, even with the highest limits" {
  highest = Limits { max_bytes: Int.max_value(), max_steps: Int.max_value() }
  limits = each(Limits {}, highest)
  expect fewest(hopeless(), 100 << 50, limits) fails TooLarge { .. }
  expect nearest(hopeless(), 100 << 50, limits) fails TooLarge { .. }
  expect shortlist_up_to(hopeless(), 100 << 50, 1, limits) fails TooLarge { .. }
}

test "a common factor doesn't make the table any larger" {
  billion = 1_000_000_000
  pieces = List.filled_by(100, at => Piece { size: (at + 1) * billion, stock: 1 })
  expect fewest(pieces, 297 * billion)?.piece_count == 3
  expect fewest(pieces, 297 * billion + 1) is none
}

test "a few huge sizes are matched in halves" {
  pieces = List.filled_by(24, at => Piece { size: (1 << 50) + (1 << at), stock: 1 })
  found = fewest(pieces, (3 << 50) + 0b1000_0000_0000_0000_0000_0101) else panic("none was found")
  expect found.piece_count == 3 and found.counts[0] + found.counts[2] + found.counts[23] == 3
}

test "one huge stock is shared between the halves" {
  pieces = pieces_of([(1_000_003, Int.max_value()), (1, 2)])
  target = 1_000_003 * 10_000_000 + 2
  expect fewest(pieces, target)?.counts == [10_000_000, 2]
  expect fewest(with_giant(pieces), target)?.counts == [10_000_000, 2, 0]
  expect fewest(with_odd_piece(pieces, target), target)?.counts == [10_000_000, 2, 0]
}

test "the nearest totals are on either side of a target that can't be made" {
  found = nearest(pieces_of([(6, 9), (9, 9), (20, 9)]), 43, each_method())
  expect found.below == Selection { total: 42, piece_count: 5, counts: [1, 4, 0] }
  expect found.above == Selection { total: 44, piece_count: 4, counts: [1, 2, 1] }
}

test "a huge piece above a small target doesn't need a huge table" {
  pieces = pieces_of([(1 << 60, 1), (3, 2), (1 << 55, 2), (1 << 50, 0)])
  found = nearest(pieces, 10, Limits { only: :by_table })
  expect found.below?.total == 6 and found.above?.counts == [0, 0, 1, 0]
}

test "a total that an Int can't hold is reported, and not wrapped" {
  expect nearest(pieces_of([(1 << 62, 2)]), (1 << 62) + 1, each_method()) fails TotalOverflow {}
  expect "{TotalOverflow {}}" == "the nearest total above the target doesn't fit in an Int"
}

fn expect_nearest(pieces: [Piece], outcomes: [model.Outcome], target: Int, limits: Limits) {
  above = model.best_above(outcomes, target)
  if above is some(outcome) and outcome.total > Int.max_value() {
    expect nearest(pieces, target, limits) fails TotalOverflow {}
    return
  }

  found = nearest(pieces, target, limits)
  expect audit(pieces, found.below) == model.best_below(outcomes, target)
  expect audit(pieces, found.above) == above
}

test "nearest agrees with trying every selection" (small: SmallSupply) {
  pieces = scaled(small, each(1, 3))
  outcomes = every_outcome(pieces)
  limits = each_method()
  for target in every_target(pieces) { expect_nearest(pieces, outcomes, target, limits) }
}

test "sizes and targets of any size agree with trying every selection" (
  wild: model.WildSupply,
  anywhere: Int,
) {
  pieces = wild.map(piece => Piece { size: piece.size, stock: piece.stock })
  outcomes = every_outcome(pieces)
  var targets: List<Int> = [anywhere, Int.min_value(), Int.max_value()]
  for outcome in outcomes.last_items(30) + outcomes.first_items(30) {
    for offset in [-1, 0, 1] {
      if Int.of(outcome.total + offset) is some(target) { targets.push(target) }
    }
  }

  for target in targets {
    expect audit(pieces, fewest(pieces, target)) == best_at(outcomes, target)
    expect_nearest(pieces, outcomes, target, Limits {})
    expect ways_text(pieces, target) == "{outcomes.count(outcome => outcome.total == target)}"
  }
}

test "the reachable totals are listed in order, once each" {
  expect reachable(pieces_of([(5, 2), (10, 1), (3, 1)]), 20, each_method())
    == [0, 3, 5, 8, 10, 13, 15, 18, 20]
  expect reachable(pieces_of([(1 << 62, 3), (1, 1)]), Int.max_value())
    == [0, 1, 1 << 62, (1 << 62) + 1]
  expect reachable(hopeless(), Int.max_value()) fails TooLarge { .. }
  expect reachable(pieces_of([(0, 1)]), 5) fails BadPiece.size(0)
}

test "reachable agrees with trying every selection" (small: SmallSupply) {
  pieces = scaled(small, each(1, 3))
  var totals = every_outcome(pieces).map(outcome => Int(outcome.total)).sorted()
  totals.dedup()
  limits = each_method()
  for up_to in every_target(pieces) {
    expect reachable(pieces, up_to, limits) == totals.filter(total => total <= up_to)
  }
}

fn ways_text(pieces: [Piece], target: Int, limits: Limits = Limits {}) -> Text {
  count_ways(pieces, target, limits).decimal()
}

test "there are 292 ways to change a dollar" {
  coins = [1, 5, 10, 25, 50].map(size => Piece { size, stock: Int.max_value() })
  expect ways_text(coins, 100, each_method()) == "292"
}

test "two entries of one size are two kinds" {
  expect ways_text(pieces_of([(5, 2), (5, 2)]), 10) == "3"
  expect ways_text(pieces_of([(5, 4)]), 10) == "1"
}

// These are 200 choose 100, and the partitions of 500.
test "a count past 64 bits is exact" {
  expect ways_text(List.filled(200, Piece { size: 7, stock: 1 }), 700)
    == "90548514656103281165404177077484163874504589675413336841320"
  expect ways_text(List.filled_by(500, at => Piece { size: at + 1, stock: 500 }), 500)
    == "2300165032574323995027"
}

test "counting refuses bad pieces and hopeless problems" {
  expect count_ways(pieces_of([(-1, 1)]), 5) fails BadPiece.size(0)
  expect count_ways(hopeless(), 100 << 50) fails TooLarge { .. }
}

// The other calls are proved to accept these. Equal sizes give the widest counts.
test "the default limits allow counting 30 kinds up to a million" {
  pieces = each(coins(30), List.filled(30, Piece { size: 1, stock: Int.max_value() }))
  cost = estimate(:by_table, limits => count_ways(pieces, 1_000_000, limits))
  expect cost.bytes <= Limits {}.max_bytes and cost.steps <= Limits {}.max_steps
}

test "count_ways agrees with trying every selection" (small: SmallSupply) {
  pieces = scaled(small, each(1, 3))
  outcomes = every_outcome(pieces)
  limits = each_method()
  for target in every_target(pieces) {
    expect ways_text(pieces, target, limits)
      == "{outcomes.count(outcome => outcome.total == target)}"
  }
}

test "one huge stock is counted in halves" {
  expect ways_text(pieces_of([(1, Int.max_value()), (1_000_000, 4)]), 100_000_000) == "5"
}

// The highest limits there are, with the table ruled out.
const unlimited_halves = Limits {
  max_bytes: Int.max_value(),
  max_steps: Int.max_value(),
  only: :by_halves,
}

// Pieces 0, 1 and 5 make it, as do 0, 2 and 4, and 1, 2 and 3.
test "three of a hundred huge pieces are counted, once the limits allow it" {
  expect ways_text(hopeless()[..100], (3 << 50) + 6, unlimited_halves) == "3"
}

data Crowded { extra: u8, stock: Int } where 1 <= stock <= 2

// The estimates here are more than any machine has, but the target only has room for two pieces, so
// there are few totals to list.
test "the halves only take memory for the totals that are within reach" (
  kinds: [Crowded; 70],
  extra: u8,
) {
  pieces = kinds.map(kind => Piece { size: (1 << 50) + Int(kind.extra), stock: kind.stock })
  target = (2 << 50) + Int(extra)
  way_count = model.outcomes_of_two_at_most(pieces).count(outcome => outcome.total == target)
  expect ways_text(pieces, target, unlimited_halves) == "{way_count}"

  // A search refuses more than 128 doublings of stock, and a kind here may have two.
  searched = pieces[..64]
  outcomes = model.outcomes_of_two_at_most(searched)
  expect audit(searched, fewest(searched, target, unlimited_halves)) == best_at(outcomes, target)
  expect audit(searched, nearest(searched, target, unlimited_halves).below)
    == model.best_below(outcomes, target)

  // One list can't take as many kinds as two.
  half = pieces[..32]
  var totals = model.outcomes_of_two_at_most(half).map(outcome => Int(outcome.total)).sorted()
  totals.dedup()
  expect reachable(half, target, unlimited_halves) == totals.filter(total => total <= target)
}

test "whatever the limits, halves take at most 128 doublings of stock, and one list 64" {
  pieces = List.filled(64, Piece { size: 1, stock: 2 })
  one_more = [Piece { size: 1, stock: 1 }]
  expect fewest(pieces, 2, unlimited_halves)?.piece_count == 2
  expect fewest(pieces + one_more, 2, unlimited_halves) fails TooLarge { .. }
  expect nearest(pieces, 2, unlimited_halves).below?.piece_count == 2
  expect nearest(pieces + one_more, 2, unlimited_halves) fails TooLarge { .. }
  expect reachable(pieces[..32], 2, unlimited_halves) == [0, 1, 2]
  expect reachable(pieces[..32] + one_more, 2, unlimited_halves) fails TooLarge { .. }
}

data Stocked { size: Int, stock: Int } where 1 <= size <= 9 and 0 <= stock <= 60

test "the methods agree on stocks too large to try in full" (kinds: [Stocked; 4], target: u8) {
  pieces = kinds.map(piece => Piece { size: piece.size, stock: piece.stock })
  by_table = Limits { only: :by_table }
  by_halves = Limits { only: :by_halves }
  expect count_ways(pieces, target, by_table) == count_ways(pieces, target, by_halves)
  expect audit(pieces, fewest(pieces, target, by_table))
    == audit(pieces, fewest(pieces, target, by_halves))
}

test "both methods agree with trying every selection at the top of Int's range" (
  small: SmallSupply,
) {
  unit = Int.max_value() / 14
  pieces = scaled(small, unit)
  outcomes = every_outcome(pieces)
  limits = each_method()
  for units in 0..=14 {
    for target in [units * unit - 1, units * unit, units * unit + Int.max_value() % unit] {
      expect audit(pieces, fewest(pieces, target, limits)) == best_at(outcomes, target)
      expect_nearest(pieces, outcomes, target, limits)
      expect ways_text(pieces, target, limits)
        == "{outcomes.count(outcome => outcome.total == target)}"
    }
  }
}

fn sixty_invoices() -> List<Piece> {
  List.filled_by(60, at => Piece { size: 1_000_000_000_000 + (at + 1) * (at + 1), stock: 1 })
}

fn expect_everything(pieces: [Piece], total: Int, target: Int, limits: Limits) {
  counts = pieces.map(piece => piece.stock)
  everything = Selection { total, piece_count: counts.sum(), counts }
  exact = if target == total { everything } else { none }
  expect fewest(pieces, target, limits) == exact
  expect nearest(pieces, target, limits) == Nearest { below: everything, above: exact }
  expect ways_text(pieces, target, limits) == if target == total { "1" } else { "0" }
}

test "a payment that covers sixty huge invoices, or more, is answered whatever the limits" {
  target = each(60_000_000_073_810, 60_000_000_073_811, Int.max_value())
  expect_everything(sixty_invoices(), 60_000_000_073_810, target, each(Limits {}, no_room))
}

test "any whole stock is answered with no room at all" (small: SmallSupply, extra: u8) {
  pieces = scaled(small, each(1, 1 << 50))
  total = pieces.sum(piece => piece.size * piece.stock)
  limits = Limits { ..no_room, only: each(Method.all) }
  expect_everything(pieces, total, total, limits)
  expect_everything(pieces, total, total + extra, limits)
}

test "a whole stock may be as much as an Int holds, and no target reaches one that's more" {
  most = Int.max_value()
  expect_everything(pieces_of([(1, most - 6), (most, 0), (3, 2)]), most, most, no_room)

  more = pieces_of([(most, 1), (1, 1)])
  expect fewest(more, most)?.counts == [1, 0]
  expect ways_text(pieces_of([(most, most), (most, most)]), most) == "2"
}

test "a bad piece is reported even if the target is above the whole stock" {
  pieces = pieces_of([(5, 1), (0, 1)])
  expect fewest(pieces, 100) fails BadPiece.size(1)
  expect nearest(pieces, 100) fails BadPiece.size(1)
  expect count_ways(pieces, 100) fails BadPiece.size(1)
}

test "250,000.37 euros are 1,254 notes and coins" {
  counts: List<Int> = [0, 1, 1, 1, 1, 0, 0, 0, 0, 0, 0, 0, 0, 1250]
  expect fewest(endless(euros), 25_000_037)
    == Selection { total: 25_000_037, piece_count: 1254, counts }
}

test "a large target is made from small pieces, also where the largest runs short" {
  expect fewest(endless([23, 31, 53]), 1_000_000_000)?.counts == [1, 7, 18_867_920]
  expect fewest(endless([23, 31]) + pieces_of([(53, 1_000_000)]), 1_000_000_000)?.counts
    == [3, 30_548_390, 999_997]
}

test "a large target that can't be made has a nearest total on each side" {
  pieces = endless([6, 10, 14])
  found = nearest(pieces, 1_000_000_000_001)
  expect audit(pieces, found.below)
    == model.Outcome { total: 1_000_000_000_000, piece_count: 71_428_571_430 }
  expect audit(pieces, found.above)
    == model.Outcome { total: 1_000_000_000_002, piece_count: 71_428_571_429 }
}

test "small pieces reach the top of Int's range, and no further" {
  expect fewest(endless([2]), Int.max_value() - 1)?.piece_count == 4_611_686_018_427_387_903
  expect nearest(endless([2]), Int.max_value()) fails TotalOverflow {}
  expect nearest(endless([7]), Int.max_value() - 1).above?.total == Int.max_value()
}

test "a large target from small pieces still keeps to the limits, and to the one method" {
  pieces = endless([23, 31, 53])
  _ = expect_refusal_below_estimate(limits => fewest(pieces, 1_000_000_000, limits))
  _ = expect_refusal_below_estimate(limits => nearest(pieces, 1_000_000_000, limits))
  expect fewest(endless(euros), 25_000_037, Limits { only: :by_halves }) fails TooLarge { .. }
}

data Easy { size: Int, stock_bits: Int } where 1 <= size <= 200 and 0 <= stock_bits <= 63

// The searches would be slow in a test, so this only looks at what they'd cost.
test "the default limits allow any target from twenty small sizes, or from euros" (
  kinds: [Easy; 20],
  share: u8,
) {
  sizes = each(euros, kinds.map(kind => kind.size), kinds.map(kind => kind.size * 1_000_000_007))
  pieces = List.filled_by(sizes.size, at => Piece {
    size: sizes[at],
    stock: Int.max_value() >> kinds[at].stock_bits,
  })

  target = Int.max_value() >> (Int(share) % 50)
  expect_defaults_allow(limits => fewest(pieces, target, limits))
  expect_defaults_allow(limits => nearest(pieces, target, limits))
}

fn expect_defaults_allow<R>(
  call: fn(Limits) -> R fails BadPiece | BadRequest | TooLarge | TotalOverflow,
) {
  cost = stated_cost(:by_table, call) else return
  expect cost.bytes <= Limits {}.max_bytes and cost.steps <= Limits {}.max_steps
}

test "targets that set pieces aside agree with a plain table" (kinds: [Stocked; 4], skip: u8) {
  unit = each(1, 2)
  pieces = kinds.map(piece => Piece { size: piece.size * unit, stock: piece.stock })
  whole = pieces.sum(piece => piece.size * piece.stock)
  outcomes = model.best_outcomes(pieces, whole)
  for target in Int(skip) % 13..=whole by 13 {
    expect audit(pieces, fewest(pieces, target)) == best_at(outcomes, target)
    expect_nearest(pieces, outcomes, target, Limits {})
  }
}

test "a million entries are refused at a limit of 1 MiB, with what they would need" {
  limits = Limits { max_bytes: 1 << 20 }
  pieces = coins(1_000_000)
  expect fewest(pieces, 1_000_000_000_000, limits) fails TooLarge { .. }
  expect nearest(pieces, 1_000_000_000_000, limits) fails TooLarge { .. }
  expect reachable(pieces, 1_000_000_000_000, limits) fails TooLarge { .. }
  expect count_ways(pieces, 1_000_000_000_000, limits) fails TooLarge { .. }

  // The table itself has only 201 cells.
  small = repeating(1_000_000, 3, Int.max_value())
  expect estimate(:by_table, lowest => fewest(small, 200, lowest)).bytes > 100_000_000
}

// With fewer entries, the fixed part of the allowance would hide what each one takes.
data Crowd { entries: Int, size_bits: Int, stock_bits: Int, room_bits: Int }
  where 3000 <= entries <= 6000
    and 0 <= size_bits <= 25
    and 0 <= stock_bits <= 62
    and 0 <= room_bits <= 35

// This counts what was freed too, so the most that was held at once is no more.
test "a refusal takes only the allowance, whatever the stock and the target" (crowd: Crowd) {
  pieces = List.filled_by(crowd.entries, at => Piece {
    size: (1 << crowd.size_bits) + at,
    stock: 1 << crowd.stock_bits,
  })

  target = pieces[pieces.size - 1].size << crowd.room_bits
  expect bytes_to_refuse(limits => fewest(pieces, target, limits)) <= allowance(pieces)
  expect bytes_to_refuse(limits => nearest(pieces, target, limits)) <= allowance(pieces)
  expect bytes_to_refuse(limits => reachable(pieces, target, limits)) <= allowance(pieces)
  expect bytes_to_refuse(limits => gaps(pieces, target, limits)) <= allowance(pieces)
  expect bytes_to_refuse(limits => count_ways(pieces, target, limits)) <= allowance(pieces)
  expect bytes_to_refuse(limits => shortlist_up_to(pieces, target, 5, limits)) <= allowance(pieces)
}

fn bytes_to_refuse<R>(
  call: fn(Limits) -> R fails BadPiece | BadRequest | TooLarge | TotalOverflow,
) -> Int {
  sim.bytes_allocated(() => {
    _ = call(Limits { max_bytes: 0 }) catch TooLarge(_) { return }
  })
}

test "a shortlist costs no more for wanting more selections than the stock could form" {
  pieces = till()
  method = each(Method.all)
  all_thirty = estimate(method, limits => shortlist_up_to(pieces, 139, 30, limits))
  expect estimate(method, limits => shortlist_up_to(pieces, 139, Int.max_value(), limits))
    == all_thirty
}

test "a shortlist that would fill the memory is refused" {
  expect shortlist_up_to(repeating(30, 3, 1), 59, Int.max_value(), Limits {}) fails TooLarge { .. }
}

// The estimate is more than any machine has, but there are few matches.
test "a shortlist only takes memory for the matches that there are" {
  limits = Limits { ..unlimited_halves, only: each(Method.all) }
  expect shortlist_up_to(repeating(40, 1, 1), 1, Int.max_value(), limits).selections.size == 41
}

test "the default limits allow a hundred selections from each supply that's promised" {
  (pieces, highest, method) = each(
    (singles(40), Int.max_value(), Method.by_halves),
    (
      List.filled_by(120, at => Piece { size: 1_000_000 - at, stock: 1 }),
      1_000_000,
      Method.by_table,
    ),
    (repeating(20, 1, Int.max_value()), 1_000_000, Method.by_table),
  )

  for entries in 1..=pieces.size {
    cost = estimate(method, limits => shortlist_up_to(pieces[..entries], highest, 100, limits))
    expect cost.bytes <= Limits {}.max_bytes and cost.steps <= Limits {}.max_steps
  }
}

// The scripts in test/ use these helpers too.

fn shortlist_up_to(pieces: [Piece], target: Int, wanted: Int, limits: Limits) -> Shortlist {
  shortlist(pieces, target, wanted, lowest: 0, limits: limits)
}

// Goes through all the gaps, so that reading them is measured too.
fn read_gaps(pieces: [Piece], up_to: Int, limits: Limits) -> Int {
  gaps(pieces, up_to, limits).count()
}

// Sizes from 1 up that never run out, so every table is full.
fn coins(kinds: Int) -> List<Piece> {
  List.filled_by(kinds, at => Piece { size: at + 1, stock: Int.max_value() })
}

// One each of some huge sizes. No two selections have the same total, so every list is full.
fn singles(kinds: Int) -> List<Piece> {
  List.filled_by(kinds, at => Piece { size: (1 << 55) + (1 << at), stock: 1 })
}

// Each size is more than all the stock before it, so no two selections have the same total.
fn stocked(stocks: [Int]) -> List<Piece> {
  List.filled_by(stocks.size, at => Piece { size: 1 << (9 * at), stock: stocks[at] })
}

// Adds a piece that's above the target. `count_ways` leaves it out, but it keeps the target below
// the whole stock.
fn with_giant(pieces: [Piece]) -> List<Piece> { pieces + [Piece { size: 1 << 62, stock: 1 }] }

// Adds a piece that's just below the target, so that no bulk is set aside before the search.
fn with_odd_piece(pieces: [Piece], target: Int) -> List<Piece> {
  pieces + [Piece { size: target - 3, stock: 1 }]
}

// Sizes from 1 to `largest`, over and over.
fn repeating(kinds: Int, largest: Int, stock: Int) -> List<Piece> {
  List.filled_by(kinds, at => Piece { size: at % largest + 1, stock })
}

// What NOTES.md lets a call take beyond `max_bytes`.
fn allowance(pieces: [Piece]) -> Int { 100 * pieces.size + (64 << 10) }

// Makes the call, and returns the most heap that it and its pieces may have held.
fn memory_allowed<R>(
  pieces: [Piece],
  max_bytes: Int,
  call: fn([Piece], Limits) -> R fails BadPiece | BadRequest | TooLarge | TotalOverflow,
) -> Int {
  if_refused = 16 * pieces.size + allowance(pieces)
  _ = call(pieces, Limits { max_bytes }) catch TooLarge(_) { return if_refused }
  if_refused + max_bytes
}

// The same, for a call that has just the memory that a refusal says the method needs.
fn memory_at_estimate<R>(
  pieces: [Piece],
  method: Method,
  call: fn([Piece], Limits) -> R fails BadPiece | BadRequest | TooLarge | TotalOverflow,
) -> Int {
  var max_bytes = 0
  _ = call(pieces, Limits { max_bytes }) catch TooLarge(_) {
    max_bytes = run_at_estimate(method, limits => call(pieces, limits)).bytes
  }

  16 * pieces.size + allowance(pieces) + max_bytes
}
