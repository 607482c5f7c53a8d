// What a call or a refusal allocates. The scripts in test/ measure the rest.

import sim
import ../model { audit, best_at }
import ../test_support/peak { allowance }
import ../test_support/supplies { coins, repeating }
import ../totals {
  BadPiece, BadRequest, Limits, Method, Piece, TooLarge, TotalOverflow, count_ways, fewest, gaps,
  nearest, reachable,
}
import ./helpers { estimate, shortlist_up_to, unlimited_halves, ways_text }

test "a million entries are refused at a limit of 1 MiB, with what they would need" {
  limits = Limits { max_bytes: 1 << 20 }
  pieces = coins(1_000_000)
  expect fewest(pieces, 1_000_000_000_000, limits) fails TooLarge { .. }
  expect nearest(pieces, 1_000_000_000_000, limits) fails TooLarge { .. }
  expect reachable(pieces, 1_000_000_000_000, limits) fails TooLarge { .. }
  expect count_ways(pieces, 1_000_000_000_000, limits) fails TooLarge { .. }

  // The table itself has only 201 cells.
  small = repeating(1_000_000, 3, Int.max_value())
  expect estimate(:by_table, lowest => fewest(small, 200, lowest)).bytes > 100_000_000
}

// With fewer entries, the fixed part of the allowance would hide what each one takes.
data Crowd { entries: Int, size_bits: Int, stock_bits: Int, room_bits: Int }
  where 3000 <= entries <= 6000
    and 0 <= size_bits <= 25
    and 0 <= stock_bits <= 62
    and 0 <= room_bits <= 35

// This counts what was freed too, so the most that was held at once is no more.
test "a refusal takes only the allowance, whatever the stock and the target" (crowd: Crowd) {
  pieces = List.filled_by(crowd.entries, at => Piece {
    size: (1 << crowd.size_bits) + at,
    stock: 1 << crowd.stock_bits,
  })

  target = pieces[pieces.size - 1].size << crowd.room_bits
  expect bytes_to_refuse(limits => fewest(pieces, target, limits)) <= allowance(pieces)
  expect bytes_to_refuse(limits => nearest(pieces, target, limits)) <= allowance(pieces)
  expect bytes_to_refuse(limits => reachable(pieces, target, limits)) <= allowance(pieces)
  expect bytes_to_refuse(limits => gaps(pieces, target, limits)) <= allowance(pieces)
  expect bytes_to_refuse(limits => count_ways(pieces, target, limits)) <= allowance(pieces)
  expect bytes_to_refuse(limits => shortlist_up_to(pieces, target, 5, limits)) <= allowance(pieces)
}

fn bytes_to_refuse<R>(
  call: fn(Limits) -> R fails BadPiece | BadRequest | TooLarge | TotalOverflow,
) -> Int {
  sim.bytes_allocated(() => {
    _ = call(Limits { max_bytes: 0 }) catch TooLarge(_) { return }
  })
}

data Crowded { extra: u8, stock: Int } where 1 <= stock <= 2

// The estimates here are more than any machine has, but the target only has room for two pieces, so
// there are few totals to list.
test "the halves only take memory for the totals that are within reach" (
  kinds: [Crowded; 70],
  extra: u8,
) {
  pieces = kinds.map(kind => Piece { size: (1 << 50) + Int(kind.extra), stock: kind.stock })
  target = (2 << 50) + Int(extra)
  way_count = model.outcomes_of_two_at_most(pieces).count(outcome => outcome.total == target)
  expect ways_text(pieces, target, unlimited_halves) == "{way_count}"

  // A search refuses more than 128 doublings of stock, and a kind here may have two.
  searched = pieces[..64]
  outcomes = model.outcomes_of_two_at_most(searched)
  expect audit(searched, fewest(searched, target, unlimited_halves)) == best_at(outcomes, target)
  expect audit(searched, nearest(searched, target, unlimited_halves).below)
    == model.best_below(outcomes, target)

  // One list can't take as many kinds as two.
  half = pieces[..32]
  var totals = model.outcomes_of_two_at_most(half).map(outcome => Int(outcome.total)).sorted()
  totals.dedup()
  expect reachable(half, target, unlimited_halves) == totals.filter(total => total <= target)
}

test "a shortlist that would fill the memory is refused" {
  expect shortlist_up_to(repeating(30, 3, 1), 59, Int.max_value(), Limits {}) fails TooLarge { .. }
}

// The estimate is more than any machine has, but there are few matches.
test "a shortlist only takes memory for the matches that there are" {
  limits = Limits { ..unlimited_halves, only: each(Method.all) }
  expect shortlist_up_to(repeating(40, 1, 1), 1, Int.max_value(), limits).selections.size == 41
}
