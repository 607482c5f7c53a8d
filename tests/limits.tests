// Which problems the limits allow, and what a refusal says that they would cost.

import ../model { pieces_of }
import ../test_support/supplies { endless, hopeless, repeating, singles, till }
import ../totals {
  Cost, Limits, Method, Piece, TooLarge, count_ways, fewest, nearest, reachable, shortlist,
}
import ./helpers { estimate, expect_refusal_below_estimate, shortlist_up_to, unlimited_halves }

test "a problem is accepted at its cost, and refused just below it" {
  pieces = pieces_of([(1, 40), (7, 40), (12, 40)])
  found = expect_refusal_below_estimate(limits => fewest(pieces, 100, limits))
  expect found?.piece_count == 10
}

test "the other calls are also accepted at their cost, and refused just below it" {
  pieces = pieces_of([(1, 40), (7, 40), (12, 40)])
  _ = expect_refusal_below_estimate(limits => nearest(pieces, 100, limits))
  _ = expect_refusal_below_estimate(limits => reachable(pieces, 100, limits))
  _ = expect_refusal_below_estimate(limits => count_ways(pieces, 100, limits))
  _ = expect_refusal_below_estimate(limits => shortlist_up_to(pieces, 100, 5, limits))
}

test "a hopeless problem is refused, even with the highest limits" {
  highest = Limits { max_bytes: Int.max_value(), max_steps: Int.max_value() }
  limits = each(Limits {}, highest)
  expect fewest(hopeless(), 100 << 50, limits) fails TooLarge { .. }
  expect nearest(hopeless(), 100 << 50, limits) fails TooLarge { .. }
  expect shortlist_up_to(hopeless(), 100 << 50, 1, limits) fails TooLarge { .. }
}

test "whatever the limits, halves take at most 128 doublings of stock, and one list 64" {
  pieces = List.filled(64, Piece { size: 1, stock: 2 })
  one_more = [Piece { size: 1, stock: 1 }]
  expect fewest(pieces, 2, unlimited_halves)?.piece_count == 2
  expect fewest(pieces + one_more, 2, unlimited_halves) fails TooLarge { .. }
  expect nearest(pieces, 2, unlimited_halves).below?.piece_count == 2
  expect nearest(pieces + one_more, 2, unlimited_halves) fails TooLarge { .. }
  expect reachable(pieces[..32], 2, unlimited_halves) == [0, 1, 2]
  expect reachable(pieces[..32] + one_more, 2, unlimited_halves) fails TooLarge { .. }
}

test "a shortlist costs no more for wanting more selections than the stock could form" {
  pieces = till()
  method = each(Method.all)
  all_thirty = estimate(method, limits => shortlist_up_to(pieces, 139, 30, limits))
  expect estimate(method, limits => shortlist_up_to(pieces, 139, Int.max_value(), limits))
    == all_thirty
}

test "the default limits allow a hundred selections from each supply that's promised" {
  (pieces, highest, method) = each(
    (singles(40), Int.max_value(), Method.by_halves),
    (
      List.filled_by(120, at => Piece { size: 1_000_000 - at, stock: 1 }),
      1_000_000,
      Method.by_table,
    ),
    (repeating(20, 1, Int.max_value()), 1_000_000, Method.by_table),
  )

  for entries in 1..=pieces.size {
    cost = estimate(method, limits => shortlist_up_to(pieces[..entries], highest, 100, limits))
    expect cost.bytes <= Limits {}.max_bytes and cost.steps <= Limits {}.max_steps
  }
}

test "whatever the limits, a table's row has at most 2^31 cells" {
  ones = endless([1])
  last = 2_147_483_647
  expect estimate(:by_table, limits => reachable(ones, last, limits)).bytes == 25_769_803_776
  expect is_impossible(estimate(:by_table, limits => reachable(ones, last + 1, limits)))
  expect not is_impossible(estimate(:by_table, limits => shortlist(ones, last, 1, limits: limits)))
  expect is_impossible(estimate(:by_table, limits => shortlist(ones, last + 1, 1, limits: limits)))
}

fn is_impossible(cost: Cost) -> Bool { "{cost}" == "more than any limit allows" }
