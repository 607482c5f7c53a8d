import ../model { SmallSupply, WildSupply, pieces_of, scaled }
import ../ranking/matches { Request }
import ../test_support/refusals { no_room }
import ../test_support/supplies { largest, till, trillion }
import ../totals {
  BadPiece, BadRequest, Limits, Method, Order, Piece, Shortlist, TooLarge, shortlist,
}
import ./helpers { each_method, summary }

test "a range from the whole stock up, or below 0, is answered whatever the limits" {
  expect summary(shortlist(till(), 150, wanted: 5, lowest: 140, highest: 200, limits: no_room))
    == "[1, 4, 2] and no more"
  expect summary(shortlist(till(), 150, wanted: 5, lowest: 141, highest: 200, limits: no_room))
    == "and no more"
  expect summary(shortlist(till(), 140, wanted: 1, max_pieces: 7, limits: no_room))
    == "[1, 4, 2] and no more"
  expect summary(shortlist(till(), 140, wanted: 1, max_pieces: 6, limits: no_room)) == "and no more"
  expect summary(shortlist([], 0, wanted: 1, limits: no_room)) == "[] and no more"
  expect summary(shortlist(till(), -1, wanted: 1, limits: no_room)) == "and no more"
  expect shortlist(till(), 60, wanted: 5, lowest: 55, highest: 65, limits: no_room) fails TooLarge {
    ..,
  }
}

test "a bad request says what's wrong: the range, then the number wanted, then the cap" {
  expect shortlist(
    till(),
    60,
    wanted: 1,
    lowest: 61,
    highest: 70,
  ) fails BadRequest.target_outside_range
  expect shortlist(till(), 60, wanted: 1, highest: 59) fails BadRequest.target_outside_range
  expect shortlist(till(), 60, wanted: 0) fails BadRequest.nothing_wanted
  expect shortlist(till(), 60, wanted: 1, max_pieces: -1) fails BadRequest.negative_cap
  expect shortlist(till(), 60, wanted: 0, max_pieces: -1) fails BadRequest.nothing_wanted
  expect shortlist(
    till(),
    60,
    wanted: 0,
    lowest: 61,
    highest: 70,
    max_pieces: -1,
  ) fails BadRequest.target_outside_range
  expect BadRequest.all.map(problem => "{problem}") == [
    "the target is outside the range from lowest to highest",
    "fewer than one selection is wanted",
    "the cap on pieces, max_pieces, is negative",
  ]
}

test "a bad piece is reported before a bad request" {
  pieces = till() + pieces_of([(0, 1)])
  expect shortlist(pieces, 60, wanted: 1, lowest: 61, highest: 70) fails BadPiece.size(3)
  expect shortlist(pieces, 60, wanted: 0) fails BadPiece.size(3)
  expect shortlist(pieces, 60, wanted: 1, max_pieces: -1) fails BadPiece.size(3)
  expect shortlist(
    pieces,
    60,
    wanted: 0,
    lowest: 61,
    highest: 70,
    max_pieces: -1,
  ) fails BadPiece.size(3)
}

test "matches come closest first, unless I ask for fewest first" {
  limits = each_method()
  closest = shortlist(till(), 60, wanted: largest, lowest: 55, highest: 65, limits: limits)
  expect summary(closest) == "[1, 0, 2] [0, 3, 0] [1, 0, 1] [0, 3, 1] and no more"
  fewest = shortlist(till(), 60, 3, lowest: 55, highest: 65, order: :fewest_first, limits: limits)
  expect summary(fewest) == "[1, 0, 1] [1, 0, 2] [0, 3, 0] and more"
}

test "a cap leaves out the selections with more pieces" {
  limits = each_method()
  three = shortlist(till(), 60, wanted: 3, lowest: 50, highest: 70, max_pieces: 2, limits: limits)
  expect summary(three) == "[1, 0, 1] [1, 0, 0] [1, 1, 0] and no more"
  two = shortlist(till(), 60, wanted: 2, lowest: 50, highest: 70, max_pieces: 2, limits: limits)
  expect summary(two) == "[1, 0, 1] [1, 0, 0] and more"
}

test "a tie goes to the selection that takes more of an earlier entry" {
  found = shortlist(pieces_of([(10, 2), (10, 1), (20, 1)]), 20, wanted: 3, limits: each_method())
  expect summary(found) == "[0, 0, 1] [2, 0, 0] [1, 1, 0] and no more"
}

test "taking nothing can match, and so can no selection at all" {
  limits = each_method()
  expect summary(shortlist(till(), -3, wanted: 5, lowest: -10, highest: 5, limits: limits))
    == "[0, 0, 0] [0, 0, 1] and no more"
  expect summary(shortlist(till(), 35, wanted: 5, lowest: 33, highest: 37, limits: limits))
    == "and no more"
}

fn gauge_blocks() -> List<Piece> {
  sizes = [10_005]
    + List.filled_by(9, at => 10_010 + 10 * at)
    + List.filled_by(49, at => 10_100 + 100 * at)
    + List.filled_by(49, at => 5000 + 5000 * at)
    + List.filled_by(4, at => 250_000 + 250_000 * at)
  sizes.map(size => Piece { size, stock: 1 })
}

// The sizes in each selection from a supply of single pieces.
fn sizes_taken(pieces: [Piece], found: Shortlist) -> List<List<Int>> {
  found.selections.map(selection => {
    sizes = List.filled_by(pieces.size, at => selection.counts[at] * pieces[at].size)
    sizes.filter(size => size > 0)
  })
}

test "a length is stacked from at most four of 112 gauge blocks" {
  set_time_limit(120s)
  blocks = gauge_blocks()
  found = shortlist(blocks, 876_545, wanted: 5, lowest: 876_540, highest: 876_550, max_pieces: 4)
  expect sizes_taken(blocks, found)
    == [[10_040, 11_500, 105_000, 750_000], [10_050, 11_500, 105_000, 750_000]]
  expect not found.has_more
}

test "with no cap, five gauge blocks make the length exactly" {
  set_time_limit(120s)
  found = shortlist(gauge_blocks(), 876_545, wanted: 1, lowest: 876_540, highest: 876_550)
  expect sizes_taken(gauge_blocks(), found) == [[10_005, 10_040, 11_500, 95_000, 750_000]]
  expect found.has_more
}

fn expect_as_model(pieces: [Piece], request: Request, limits: Limits) {
  Request { target, wanted, lowest, highest, order, max_pieces } = request
  expect shortlist(pieces, target, wanted, lowest, highest, order, max_pieces, limits)
    == model.shortlist(pieces, request)
}

// The target is this many twentieths of the whole stock, and the range reaches this far from it.
data Ask { share: Int, below: u8, above: u8, wanted: Int, cap: Int }
  where -1 <= share <= 21 and 1 <= wanted <= 30 and 0 <= cap <= 12

fn expect_each_request(pieces: [Piece], ask: Ask) {
  target = pieces.sum(piece => piece.size * piece.stock) * ask.share / 20
  request = Request {
    target,
    wanted: each(ask.wanted, largest),
    lowest: target - ask.below,
    highest: target + ask.above,
    order: each(Order.all),
    max_pieces: each(ask.cap, largest),
  }

  expect_as_model(pieces, request, each_method())
}

test "a shortlist agrees with sorting every selection" (small: SmallSupply, ask: Ask) {
  expect_each_request(scaled(small, each(1, 3)), ask)
}

data Tiny { size: Int, stock: Int } where 1 <= size <= 3 and 0 <= stock <= 2

test "a shortlist agrees where many selections tie" (kinds: [Tiny; 7], ask: Ask) {
  expect_each_request(kinds.map(kind => Piece { size: kind.size, stock: kind.stock }), ask)
}

// A request whose target is the middle one of three numbers.
fn request_between(numbers: [Int; 3], wanted: u8) -> Request {
  ends = each(numbers.sorted(), [Int.min_value(), numbers[0], largest])
  Request {
    target: ends[1],
    wanted: Int(wanted) + 1,
    lowest: ends[0],
    highest: ends[2],
    order: each(Order.all),
    max_pieces: largest,
  }
}

test "a shortlist agrees at both ends of Int's range" (
  small: SmallSupply,
  numbers: [Int; 3],
  wanted: u8,
) {
  expect_as_model(scaled(small, largest / 14), request_between(numbers, wanted), each_method())
}

test "a shortlist agrees on sizes of any size" (wild: WildSupply, numbers: [Int; 3], wanted: u8) {
  pieces = wild.map(piece => Piece { size: piece.size, stock: piece.stock })
  expect_as_model(pieces, request_between(numbers, wanted), Limits {})
}

data Stocked { size: Int, stock: Int } where 1 <= size <= 9 and 0 <= stock <= 12

test "the methods agree on supplies too large to sort in full" (kinds: [Stocked; 6], ask: Ask) {
  pieces = kinds.map(kind => Piece { size: kind.size, stock: kind.stock })
  target = pieces.sum(piece => piece.size * piece.stock) * ask.share / 20
  order = each(Order.all)
  found = Method.all.map(method => {
    limits = Limits { only: method }
    shortlist(
      pieces,
      target,
      100,
      target - ask.below,
      target + ask.above,
      order,
      4 * ask.cap,
      limits,
    )
  })

  expect found[0] == found[1]
}

fn forty_invoices() -> List<Piece> {
  List.filled_by(40, at => Piece { size: trillion + at + 1, stock: 1 })
}

fn invoice_numbers(found: Shortlist) -> List<List<Int>> {
  sizes_taken(forty_invoices(), found).map(sizes => sizes.map(size => size - trillion))
}

test "a payment is matched to forty huge invoices, oldest first" {
  set_time_limit(120s)
  found = shortlist(forty_invoices(), 20_000_000_000_213, wanted: 2)
  oldest = List.filled_by(18, at => at + 1)
  expect invoice_numbers(found) == [oldest + [19, 23], oldest + [20, 22]] and found.has_more
}

test "the fewest of forty huge invoices come first, though every selection matches" {
  set_time_limit(120s)
  found = shortlist(forty_invoices(), 20_000_000_000_213, 3, 0, largest, :fewest_first)
  expect invoice_numbers(found) == [[], [40], [39]] and found.has_more
}

test "entries that no match could take don't count against the halves" {
  pieces = List.filled(200, Piece { size: 1, stock: 0 })
    + forty_invoices()[..3]
    + List.filled(200, Piece { size: 2 * trillion, stock: 1 })
  found = shortlist(pieces, trillion + 2, wanted: 5, highest: trillion + 9)
  expect sizes_taken(pieces, found) == [[trillion + 2], [trillion + 3]] and not found.has_more
}

test "a cap bounds a stock that never runs out" {
  pieces = pieces_of([(1, largest), (trillion, largest)])
  expect summary(shortlist(pieces, largest, wanted: 3, lowest: 0, max_pieces: 2))
    == "[0, 2] [1, 1] [0, 1] and more"
}
