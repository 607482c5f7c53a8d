// Why the matched pairs of totals are as many as the ways.

part of ways_halves

proof fn no_more_fit(total: Int, size: Int, taken: Int, most: Int, reach: Int) {
  require size >= 1, 0 <= taken <= most, total + (taken + 1) * size > reach
  claim grown(total, size, most, reach) == grown(total, size, taken, reach)

  if taken < most { no_more_fit(total, size, taken, most - 1, reach) }
}

proof fn grown_completes(
  total: Int,
  size: Int,
  most: Int,
  reach: Int,
  others: [Piece],
  target: Int,
) {
  require most >= 0, are_valid(others), target <= reach
  claim ways_to(others, target - total)
      + completions(grown(total, size, most, reach), others, target)
    == ways_with(others, size, most, target - total)

  if most > 0 {
    grown_completes(total, size, most - 1, reach, others, target)
  }
}

// A piece may as well be in the list as among the others.
proof fn all_grown_complete(totals: [Int], piece: Piece, reach: Int, others: [Piece], target: Int) {
  require piece.stock >= 0, are_valid(others), target <= reach
  claim completions(totals, others, target)
      + completions(all_grown(totals, piece, reach), others, target)
    == completions(totals, others + [piece], target)

  last = totals.last() else return
  all_grown_complete(totals[..totals.size - 1], piece, reach, others, target)
  grown_completes(last, piece.size, piece.stock, reach, others, target)
}

proof fn totals_complete(pieces: [Piece], reach: Int, others: [Piece], target: Int) {
  require are_valid(pieces), are_valid(others), target <= reach
  decreases pieces.size
  claim completions(totals_of(pieces, reach), others, target) == ways_to(others + pieces, target)

  last = pieces.last() else return
  rest = pieces[..pieces.size - 1]
  all_grown_complete(totals_of(rest, reach), last, reach, others, target)
  totals_complete(rest, reach, others + [last], target)
  facts.piece_comes_out(others, last, rest, target)
}

proof fn listed_totals_complete(
  listed: [Int],
  pieces: [Piece],
  reach: Int,
  others: [Piece],
  target: Int,
) {
  require are_valid(pieces), are_valid(others), target <= reach
  require is_permutation(listed, totals_of(pieces, reach))
  claim completions(listed, others, target) == ways_to(others + pieces, target)

  totals_complete(pieces, reach, others, target)
}

proof fn repeats_are_ways(listed: [Int], pieces: [Piece], reach: Int, wanted: Int) {
  require are_valid(pieces), wanted <= reach, is_permutation(listed, totals_of(pieces, reach))
  claim completions(listed, [], wanted) == ways_to(pieces, wanted)

  listed_totals_complete(listed, pieces, reach, [], wanted)
}

proof fn run_holds_every_repeat(totals: [Int], start: Int, end: Int, wanted: Int) {
  require 0 <= start <= end <= totals.size
  require every at, total in totals { (total == wanted) == (start <= at < end) }
  claim completions(totals, [], wanted) == end - start

  if totals.size == 0 { return }
  rest = totals.size - 1
  run_holds_every_repeat(totals[..rest], min(start, rest), min(end, rest), wanted)
}

// Up to `blocks` full blocks and less than a block of loose pieces make each amount in one way.
proof fn blocks_make_each_amount(others: [Piece], loose: Piece, blocks: Int, total: Int) {
  require loose.stock >= 0, blocks >= -1

  spec block = loose.stock + 1

  decreases blocks + 1

  claim ways_with(others + [loose], loose.size * block, blocks, total)
    == ways_with(others, loose.size, (blocks + 1) * block - 1, total)

  if blocks < 0 { return }
  blocks_make_each_amount(others, loose, blocks - 1, total)
  facts.amounts_split(others, loose.size, blocks * block, loose.stock, total)
}

proof fn matches_count_each_way_once(
  pieces: [Piece],
  target: Int,
  split: Piece,
  block: Int,
  short: Match,
  full: Match,
) {
  spec blocks = split.stock / block
  spec left = full.left[..full.left.size - 1]
  spec right = full.right

  require 1 <= block <= split.stock,
    full.left.size >= 1,
    is_permutation(right + left + [split], pieces)
  require ends_with_piece(short.left, left, split.size, block - 1)
  require ends_with_piece(short.right, right, split.size * block, blocks - 1),
    short.target == target
  require ends_with_piece(full.left, left, split.size, split.stock % block)
  require full.target == target - split.size * block * blocks

  claim short.ways() + full.ways() == ways_to(pieces, target)

  loose = short.left[left.size]
  in_blocks = short.right[right.size]
  facts.piece_comes_out(right, in_blocks, left + [loose], target)
  blocks_make_each_amount(right + left, loose, blocks - 1, target)

  facts.amounts_split(right + left, split.size, blocks * block, split.stock % block, target)
  facts.order_is_ignored(right + left + [split], pieces, target)
}

spec fn ends_with_piece(longer: [Piece], pieces: [Piece], size: Int, stock: Int) -> Bool {
  longer.last() is some(last)
    and longer == pieces + [last]
    and last.size == size
    and last.stock == stock
}
