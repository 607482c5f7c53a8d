// Why each cell of the table holds the number of ways to make its total.

part of ways_table

proof fn unit_divides_out(pieces: [Piece], reduced: [Piece], unit: Int, total: Int) {
  require unit >= 1, reduced.size == pieces.size
  require every at, piece in pieces {
    piece.size == reduced[at].size * unit and piece.stock == reduced[at].stock
  }

  decreases (pieces.size, 0)
  claim ways_to(reduced, total) == ways_to(pieces, total * unit)

  last = reduced.last() else return
  rest = pieces.size - 1
  unit_divides_out_with(pieces[..rest], reduced[..rest], unit, last.size, last.stock, total)
}

proof fn unit_divides_out_with(
  pieces: [Piece],
  reduced: [Piece],
  unit: Int,
  size: Int,
  most: Int,
  total: Int,
) {
  require unit >= 1, reduced.size == pieces.size
  require every at, piece in pieces {
    piece.size == reduced[at].size * unit and piece.stock == reduced[at].stock
  }

  decreases (pieces.size, max(most + 2, 1))
  claim ways_with(reduced, size, most, total) == ways_with(pieces, size * unit, most, total * unit)

  if most < 0 { return }
  unit_divides_out_with(pieces, reduced, unit, size, most - 1, total)
  unit_divides_out(pieces, reduced, unit, total - most * size)
}

proof fn window_slides(others: [Piece], size: Int, most: Int, total: Int) {
  require most >= 0
  claim ways_with(others, size, most, total)
    == ways_to(others, total)
      + ways_with(others, size, most, total - size)
      - ways_to(others, total - (most + 1) * size)

  if most > 0 { window_slides(others, size, most - 1, total) }
}

proof fn same_limbs(a: [u64], b: [u64], start: Int, count: Int) {
  require every at in start..start + count { limb_at(a, at) == limb_at(b, at) }
  claim limbs_at(a, start, count) == limbs_at(b, start, count)

  if count > 0 { same_limbs(a, b, start, count - 1) }
}

proof fn limbs_at_is_their_value(row: [u64], start: Int, count: Int) {
  require 0 <= start, 0 <= count, start + count <= row.size
  claim limbs_at(row, start, count) == limbs_value(row[start..start + count])

  if count > 0 {
    limbs_at_is_their_value(row, start, count - 1)
    big.prefix_value_step(row[start..start + count], count - 1)
  }
}

proof fn negative_cell_is_zero(row: [u64], width: Int, total: Int) {
  require width >= 1
  claim if total < 0 { cell(row, width, total) == 0 }
}

proof fn limb_is_added(
  row: [u64],
  before: [u64],
  earlier: [u64],
  next: [u64],
  start: Int,
  done: Int,
  one_piece: Int,
  window: Int,
  carried: Int,
  carry: Int,
) {
  spec at = start + done

  require start >= 0,
    done >= 0,
    at < next.size,
    earlier.size == next.size,
    next[..at] == earlier[..at]
  require next[at] + carry * (1 << 64)
    == carried + limb_at(row, at) + limb_at(before, at - one_piece) - limb_at(row, at - window)
  require limbs_at(earlier, start, done) + carried * place_value(2 * done)
    == limbs_at(row, start, done)
      + limbs_at(before, start - one_piece, done)
      - limbs_at(row, start - window, done)

  claim limbs_at(next, start, done + 1) + carry * place_value(2 * (done + 1))
    == limbs_at(row, start, done + 1)
      + limbs_at(before, start - one_piece, done + 1)
      - limbs_at(row, start - window, done + 1)

  same_limbs(earlier, next, start, done)
}

proof fn earlier_cell_is_kept(before: [u64], next: [u64], width: Int, total: Int, earlier: Int) {
  require width >= 1, earlier < total, 0 <= total * width <= next.size, before.size == next.size
  require next[..total * width] == before[..total * width]
  claim cell(next, width, earlier) == cell(before, width, earlier)
}

proof fn cell_is_added(
  row: [u64],
  before: [u64],
  next: [u64],
  width: Int,
  total: Int,
  piece: Piece,
) {
  require width >= 1, piece.size >= 1, 0 <= total * width <= next.size, before.size == next.size
  require next[..total * width] == before[..total * width]
  require slides_window(row, before, width, total, piece)
  require cell(next, width, total)
    == cell(row, width, total)
      + cell(before, width, total - piece.size)
      - cell(row, width, total - (piece.stock + 1) * piece.size)
  claim slides_window(row, next, width, total + 1, piece)

  earlier_cell_is_kept(before, next, width, total, total - piece.size)
  prove every earlier in 0..total { slides_at(row, next, width, earlier, piece) } by {
    earlier_cell_is_kept(before, next, width, total, earlier)
    earlier_cell_is_kept(before, next, width, total, earlier - piece.size)
  }
}

proof fn next_cell_counts_ways(
  row: [u64],
  next: [u64],
  width: Int,
  cells: Int,
  others: [Piece],
  piece: Piece,
  total: Int,
) {
  require width >= 1, are_valid(others), piece.size >= 1, piece.stock >= 0, total < cells
  require counts_ways(row, width, cells, others), slides_window(row, next, width, cells, piece)
  decreases max(total + 1, 0)
  claim cell(next, width, total) == ways_with(others, piece.size, piece.stock, total)

  if total < 0 { return }

  next_cell_counts_ways(row, next, width, cells, others, piece, total - piece.size)
  negative_cell_is_zero(row, width, total - (piece.stock + 1) * piece.size)
  window_slides(others, piece.size, piece.stock, total)
}

proof fn next_row_counts_ways(
  row: [u64],
  next: [u64],
  width: Int,
  cells: Int,
  others: [Piece],
  piece: Piece,
) {
  require width >= 1, are_valid(others), piece.size >= 1, piece.stock >= 0
  require counts_ways(row, width, cells, others), slides_window(row, next, width, cells, piece)
  claim counts_ways(next, width, cells, others + [piece])

  prove every total in 0..cells {
    cell(next, width, total) == ways_to(others + [piece], total)
  } by {
    next_cell_counts_ways(row, next, width, cells, others, piece, total)
  }
}
