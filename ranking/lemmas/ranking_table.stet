// Why each row of the table is exact, and why leads and branches can be read from it.

part of ranking_table

proof fn is_whole_units(pieces: [Piece], unit: Int, at: Int, total: Int, count: Int) {
  require are_valid(pieces), divides_sizes(unit, pieces), 0 <= at <= pieces.size
  decreases pieces.size - at

  spec is_whole = total % unit == 0 and count * unit <= total <= whole_total(pieces[at..])
  claim if can_finish(pieces, at, total, count) { is_whole }

  if at == pieces.size { return }
  prove every taken in 0..=pieces[at].stock {
    if can_finish(pieces, at + 1, total - taken * pieces[at].size, count - taken) { is_whole }
  } by {
    is_whole_units(pieces, unit, at + 1, total - taken * pieces[at].size, count - taken)
  }
}

proof fn has_a_cell(scale: Scale, pieces: [Piece], reach: Int, at: Int, total: Int, count: Int) {
  require are_valid(pieces), scale.spans(pieces, reach), 0 <= at <= pieces.size
  claim if can_finish(pieces, at, total, count) and total <= reach {
    total / scale.unit * scale.unit == total and 0 <= count <= total / scale.unit <= scale.last
  }

  is_whole_units(pieces, scale.unit, at, total, count)
}

proof fn adds_a_bundle(
  next: [u32],
  cells: [u32],
  row: [u32],
  stride: Int,
  packed: Int,
  count: Int,
) {
  require adds_up_to(cells, row, stride, packed), stride >= 1, 1 <= count <= packed + 1
  require next.size == cells.size
  require every cell in 0..cells.size {
    next[cell]
      == if cell < count * stride {
        Int(cells[cell])
      } else {
        min(Int(cells[cell]), cells[cell - count * stride] + count)
      }
  }

  claim adds_up_to(next, row, stride, packed + count)
}

// What the later row says of taking this many at entry `at` is exact.
proof fn reads_a_count(
  scale: Scale,
  later: [u32],
  pieces: [Piece],
  at: Int,
  cell: Int,
  stride: Int,
  taken: Int,
  count: Int,
) {
  require are_valid(pieces), divides_sizes(scale.unit, pieces), scale.fits(), 0 <= at < pieces.size
  require scale.is_row(later, pieces, at + 1), stride * scale.unit == pieces[at].size
  require 0 <= cell <= scale.last, taken >= 0

  spec rest = cell * scale.unit - taken * pieces[at].size
  spec fewest = count_with(later, cell, stride, taken)
  claim if can_finish(pieces, at + 1, rest, count - taken) {
    fewest <= count <= cell and taken * stride <= cell
  }

  claim if fewest < unreachable {
    fewest <= cell and can_finish(pieces, at + 1, rest, fewest - taken)
  }

  is_whole_units(pieces, scale.unit, at + 1, rest, count - taken)
}

proof fn makes_the_next_row(scale: Scale, row: [u32], later: [u32], pieces: [Piece], at: Int) {
  require are_valid(pieces), divides_sizes(scale.unit, pieces), scale.fits(), 0 <= at < pieces.size
  require scale.is_row(later, pieces, at + 1)
  require adds_up_to(row, later, pieces[at].size / scale.unit, pieces[at].stock)
  claim scale.is_row(row, pieces, at)

  prove every cell, fewest in row { scale.is_cell(cell, fewest, pieces, at) } by {
    makes_a_cell(scale, later, pieces, at, cell, pieces[at].size / scale.unit, fewest)
  }
}

proof fn makes_a_cell(
  scale: Scale,
  later: [u32],
  pieces: [Piece],
  at: Int,
  cell: Int,
  stride: Int,
  fewest: Int,
) {
  require are_valid(pieces), divides_sizes(scale.unit, pieces), scale.fits(), 0 <= at < pieces.size
  require scale.is_row(later, pieces, at + 1), stride * scale.unit == pieces[at].size
  require 0 <= cell <= scale.last, is_fewest_with(fewest, later, cell, stride, pieces[at].stock)
  claim scale.is_cell(cell, fewest, pieces, at)

  total = cell * scale.unit
  prove every taken in 0..=pieces[at].stock {
    if fewest == count_with(later, cell, stride, taken) and fewest < unreachable {
      fewest <= cell and can_finish(pieces, at, total, fewest)
    }
  } by {
    reads_a_count(scale, later, pieces, at, cell, stride, taken, fewest)
  }

  prove every count in 0..=cell {
    every taken in 0..=pieces[at].stock {
      if can_finish(pieces, at + 1, total - taken * pieces[at].size, count - taken) {
        fewest <= count
      }
    }
  }
}

// One of the row's cells before `end` gives this lead.
spec fn Scale.has_lead(self, row: [u32], lead: Lead, request: Request, end: Int) -> Bool {
  cell = lead.best.total / @unit
  lead.counts.size == 0
    and request.allows(lead.best)
    and cell * @unit == lead.best.total
    and 0 <= cell < min(end, row.size)
    and lead.best.count == row[cell]
    and row[cell] < unreachable
}

proof fn reads_a_lead(scale: Scale, row: [u32], problem: Problem, lead: Lead) {
  require are_valid(problem.pieces), problem.is_by_total, scale.fits()
  require scale.spans(problem.pieces, problem.request.highest), scale.is_row(row, problem.pieces, 0)
  claim problem.has(lead, 0) == scale.has_lead(row, lead, problem.request, row.size)

  has_a_cell(scale, problem.pieces, problem.request.highest, 0, lead.best.total, lead.best.count)
  cell = lead.best.total / scale.unit
  if 0 <= cell < row.size {
    prove if problem.has(lead, 0) {
      row[cell] <= lead.best.count
        and problem.offers(lead.counts, Sums { total: lead.best.total, count: row[cell] })
    }
  }
}

spec fn is_in_row(fork: Fork, branch: Branch, later: [u32], cell: Int, stride: Int) -> Bool {
  0 <= fork.at < fork.pieces.size
    and 0 <= branch.taken <= fork.pieces[fork.at].stock
    and branch.taken * stride <= cell
    and fork.request.allows(branch.best)
    and branch.best.count - fork.spent.count == count_with(later, cell, stride, branch.taken)
    and branch.best.count - fork.spent.count <= cell
}

proof fn reads_a_branch(
  scale: Scale,
  later: [u32],
  fork: Fork,
  branch: Branch,
  cell: Int,
  stride: Int,
) {
  require are_valid(fork.pieces), divides_sizes(scale.unit, fork.pieces), scale.fits()
  require fork.is_by_total, 0 <= fork.at < fork.pieces.size, fork.spent.count >= 0
  require scale.is_row(later, fork.pieces, fork.at + 1),
    stride * scale.unit == fork.pieces[fork.at].size
  require 0 <= cell <= scale.last, cell * scale.unit == branch.best.total - fork.spent.total
  claim fork.has(branch) == is_in_row(fork, branch, later, cell, stride)

  if branch.taken < 0 { return }
  fewest = fork.spent.count + count_with(later, cell, stride, branch.taken)
  reads_a_count(
    scale,
    later,
    fork.pieces,
    fork.at,
    cell,
    stride,
    branch.taken,
    branch.best.count - fork.spent.count,
  )

  if fork.offers(branch.taken, branch.best) {
    prove fork.offers(branch.taken, Sums { total: branch.best.total, count: fewest })
  }
}
