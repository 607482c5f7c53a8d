// Counts ways with a table that has one cell for each total. A count can be of any size, so a cell
// is several 64-bit limbs, lowest first, and every cell is as wide as the largest count could need.

part lemmas/ways_table

import big { Nat, limbs_value, place_value }
import ../budget { Cost }
import ../supply { Piece, are_trimmed, are_valid, ways_to, ways_with }

const steps_per_limb = 2

// The problem with the sizes' common factor divided out. `width` is the limbs in a cell.
pub type Plan { pieces: List<Piece>, target: Int, width: Int }
  claim are_valid(@pieces) and @target >= 0 and @width >= 1
  claim every piece in @pieces { piece.size * max(piece.stock, 1) <= @target }

pub fn Plan.new(pieces: [Piece], target: Int, unit: Int) -> Plan {
  proved require are_valid(pieces) and target >= 0 and unit >= 1
  proved require target % unit == 0 and every piece in pieces { piece.size % unit == 0 }
  proved require are_trimmed(pieces, target)
  claim result.ways() == ways_to(pieces, target)

  reduced = pieces.map(piece => Piece { ..piece, size: piece.size / unit })
  proof unit_divides_out(pieces, reduced, unit, target / unit)
  Plan {
    pieces: reduced,
    target: target / unit,
    width: most_bits(reduced, target / unit).ceil_div(64),
  }
}

// The most bits in the count for any total up to `target`.
//
// For any rate r > 0, give each selection the weight e^(-r * total). One that's within the target
// weighs at least e^(-r * target), and all of them together weigh a product with a factor for each
// piece. The ratio bounds how many there are, and at the best rate it's close.
fn most_bits(pieces: [Piece], target: Int) -> Int {
  claim result >= 1

  var least = F64.infinity()
  for doublings in 0..64 {
    rate_times_target = 1.0.ldexp(doublings)
    if rate_times_target >= least { break }  // No higher rate can do better.
    rate = rate_times_target / F64(max(target, 1))
    least = min(least, rate_times_target + pieces.sum(piece => log_of_factor(piece, rate)))
  }

  // The margin covers rounding.
  ((least * 1.001 / 2.0.ln()).ceil().to_int(0, 1 << 62) else bound_was_wrong()) + 1
}

// The bound is worked out in floats, and isn't proved. So each cell is checked as it's filled.
fn bound_was_wrong() -> never { panic("the bound on a count's bits was wrong") }

// A piece's factor is 1 + x + x^2 + ..., with a term for each amount that could be taken. That's at
// most the number of terms, and at most the endless sum, 1 / (1 - x).
fn log_of_factor(piece: Piece, rate: F64) -> F64 {
  one_minus_x = -(-rate * F64(piece.size)).expm1()
  min(F64(piece.stock) + 1.0, 1.0 / one_minus_x).ln()
}

pub fn Plan.cost(self) -> Cost {
  limbs = @target.saturating_add(1).saturating_mul(@width)
  Cost {
    bytes: limbs.saturating_mul(2 * 8),
    steps: limbs.saturating_mul((@pieces.size + 2) * steps_per_limb),
  }
}

pub fn Plan.count(self) -> Nat {
  proved require @cost().bytes < Int.max_value()
  claim result.value() == @ways()

  limbs = (@target + 1) * @width
  var row = List.filled(limbs, u64(0)), next = List.filled(limbs, u64(0))
  row[0] = 1
  for done, piece in @pieces {
    // Each cell is the number of ways to make its total with the pieces so far.
    invariant counts_ways(row, @width, @target + 1, @pieces[..done])

    add_piece(row, edit next, @width, @target + 1, piece)
    proof next_row_counts_ways(row, next, @width, @target + 1, @pieces[..done], piece)
    swap(edit row, edit next)
  }

  proof limbs_at_is_their_value(row, limbs - @width, @width)
  Nat.from_limbs(row[limbs - @width..])
}

// The ways to make a total with a new piece are the sum of a window of the old row: the cells that
// are none, one, two or more of that piece back, up to its stock. So each is the sum that was found
// one piece back, with a cell added at the front of the window and another dropped from its end.
fn add_piece(row: [u64], edit next: [u64], width: Int, cells: Int, piece: Piece) {
  require next.size == row.size, width >= 1, piece.size >= 1, piece.stock >= 0
  proved require row.size == cells * width and piece.size * max(piece.stock, 1) < cells
  claim slides_window(row, next, width, cells, piece)

  // A piece's stock is within the target, so these are at most twice the row's length.
  one_piece = piece.size * width
  window = (piece.stock + 1) * one_piece
  for total in 0..cells {
    spec before = next
    start = total * width
    var carry: i128 = 0
    for at in start..start + width {
      // The limbs so far, and the carry, are the sum of the same limbs of the three cells.
      invariant limbs_at(next, start, at - start) + carry * place_value(2 * (at - start))
        == limbs_at(row, start, at - start)
          + limbs_at(before, start - one_piece, at - start)
          - limbs_at(row, start - window, at - start)

      spec earlier = next
      spec carried = carry
      carry += row[at]
      if at >= one_piece { carry += next[at - one_piece] }
      if at >= window { carry -= row[at - window] }
      next[at] = u64.wrap(carry)
      carry >>= 64
      proof limb_is_added(
        row,
        before,
        earlier,
        next,
        start,
        at - start,
        one_piece,
        window,
        carried,
        carry,
      )
    }

    if carry != 0 { bound_was_wrong() }
    proof cell_is_added(row, before, next, width, total, piece)
  }
}

// The number that `count` has to return.
pub spec fn Plan.ways(self) -> Int { ways_to(@pieces, @target) }

// Anything outside the row counts as 0.
spec fn limb_at(row: [u64], at: Int) -> Int {
  if 0 <= at < row.size { row[at] } else { 0 }
}

// The number in `count` limbs from `start` on.
spec fn limbs_at(row: [u64], start: Int, count: Int) -> Int {
  if count <= 0 { return 0 }
  limbs_at(row, start, count - 1) + limb_at(row, start + count - 1) * place_value(2 * (count - 1))
}

spec fn cell(row: [u64], width: Int, total: Int) -> Int { limbs_at(row, total * width, width) }

spec fn counts_ways(row: [u64], width: Int, cells: Int, pieces: [Piece]) -> Bool {
  every total in 0..cells { cell(row, width, total) == ways_to(pieces, total) }
}

spec fn slides_at(row: [u64], next: [u64], width: Int, total: Int, piece: Piece) -> Bool {
  cell(next, width, total)
    == cell(row, width, total)
      + cell(next, width, total - piece.size)
      - cell(row, width, total - (piece.stock + 1) * piece.size)
}

spec fn slides_window(row: [u64], next: [u64], width: Int, cells: Int, piece: Piece) -> Bool {
  every total in 0..cells { slides_at(row, next, width, total, piece) }
}
