// Counts ways with a table that has one cell for each total. A count can be of any size, so a cell
// is several 64-bit limbs, lowest first, and every cell is as wide as the largest count could need.

import big { Nat }
import ../budget { Cost }
import ../supply { Piece }

const steps_per_limb = 2

// The problem with the sizes' common factor divided out. `width` is the limbs in a cell.
pub type Plan { pieces: List<Piece>, target: Int, width: Int }

// Every size has to be a multiple of `unit`, and so does the target.
pub fn Plan.new(pieces: [Piece], target: Int, unit: Int) -> Plan {
  reduced = pieces.map(piece => Piece { ..piece, size: piece.size / unit })
  Plan {
    pieces: reduced,
    target: target / unit,
    width: most_bits(reduced, target / unit).ceil_div(64),
  }
}

// The most bits in the count for any total up to `target`.
//
// For any rate r > 0, give each selection the weight e^(-r * total). One that's within the target
// weighs at least e^(-r * target), and all of them together weigh a product with a factor for each
// piece. The ratio bounds how many there are, and at the best rate it's close.
fn most_bits(pieces: [Piece], target: Int) -> Int {
  var least = F64.infinity()
  for doublings in 0..64 {
    rate_times_target = 1.0.ldexp(doublings)
    if rate_times_target >= least { break }  // No higher rate can do better.
    rate = rate_times_target / F64(max(target, 1))
    least = min(least, rate_times_target + pieces.sum(piece => log_of_factor(piece, rate)))
  }

  // The margin covers rounding.
  ((least * 1.001 / 2.0.ln()).ceil().to_int() else panic("a count has over 2^63 bits")) + 1
}

// A piece's factor is 1 + x + x^2 + ..., with a term for each amount that could be taken. That's at
// most the number of terms, and at most the endless sum, 1 / (1 - x).
fn log_of_factor(piece: Piece, rate: F64) -> F64 {
  one_minus_x = -(-rate * F64(piece.size)).expm1()
  min(F64(piece.stock) + 1.0, 1.0 / one_minus_x).ln()
}

pub fn Plan.cost(self) -> Cost {
  limbs = @target.saturating_add(1).saturating_mul(@width)
  Cost {
    bytes: limbs.saturating_mul(2 * 8),
    steps: limbs.saturating_mul((@pieces.size + 2) * steps_per_limb),
  }
}

pub fn Plan.count(self) -> Nat {
  limbs = (@target + 1) * @width
  var row = List.filled(limbs, u64(0)), next = List.filled(limbs, u64(0))
  row[0] = 1
  for piece in @pieces {
    // A piece's stock is within the target, so these are at most twice the row's length.
    one_piece = piece.size * @width
    add_piece(row, edit next, @width, one_piece, (piece.stock + 1) * one_piece)
    swap(edit row, edit next)
  }

  Nat.from_limbs(row[limbs - @width..])
}

// The ways to make a total with a new piece are the sum of a window of the old row: the cells that
// are none, one, two or more of that piece back, up to its stock. So each is the sum that was found
// one piece back, with a cell added at the front of the window and another dropped from its end.
fn add_piece(row: [u64], edit next: [u64], width: Int, one_piece: Int, window: Int) {
  require next.size == row.size, width >= 1, one_piece >= 0, window >= 0

  for start in 0..row.size by width {
    var carry: i128 = 0
    for at in start..start + width {
      carry += row[at]
      if at >= one_piece { carry += next[at - one_piece] }
      if at >= window { carry -= row[at - window] }
      next[at] = u64.wrap(carry)
      carry >>= 64
    }

    if carry != 0 { panic("a count outgrew the bound on its bits") }
  }
}
