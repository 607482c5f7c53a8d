import ../model { SmallPiece }

// The textbook table, with a big integer in each cell.
fn plain_row(pieces: [Piece], target: Int) -> List<Nat> {
  var row = List.filled_by(target + 1, total => Nat.from_u64(if total == 0 { 1 } else { 0 }))
  for piece in pieces {
    for total in reverse 0..=target {
      for count in 1..=min(piece.stock, total / piece.size) {
        row[total] = row[total].add(row[total - count * piece.size])
      }
    }
  }

  row
}

test "counts of several limbs agree with big integers" (a: SmallPiece, b: SmallPiece, extra: u8) {
  pieces = List.filled_by(100, at => Piece { size: 1 + at % 2, stock: 1 + at % 3 })
    + [a, b].map(piece => Piece { size: piece.size, stock: piece.stock })
  target = 70 + Int(extra) / 8
  expected = plain_row(pieces, target)[target]
  expect expected.bit_length() > 64
  expect Plan.new(pieces, target, 1).count() == expected
}

// The partitions of 10,000 are a number of 354 bits. The product of the stocks has about 20,000.
test "the bound on a count's bits is close" {
  pieces = List.filled_by(10_000, at => Piece { size: at + 1, stock: 10_000 / (at + 1) })
  expect 354 <= most_bits(pieces, 10_000) <= 400
}

data Repeated { size: Int, stock: Int, kinds: Int }
  where 1 <= size <= 40 and 1 <= stock <= 60 and 1 <= kinds <= 12

// This compares bits and not limbs, as rounding up to a limb would hide a bound that's a little
// low.
test "no count up to the target has more bits than the bound" (groups: [Repeated; 3], reach: u8) {
  pieces = groups.flat_map(group => List.filled(group.kinds, Piece {
    size: group.size,
    stock: group.stock,
  }))

  target = Int(reach) / 4
  for total, count in plain_row(pieces, target) {
    expect count.bit_length() <= min(most_bits(pieces, total), most_bits(pieces, target))
  }
}

// These are 1,000 choose 500, and 1,000,029 choose 29.
test "the bound holds for large counts too" {
  expect most_bits(List.filled(1000, Piece { size: 1, stock: 1 }), 500) >= 995
  expect most_bits(List.filled(30, Piece { size: 1, stock: 1_000_000 }), 1_000_000) >= 476
}
