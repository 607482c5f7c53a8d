import ../model { SmallPiece }

// The textbook table, with a big integer in each cell.
fn plain_count(pieces: [Piece], target: Int) -> Nat {
  var row = List.filled_by(target + 1, total => Nat.from_u64(if total == 0 { 1 } else { 0 }))
  for piece in pieces {
    for total in reverse 0..=target {
      for count in 1..=min(piece.stock, total / piece.size) {
        row[total] = row[total].add(row[total - count * piece.size])
      }
    }
  }

  row[target]
}

test "counts of several limbs agree with big integers" (a: SmallPiece, b: SmallPiece, extra: u8) {
  pieces = List.filled_by(100, at => Piece { size: 1 + at % 2, stock: 1 + at % 3 })
    + [a, b].map(piece => Piece { size: piece.size, stock: piece.stock })
  target = 70 + Int(extra) / 8
  expected = plain_count(pieces, target)
  expect expected.bit_length() > 64
  expect Plan.new(pieces, target, 1).count() == expected
}

// The partitions of 10,000 are a number of 354 bits. The product of the stocks has about 20,000.
test "the bound on a count's bits is close" {
  pieces = List.filled_by(10_000, at => Piece { size: at + 1, stock: 10_000 / (at + 1) })
  expect 354 <= most_bits(pieces, 10_000) <= 400
}
