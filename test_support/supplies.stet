// The supplies that several tests and scripts share.

import totals { Piece }

pub const largest = Int.max_value()
pub const trillion = 1_000_000_000_000

pub const euros: List<Int> = [1, 2, 5, 10, 20, 50, 100, 200, 500, 1000, 2000, 5000, 10_000, 20_000]

pub fn till() -> List<Piece> {
  [Piece { size: 50, stock: 1 }, Piece { size: 20, stock: 4 }, Piece { size: 5, stock: 2 }]
}

pub fn endless(sizes: [Int]) -> List<Piece> { sizes.map(size => Piece { size, stock: largest }) }

// Two hundred huge sizes that have no common factor.
pub fn hopeless() -> List<Piece> {
  List.filled_by(200, at => Piece { size: (1 << 50) + at, stock: 1 })
}

// Sizes from 1 up that never run out, so every table is full.
pub fn coins(kinds: Int) -> List<Piece> {
  List.filled_by(kinds, at => Piece { size: at + 1, stock: largest })
}

// Sizes from 1 to `sizes`, over and over.
pub fn repeating(kinds: Int, sizes: Int, stock: Int) -> List<Piece> {
  List.filled_by(kinds, at => Piece { size: at % sizes + 1, stock })
}

// One each of some huge sizes. A total's low bits say which pieces make it, so no two selections
// have the same total, and every list is full.
pub fn singles(kinds: Int) -> List<Piece> {
  List.filled_by(kinds, at => Piece { size: (1 << 55) + (1 << at), stock: 1 })
}

// Adds a piece that's above the target. `count_ways` leaves it out, but it keeps the target below
// the whole stock.
pub fn with_giant(pieces: [Piece]) -> List<Piece> { pieces + [Piece { size: 1 << 62, stock: 1 }] }

// Adds a piece that's just below the target, so that no bulk is set aside before the search.
pub fn with_odd_piece(pieces: [Piece], target: Int) -> List<Piece> {
  pieces + [Piece { size: target - 3, stock: 1 }]
}
