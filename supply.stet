// The pieces that a caller has, and a selection from them.

// One kind of piece, such as a coin or a pack, and how many of it there are.
pub data Piece { size: Int, stock: Int }

// `counts[i]` is how many to take of `pieces[i]`, and `piece_count` is the sum of those.
pub data Selection { total: Int, piece_count: Int, counts: List<Int> }

// Holds the position of a piece whose size is below 1, or whose stock is negative.
pub type BadPiece = size(Int) | stock(Int)

pub BadPiece is Shown {
  fn text(self) -> Text {
    match self {
      :size(at) => "the size of pieces[{at}] is less than 1"
      :stock(at) => "the stock of pieces[{at}] is negative"
    }
  }
}

pub fn validate(pieces: [Piece]) fails BadPiece {
  for at, piece in pieces {
    if piece.size < 1 { fail :size(at) }
    if piece.stock < 0 { fail :stock(at) }
  }
}

// How many of a piece could be part of a total of at most `reach`.
pub fn Piece.usable_stock(self, reach: Int) -> Int { min(@stock, reach / @size) }
