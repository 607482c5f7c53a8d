import ../model { pieces_of }
import ../totals { BadPiece, BadRequest, Limits, Piece, Shortlist, TooLarge, shortlist }

const largest = Int.max_value()
const no_room = Limits { max_bytes: 0, max_steps: 0 }

fn till() -> List<Piece> { pieces_of([(50, 1), (20, 4), (5, 2)]) }

fn summary(found: Shortlist) -> Text {
  listed = found.selections.map(selection => "{selection.counts} ").join("")
  listed + if found.has_more { "and more" } else { "and no more" }
}

test "a range from the whole stock up, or below 0, is answered whatever the limits" {
  expect summary(shortlist(till(), 150, wanted: 5, lowest: 140, highest: 200, limits: no_room))
    == "[1, 4, 2] and no more"
  expect summary(shortlist(till(), 150, wanted: 5, lowest: 141, highest: 200, limits: no_room))
    == "and no more"
  expect summary(shortlist(till(), 140, wanted: 1, max_pieces: 7, limits: no_room))
    == "[1, 4, 2] and no more"
  expect summary(shortlist(till(), 140, wanted: 1, max_pieces: 6, limits: no_room)) == "and no more"
  expect summary(shortlist([], 0, wanted: 1, limits: no_room)) == "[] and no more"
  expect summary(shortlist(till(), -1, wanted: 1, limits: no_room)) == "and no more"
  expect shortlist(till(), 60, wanted: 5, lowest: 55, highest: 65, limits: no_room) fails TooLarge {
    ..,
  }
}

test "a bad request says what's wrong: the range, then the number wanted, then the cap" {
  expect shortlist(
    till(),
    60,
    wanted: 1,
    lowest: 61,
    highest: 70,
  ) fails BadRequest.target_outside_range
  expect shortlist(till(), 60, wanted: 1, highest: 59) fails BadRequest.target_outside_range
  expect shortlist(till(), 60, wanted: 0) fails BadRequest.nothing_wanted
  expect shortlist(till(), 60, wanted: 1, max_pieces: -1) fails BadRequest.negative_cap
  expect shortlist(till(), 60, wanted: 0, max_pieces: -1) fails BadRequest.nothing_wanted
  expect shortlist(
    till(),
    60,
    wanted: 0,
    lowest: 61,
    highest: 70,
    max_pieces: -1,
  ) fails BadRequest.target_outside_range
  expect BadRequest.all.map(problem => "{problem}") == [
    "the target is outside the range from lowest to highest",
    "fewer than one selection is wanted",
    "the cap on pieces, max_pieces, is negative",
  ]
}

test "a bad piece is reported before a bad request" {
  pieces = till() + pieces_of([(0, 1)])
  expect shortlist(pieces, 60, wanted: 1, lowest: 61, highest: 70) fails BadPiece.size(3)
  expect shortlist(pieces, 60, wanted: 0) fails BadPiece.size(3)
  expect shortlist(pieces, 60, wanted: 1, max_pieces: -1) fails BadPiece.size(3)
  expect shortlist(
    pieces,
    60,
    wanted: 0,
    lowest: 61,
    highest: 70,
    max_pieces: -1,
  ) fails BadPiece.size(3)
}
