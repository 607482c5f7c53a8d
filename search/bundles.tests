test "a stock is packed in powers of two, and then the remainder" {
  bundles = pack([Piece { size: 5, stock: 10 }], 1000)
  expect bundles.map(bundle => (bundle.count, bundle.total)) == [(1, 5), (2, 10), (4, 20), (3, 15)]
}

test "stock that's out of reach is left out" {
  pieces = [Piece { size: 50, stock: 1 }, Piece { size: 6, stock: Int.max_value() }]
  expect pack(pieces, 20).map(bundle => (bundle.kind, bundle.count)) == [(1, 1), (1, 2)]
}

test "the largest stock is packed without overflow" {
  most = Int.max_value()
  bundles = pack([Piece { size: 1, stock: most }, Piece { size: most, stock: most }], most)
  expect bundles.size == 64 and highest_total(bundles, most) == most
}
