import ../model { SmallSupply, scaled }
import ./bundles { pack }

test "no list is longer than its estimate" (small: SmallSupply) {
  bundles = pack(scaled(small, 1), 1000)
  cut = best_cut(bundles)
  halves = Halves.build(bundles, 1000)
  expect halves.left.size <= cut.left and halves.right.size <= cut.right
}
