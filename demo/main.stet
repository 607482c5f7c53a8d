// A program that uses the package: it gives change from a till, and stacks spacer plates to fill a
// gap.

import totals { Piece, Selection }

fn describe(pieces: [Piece], selection: Selection) -> Text {
  var parts = List<Text>()
  for at, count in selection.counts {
    if count > 0 { parts.push("{count} x {pieces[at].size}") }
  }

  "{selection.total} = {parts.join(" + ")}"
}

fn give_change(cents: Int) {
  till = [Piece { size: 50, stock: 1 }, Piece { size: 20, stock: 4 }, Piece { size: 5, stock: 2 }]

  change = totals.fewest(till, cents) else {
    Console.print("The till can't give {cents}.")
    return
  }

  Console.print("Give {describe(till, change)}. Ways to give it: {totals.count_ways(till, cents)}.")
}

// These sizes are in nanometers, which is too fine for a table, so the package matches two halves.
fn fill_gap(gap: Int) {
  plates = [
    Piece { size: 25_400_013, stock: 40 },
    Piece { size: 9_525_007, stock: 30 },
    Piece { size: 1_587_499, stock: 10 },
  ]

  found = totals.nearest(plates, gap)
  Console.print("For a gap of {gap}:")
  if found.below is some(stack) { Console.print("  at most   {describe(plates, stack)}") }
  if found.above is some(stack) { Console.print("  at least  {describe(plates, stack)}") }
}

fn main() {
  give_change(60)
  give_change(35)
  fill_gap(1_000_000_000)
}
