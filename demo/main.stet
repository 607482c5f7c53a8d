// A program that uses the package: it gives change from a till, stacks spacer plates to fill a gap,
// matches a payment to invoices, and lists the orders that some packs can't fill.

import totals { Piece, Selection }

fn describe(pieces: [Piece], selection: Selection) -> Text {
  var parts = List<Text>()
  for at, count in selection.counts {
    if count > 0 { parts.push("{count} x {pieces[at].size}") }
  }

  "{selection.total} = {parts.join(" + ")}"
}

fn give_change(cents: Int) {
  till = [Piece { size: 50, stock: 1 }, Piece { size: 20, stock: 4 }, Piece { size: 5, stock: 2 }]

  change = totals.fewest(till, cents) else {
    Console.print("The till can't give {cents}.")
    return
  }

  Console.print("Give {describe(till, change)}. Ways to give it: {totals.count_ways(till, cents)}.")
}

// These sizes are in nanometers, which is too fine for a table, so the package matches two halves.
fn fill_gap(gap: Int) {
  plates = [
    Piece { size: 25_400_013, stock: 40 },
    Piece { size: 9_525_007, stock: 30 },
    Piece { size: 1_587_499, stock: 10 },
  ]

  found = totals.nearest(plates, gap)
  Console.print("For a gap of {gap}:")
  if found.below is some(stack) { Console.print("  at most   {describe(plates, stack)}") }
  if found.above is some(stack) { Console.print("  at least  {describe(plates, stack)}") }
}

// The invoices are in cents, oldest first. The payment may be up to 25.00 short, for bank charges.
fn match_payment(paid: Int) {
  invoices = [12_000, 45_050, 33_000, 7525, 57_000, 25_500].map(size => Piece { size, stock: 1 })

  found = totals.shortlist(invoices, paid, wanted: 3, highest: paid + 2500)
  Console.print("A payment of {paid} may be for:")
  for selection in found.selections { Console.print("  {describe(invoices, selection)}") }
  if found.has_more { Console.print("  or other invoices") }
}

fn list_unfillable_orders(up_to: Int) {
  packs = [6, 9, 20].map(size => Piece { size, stock: Int.max_value() })

  runs = totals.gaps(packs, up_to).map(gap => "{gap.first}-{gap.last}")
  Console.print("Orders of up to {up_to} that packs of 6, 9 and 20 can't fill:")
  Console.print("  {runs.join(" ")}")
}

fn main() {
  give_change(60)
  give_change(35)
  fill_gap(1_000_000_000)
  match_payment(89_990)
  list_unfillable_orders(1000)
}
