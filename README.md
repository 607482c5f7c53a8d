# totals

This is a Stet package for reaching an amount exactly when you have only so many of each piece. The pieces
may be coins, pack sizes, spacer plates or anything else whose size is a whole number. It tells you which
totals can be made, in how many ways and with how few pieces, and how near you can get when a target can't
be made. It also ranks the selections that are within a tolerance, and lists the gaps in what can be made.

## Getting started
Make a program, and add this package to it:

```sh
stet new change tool empty
cd change
stet add PATH/TO/THIS/FOLDER local/totals
```

Replace src/main.stet with this, which gives change from a till that has one 50, four 20s and two 5s:

```stet
import local/totals { Piece }

fn main() {
  till = [Piece { size: 50, stock: 1 }, Piece { size: 20, stock: 4 }, Piece { size: 5, stock: 2 }]

  if totals.fewest(till, 60) is some(change) { Console.print("{change.counts}") }  // [0, 3, 0]
  Console.print("{totals.count_ways(till, 60)}")  // 2
  Console.print("{totals.reachable(till, 40)}")  // [0, 5, 10, 20, 25, 30, 40]

  found = totals.nearest(till, 35)
  if found.below is some(less) { Console.print("{less.total}") }  // 30
  if found.above is some(more) { Console.print("{more.total}") }  // 40
}
```

Then `stet run src/main.stet` prints the five lines that the comments show. The later examples go inside
the same `main`. For a longer one, run `stet run demo/main.stet` in this folder.

## The calls
Every call takes a list of `pieces`. Each entry in it is a `Piece`, with a `size` and a `stock`. For a piece
that never runs out, give a stock of `Int.max_value()`.

| Call | What it returns |
|-|-|
| `fewest(pieces, target)` | A selection that makes the target with the fewest pieces, or none. |
| `count_ways(pieces, target)` | How many selections make the target, as a `big.Nat` of any size. |
| `nearest(pieces, target)` | `below`, the largest total that's at most the target, and `above`, the smallest that's at least the target. Each is a selection with the fewest pieces, or none if that side has no total. |
| `reachable(pieces, up_to)` | Every total from 0 to `up_to` that can be made, in rising order. |
| `gaps(pieces, up_to)` | Each unbroken run of totals from 0 to `up_to` that can't be made, in rising order. |
| `shortlist(pieces, target, wanted)` | The best `wanted` matches in order, as `selections`, and whether there are others, as `has_more`. |

A `Selection` has its `total`, its `piece_count`, and `counts`, which says how many to take of each
entry in `pieces`. A target that can be made is its own nearest total on both sides.

A call fails with `BadPiece` if a size is below 1 or a stock is negative, and with `TooLarge` if it's
refused, as "Limits and memory" explains. `nearest` fails with `TotalOverflow` if the total above is more
than an Int holds, so a missing side always means that there's no such total.

## The gaps
Which orders of up to 1,000 can't be filled from packs of 6, 9 and 20?

```stet
packs = [6, 9, 20].map(size => Piece { size, stock: Int.max_value() })

runs = totals.gaps(packs, 1000).map(gap => "{gap.first}-{gap.last}")
Console.print(runs.join(" "))
// 1-5 7-8 10-11 13-14 16-17 19-19 22-23 25-25 28-28 31-31 34-34 37-37 43-43
```

A `Gap` has its `first` and its `last` total, both included. Each is as long as it can be, so two never
touch, but one that would go on past `up_to` ends there. Totals above the whole stock are a gap like any
other. A bound of 0 or less has no gaps.

The answer is an iterator, so write `for gap in totals.gaps(packs, 1000)`, or call `list()` on it for a
`List<Gap>`. It holds the reachable totals, and reads the gaps off them one at a time.

## A ranked shortlist
Which invoices is a payment of 899.90 for, if it may be up to 25.00 short?

```stet
// In cents, oldest first.
invoices = [12_000, 45_050, 33_000, 7525, 57_000, 25_500].map(size => Piece { size, stock: 1 })

best = totals.shortlist(invoices, 89_990, wanted: 3, highest: 92_490)
for selection in best.selections { Console.print("{selection.total} {selection.counts}") }
// 90000 [0, 0, 1, 0, 1, 0]
// 90025 [0, 0, 0, 1, 1, 1]
// 90050 [1, 1, 1, 0, 0, 0]
Console.print("{best.has_more}")  // true
```

| Optional argument | What it says | If you leave it out |
|-|-|-|
| `lowest`, `highest` | The range of totals that you accept, with both ends. They may be negative. | The target |
| `order` | `:closest_first` or `:fewest_first` | Closest first |
| `max_pieces` | A cap on the pieces in a selection | No cap |
| `limits` | The limits on memory and work, as for every call | The defaults |

A match is any selection within the stock, the range and the cap. That includes one with more pieces
than its total needs, and taking nothing if 0 is in the range. Matches are ordered like this, by either
method, so asking for more only adds to the end of the list:
1. Closest first goes by the distance from the target, on either side, and then by fewer pieces. Fewest
   first goes by fewer pieces, and then by the distance.
2. After that, the lower total comes first.
3. After that, the one that takes more of the earliest entry where they differ comes first.

If no piece is bad, it fails with `BadRequest` for the first of these that's so: `:target_outside_range`,
`:nothing_wanted` if `wanted` is below 1, and `:negative_cap`.

## Limits and memory
A problem that's too large is refused before the work starts, with a `TooLarge` that says what it would need.
Every call takes limits as its last argument, as in
`totals.Limits { max_bytes: 1 << 32, max_steps: 60_000_000_000 }`. The defaults are 1 GiB and ten billion steps.

### Memory
`max_bytes` covers the work and the answer, such as a shortlist, and the room that the runtime adds to each
list. Beyond it, a call may take **an allowance** of 100 bytes for each entry in `pieces`, whatever its stock
and the target, and a fixed 64 KiB. Anything more is in the costs that a refusal states. A refused call takes
only the allowance.

To fit a container, leave **a margin** of 16 MiB as well, however large your limit is. It's for the large pages
that the system hands out. In a native program that does nothing else, a call raises the peak resident size by
no more than `max_bytes`, the allowance and that margin. That isn't promised for JavaScript or WebAssembly.

Two things aren't counted:
- When `count_ways` uses halves, its sort can take a little more than the one spare list that's counted. That
  has been measured at up to 132 KB.
- A list that you collect the gaps in is your own memory, at 16 bytes or more for each gap.

### Time
Steps are a rough measure of work, and no promise of seconds. A step usually takes under a nanosecond, so the
default is under ten seconds. But it can take about two for `count_ways` by a table, and six have been measured
for a shortlist by a long table, which is a minute. A method isn't charged more for taking longer over a step.

### The two methods
Each call first works out what two methods would cost at worst, and uses one that's within the limits.
- **A table** has a cell for each total up to the target, after the sizes' common factor is divided
  out. It suits any number of small sizes. For `nearest` it goes on past the target, by as much as the
  largest size that's below the target. For `shortlist` it goes up to `highest`, with a row for each entry.
- **Two halves** are listed and matched against each other. That suits a few sizes, however huge.
  `reachable` and `gaps` want every total, so they make one list in place of two.

If both fit, the call uses the one with fewer steps. A shortlist chooses by the steps that are likely, and not
the worst case. It guesses how many selections match, and counts a table's steps up to eight times over where
they'd miss the processor's cache. That guess never gets it refused. To rule out a method yourself, add
`only: :by_table` or `only: :by_halves` to the limits.

### What's refused
A call is refused if neither method fits. That goes by the worst case for the sizes and the stock, so a refused
problem might have turned out easy. Each call has its own cost, so one may accept pieces that another refuses.
But for a bound above 0, `gaps` is refused exactly when `reachable` is, and states the same costs.

A shortlist is charged for as many selections as you want, however few turn out to match, but never for more
than your stock could form. The order of the entries can change its cost too, and so whether it's refused.

The default limits allow these problems, for example:

| Call | By a table | By halves |
|-|-|-|
| `fewest` | 1,500 sizes, two of each, and a target of a million | 47 single pieces |
| `nearest` | 1,000 sizes of up to 240,000, two of each, and a target of 750,000 | 47 single pieces |
| `count_ways` | 2 sizes without end, and a target of 60 million | 52 single pieces |
| `reachable`, `gaps` | 2,100 sizes, two of each, up to 2.3 million | 24 single pieces |

Two bounds hold whatever the limits. For `fewest` and `nearest`, both are on what's left to search once the
bulk of a large target is set aside.
- A row of a table has at most 2^31 cells, for every call but `count_ways`.
- Halves take at most 128 doublings of usable stock for `fewest` and `nearest`, and 64 for `reachable` and
  `gaps`. A stock of 1 is one doubling, 2 or 3 is two, and so on.

### What's always answered
`fewest` and `nearest` first leave out each entry that has no stock or is larger than the target, so you
needn't. Such entries never get those two refused, and don't count in what's said of them below. A
selection still has a count for every entry, and one larger piece can still be the nearest total above.

**The whole stock, or more,** is answered whatever the limits. If the target is the whole stock's total,
`fewest` and both sides of `nearest` take everything, and `count_ways` is 1. If it's above that, `fewest` is
none, `count_ways` is 0, and `nearest` has everything below and none above. `shortlist` answers any range
that starts at the whole stock's total or above it.

**A range that ends below 0** has an empty shortlist, and **a bound of 0 or less** has no gaps, whatever the
limits.

**A large target from small pieces** is answered by `fewest` and `nearest` with the default limits. They never
refuse these, in any order, whatever the stock of each entry and whatever the target:
- Up to 20 entries, none larger than 200 once the sizes' common factor is divided out.
- The fourteen euro sizes in cents, from 1 to 20,000, or any 20 entries whose sizes divide 20,000.

Given at most 64 entries, those two calls first set aside the pieces that a best selection is sure to
take. What's left of the target is at most the number of entries times the largest least common multiple
of two sizes. They search for that by a table or by halves, so your limits and `only` still apply to it.

**A shortlist of up to 100 selections** is answered with the default limits, in either order, with any
cap, and however many selections match, if it's from one of these:
- Up to 40 entries with a stock of one each, of any sizes, with any range.
- Up to 120 entries with a stock of one each, or 20 with any stock, if `highest` is at most 1,000,000.

Beyond that a shortlist may be refused, even for a large target from small pieces.

## What's proved, and what isn't
**These are proved of every answer that a call gives,** however large the target, and by either method:
- A returned selection adds up to its stated total and piece count, and is within the stock.
- `fewest` returns none only if no selection makes the target, and no selection makes it with fewer
  pieces than the one returned.
- No total that can be made lies between the target and either one that `nearest` returns, and neither
  can be made with fewer pieces. A side is none only if it has no total.
- `reachable` lists exactly the totals up to `up_to` that can be made, once each and in order.
- No total in a gap can be made, and every total from 0 to `up_to` that can't be made is in exactly one
  gap. The gaps rise, stay within `up_to`, and never touch.
- A number that `count_ways` returns is exactly how many selections make the target, and it's 0 only if
  none does.
- A shortlist is exactly the start of all the matches in the order above. Each is within the range and
  the cap, none is repeated, and no better one is left out. It has as many as you wanted unless there are
  fewer, and `has_more` is true exactly when some match isn't listed.

**These are proved of how a call ends:**
- Every call ends, and none panics, except that `count_ways` has one check that could, as below. The
  proofs don't rule out running out of memory, or `fewest` and `nearest` running out of stack.
- A call fails with `BadPiece` exactly when a piece is bad.
- `shortlist` fails with `BadRequest` exactly when the pieces are good and the request isn't, and names
  the first thing that's wrong.
- `nearest` fails with `TotalOverflow` only if the nearest total above the target doesn't fit in an Int.
- A method only starts if its estimated cost is within your limits. That it then keeps to the estimate
  is only tested.
- `TooLarge` comes before any table is filled or totals are listed, and your limits allow neither of the
  costs that it states.
- What `fewest` or `nearest` answers without the entries that have no stock or are larger than the target,
  it doesn't refuse with them, under the same limits.
- `gaps` is refused only if `reachable` is, given the same arguments, and never for a bound of 0 or less.
  Taking the next gap from its answer ends, doesn't panic and allocates nothing.
- The problems under "What's always answered" are never refused as too large. With the default limits,
  nor are these:
  - For every call but `shortlist`, a stock of up to 24 pieces in all, whatever their sizes.
  - For `fewest` and `nearest`, a stock of up to 46 pieces in all, whatever their sizes.
  - For `fewest`, `nearest`, `reachable` and `gaps`, up to 30 entries with any stock, if the target or
    the bound is at most a million.

The proofs assume the claims of Stet's own libraries, which do the sorting and the big integers.

**One thing is checked on every call** that counts by a table: that each count fits in its cell. The cells'
width comes from a bound that's worked out in floats, and is only tested. If it were too low, `count_ways`
would panic, and not return a wrong number.

**These are only tested:**
- That an estimate is what its method really uses. test/costs.sh runs each call by each method, with
  limits of exactly its estimate, and counts its heap and its work. The heap has to be within the
  estimate and at least half of it, and the work within a fixed factor either way. A refusal has to use
  next to none of either. Those runs have at most 300 entries, and may pass the estimate by 32 KB. Other
  sizes can pass it by a little more, as "Memory" says. How long a step takes was only measured by hand.
- That a shortlist from a small and a large size takes at most about three times as long as by halves
  alone. test/shortlist_times.stet times fifty of those.
- That a call keeps within `max_bytes` and the allowance, and a refusal within the allowance alone.
  test/memory.sh counts each call's heap on up to a million entries, and another test counts what
  refusals of generated supplies allocate. Those count the bytes that a call asks for.
- That the resident size keeps within those and the margin. test/resident.sh runs over a hundred drawn
  problems, each in a program of its own, with exactly the memory of its estimate. The estimates rest on
  how Stet's runtime was measured to hand out memory on Linux, which budget.stet records.
- That problems larger than those above are accepted. test/largest.stet runs the sizes in the table, and
  checks the program's peak memory. test/largest_shortlists.stet does so for the largest shortlists.
- That wanting more selections than the stock could form costs no more than wanting them all.
- That a refusal of `gaps` states the same costs as one of `reachable`.
- That `BadPiece` names the right piece, and the wording of each failure.

The tests also compare all six calls with a model that tries every selection.

To check all of this yourself, run `stet prove --thorough` and then `stet test --thorough --scripts` in this
folder. AGENTS.md says how the code and the tests are laid out.
