# totals

A Stet package that finds which totals can be made from limited supplies of whole-number pieces, such
as coins, pack sizes or spacer plates: in how many ways, with the fewest pieces, and how near you can
get when a target can't be made.

Add it to your project with `stet add PATH/TO/THIS/FOLDER local/totals`, and then:

```stet
import local/totals { Piece }

fn main() {
  till = [Piece { size: 50, stock: 1 }, Piece { size: 20, stock: 4 }, Piece { size: 5, stock: 2 }]

  if totals.fewest(till, 60) is some(change) { Console.print("{change.counts}") }  // [0, 3, 0]
  Console.print("{totals.count_ways(till, 60)}")  // 2
  Console.print("{totals.reachable(till, 40)}")  // [0, 5, 10, 20, 25, 30, 40]

  found = totals.nearest(till, 35)
  if found.below is some(less) { Console.print("{less.total}") }  // 30
  if found.above is some(more) { Console.print("{more.total}") }  // 40
}
```

demo/main.stet is a longer example, which `stet build demo/main.stet -o tmp/demo` builds.

| Call | What it returns |
|-|-|
| `fewest(pieces, target)` | A selection that makes the target with the fewest pieces, or none. |
| `count_ways(pieces, target)` | How many selections make the target, as a `big.Nat` of any size. |
| `nearest(pieces, target)` | `below`, the largest total that's at most the target, and `above`, the smallest that's at least the target. Each is a selection with the fewest pieces, or none if that side has no total. |
| `reachable(pieces, up_to)` | Every total from 0 to `up_to` that can be made, in rising order. |

A `Selection` has its `total`, its `piece_count`, and `counts`, which says how many to take of each
entry in `pieces`. For a piece that never runs out, give a stock of `Int.max_value()`.

A call fails with `BadPiece` if a size is below 1 or a stock is negative, and with `TooLarge` if it's
refused. `nearest` fails with `TotalOverflow` if the total above is more than an Int holds.

## How large a problem can be
Each call first works out what two methods would cost, and uses the quicker one that's within the limits.
- **A table** has a cell for each total up to the target, after the sizes' common factor is divided
  out. It suits any number of small sizes.
- **Two halves** are listed and matched against each other. That suits a few sizes, however huge.
  `reachable` wants every total, so it makes one list in place of two.

If neither fits, `TooLarge` says what each would need. Every call takes limits as its last argument,
as in `totals.Limits { max_bytes: 1 << 32, max_steps: 60_000_000_000 }`. The defaults are 1 GiB and ten
billion steps, which is at most about ten seconds. Add `only: :by_table` or `only: :by_halves` to rule
out the other method. The defaults allow, for example:

| Call | By a table | By halves |
|-|-|-|
| `fewest` | 1,500 sizes, two of each, and a target of a million | 47 single pieces |
| `nearest` | 1,000 sizes, two of each, and a target of 750,000 | 47 single pieces |
| `count_ways` | 2 sizes without end, and a target of 60 million | 52 single pieces |
| `reachable` | 2,100 sizes, two of each, up to 2.3 million | 24 single pieces |

## What's proved, and what isn't
**Proved** of every answer that's returned, by either method:
- `fewest` returns none only if no selection makes the target, and no selection makes it with fewer
  pieces than the one returned.
- No total that can be made lies between the target and either one that `nearest` returns, and neither
  can be made with fewer pieces. A side is none only if it has no total.
- `reachable` leaves out no total that can be made, and lists each once, in order.

It's also proved that a call fails with `BadPiece` exactly when a piece is bad, that the method that's
picked has an estimate within the limits, and that the function which refuses a problem has started
neither method when it does.

**Checked on every call:** a selection that a search finds adds up to its stated total and piece count,
and is within the stock. It's proved that no selection is returned without those being true, but a bug
in a search would show as a panic.

**Only tested,** mostly against a model that tries every selection:
- The number of ways.
- That each total that `reachable` lists can be made.
- That a problem within the limits gets an answer, and not a panic, a refusal or a false `TotalOverflow`.

The estimates of time and memory were compared with real runs by hand. test/largest.stet runs
problems of the sizes in the table above.
