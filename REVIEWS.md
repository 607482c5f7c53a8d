# Reviews
The bugs below have since been fixed, and the owner's answers to the four questions are in README.md and
NOTES.md.

## 2027-01-07, at f94a7d8
One bug, on memory. No wrong answer, panic or needlessly slow call was found.

### Bug: a program's memory can pass `max_bytes` by over 100 MB
**Input,** with the default limits, in a program that does nothing else:

```stet
pieces = [Piece { size: 7, stock: 1 }, Piece { size: 1000, stock: Int.max_value() }]
totals.shortlist(pieces, 29_800_000_000, wanted: 2)
```

**Right answer:** a refusal, or an answer within about 1,073,741,824 bytes. NOTES.md lets a program's
resident size pass `max_bytes` and the allowance by only "a few megabytes", and test/largest.stet takes
64 MiB as the most. Someone who fits the limit to a container's memory relies on that.

**What it did:** it gave the right selection, but the peak resident size, by `Process.resource_usage()`,
went from 1 MB to 1,199,833,088 bytes. That's 126 MB over, on each of three runs. The excess grows with
the limit: a target of 2,700,000,000 with `max_bytes: 100_000_000` is 10 MB over.

`fewest` can pass it too. This peaks at 144,498,688 bytes, which is 28 MB or 24% over:

```stet
sizes_and_stocks = [
  (1, 1), (141_727, 1), (141_727, 44), (1, 44), (141_727, 1), (47_242, 44), (1, 44), (141_727, 44), (1, 1),
]
pieces = sizes_and_stocks.map(((size, stock)) => Piece { size, stock })
totals.fewest(pieces, 7_275_357, Limits { max_bytes: 116_500_000, only: :by_table })
```

The heap that `stet eval --cost` counts is within the limit in both, at 953,600,376 and 113,951,472 bytes.

### For the owner to decide
README.md or NOTES.md allows each of these, but a user could be hurt by it.
- **Should an entry that can't be used get a call refused?** `fewest` makes 25,000,037 from the fourteen
  euro sizes without end in 12 ms. Add an entry of size 9,999 with a stock of 0, or one piece that's
  larger than the target, and it's refused.
- **Should a shortlist's refusal depend on the order of the entries?** The bug's first input is refused
  if its two entries are swapped.
- **Should small packs have their gaps at any bound?** Packs of 6, 9 and 20 have 13 gaps, and the last
  is 43. Up to 80 million that takes 4 s and 960 MB, and up to 100 million it's refused.
- **Should a list of gaps be outside the limits?** For one size of 2 without end, up to 178 million,
  `gaps(…).list()` peaks at 2.1 GB under the default limit of 1 GiB.

### What was tried
All but the heap counts went through a separate program that added the package by `stet add`.
- **Answers.** 72,000 calls of all six kinds, by each method, against a new model that tries every
  selection, with many ties and with numbers at both ends of Int. The 66,762 that weren't refused at a
  limit of 16 MiB all agreed. So did 1,500 counts by a table, of up to 886 bits, and no cell was too narrow.
- **Time.** About 5,500 random problems of middling size, and 50 chosen ones, many near the default
  limits. A step nearly always took about two nanoseconds or less, and the slowest call took 12 s.
- **Heap.** About 1,100 calls at exactly their estimate. Only `count_ways` by halves passed the allowance,
  and it stayed within the 132 KB that NOTES.md names.
- **The rest.** README.md's three examples, the demo, a million entries, negative limits, `TotalOverflow`,
  and reading past the last gap.

## 2027-01-07, again, at 5014ae3
The code is the same as above, so that bug is still there. This review looked for inputs that are slow for
their steps, and at larger problems and other builds. It found one new bug, on time, and one more case of
the bug on memory. No wrong answer or panic was found.

### Bug: a shortlist can take four minutes, where the other method takes 16 s
**Input,** with the limits that README.md gives as its example:

```stet
pieces = [128, 99_999].map(size => Piece { size, stock: Int.max_value() })
limits = Limits { max_bytes: 1 << 32, max_steps: 60_000_000_000 }
totals.shortlist(
  pieces, 200_000_000, wanted: 5000, lowest: 199_990_000, highest: 200_010_000, limits: limits,
)
```

**Right answer:** the list, in about the time that halves take. README.md says that a call "uses the
quicker one that's within the limits", and both methods are within these.

**What it did:** it used a table, and took 248 s and 3.2 GB. With `only: :by_halves` added to the same
limits, it gave the same list in 16 s. That was a release build on an idle machine, and a plain build took
250 s and 13 s.

The default limits show it too. Each of these has two sizes without end, and a range of 10,000 on either
side of the target:

| Sizes | Target | `wanted` | Left to choose | With `only: :by_halves` |
|-|-|-|-|-|
| 48 and 49,999 | 40,000,000 | 2,000 | 39 s | 3.4 s |
| 256 and 9,999 | 40,000,000 | 10,000 | 36 s | 2.8 s |
| 32 and 99,999 | 40,000,000 | 1,000 | 32 s | 2.0 s |

NOTES.md says that steps are no promise of seconds, so the seconds alone aren't the bug. But a step here
takes 4 to 6 ns, and README.md says up to about two. The slowest call seen with the default limits took 48 s.

### The bug on memory, in a long shortlist by a table
The earlier review's shortlist wanted two selections from a huge stock. A long list from a small stock
passes `max_bytes` too, so try this one after a fix:

```stet
pieces = List.filled_by(90, at => Piece { size: 1 + at % 4, stock: 1 })
totals.shortlist(pieces, 111, wanted: 31_000, limits: Limits { max_bytes: 100_000_000 })
```

**Right answer:** a refusal, or at most "a few megabytes" over the limit, as NOTES.md says.

**What it did:** its resident size peaked at 118 MB on each of three runs, though the counted heap is only
68 MB. Similar lists peaked at up to 32% above their estimate.

### What was tried
The calls went through separate programs that added the package by `stet add`.
- **Time.** About 30 shortlists that were chosen to be slow, each near the limits.
- **Resident memory.** About 2,000 random calls of all six kinds, each in its own process, with limits of
  exactly its estimate, from 80 MB to 1 GiB. Only shortlists passed it by more than 5%. Then 400 calls
  in one process with a limit of 200 MB, which peaked at 218 MB.
- **Answers too large to list every selection.** 8,400 calls on up to 129 entries, with and without a huge
  common factor, against separate solvers in Python. The 5,966 that weren't refused all agreed.
- **Known answers past the default limits.** A table of 1.1 billion cells, 51 and 56 single pieces by
  halves, and counts of thousands of digits were all right.
- **The rest.** A caller's `stet release` passes, and its JavaScript and WebAssembly builds agree with each
  other. 200 tasks at once get the same answers as a loop does. A copy of a half-read `Gaps` keeps its own
  place, and `BadPiece` names the first of two bad pieces.
