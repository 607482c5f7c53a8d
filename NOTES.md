# Notes

## Rules that must always hold
1. A selection adds up exactly to the total that it states.
2. A selection never takes more of a piece than I have.
3. If a total can be made, I'm never told that it can't, and no selection makes it with fewer pieces.
4. No total that can be made lies between my target and a nearest one that I'm given.
5. The number of ways is exact, however large it is.
6. A problem that's too large is refused before the work starts. A call keeps within my limit on
   memory and the allowance below, and a refusal within the allowance alone. In a program that does
   nothing else, it raises the peak resident size by no more than those and a margin of 16 MiB.
7. A total that's listed as reachable can be made, and none that can is left out.
8. The easy problems that README.md says are always answered are never refused: a target of the whole
   stock or more, and a large target from small pieces. The rules above hold however large the target.
9. A shortlist is exactly the start of all the matches in my order: none is repeated, no better one is
   left out, and I'm told of more exactly when there are more.
10. Each selection in a shortlist is within my range and my cap, as well as keeping rules 1 and 2.
11. A shortlist keeps rule 6, and the list itself counts as memory. The shortlists that README.md says
    are always answered are never refused.
12. No total in a listed gap can be made, and every total from 0 to my bound that can't be made is in
    exactly one gap.
13. The gaps rise, stay within my bound, and never touch.
14. I get the gaps wherever I get the reachable totals with the same limits, and still within rule 6.
15. An entry with no stock, or larger than my target, never gets `fewest` or `nearest` refused. If they're
    answered without such entries, they're answered with them, under the same limits.

## Other rules
- A target that can be made is its own nearest total on both sides.
- Ways ignore order, and two entries of one size are two kinds.
- The caller sets the limits, and the defaults stand at 1 GiB and ten billion steps.
- Steps are a rough measure of work, and no promise of seconds. A method isn't charged more for taking
  longer over a step. What a shortlist expects of its time decides between two methods that are both
  within the limits, and never gets it refused.
- `nearest` fails as a whole when the total above doesn't fit in an Int, so a missing side always means
  that there's no such total.
- A bad piece is reported before anything else, at its place in my list, even if it has no stock.
- Taking nothing is a selection, so 0 can always be made, in one way. A negative target isn't an
  error: it can't be made, and the nearest total above it is 0.
- When several selections tie for the fewest pieces, `fewest` and `nearest` return any one. The same call
  gives the same one, but the two methods may differ. A shortlist's order leaves no ties.
- A shortlist is charged for as many selections as I ask for, however few turn out to match, but never
  for more than my stock could form.
- A range that ends below 0 has an empty shortlist, whatever the limits.
- A bound of 0 or less has no gaps, whatever the limits. Above 0, `gaps` is refused exactly when
  `reachable` is, and states the same costs.
- The gaps come one at a time, from an answer that holds the reachable totals. A list that I collect them
  in is my own memory, at 16 bytes or more a gap, and doesn't count against `max_bytes`.
- A refusal goes by the worst case for the sizes and the stock, so a refused problem might have turned
  out easy. Each call has its own cost, so one may accept pieces that another refuses.
- The allowance beyond `max_bytes` is 100 bytes for each entry in `pieces`, whatever its stock and the
  target, and a fixed 64 KiB. Anything more counts against `max_bytes`, and is in the costs that a
  refusal states. That includes the answer, and the room that the runtime adds to each list.
- The margin on the resident size is the same however large the limit, and is for the large pages that
  the system hands out. It holds for a native build, and not for JavaScript or WebAssembly.
- `max_bytes` also leaves out what the sort takes beyond one spare list when `count_ways` uses halves,
  which has been measured at up to 132 KB.
- Whatever the limits, the table for `fewest`, `nearest` and `reachable` has at most 2^31 cells.
  Their halves take at most 128 doublings of usable stock (64 for `reachable`), where a stock of 1 is
  one doubling, 2 or 3 is two, and so on. Both bounds are on what's left to search, once the bulk of a
  large target is set aside.
- Whatever the limits, a row of a shortlist's table has at most 2^31 cells too.
