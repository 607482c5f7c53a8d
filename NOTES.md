# Notes

## Rules that must always hold
1. A selection adds up exactly to the total that it states, and never takes more of a piece than I have.
2. If a total can be made, I'm never told that it can't, and no selection makes it with fewer pieces.
3. No total that can be made lies between my target and a nearest one that I'm given.
4. The number of ways is exact, however large it is.
5. Each total from 0 to my bound is listed as reachable if it can be made, and is in exactly one gap if it
   can't, but never both. The gaps rise, stay within my bound, and never touch.
6. A shortlist is exactly the start of all the matches in my order. Each is within my range and my cap,
   none is repeated, no better one is left out, and I'm told of more exactly when there are more.
7. A problem that's too large is refused before the work starts. Every call, with its answer, keeps within
   my limit on memory and the allowance in README.md, and a refusal within the allowance alone. In a
   program that does nothing else, a call raises the peak resident size by no more than those and a margin
   of 16 MiB.
8. What README.md says is always answered is never refused, and the rules above hold however large the
   target. Under the same limits, I get the gaps wherever I get the reachable totals, and an entry that has
   no stock or is larger than my target never gets `fewest` or `nearest` refused.

## Other rules
- Ways ignore order, and two entries of one size are two kinds.
- A bad piece is reported before anything else, at its place in my list, even if it has no stock.
- Taking nothing is a selection, so 0 can always be made, in one way. A negative target isn't an
  error: it can't be made, and the nearest total above it is 0.
- When several selections tie for the fewest pieces, `fewest` and `nearest` return any one. The same call
  gives the same one, but the two methods may differ.
