# Notes

## Open questions about the spec
- **What are the nearest totals to a target that can be made?** Here both are the target itself. For
  its neighbors, ask about `target - 1` and `target + 1`.
- **When are two ways different?** Here, when they take a different number of some kind of piece.
  Order doesn't matter, and pieces of one kind are alike. Two entries of one size are two kinds.
- **How large is too large?** The spec gives no figure, so the caller sets limits on memory and work.
- **Should `max_bytes` cover all of a call's memory?** Here it covers the table or the lists. With a
  limit of 1 MiB, `fewest` on a million sizes without end takes about 700 MiB before it refuses a target
  of 10^12. To count everything would make the limit strict, and refuse some calls that work today.
- **Should a step take the same time in every call?** Here `count_ways` by a table can take twice as long
  for its steps as the others. To charge it double would refuse some counts that take only five seconds.
- **Should an easy problem be answered even if it's too large for both methods?** Here it's mostly
  refused, and each kind would need a shortcut of its own. `fewest` refuses a target above the whole
  stock of 60 huge pieces, where `count_ways` says 0. It also refuses 60 single entries of just two huge
  sizes, and a target of 100 million from six coins without end.
- **Should `nearest` still give the total below when the one above doesn't fit in an Int?** Here the
  whole call fails, so that a missing side always means that there's no such total.

## Rules that must always hold
1. A selection adds up exactly to the total that it states.
2. A selection never takes more of a piece than I have.
3. If a total can be made, I'm never told that it can't, and no selection makes it with fewer pieces.
4. No total that can be made lies between my target and a nearest one that I'm given.
5. The number of ways is exact, however large it is.
6. A problem that's too large is refused before the work starts, and the table or the lists of one
   that's accepted stay within my limit on memory.
7. A total that's listed as reachable can be made, and none that can is left out.

## Other rules
- Taking nothing is a selection, so 0 can always be made, in one way. A negative target isn't an
  error: it can't be made, and the nearest total above it is 0.
- When several selections tie for the fewest pieces, any one is returned. The same call gives the same
  one, but the two methods may differ.
- A refusal goes by the worst case for the sizes and the stock, so a refused problem might have turned
  out easy. Each call has its own cost, so one may accept pieces that another refuses.
- `max_bytes` covers the table or the lists. It leaves out what a call keeps for each entry in `pieces`,
  which is a few dozen bytes for each doubling of the stock that could be used. It also leaves out
  what the sort takes beyond one spare list when `count_ways` uses halves, which has been measured at up
  to 132 KB.
- Whatever the limits, the table for `fewest`, `nearest` and `reachable` has at most 2^31 cells.
  Their halves take at most 128 doublings of usable stock (64 for `reachable`), where a stock of 1 is
  one doubling, 2 or 3 is two, and so on.
