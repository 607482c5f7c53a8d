#!/bin/sh
# Compares each method's estimate with what a run really uses. `stet eval --cost` counts a run's
# work and the most heap that it held, so the figures don't depend on how busy the machine is.

set -eu

failed=0

# Takes a method and a call, whose pieces come from the helpers in test_support/measured.tests. The
# call is made twice: once to be refused, and once with limits that are exactly the refusal's estimate.
check() {
  printf '%s\n' "estimate(:$1, limits => $2)" "run_at_estimate(:$1, limits => $2)" |
    stet eval test_support/measured.tests --cost |
    awk -v name="$1 $2" '
      function expect(is_true, problem) { if (!is_true) { print "  FAILED: " problem; failed = 1 } }

      / => Cost [{]/ { bytes = $(NF - 3) + 0; steps = $(NF - 1) + 0; estimates++; next }
      /^ +cost: [0-9]+ units of work, and [0-9]+ bytes/ { runs++; work[runs] = $2; heap[runs] = $7; next }
      { print }

      END {
        print name ": " heap[2] " bytes of " bytes ", and " work[2] " units for " steps " steps"
        expect(estimates == 2 && runs == 2, "the call or its report was not as expected")

        # This is for what max_bytes leaves out, which README.md lists.
        bookkeeping = 32 * 1024
        expect(bytes >= 30 * bookkeeping, "the problem is too small to show anything")
        expect(heap[1] <= bookkeeping && work[1] <= steps / 20, "the refusal came after some work")
        expect(heap[2] <= bytes + bookkeeping, "it used more memory than its estimate")
        expect(heap[2] >= bytes / 2, "the estimate of memory is needlessly high")

        # Work is counted as if nothing were optimized, so a vectorized step is several units.
        expect(work[2] <= steps * 8, "it did more work than its estimate")
        expect(work[2] >= steps / 2, "the estimate of work is needlessly high")
        exit failed
      }' || failed=1
}

check by_table 'fewest(with_odd_piece(coins(4), 200_000), 200_000, limits)'
check by_table 'nearest(with_odd_piece(coins(4), 200_000), 200_000, limits)'
check by_table 'nearest(coins(4) + [Piece { size: 99_999, stock: 1 }], 100_000, limits)'
check by_table 'fewest(endless([197, 199, 200]), 1 << 60, limits)'
check by_table 'nearest(endless([197, 199, 200]), 1 << 60, limits)'
check by_table 'reachable(coins(1), 300_000, limits)'
check by_table 'reachable(coins(12), 100_000, limits)'
check by_table 'read_gaps(coins(1), 300_000, limits)'
check by_table 'read_gaps(endless([2]), 600_001, limits)'
check by_table 'count_ways(coins(1), 200_000, limits)'
check by_table 'count_ways(coins(30), 20_000, limits)'
check by_table 'shortlist_up_to(coins(4), 100_000, 1, limits)'
check by_table 'shortlist_up_to(endless([1, 1, 1, 1, 2]), 20_000, 100, limits)'
check by_table 'shortlist(repeating(300, 300, 1), 20_000, wanted: 1, limits: limits)'
check by_table 'shortlist_up_to(repeating(30, 30, 1), 200, 2100, limits)'

check by_halves 'fewest(singles(32), 16 << 55, limits)'
check by_halves 'fewest(singles(33), 33 << 55, limits)'
check by_halves 'fewest(with_odd_piece(stocked([1 << 30]), 1 << 60), 1 << 60, limits)'
check by_halves 'nearest(with_odd_piece(stocked([256, 256, 256, 256]), 1 << 40), 1 << 40, limits)'
check by_halves 'reachable(singles(16), Int.max_value(), limits)'
check by_halves 'reachable(stocked([1 << 16]), Int.max_value(), limits)'
check by_halves 'read_gaps(singles(16), Int.max_value(), limits)'
check by_halves 'count_ways(singles(34), 33 << 55, limits)'
check by_halves 'count_ways(singles(35), 34 << 55, limits)'
check by_halves 'count_ways(with_giant(stocked([1 << 34])), 1 << 34, limits)'
check by_halves 'shortlist_up_to(singles(28), 28 << 55, 100, limits)'
check by_halves 'shortlist_up_to(singles(31), 31 << 55, 1, limits)'
check by_halves 'shortlist_up_to(stocked([40, 40, 40, 40, 40]), 41 << 36, 10, limits)'
check by_halves 'shortlist_up_to(singles(14), 14 << 55, Int.max_value(), limits)'

exit $failed
