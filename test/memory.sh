#!/bin/sh
# Checks that a call keeps within max_bytes and the allowance that README.md states, and a refusal
# within the allowance alone. `stet eval --cost` counts the most heap that a run held.

set -eu

# Reads a call of a helper in test_support/measured.tests from each line, and compares its heap with
# the most that the helper says is allowed.
check() {
  calls=$(cat)
  echo "$calls" | stet eval test_support/measured.tests --cost |
    awk -v expected="$(echo "$calls" | wc -l)" '
      / => [0-9]+$/ { call = $0; allowed = $NF; answers++; next }
      /^ +cost: [0-9]+ units of work, and [0-9]+ bytes/ {
        runs++
        if ($7 > allowed) { print "FAILED: call " runs ", " call ", took " $7; failed = 1 }
        next
      }
      { print }

      END { exit failed || answers != expected || runs != expected }'
}

a_million_entries() {
  for call in fewest nearest reachable read_gaps count_ways; do
    echo "memory_allowed(coins(1_000_000), 1 << 20, (p, limits) => $call(p, 1_000_000_000_000, limits))"
    echo "memory_allowed(repeating(1_000_000, 3, Int.max_value()), 1 << 20, (p, limits) => $call(p, 200, limits))"
  done
}

# Each call with max_bytes at exactly its estimate. A small target leaves most of the stock unused,
# and one just short of the whole stock takes nearly all of it.
every_shape() {
  for call in fewest nearest reachable read_gaps count_ways; do
    for stock in 0 1 3 7 'Int.max_value()'; do
      for entries in 300 16500; do
        echo "memory_at_estimate(repeating($entries, 3, $stock), :by_table, (p, limits) => $call(p, 40, limits))"
      done
    done

    for stock in 1 3 7; do
      echo "memory_at_estimate(repeating(1030, 1, $stock), :by_table, (p, limits) => $call(p, 1030 * $stock - 1, limits))"
    done

    echo "memory_at_estimate(singles(12) + repeating(16500, 3, 0), :by_halves, (p, limits) => $call(p, (3 << 55) + 7, limits))"
  done
}

# The most entries from which the bulk of a large target is set aside.
large_targets() {
  for call in fewest nearest; do
    echo "memory_at_estimate(repeating(64, 9, Int.max_value()), :by_table, (p, limits) => $call(p, 1 << 62, limits))"
  done
}

# Entries that can't be used, beside a search and beside a whole stock that needs none.
unusable_entries() {
  for call in fewest nearest; do
    for supply in 'repeating(16500, 3, 7)' 'repeating(16500, 1, 1)' 'repeating(1, 1, 1)'; do
      echo "memory_at_estimate(with_giant($supply + repeating(16500, 3, 0)), :by_table, (p, limits) => $call(p, 40, limits))"
    done
  done
}

# Many entries, many that are unused, long lists and wide ranges. A list that's just past a power of
# two has the most spare room.
shortlists() {
  echo "memory_allowed(coins(1_000_000), 1 << 20, (p, limits) => shortlist_up_to(p, 1_000_000_000_000, 5, limits))"
  echo "memory_allowed(repeating(1_000_000, 1, 1), 0, (p, limits) => shortlist(p, 1_000_000, 5, limits: limits))"
  echo "memory_at_estimate(repeating(1030, 3, 1), :by_table, (p, limits) => shortlist_up_to(p, 40, 64, limits))"
  echo "memory_at_estimate(coins(1), :by_table, (p, limits) => shortlist(p, 100_000, 1, 0, 300_000, limits: limits))"

  # Every lead here has branches to spare up to the last few entries, so the queue is full too.
  for stock in 1 2 5; do
    echo "memory_at_estimate(repeating(130, 41, $stock).reversed(), :by_table, (p, limits) => shortlist(p, 2389, 1024, limits: limits))"
  done

  for method in by_table by_halves; do
    for wanted in 1 128 4096; do
      for supply in 'repeating(24, 1, 1)' 'repeating(26, 26, 1)' 'coins(3)' 'repeating(8, 8, 1) + repeating(16500, 3, 0)'; do
        echo "memory_at_estimate($supply, :$method, (p, limits) => shortlist(p, 12, $wanted, 0, 90, limits: limits))"
      done
    done
  done
}

{ a_million_entries; every_shape; large_targets; unusable_entries; shortlists; } | check
