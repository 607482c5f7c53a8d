#!/bin/sh
# Checks that a call keeps within max_bytes and the allowance that NOTES.md states, and a refusal
# within the allowance alone. `stet eval --cost` counts the most heap that a run held.

set -eu

# Reads a call of `memory_allowed` (in totals.tests) from each line, and compares its heap with what
# it returns.
check() {
  calls=$(cat)
  echo "$calls" | stet eval totals.stet --cost |
    awk -v expected="$(echo "$calls" | wc -l)" '
      / => [0-9]+$/ { call = $0; allowed = $NF; answers++; next }
      /^ +cost: [0-9]+ units of work, and [0-9]+ bytes/ {
        runs++
        if ($7 > allowed) { print "FAILED: call " runs ", " call ", took " $7; failed = 1 }
        next
      }
      { print }

      END { exit failed || answers != expected || runs != expected }'
}

a_million_entries() {
  for call in fewest nearest reachable count_ways; do
    echo "memory_allowed(coins(1_000_000), 1 << 20, (p, limits) => $call(p, 1_000_000_000_000, limits))"
    echo "memory_allowed(repeating(1_000_000, 3, Int.max_value()), 1 << 20, (p, limits) => $call(p, 200, limits))"
  done
}

a_million_entries | check
