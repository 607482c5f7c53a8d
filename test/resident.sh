#!/bin/sh
# Checks that a call raises a program's resident size by no more than max_bytes, the allowance and
# the margin that README.md states. A number is the seed of a drawn problem, and DRAWS says how many.

set -eu

folder=$(mktemp -d)
trap 'rm -r "$folder"' EXIT
stet build test_support/one_call.stet -o "$folder/one_call"

failed=0
for name in huge_stock large_stock large_stock_with_room uneven_tables long_list $(seq "${DRAWS:-120}"); do
  "$folder/one_call" "$name" || { echo "FAILED: $name"; failed=1; }
done

exit $failed
