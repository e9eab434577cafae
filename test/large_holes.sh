#!/bin/sh
# Every hole of a 150 by 150 grid is a region, and gets 41 exposures.
set -e
. "$(dirname "$0")/large_helpers.sh"

# A check needs a few seconds of processor time. Trying every exposure in every hole takes minutes.
ulimit -t 20

awk 'BEGIN {
  for (x = 0; x < 150; x++) for (y = 0; y < 150; y++)
    printf "region r%d_%d circle at %d, %d radius 0.4 budget 10\n", x, y, 2 * x, 2 * y
}' > circles
cat beam circles > holes

# Checks that so many lines of the last report match a pattern.
expect_lines() {
  count=$(grep -cE -- "$2" out) || true
  [ "$count" -eq "$1" ] || { echo "expected $1 lines like '$2', but got $count"; exit 1; }
}

at_each_hole() { echo "for x from 0 to 149 { for y from 0 to 149 { move x * 2, y * 2; $1 } }"; }

in_turn=$(at_each_hole 'repeat 41 { expose 0.1 }')
in_rounds="repeat 41 { $(at_each_hole 'expose 0.1') }"
for session in "$in_turn" "$in_rounds"; do
  expect_report holes "$session" 0 'SAFE: no region exceeds its budget in 922,500 exposures.'
  expect_lines 22500 ' 10 +4\.1 .* within budget$'
  "$PROGRAM" check script holes --no-peaks > out
  expect_lines 22500 ' 10 +within budget$'
done
