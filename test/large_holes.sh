#!/bin/sh
# Every hole of a 150 by 150 grid is a region, and gets 41 exposures.
set -e
. "$(dirname "$0")/large_helpers.sh"

# A check needs a few seconds of processor time. Trying every exposure in every hole takes minutes.
ulimit -t 20

grid_of_circles 150 150 2 'radius 0.4 budget 10' > circles
{ unit_beam; tilt_table; cat circles; } > holes

at_each_hole() { echo "for x from 0 to 149 { for y from 0 to 149 { move x * 2, y * 2; $1 } }"; }

# Going round 41 times takes more steps than the default limit allows.
in_turn=$(at_each_hole 'repeat 41 { expose 0.1 }')
in_rounds="repeat 41 { $(at_each_hole 'expose 0.1') }"
for session in "$in_turn" "$in_rounds"; do
  expect_report holes "$session" 0 'in 922,500 exposures.' '--max-steps 10000000'
  expect_lines 22500 ' 10 +4\.1 .* within budget$'
  expect_report holes "$session" 0 'in 922,500 exposures.' '--max-steps 10000000 --no-peaks'
  expect_lines 22500 ' 10 +within budget$'
done

# Nor does it matter if each hole is far from the last, or if a region holds all the others.
{ cat holes; echo 'region all rectangle from -1, -1 to 299, 299 budget 10'; } > nested
hop='n = (n + 7919) % 22500; move n % 150 * 2, floor(n / 150) * 2; expose 0.1'
expect_report nested "let n = 0; repeat 225000 { $hop }" 0 'SAFE'
expect_lines 22501 ' 10 +1 .* within budget$'

# Each hole is searched through all that a runaway did.
expect_report holes "while true { $(at_each_hole 'expose 0.1') }" 3 'so the rest of it is unchecked'

# One that covers the whole grid takes each hole over budget at once, so the rest is never looked at.
{ echo 'beam diameter 1000 rate 1'; tilt_table; cat circles; } > atlas
expect_report atlas 'while true { shift 0.000001, 0; expose 1 }' 1 '22,500 regions go over budget'
expect_lines 22500 'over budget from exposure 11$'

# The report is as quick, with each hole's shares, the regions that they were aimed at, and its beams.
{
  echo 'beam record diameter 1 rate 1'
  for i in 1 2 3 4; do echo "beam side$i diameter 2 rate 1 offset 0.5, 0"; done
  tilt_table
  cat circles
} > named

sides=$(seq 4 | sed 's/.*/beam side&; expose 1/')
expect_report named "$(at_each_hole "$sides; beam record; repeat 41 { expose 0.15 }")" 1 \
  '22,500 regions go over budget'
expect_lines 22500 '6\.15 from 41 exposures of beam record aimed at .*, in r[0-9]'
expect_lines 90000 '1 from 1 exposure of beam side. aimed at .*, in no region$'
expect_lines 22500 'By beam: record 6\.15, side1 1, side2 1, side3 1, side4 1$'
expect_lines 22500 ' 10 +10\.15 +6\.15 +1 +1 +1 +1 '
