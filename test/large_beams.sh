#!/bin/sh
# Three beams on 1,024 targets at 121 tilts, then 100,000 beams, and a runaway that keeps switching.
set -e
. "$(dirname "$0")/large_helpers.sh"

{
  echo 'beam view diameter 12 rate 0.001'
  echo 'beam focus diameter 0.5 rate 6 offset 1, 0'
  echo 'beam record diameter 1 rate 1'
  tilt_table
  grid_of_circles 32 32 2 'radius 0.45 budget 130'
} > three

image='move x * 2, y * 2; beam view; expose 1; beam focus; expose 1; beam record; expose seconds'
targets="for a from -60 to 60 { tilt a; for x from 0 to 31 { for y from 0 to 31 { $image } } }"
expect_report three "let seconds = 1; $targets" 0 'SAFE: no region exceeds its budget in 371,712'
expect_report three "let seconds = 1.1; $targets" 1 '1,024 regions go over budget'

{
  seq 100000 | sed 's/.*/beam b& diameter 1 rate 1/'
  tilt_table
  echo 'region dot circle at 0, 0 radius 0.1 budget 999999'
} > crowd

every_beam=$(seq 100000 | sed 's/.*/beam b&; expose 1/')
expect_report crowd "repeat 10 { $every_beam }" 1 'By beam: b1 10, b2 10, b3 10,'
expect_report crowd 'while true { beam b1; expose 1; beam b100000; expose 2 }' 1 \
  'By beam: b100000 666666, b1 333334'
