#!/bin/sh
# 1,024 targets, each at 120 tilts and then at 121.
set -e
. "$(dirname "$0")/large_helpers.sh"

{ unit_beam; tilt_table; grid_of_circles 32 32 2 'radius 0.45 budget 120'; } > many

targets='tilt a; for x from 0 to 31 { for y from 0 to 31 { move x * 2, y * 2; expose 1 } }'
expect_report many "for a from -60 to 59 { $targets }" 0 'SAFE'
expect_report many "for a from -60 to 60 { $targets }" 1 '1,024 regions go over budget'

# A prior takes just its own amount off each budget, however large they both are.
sed 's/budget 120/budget 999999999999 prior 999999999879/' many > used
expect_report used "for a from -60 to 59 { $targets }" 0 'SAFE'
expect_report used "for a from -60 to 60 { $targets }" 1 '1,024 regions go over budget'
expect_lines 1024 ' to 1000000000000 e/'
