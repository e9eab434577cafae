#!/bin/sh
# 490,000 footprints that touch their neighbors, and then one more on top.
set -e
. "$(dirname "$0")/large_helpers.sh"

{ unit_beam; tilt_table; wide_region 1; } > tight
grid='for x from 1 to 700 { for y from 1 to 700 { move x, y; expose 1 } }'
expect_report tight "$grid" 0 'SAFE'
expect_report tight "$grid; move 350.5, 350.5; expose 0.000001" 1 'from exposure 490001'
