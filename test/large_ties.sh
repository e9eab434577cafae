#!/bin/sh
# A runaway whose dose stays exactly at the budget all along its track. Searching all of that would
# take over ten minutes.
set -e
. "$(dirname "$0")/large_helpers.sh"

{ unit_beam; tilt_table; wide_region 1000; } > tied
expect_report tied 'while true { shift 0.0006, 0.0008; expose 1 }' 3 'search for overdoses was cut short'
