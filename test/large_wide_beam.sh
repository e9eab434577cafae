#!/bin/sh
# Runaways under a beam that covers 100 regions at once, so that every exposure counts in each.
set -e
. "$(dirname "$0")/large_helpers.sh"

printf 'beam diameter 30 rate 1\ntilt 0 stretch 1 multiplier 1\n' > wide
grid_of_circles 10 10 1 'radius 0.3 budget 100' >> wide

# Searching all of this one would take minutes.
expect_report wide 'while true { shift 0.000001, 0; expose 0.0002 }' 3 'search for overdoses was cut short'

# This one stands still, so the limit is enough to find each region's first overdose.
expect_report wide 'while true { expose 0.0001 }' 1 'region r9_9 first exceeds'
