#!/bin/sh
# Runaways that stand still, drift and recurse, and the longest expansion.
set -e
. "$(dirname "$0")/large_helpers.sh"

{ unit_beam; tilt_table; wide_region 1; } > tight
{ unit_beam; tilt_table; wide_region 1000000; } > loose

expect_report loose 'while true { expose 1 }' 1 'in iteration 1000001 of `while`'
expect_report loose 'while true { shift 0.0006, 0.0008; expose 1 }' 3 'UNFINISHED'
expect_report tight 'while true { shift 0.0006, 0.0008; expose 1 }' 1 'from exposure 2'
expect_report loose 'proc f() { return 1 + f() }; f()' 3 'nested too deeply'
expect_report loose 'proc f() { for a in 1 { f() } }; f()' 3 'nested too deeply'

echo 'repeat 1600000 { expose 1 }' > script
"$PROGRAM" expand script > out
[ "$(wc -l < out)" -eq 1600000 ]
