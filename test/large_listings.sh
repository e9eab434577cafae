#!/bin/sh
# A long script that takes many regions over budget, so that the report quotes many of its lines.
set -e
. "$(dirname "$0")/large_helpers.sh"

cp beam many
awk 'BEGIN { for (i = 0; i < 4000; i++) print "region r" i " circle at " 2 * i ", 0 radius 0.4 budget 1" }' >> many

# Each target has a line of its own, and then 400 lines of comments.
awk 'BEGIN {
  for (i = 0; i < 4000; i++) {
    print "move " 2 * i ", 0; expose 2"
    for (j = 0; j < 400; j++) print "# Nothing to do here."
  }
}' > script

# This needs a second or so. Reading the script again for each region takes minutes.
code=0
timeout 30 "$PROGRAM" check script many > out || code=$?
[ "$code" = 1 ] || { echo "expected exit code 1, but got $code"; exit 1; }
grep -qxF '    1603600 | move 7998, 0; expose 2' out
