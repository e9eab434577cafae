#!/bin/sh
# Long scripts that take many regions over budget, so that the report quotes many of their lines.
set -e
. "$(dirname "$0")/large_helpers.sh"

row_of_targets() { unit_beam; tilt_table; grid_of_circles "$1" 1 2 'radius 0.4 budget 1'; }
row_of_targets 4000 > many

# Writes a line for each target, with 400 lines of padding after it, and checks every quoted line.
expect_quotes() {
  awk -v padding="$1" -v ORS="$2" 'BEGIN {
    for (i = 0; i < 4000; i++) {
      print "move " 2 * i ", 0; expose 2"
      printf "    %d | move %d, 0; expose 2\n", 401 * i + 1, 2 * i > "expected"
      for (j = 0; j < 400; j++) print padding
    }
  }' > script

  # This needs a second or two. Going through the script again for each region takes minutes.
  code=0
  timeout 30 "$PROGRAM" check script many > out || code=$?
  [ "$code" = 1 ] || { echo "'$1$2': expected exit code 1, but got $code"; exit 1; }
  grep -F ' | ' out | cmp - expected
}

for ending in '\n' '\r\n' '\r'; do
  for padding in '# Nothing to do here.' '' 'tilt 0'; do
    expect_quotes "$padding" "$ending"
  done
done

# 164,000 exposures on one line of 4 MB. Quoting it whole for each region would take 16 GB, so the
# first 40 regions are tried alone before all 4,000 are.
awk 'BEGIN { for (i = 0; i < 4000 * 41; i++) printf "move %d, 0; expose 0.1; ", i % 4000 * 2 }' > script
for count in 40 4000; do
  row_of_targets "$count" > some
  code=0
  timeout 30 "$PROGRAM" check script some > out || code=$?
  [ "$code" = 1 ] || { echo "one line: expected exit code 1, but got $code"; exit 1; }
  size=$(wc -c < out)
  [ "$size" -lt $((count * 1000)) ] || { echo "$count overdoses took $size bytes"; exit 1; }
  [ "$(grep -cE '^    1 \| \.\.\. expose.{194} \.\.\.$' out)" -eq "$count" ]
done
