#!/bin/sh
# Tests the output and exit codes of the built program, $PROGRAM. It runs in an empty folder.
set -e

# Runs a command, saves what it prints in the files out and err, and checks its exit code.
expect_exit() {
  expected_code=$1
  shift
  code=0
  "$@" > out 2> err || code=$?
  if [ "$code" != "$expected_code" ]; then
    echo "$*: expected exit code $expected_code, but got $code: $(cat err)"
    exit 1
  fi
}

expect_text() {
  grep -qF -- "$2" "$1" || { echo "expected '$2' in $1, but got: $(cat "$1")"; exit 1; }
}

printf 'tilt 30\nexpose 2\n' > short.tilt
expect_exit 0 "$PROGRAM" expand short.tilt
expect_text out 'expose 2 s at (0, 0), tilt 30°'

expect_exit 2 "$PROGRAM" expand missing
expect_text err 'no such file or folder'

expect_exit 0 "$PROGRAM" --help
expect_text out usage

project=$(dirname "$0")/..
cp -r "$project/examples" .

# Prints the README's first block of code after a line that has this text.
shown_after() {
  awk -v text="$1" '
    is_found && /^```/ { if (is_inside) exit; is_inside = 1; next }
    is_inside { print }
    index($0, text) { is_found = 1 }
  ' "$project/README.md"
}

# The README's script, setup, command and report are as it shows them.
shown_after 'examples/lamella.tilt:' | diff - examples/lamella.tilt
shown_after 'examples/lamella.setup:' | diff - examples/lamella.setup
arguments=$(shown_after 'run this command:' | sed 's|^tmp/tiltcheck ||')
expect_exit 1 "$PROGRAM" $arguments
shown_after 'prints this report:' | diff - out

# With the neighbor's shots left out, or without the steepest tilts, it's safe.
grep -v 'record(0, 1.3' examples/lamella.tilt > alone.tilt
expect_exit 0 "$PROGRAM" check alone.tilt examples/lamella.setup
sed 's/to 60/to 51/' examples/lamella.tilt > shallow.tilt
expect_exit 0 "$PROGRAM" check shallow.tilt examples/lamella.setup
expect_text out 'SAFE: no region exceeds its budget in 105 exposures.'

# The other examples print the reports that are kept beside them.
for name in beams prior; do
  expect_exit 1 "$PROGRAM" check "examples/$name.tilt" "examples/$name.setup"
  diff "examples/$name.report" out
done

# The README's references to scripts and setups are valid files.
shown_after '## Scripts' > reference.tilt
expect_exit 0 "$PROGRAM" check reference.tilt examples/lamella.setup
shown_after '## Setups' > reference.setup
echo 'beam view; expose 1' > view.tilt
expect_exit 0 "$PROGRAM" check view.tilt reference.setup
