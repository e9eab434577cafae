# Shared by the scripts that run large sessions through the built program.

# Checks a script against a setup, and then the exit code and a line of the report. A fifth
# argument has any options.
expect_report() {
  printf '%s\n' "$2" > script
  code=0
  "$PROGRAM" check script "$1" $5 > out || code=$?
  if [ "$code" != "$3" ] || ! grep -qF -- "$4" out; then
    echo "$2: expected exit code $3 and '$4', but got $code: $(tail -n 20 out)"
    exit 1
  fi
}

# Checks that so many lines of the last report match a pattern.
expect_lines() {
  count=$(grep -cE -- "$2" out) || true
  [ "$count" -eq "$1" ] || { echo "expected $1 lines like '$2', but got $count"; exit 1; }
}

# Each of these prints a part of a setup.

unit_beam() { echo 'beam diameter 1 rate 1'; }

tilt_table() {
  echo 'tilt -60 stretch 2 multiplier 1'
  echo 'tilt 0 stretch 1 multiplier 1'
  echo 'tilt 60 stretch 2 multiplier 1'
}

# Usage: wide_region BUDGET
wide_region() { echo "region all rectangle from -5000, -5000 to 5000, 5000 budget $1"; }

# Usage: grid_of_circles COLUMNS ROWS SPACING 'radius R budget B'
grid_of_circles() {
  awk -v columns="$1" -v rows="$2" -v spacing="$3" -v rest="$4" 'BEGIN {
    for (x = 0; x < columns; x++) for (y = 0; y < rows; y++)
      printf "region r%d_%d circle at %d, %d %s\n", x, y, spacing * x, spacing * y, rest
  }'
}
