# Shared by the scripts that run the largest sessions that the default step limit allows.

# Checks a script against a setup, and then the exit code and a line of the report. A fifth
# argument has any options.
expect_report() {
  printf '%s\n' "$2" > script
  code=0
  "$PROGRAM" check script "$1" $5 > out || code=$?
  if [ "$code" != "$3" ] || ! grep -qF -- "$4" out; then
    echo "$2: expected exit code $3 and '$4', but got $code: $(tail -n 20 out)"
    exit 1
  fi
}

cat > beam <<END
beam diameter 1 rate 1
tilt -60 stretch 2 multiplier 1
tilt 0 stretch 1 multiplier 1
tilt 60 stretch 2 multiplier 1
END

{ cat beam; echo 'region all rectangle from -5000, -5000 to 5000, 5000 budget 1'; } > tight
{ cat beam; echo 'region all rectangle from -5000, -5000 to 5000, 5000 budget 1000000'; } > loose
