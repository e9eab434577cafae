#!/bin/sh
# Runs the largest sessions that the default step limit allows through the built program.
set -e

# Checks a script against a setup, and then the exit code and a line of the report.
expect_report() {
  printf '%s\n' "$2" > script
  code=0
  "$PROGRAM" check script "$1" > out || code=$?
  if [ "$code" != "$3" ] || ! grep -qF -- "$4" out; then
    echo "$2: expected exit code $3 and '$4', but got $code: $(tail -n 20 out)"
    exit 1
  fi
}

cat > beam <<END
beam diameter 1 rate 1
tilt -60 stretch 2 multiplier 1
tilt 0 stretch 1 multiplier 1
tilt 60 stretch 2 multiplier 1
END

{ cat beam; echo 'region all rectangle from -5000, -5000 to 5000, 5000 budget 1'; } > tight
{ cat beam; echo 'region all rectangle from -5000, -5000 to 5000, 5000 budget 1000000'; } > loose
cp beam many
for x in $(seq 0 31); do
  for y in $(seq 0 31); do
    echo "region r${x}_$y circle at $((x * 2)), $((y * 2)) radius 0.45 budget 120" >> many
  done
done

# Runaways that stand still, drift and recurse.
expect_report loose 'while true { expose 1 }' 1 'in iteration 1000001 of `while`'
expect_report loose 'while true { shift 0.0006, 0.0008; expose 1 }' 3 'UNFINISHED'
expect_report tight 'while true { shift 0.0006, 0.0008; expose 1 }' 1 'from exposure 2'
expect_report loose 'proc f() { return 1 + f() }; f()' 3 'nested too deeply'
expect_report loose 'proc f() { for a in 1 { f() } }; f()' 3 'nested too deeply'

# 490,000 footprints that touch their neighbors, and then one more on top.
grid='for x from 1 to 700 { for y from 1 to 700 { move x, y; expose 1 } }'
expect_report tight "$grid" 0 'SAFE'
expect_report tight "$grid; move 350.5, 350.5; expose 0.000001" 1 'from exposure 490001'

# 1,024 targets, each at 120 tilts and then at 121.
targets='tilt a; for x from 0 to 31 { for y from 0 to 31 { move x * 2, y * 2; expose 1 } }'
expect_report many "for a from -60 to 59 { $targets }" 0 'SAFE'
expect_report many "for a from -60 to 60 { $targets }" 1 '1,024 regions go over budget'

echo 'repeat 1600000 { expose 1 }' > script
"$PROGRAM" expand script > out
[ "$(wc -l < out)" -eq 1600000 ]
