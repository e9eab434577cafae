# Reviews

## 2027-01-06, at e6b7d3c: no bug found

Tried, on the built program:
- 6,000 random sessions a few pm across, against a separate model that adds up every point. They had
  named beams, offsets, priors, ties, stops and small search limits. The table, the exposure that's
  blamed, the shares and the exit code all matched.
- 3,000 random scripts, against a separate interpreter. They had procedures, hidden globals, calls
  in expressions, `repeat`, `for` and early exits. The actions, calls and iterations all matched.
- Priors at, just above and far from the budget, the largest numbers and doses, deep recursion, odd
  names and line endings, files that are doubled, swapped, linked or piped, and a full disk.
- Montages, honeycombs, rings and drifts of up to 124,000 exposures, for speed.

### For the owner to decide
Each of these follows README.md or NOTES.md, but could hurt a user. Unless it says otherwise, the
beam has rate 1, every multiplier is 1, and the region is under the beam.

1. **A loop can lose its last exposure to rounding, and the script is then SAFE, with no warning.**
   `let a = -60; while a <= 60 { tilt a; expose 1; a = a + 120 / 45 }` makes 45 exposures, and fits a
   budget of 45. The same series as a `for` has 46. Likewise `for a from 0 to 60 step 60 * (1 / 6)`
   runs 6 times, not 7.
2. **A script that exposes nothing is SAFE, with exit code 0.** That includes a forgotten minus sign
   in `for a from 0 to -3 step 3 { tilt a; expose 6 }`, though the two shots that were meant would
   exceed a budget of 10. It also includes an empty file, or a failed generator, as in
   `false | tiltcheck check /dev/stdin SETUP`. Only `0 exposures` and `never dosed` give it away.
3. **A rounded duration can change the verdict either way.** `repeat 30000 { expose 1 / 30000 }`
   gives 0.99, and is SAFE on a budget of 0.995. `repeat 3 { expose 2 / 3 }` gives 2.000001, and is
   an OVERDOSE on a budget of 2.
4. **A prior above its budget** (the open question in NOTES.md) makes every script an OVERDOSE, even
   one that keeps away from that region. An empty script gets `OVERDOSE: 1 region goes over budget in
   0 exposures`. The ticket's words would have that region read `within budget`.
5. **Looking for peaks can take minutes, with nothing printed.** With a 10 µm beam and one rectangle
   from -1500, -1500 to 1500, 1500 with budget 1000, `repeat 90000 { shift 0.006, 0.008; expose 0.01 }`
   took 196 s, and 20,000 took 34 s. These footprints just touch on a slant. It takes 0.1 s with
   `--no-peaks`, and 3 s with `shift 0.01, 0` or `shift 0.01, 0.01`.

### A gap in the tests
The model in src/beam_model.tests has one region, which is a single point. So it can't show that the
table's beam columns are for the `peak at` point, and not some other point of the region. They were
right in the random sessions above.

## 2027-01-06, second review, at b601fa2: no bug found

This looked where the review above didn't. Tried, on the built program:
- 200,000 random expressions, with every arithmetic operator and function, against exact fractions
  and 60-digit decimals. All matched to the last place.
- 1,500 random sessions at real sizes (beams from 0.5 nm to 300 µm, up to 9,000 µm from the origin),
  with interpolated tilts, offsets, priors, shuffled setup lines and keywords as names. Each peak,
  beam column and overdose was right for its point. None of about 200 sampled points in each region
  was hotter than the peak, or over budget before the exposure that's blamed.
- 20,000 runs on randomly damaged copies of the examples, many with values at their limits. None
  panicked or hung.
- Odd spellings of numbers, odd command lines, Latin-1 and UTF-16 files, and a closed output.
- For speed and memory: raster scans, jittered montages, long generated scripts, runaways over 1,024
  regions, and up to 22,500 regions.

### For the owner to decide
None of these goes against README.md or NOTES.md, but each could hurt a user. The numbers go on from
the list above, and the beam, multipliers and region are as they were there.

6. **A coarse tilt table can understate the dose, and the script is then SAFE.** A straight line
   between two rows lies below cos(angle). Take README.md's own three rows (multiplier 0.5, 1 and 0.5
   at -60°, 0° and 60°), rate 3, budget 95 and `for a from -60 to 60 step 3 { tilt a; expose 1 }`.
   It's SAFE at 91.5. With a row of cos(angle) for each degree, it's an OVERDOSE at 100.716534.
   README.md gives the straight line, but doesn't say that a coarse table errs low.
7. **A rounded step can skip a branch, even when the loop's count is right.**
   `for a from -60 to 60 step 120 / 18 { tilt a; if a == 0 { expose 11 } else { expose 0.1 } }` is
   SAFE at 1.9 on a budget of 10, since its middle angle is 0.000003. With `120 / 20` it's an OVERDOSE.
8. **A finished script takes time in proportion to regions × exposures, however far apart they are.**
   Take a 1 µm beam, and a square grid of circles 2 µm apart, with radius 0.4 and budget 10. Each gets
   `repeat 41 { expose 0.1 }`. 1,024 regions took 0.3 s, 10,000 took 28 s, and 22,500 took 207 s. The
   last takes 0.2 s with one rectangle around them all. `--no-peaks` didn't help at 10,000. README.md
   gives this cost only for stopped scripts. I don't count it as a bug, since that's far more targets
   than a tilt session has, but it would matter to someone who lists every hole of a grid.
9. **A generated script on one line gives a huge report,** since each overdose quotes the whole line.
   41,984 exposures joined by `;` (1.3 MB), which take 1,024 regions over budget, printed 1.3 GB and
   used 3.8 GB of memory. With a line for each exposure, the report is 380 KB.
10. **`--no-peaks` hides that a script missed its target.** With the region at (0, 0),
    `move 5, 5; expose 11` reads `never dosed`, but with `--no-peaks` it reads `within budget`.
11. **A comment runs on past a Unicode line separator (U+2028),** which some editors show as a new
    line. `expose 1 # note`, that character and `expose 11` are SAFE on a budget of 10, in 1 exposure.

## Since those reviews
The owner has settled points 2, 4, 6, 8, 9 and 11, and README.md and NOTES.md have today's rules.
Points 1, 3, 5, 7 and 10 are still open.
