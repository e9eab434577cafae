# Reviews

## 2027-01-06, at e6b7d3c: no bug found

Tried, on the built program:
- 6,000 random sessions a few pm across, against a separate model that adds up every point. They had
  named beams, offsets, priors, ties, stops and small search limits. The table, the exposure that's
  blamed, the shares and the exit code all matched.
- 3,000 random scripts, against a separate interpreter. They had procedures, hidden globals, calls
  in expressions, `repeat`, `for` and early exits. The actions, calls and iterations all matched.
- Priors at, just above and far from the budget, the largest numbers and doses, deep recursion, odd
  names and line endings, files that are doubled, swapped, linked or piped, and a full disk.
- Montages, honeycombs, rings and drifts of up to 124,000 exposures, for speed.

### For the owner to decide
Each of these follows README.md or NOTES.md, but could hurt a user. Unless it says otherwise, the
beam has rate 1, every multiplier is 1, and the region is under the beam.

1. **A loop can lose its last exposure to rounding, and the script is then SAFE, with no warning.**
   `let a = -60; while a <= 60 { tilt a; expose 1; a = a + 120 / 45 }` makes 45 exposures, and fits a
   budget of 45. The same series as a `for` has 46. Likewise `for a from 0 to 60 step 60 * (1 / 6)`
   runs 6 times, not 7.
2. **A script that exposes nothing is SAFE, with exit code 0.** That includes a forgotten minus sign
   in `for a from 0 to -3 step 3 { tilt a; expose 6 }`, though the two shots that were meant would
   exceed a budget of 10. It also includes an empty file, or a failed generator, as in
   `false | tiltcheck check /dev/stdin SETUP`. Only `0 exposures` and `never dosed` give it away.
3. **A rounded duration can change the verdict either way.** `repeat 30000 { expose 1 / 30000 }`
   gives 0.99, and is SAFE on a budget of 0.995. `repeat 3 { expose 2 / 3 }` gives 2.000001, and is
   an OVERDOSE on a budget of 2.
4. **A prior above its budget** (the open question in NOTES.md) makes every script an OVERDOSE, even
   one that keeps away from that region. An empty script gets `OVERDOSE: 1 region goes over budget in
   0 exposures`. The ticket's words would have that region read `within budget`.
5. **Looking for peaks can take minutes, with nothing printed.** With a 10 µm beam and one rectangle
   from -1500, -1500 to 1500, 1500 with budget 1000, `repeat 90000 { shift 0.006, 0.008; expose 0.01 }`
   took 196 s, and 20,000 took 34 s. These footprints just touch on a slant. It takes 0.1 s with
   `--no-peaks`, and 3 s with `shift 0.01, 0` or `shift 0.01, 0.01`.

### A gap in the tests
The model in src/beam_model.tests has one region, which is a single point. So it can't show that the
table's beam columns are for the `peak at` point, and not some other point of the region. They were
right in the random sessions above.
