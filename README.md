# tiltcheck

An electron microscope records a tilt series by imaging a specimen at many angles, and every
exposure adds a damaging dose. Dose builds up wherever exposures overlap, even if they were aimed at
different targets. tiltcheck tells you before a session whether any region of your specimen will get
more than its budget. If one will, it names the statement that's to blame, the calls that led there
and the iteration of every loop around it.

## Checking a session

You write two files. The **script** says how the stage moves and tilts, and when to expose. This is
examples/lamella.tilt:

```
# A dose-symmetric series of three targets: 0°, 3°, -3°, 6°, -6° and so on to ±60°.
let seconds = 1

proc record(x, y, angle) {
  move x, y
  expose seconds / cos(angle)  # The specimen is thicker when it's tilted.
}

proc visit_targets(angle) {
  tilt angle
  record(0, 0, angle)
  record(0, 1.3, angle)
  record(2, 0, angle)
}

visit_targets(0)
for angle from 3 to 60 step 3 {
  for side in 1, -1 {
    visit_targets(side * angle)
  }
}
```

The **setup** gives the beam, a table of what each tilt does to the beam, and the regions with their
budgets. This is examples/lamella.setup:

```
# Lengths are in µm, the rate in e/Å² per second, and budgets in e/Å².
beam diameter 1.2 rate 3

# stretch is 1 / cos(angle), and multiplier is cos(angle).
tilt -60 stretch 2     multiplier 0.5
tilt -45 stretch 1.414 multiplier 0.707
tilt -30 stretch 1.155 multiplier 0.866
tilt -15 stretch 1.035 multiplier 0.966
tilt   0 stretch 1     multiplier 1
tilt  15 stretch 1.035 multiplier 0.966
tilt  30 stretch 1.155 multiplier 0.866
tilt  45 stretch 1.414 multiplier 0.707
tilt  60 stretch 2     multiplier 0.5

region pore     circle at 0, 0 radius 0.4                 budget 130
region vesicle  circle at 0, 1.3 radius 0.4               budget 140
region membrane rectangle from 1.7, -0.3 to 2.3, 0.3      budget 130
```

Build the program with `stet build -o tmp/tiltcheck`, and then run this command:

```
tmp/tiltcheck check examples/lamella.tilt examples/lamella.setup
```

Each target's own exposures fit its budget, but at high tilts the beam stretches over a neighbor. So
the command exits with 1, and prints this report:

```
examples/lamella.tilt:6:3: region pore first exceeds its budget of 130 e/Å²
    6 | expose seconds / cos(angle)  # The specimen is thicker when it's tilted.
    in record(x = 0, y = 0, angle = 57), called at examples/lamella.tilt:11:3
    in visit_targets(angle = 57), called at examples/lamella.tilt:19:5
    in iteration 1 of `for` (side = 1) at examples/lamella.tilt:18:3
    in iteration 19 of `for` (angle = 57) at examples/lamella.tilt:17:1
  That's exposure 112, or action 262: expose 1.836079 s at (0, 0), tilt 57°.
  It brings the point (-0.08536, 0.390625) to 131.224682 e/Å²:
    113.356043 from 38 exposures aimed at (0, 0), in pore
    17.868639 from 6 exposures aimed at (0, 1.3), in vesicle

examples/lamella.tilt:6:3: region vesicle first exceeds its budget of 140 e/Å²
    6 | expose seconds / cos(angle)  # The specimen is thicker when it's tilted.
    in record(x = 0, y = 1.3, angle = -57), called at examples/lamella.tilt:12:3
    in visit_targets(angle = -57), called at examples/lamella.tilt:19:5
    in iteration 2 of `for` (side = -1) at examples/lamella.tilt:18:3
    in iteration 19 of `for` (angle = 57) at examples/lamella.tilt:17:1
  That's exposure 116, or action 271: expose 1.836079 s at (0, 1.3), tilt -57°.
  It brings the point (-0.085643, 0.909286) to 140.17116 e/Å²:
    116.338203 from 39 exposures aimed at (0, 1.3), in vesicle
    23.832958 from 8 exposures aimed at (0, 0), in pore

region    budget        peak  peak at                result
pore         130   152.17116  (-0.08536, 0.390625)   over budget from exposure 112
vesicle      140   152.17116  (-0.085643, 0.909286)  over budget from exposure 116
membrane     130  122.338203  (2, 0)                 within budget

OVERDOSE: 2 regions go over budget in 123 exposures.
```

Each region that the script takes over budget gets a section, earliest first. It shows the region's
hottest point just after the exposure that's blamed, and breaks that point's dose into shares, one
for each beam and aim. The table then gives each region's peak dose at the end of the script, and the
last line is the verdict. NOTES.md has the finer rules for scripts and reports.

| Exit code | Meaning |
|-|-|
| 0 | SAFE: the script made an exposure and reached its end, and no region exceeds its budget. |
| 1 | OVERDOSE: a region exceeds its budget, whether or not the script reached its end. |
| 2 | A file can't be read or has a mistake in it, the command line is wrong, or output was lost. |
| 3 | UNFINISHED: a runaway or an error stopped the script, and no overdose was found. |

A script that would be SAFE in 0 exposures, such as an empty file, gets no report. `check` says `the
script makes no exposures`, and exits with 2. An exposure of 0 s counts as one.

To see what a script does, run `tmp/tiltcheck expand examples/lamella.tilt`. It lists the script's
**actions** in order, each with its line and column. They are its moves, tilts, switches of beam and
exposures.

## Scripts

```
let seconds = 0.5                  # Declare a variable,
seconds = seconds * 2              # and change it.

proc record(x, y) {                # Define a procedure above its calls. It may call itself.
  move x, y                        # Center the beam on this point of the specimen, in µm.
  expose seconds
}
proc is_steep(angle) { return abs(angle) > 45 }

for angle from -60 to 60 step 30 { # It includes 60 if a step lands on it. The default step is 1.
  tilt angle                       # Tilt to this angle, in degrees.
  if is_steep(angle) { continue } else if angle == 0 { record(2, 0) } else { record(0, 0) }
}
for y in 0, 1.3 { record(0, y) }
repeat 3 { shift 0.1, 0 }          # Move from where the stage is.
while seconds < 9 { seconds = seconds * 2; if seconds == 4 { break } }
```

- The stage starts at (0, 0), with no tilt. A statement ends at `;` or at the end of its line, but a
  line goes on after a comma and inside parentheses.
- A comment runs from `#` to the end of its line. In a script or a setup, it's a mistake for one to
  hold U+000B, U+000C, U+0085, U+2028 or U+2029, since some editors start a new line there. The
  mistake is placed at the `#`, and names the first of them.
- A value is a number, `true` or `false`. From tightest to loosest, the operators are a leading `-`,
  then `* / %`, `+ -`, `< <= == != >= >`, `not`, `and` and `or`.
- The functions are `abs`, `floor`, `ceil`, `round`, `sqrt`, `min`, `max`, and `sin`, `cos` and `tan`
  of degrees.
- A variable lasts until its block ends. A procedure can read and change the variables that are
  declared above it. A `for` loop's counter can't be changed.
- A range that counts down needs a negative step. One that starts more than a whole step past its
  end, such as `from 60 to -60 step 3`, is an error, which stops the script when it's reached. One
  that starts past its end by a step or less runs no times, as `from 1 to n` does when n is 0. So a
  forgotten minus sign isn't caught in `from 60 to -60 step 120`.
- The statement `beam focus` chooses one of the setup's named beams until the next such statement
  runs, even after its block or procedure ends. Each switch is an action, even to the beam in use. A
  variable or a procedure can still be called `beam`.
- `expand` accepts any beam's name. `check` refuses a script that names a beam which the setup lacks,
  even in a branch that's never run, and exits with 2.
- An exposure stops the check if the beams are named and none is chosen yet, if the table doesn't
  reach its tilt, or if it's aimed beyond ±10,000 µm. The first reason that applies is given.

## Setups

A setup needs at least one beam, one tilt row and one region, in any order. Lengths are in µm, rates
in e/Å² per second, and doses in e/Å². This one has every kind of line but the unnamed beam above:

```
beam view  diameter 12  rate 0.05             # A beam can have a name,
beam focus diameter 0.8 rate 6 offset 1.5, 0  # and then it can have an offset.
tilt 0 stretch 1 multiplier 1                 # Each row of the table is for one angle, in degrees.
region cell rectangle from -1, -1 to 1, 1 budget 10        # A rectangle is given by two corners.
region pore circle at 0, 0 radius 0.4 budget 10 prior 4.5  # Any region can have a prior dose.
```

- A setup has either one unnamed beam or any number of named ones, which all share the tilt table. A
  beam's name is any word but `diameter`, and never clashes with a region, a variable or a procedure.
- A beam is aimed at the stage's position plus its offset, on the specimen, at every tilt.
- Between two rows of the tilt table, both factors are interpolated in a straight line. An exposure
  beyond the table stops the check, so list negative angles too. **Keep the rows at most 15° apart.**
- Regions may overlap, and each is checked by itself.
- A prior is the dose that every point of a region had before the script, such as from a search map.
  It's 0 if left out, and can't be negative. **It counts for that region alone, even where regions
  overlap.** A prior above its budget makes the verdict OVERDOSE, whatever the script does.

The folder examples/ has a script, a setup and a report for named beams, and another set for priors.

## How dose is worked out

Coordinates are on the specimen, and **x is the tilt axis**. An exposure's footprint is an ellipse,
as wide as the beam along x and `stretch` times that along y. Every point in it gets
rate × duration × `multiplier`, which isn't divided by the stretch as well.

A point's dose is the sum over the footprints that cover it, wherever they were aimed. A region is
over budget when any one of its points, with that region's prior added, has more than the budget. A
region includes its rim and a footprint doesn't, so footprints that only touch don't add up.

### Approximations

- **The beam is even and has a sharp edge,** and the specimen is flat and stays centered as it
  tilts. To allow for fringes or drift, give a larger diameter.
- **A coarse tilt table errs low,** because a straight line lies below a cosine. At rate 3,
  `for a from -60 to 60 step 3 { tilt a; expose 1 }` gives 100.7 with a cosine row for each degree,
  100.2 with rows 15° apart, and only 91.5 with rows 60° apart. So an exposure earns a warning if its
  tilt is strictly between neighboring rows more than 15° apart, unless both have stretch 1 and
  multiplier 1. The first one that the verdict counts is named just before the table, wherever it's
  aimed. The warning changes no dose, blame, verdict or exit code.
- **The specimen is a lattice of points 1 pm apart.** The answer is exact for those points, and is
  found by subdividing each region only where that could matter. An overlap too thin to hold a disc
  1.5 pm across, which is far smaller than an atom, may be missed. One is never invented.
- **Numbers have six decimal places.** A script's products, quotients and functions are rounded to
  the nearest, so `3 * (1 / 3)` is 0.999999. `sqrt`, `sin`, `cos` and `tan` go through floating point
  first. Interpolated factors are rounded up. Doses are multiplied and added with no rounding, and
  each is shown rounded up, so the parts can add up to a little more than the total that's shown.
- **A rounded duration can change the verdict either way.** At rate 1,
  `repeat 41 { expose 130 / 41 }` gives 130.000012, which exceeds a budget of 130. And
  `repeat 30000 { expose 1 / 30000 }` gives 0.99, which fits a budget of 0.995.
- **A rounded step can miss a branch.** In `for a from -60 to 60 step 120 / 18`, the middle value is
  0.000003, so `if a == 0` never holds.
- **A range allows for a rounded step.** Take the first value that would pass the range's end,
  counting up or down. The loop runs one last iteration, with its counter exactly at the end, if
  that value passes the end by at most 0.000001 for each step taken to it, and by less than half a
  step. So `from -60 to 60 step 120 / 45`, which steps by 2.666667, has 46 values and ends at 60. No
  other value is added or changed: `0 to 10 step 3` stops at 9, and `0 to 10 step 10 / 3` at
  9.999999.
- **That rule can't always tell what was meant.** A step that's the span divided by a whole number
  from 1 to 1,000 gives that many iterations plus one, if the span is at least 10. But a step whose
  rounding was multiplied, as in `0 to 60 step 60 * (1 / 6)`, or a very fine one, as in
  `0 to 1 step 1 / 6000`, can still lose iterations, and a `while` loop gets no allowance. To be
  sure of the count, write `for i from 0 to 6`, and `tilt i * 60 / 6`. The rule can also add a value
  that wasn't meant: `0 to 2.999997` ends with 2.999997, and since the allowance grows with each
  step, `0 to 99999.9` ends with 99999.9.

## Limits

**Values.** Coordinates and each part of an offset are within ±10,000 µm, tilts are within ±90°, and
an exposure lasts from 0 to 86,400 s. A diameter or a radius is at most 10,000 µm, a rate at most
100,000, and a stretch or a multiplier at most 100, and each of those is above 0. In a script's text,
blocks can nest 100 deep, and parentheses 99.

**Runaways.** A script is stopped after 5,000,000 steps, or when its calls and blocks are 2,000 deep,
or its expressions 4,000 deep. Each statement, iteration and part of an expression is a step.
`--max-steps N` allows up to 100,000,000, and a million steps take up to about 100 MB.

**The search of a stopped script.** What a stopped script did until then is still checked, but the
search is limited to 1,000,000,000 tests, which is about ten seconds' work. `--max-search N` changes
that limit. If the search is cut short, the table says how many exposures each region was searched
through, all of which are within its budget. If a later overdose was seen, the region is "over budget
by" that exposure, and no statement is blamed. Picking out each region's exposures comes on top of
the limit, and takes under a second unless many regions are each near most of them. A script that
reaches its end is always searched in full, however long that takes.

**Speed.** Each region looks only at the exposures near it, so you can list every hole of a grid. A
session of 1,024 targets at 121 tilts is checked in under a second, and so are 22,500 holes with 41
exposures each. (Going round them all 41 times needs `--max-steps 10000000`.) With three beams, the
1,024 targets take a few seconds, or about 10 if every one goes over budget.

Two kinds of session are slow. Footprints that just touch on a slant are hard to tell apart, so a
honeycomb of 40,000 takes 30 to 45 seconds, and a slanting row of 90,000 about three minutes. A
script that reaches its end with hundreds of thousands of different, overlapping footprints in one
region can take over ten minutes. `--no-peaks` leaves the peaks out of the table, which avoids both,
unless the dose also stays close to the budget over a wide area. **With `--no-peaks`, a region that
the script missed reads `within budget`, and not `never dosed`.**

## What's proved, and what's only tested

The proofs hold for every input, with "point" meaning a point of the lattice. They're about the
exposures that a script was expanded into, and the setup as it was read. `stet prove --thorough`
checks them, and `stet test --thorough --scripts` runs the tests.

### Proved

- **The verdict.** A script is safe just when it isn't stopped, it makes an exposure, none of its
  exposures stops the check, and no point of any region has more than its budget, prior included. No
  exposure is skipped before the check stops, however many regions there are, and an overdose is
  never invented. The exit code that's worked out for a verdict is 0, 1 or 3, as in the table above.
- **The blame.** The region fit its budget before the exposure that's blamed, and not after it. The
  point that's found is the region's hottest just then.
- **The figures.** An overdose's shares come largest first, and each is all that one beam gave the
  point from one aim. Each beam's figure is all that it gave the point. Before rounding, the prior
  and either set of figures add up to the point's dose. The peak that's found is the most that the
  script gave any point of the region.
- **Each exposure** has the beam that was chosen last, and the footprint and dose that are described
  above. It stops the check just for the three reasons under Scripts. There's a warning just when
  a counted exposure earns one, and it's for the first.
- **Actions** are recorded in order, each with its statement's place and just the loops and calls
  that lead there. Each iteration adds one to its loop's count, and all that's done in it has that
  number.
- **Ranges** have just the values that are described above, with none past the end and none twice.
  A span of at least 10 that's divided into 1 to 1,000 steps has that many values plus one. A range
  is refused just when its step is 0, or it starts more than one step past its end.
- **Stops.** A script is stopped just when it meets an error, goes too deep or runs out of steps. Its
  overdoses are found just as exactly, unless a search is cut short. Then the region is within its
  budget as far as it was searched, and if it's "over budget by" an exposure, it really is. A search
  keeps to the limit that it's given, apart from picking out the exposures near its region.
- **The work between reading the files and printing always ends,** though the proof doesn't say how
  soon.

The main claims are on `answer_for` in src/main.stet, `check_doses` in src/checker.stet and `expand`
in src/interpreter.stet. src/dose.stet and src/setup.stet define what they mean by a dose.

### Only tested

Every proof above relies on the first three of these.

- **Reading the two files** is only tested. That includes finding each beam that a script names,
  though it's proved that a script isn't run if one that was found is missing from the setup.
- **Most of what a script means** is only tested: its arithmetic and variables, which values are
  errors, and which statements run and how often. So are each exposure's position, tilt and duration,
  that a loop runs once with each value of its range, and that it counts from 1 and never starts over.
- **Printing the answer** is only tested, even the word SAFE, and so is returning the exit code. That
  includes showing the blamed exposure's statement, calls, iterations and values, and all that's
  said about a stop.
- **Exit code 2** is only tested, for a script with no exposures as for any other cause.
- **The report's details** are only tested: the order of beams and of equal shares, the region that
  an aim is in, the `aimed elsewhere` line, adding the prior to a peak, and that the beams' columns
  are for the `peak at` point.
- **Sharing `--max-search`** among the regions is only tested, as is that no search gives up early.
- **Times** are only measured. The scripts in test/ run most of the large sessions.

The tests compare the search, the expansion of scripts and an overdose's figures with slow, plain
models. That a setup's table is sorted, and that nothing overflows, is checked at run time, where a
failure would end the program with exit code 101.
