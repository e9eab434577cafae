# Notes

## Rules that must always hold
1. My script is never called safe if any point of a region has more than its budget, prior included,
   if it didn't reach its end, or if it makes no exposures.
2. A runaway script is stopped, and so is one that reaches a range which starts more than one step
   past its end.
3. Dose adds up wherever footprints overlap, whatever their beams and aims, and however many regions
   I list. It adds up nowhere else, so an overdose that's reported is real.
4. The exposure that's blamed is the first to take the region over its budget, prior included. The
   report names its statement, the calls that led there, and the iteration of every loop around it.
   A search that's cut short blames no statement.
5. Each beam's figure is all that it gave that point. Before rounding, the figures and the region's
   prior add up to the point's dose, and so do the lines under "It brings the point".
6. A region's prior is counted once, at each of its points, and never toward another region's budget.
7. A region whose prior is above its budget reads `over budget before the script`. No exposure is
   blamed for it, and the verdict is OVERDOSE, even with no exposures.
8. The moves, switches and exposures are listed in the order that the script makes them, with none
   left out.
9. Every exposure has the diameter, rate and offset of the beam that my script chose last before it.
   One with no named beam chosen is never given a guess.
10. A range never gives a value beyond its end, and never gives a value twice.
11. If my step is the span divided by a whole number from 1 to 1,000, and the span is at least 10, I
    get that many iterations plus one.
12. The warning about a coarse tilt table never changes a dose, a blame, the verdict or the exit code.

## Other rules that a user would notice

### Scripts and setups
- A mistake in syntax or in a name refuses the whole script, even in a branch that's never run. A
  wrong value, such as a division by zero, stops it only when it's reached.
- A script's other mistakes are reported before a beam that the setup lacks.
- `beam diameter` in a script is a mistake, for both commands. `prior` can be a name.
- A procedure's variable may hide a global. No other name may be declared twice in one scope, or
  hide an outer one.
- `%` has its divisor's sign, `round` takes a half away from zero, and comparisons take only numbers.
- A loop's count, range or list is worked out once.

### Reports
- Iterations, exposures and actions are counted from 1. A `while` loop's test belongs to the
  iteration that it's for.
- Of a line with more than 200 characters (code points), just the 200 that start at the statement are
  quoted, with `...` where anything is left out. The blanks at each end of a line are left out too,
  but they don't count toward the 200, and don't earn a `...`.
- An overdose shows the five largest shares of its dose. Of equal shares, the one that first covered
  the point leads. A share's aim is named by the first region that holds it.
- An action shows the stage's position, and a share shows the aim, which includes the offset.
- With named beams, an overdose's `By beam` line has every beam that has given the point any dose so
  far, largest first, with equals in the setup's order. Each beam also has a column in the table,
  with its dose at the `peak at` point. The prior belongs to no beam.
- Shares and beams are put in order by their exact doses, and not by the rounded ones.
- The table has a `prior` column if any prior is above 0, and a peak includes the prior. If the script
  gives a region no dose, its peak is its prior, at `-`, and it's `never dosed` only if that's 0.
- An exposure of 0 s needs a beam, has a share and can earn the warning, like any other.
- An exposure that stops the check can't earn the warning, nor can any after it. The warning comes
  after the line that says a search was cut short, and lists no calls or loops.

### Stopped scripts
- `expand` lists what a stopped script did until then, and exits with 3.
- A stopped script's regions are "unknown" unless they're over budget, and have no peaks.
- The regions of a stopped script share `--max-search` equally, whatever their order. Then those
  that needed more share the same amount again.
- A stop lists only the ten calls and loops at each end of a long chain.
- The error for a range that steps away from its end is at the loop's `for`. It has the calls and
  loops around it, but no iteration of its own.
