# Notes

## Open questions
- Should the default limit on steps be higher? Going round 22,500 holes 41 times takes 9.3 million,
  so it's stopped as a runaway unless it's given `--max-steps`. For now the limit stays at 5,000,000.

## Rules that must always hold
1. If any point of a region has more than its budget, prior included, my script isn't called safe.
2. Dose adds up wherever footprints overlap, whichever region each shot was aimed at.
3. Exposures on separate spots never add together, so an overdose that's reported is real.
4. The exposure that's blamed is the first to take the region over its budget, prior included. A
   search that's cut short blames no statement.
5. The report names that exposure's statement, the calls that led there, and the iteration of every
   loop around it. A search that's cut short blames no statement, so it names none of these.
6. A runaway script is stopped, and a script that didn't reach its end is never called safe.
7. The moves, switches and exposures are listed in the order that the script makes them, with none
   left out.
8. A range never gives a value beyond its end, and never gives a value twice.
9. If my step is the span divided by a whole number from 1 to 1,000, and the span is at least 10, I
   get that many iterations plus one.
10. A script that reaches a range which starts more than one step past its end is never called safe.
11. Every exposure has the diameter, rate and offset of the beam that my script chose last before it.
    One with no named beam chosen is never given a guess.
12. Dose from different beams adds up wherever their footprints overlap, and nowhere else.
13. Each beam's figure is all that it gave that point, and before rounding the figures and the
    region's prior add up to the point's dose.
14. A region's prior is counted once, at each of its points, and never toward another region's budget.
15. Before rounding, the lines under "It brings the point" add up to the dose that it shows.
16. A region whose prior is above its budget reads `over budget before the script`. No exposure is
    blamed for it, and the verdict is OVERDOSE, even with no exposures.
17. A script that makes no exposures is never called safe.
18. The warning about a coarse tilt table never changes a dose, a blame, the verdict or the exit code.
19. However many regions I list, each is checked against every exposure that reaches it.

## Other rules that a user would notice
- The multiplier already allows for the stretch. A point under the beam gets
  rate × duration × multiplier, and that isn't divided by the stretch as well.
- An angle between two rows of the table is interpolated. Beyond the table an exposure is an error,
  since a guess could be too low. Negative angles aren't mirrored.
- An exposure of 0 s can earn the warning. One that stops the check can't, nor can any after it. The
  warning comes after the line that says a search was cut short, and lists no calls or loops.
- A dose equal to the budget isn't too much.
- Footprints that only touch don't overlap, since a footprint leaves out its rim.
- A script that reaches its end gets the exact answer, however long that takes. A stopped script's
  search is limited, since it can't be safe anyway. Picking out each region's exposures is outside
  that limit, which would otherwise hide late overdoses.
- A mistake in syntax or in a name refuses the whole script, even in a branch that's never run. A
  wrong value, such as a division by zero, stops it only when it's reached.
- `expand` lists what a stopped script did until then, and exits with 3.
- A stopped script's regions are "unknown" unless they're over budget, and have no peaks.
- The regions of a stopped script share `--max-search` equally, whatever their order. Then those
  that needed more share the same amount again.
- Iterations, exposures and actions are counted from 1. A `while` loop's test belongs to the
  iteration that it's for.
- A quote leaves out the blanks at each end of its line. They don't count toward its 200 characters,
  and don't earn a `...`.
- An overdose lists every call and loop around it. A stop lists the ten at each end of a long chain.
- An overdose shows the region's hottest point just after that exposure, and the five largest shares
  of its dose. There's a share for each aim point and beam, and of equals the one that first covered
  the point leads. An aim point includes the offset, and is named by the first region that holds it.
- Shares and beams are put in order by their exact doses, and not by the rounded ones.
- An exposure of 0 s needs a beam like any other. It has a share, but a beam that gave the point no
  dose isn't in the `By beam` line.
- A beam's name may be a keyword, such as `tilt`. A script's other mistakes are reported before a
  beam that the setup lacks.
- `beam diameter` in a script is a mistake, for both commands.
- Regions may overlap, and each is checked by itself.
- A loop's count, range or list is worked out once.
- The error for a range that steps away from its end is at the loop's `for`. It has the calls and
  loops around it, but no iteration of its own.
- A procedure's variable may hide a global. No other name may be declared twice in one scope, or
  hide an outer one.
- `%` has its divisor's sign, `round` takes a half away from zero, and comparisons take only numbers.
- Coordinates are within ±10,000 µm, tilts within ±90°, and exposures from 0 to 86,400 s. A diameter
  or a radius is above 0 and at most 10,000 µm, the rate above 0 and at most 100,000, and a stretch
  or a multiplier above 0 and at most 100. Blocks nest 100 deep in the source, and parentheses 99.
- A setup needs at least one beam, one tilt row and one region, in any order.
