# Notes

## Open questions about the spec
- **Does the multiplier already allow for the stretch?** We assume so. A point under the beam gets
  rate × duration × multiplier, and that isn't divided by the stretch as well.
- **What about an angle that the table doesn't list?** Between two rows it's interpolated. Beyond the
  table an exposure is an error, since a guess could be too low. Negative angles aren't mirrored.
- **Is a dose equal to the budget too much?** No. The spec says "exceeds".
- **Do footprints that only touch overlap?** No. A footprint leaves out its rim.

## Rules that must always hold
1. If any point of a region gets more than its budget, my script isn't called safe.
2. Dose adds up wherever footprints overlap, whichever region each shot was aimed at.
3. Exposures on separate spots never add together, so an overdose that's reported is real.
4. The exposure that's blamed is the first to take the region over its budget.
5. The report names that exposure's statement, the calls that led there, and the iteration of every
   loop around it.
6. A runaway script is stopped, and a script that didn't reach its end is never called safe.
7. The moves and exposures are listed in the order that the script makes them, with none left out.
