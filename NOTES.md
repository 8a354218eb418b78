# Notes

## Open questions
- **How many starters?** SPEC.md speaks of one jar and one household, so a server keeps one.
- **What is a sustained fall?** SPEC.md gives no numbers. Here it's 5% of the height, for an hour.
- **What if a feeding comes after the top, but before the fall is sustained?** Here that cycle is
  cut short, so a baker who always feeds right at the top teaches the service nothing.

## Rules that must always hold
1. A reading never counts toward two feedings.
2. My starter's rise is measured from where it stood after this feeding, not an earlier one.
3. I'm never told that it has peaked until it has been seen to fall and stay down.
4. Stirring the jar, or a brief spike from the sensor, never makes a peak.
5. A cycle that I cut short by feeding again never counts as a time to peak.
6. A peak window comes only from the observed peaks of similar feedings.
7. What the service has acknowledged is never lost or overwritten.
