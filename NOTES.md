# Notes

## Open questions
- **Which pages are "newly mapped"?** Taken as pages that a checkpoint would have to hold now, and didn't at the last sample. So address space that's only reserved counts once it's touched, and a private page of a file counts once it's modified. Otherwise a terabyte that's reserved and never used would swamp the estimate.
- **Does a page that's written and then freed count?** Only for the intervals that end while it's still there, since a checkpoint can't save a page that has gone.
- **What may be said when the self-test fails?** The size of the state and a plan for full checkpoints aren't estimates of change, so they're still given, with a failing exit code.

## Rules that must always hold
1. A page that's written in several samples counts once in their combined interval.
2. A newly mapped page counts as changed, whatever its marker says.
3. The contents of my simulation's memory are never read.
4. If the self-test shows that the markers don't work, I get no estimate of change.
5. Memory whose markers are known to miss writes is never called stable.
6. I'm never told to save only the changes when full checkpoints would lose less time.
7. My simulation is never stopped or signaled, and no other program is measured in its place.
