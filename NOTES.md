# Notes

## Open questions
- **Does rule 13 go by the table as it's printed?** Taken so: "Changed" is rounded up to a whole page, and a row counts if it's labeled with the plan's interval. That rounding can raise a plan slightly even when no pages come or go, though such plans were otherwise to stay as they are.
- **Should shared memory that only the simulation writes count as changed?** It does now, because /proc can't show that nothing else writes to it (rule 5). So a large table in a shared mapping, such as a `numpy.memmap` that's opened for writing, makes saving only the changes look worse than it is. The alternative is an option by which you vouch for such memory.
- **Should all of a shared mapping be in the state?** Now only the pages that are in the simulation's page table are, so a shared array that's been swapped out or dropped from it is left out. Counting whole mappings would be safe, but would overstate a large file that's little used.
- **Does rule 5 reach writes that the tool can't place?** Taken not to. A page can be called stable if a GPU or a network card writes it in private memory, or if its only write falls between its read and the clear. The report warns if it sees a device's mapping, or if scans take over 5% of the time. Being sure would mean calling nothing stable beside a device, and stopping the simulation for each scan, against rule 7.

## Rules that must always hold
1. A page that's written in several samples counts once in their combined interval.
2. A newly mapped page counts as changed, whatever its marker says.
3. The contents of my simulation's memory are never read.
4. If the self-test shows that the markers don't work, I get no estimate of change.
5. Memory whose markers are known to miss writes is never called stable.
6. I'm never told to save only the changes when full checkpoints would lose less time.
7. My simulation is never stopped or signaled, and no other program is measured in its place.
8. A page is newly mapped if a checkpoint would have to hold it now, and didn't at the last sample. So reserved space counts once it's touched, and a private page of a file once it's modified.
9. A freed page counts only in the intervals that end while it's there.
10. If the self-test fails, I still get the state's size and a plan for full checkpoints, with a failing exit code.
11. If my simulation repeats one cycle, and the watch covers four rounds or more, "Each save" is no more than the table's largest "At most", wherever the watch stops.
12. Writes that spread steadily through memory that stays mapped are taken to keep spreading, whether or not scratch is there at the last sample.
13. The incremental plan's "Each save" is never less than "Changed" in any row that's no longer than its interval.

## Other rules
- A page is constantly rewritten if it changed in at least nine samples out of ten, and stable if it changed in none. If it was freed and came back, only its changes since then count. Regions describe the pages that were there at the last sample.
- Reserved space counts as touched once it's read, even if it's never written. Where the kernel answers the read with its huge page of zeros, it counts only once it's written.
- The pages of a hugetlb or shared mapping count as changed in every sample that begins or ends that way. The report gives their size.
- The tool rests for at least as long as a sample took to read, so samples may be longer than `--every`. Intervals are labeled by the samples' median length.
- A watch that's cut short, by Ctrl-C, SIGTERM or the process's exit or exec, reports its whole samples and exits with 0. The end of its main thread counts as its exit, since /proc shows no mappings after that. With no sample, or if access is lost while the program still runs, it exits with 1.
- Plans are for the largest state that was seen, and use round intervals from 1 s to 7 days.
- Inside the watch, a save is the largest mean share that changed in its interval or a shorter one, taken of the largest state, but no more than changed in any stretch.
- Beyond the length of the watch, a save is the most that changed in any stretch of it, and each further half watch adds what a stretch of half the watch missed, on average. A stretch misses the pages that it held unchanged, if they changed before or after it. It also misses the state's later growth, up to the amount that it missed from before. The report says so if the recommended style depends on what's added.
- No plan is recommended if it would lose over 99% of the time.
- A disk speed is in bytes. One that ends in a lower-case b, such as 10Gb, is refused.
