# Notes

## Open questions
- **Does rule 21 reach an array that's moved, as by `realloc`, at the moment that it's read?** Taken not to. A private page is known by its address, so it's freed at the old one and new at the next sample. Following it would take stopping the simulation, which rule 7 forbids.

## Rules that must always hold
1. A page that's written in several samples counts once in their combined interval.
2. A newly mapped page counts as changed, whatever its marker says.
3. The contents of my simulation's memory are never read.
4. If the self-test shows that the markers don't work, I get no estimate of change.
5. Memory whose markers are known to miss writes is never called stable. That doesn't reach writes that the tool can't place: a device's to private memory, or one between a page's read and the clear.
6. I'm never told to save only the changes when full checkpoints would lose less time.
7. My simulation is never stopped or signaled, and no other program is measured in its place.
8. A page is newly mapped if a checkpoint would have to hold it now, and didn't at the last sample. So reserved space counts once it's touched, and a private page of a file once it's modified. A page that `--skip-zeros` left out counts once it holds data.
9. A freed page counts only in the intervals that end while it's there.
10. If the self-test fails, I still get the state's size and a plan for full checkpoints, with a failing exit code.
11. If my simulation repeats one cycle, and the watch covers four rounds or more, "Each save" is no more than the table's largest "At most", wherever the watch stops. That's for watches of two samples or more, in which no write was missed.
12. Writes that spread steadily through memory that stays mapped are taken to keep spreading, whether or not scratch is there at the last sample.
13. The incremental plan's "Each save" is never less than "Changed" in any row that's no longer than its interval. That goes by the table as it's printed.
14. A shared page counts once however many of my processes hold it, and two different pages never count as one. That doesn't reach files that show the same device and inode.
15. Every sample in the report has all of my processes in it.
16. A watch that's refused at the start has cleared none of my processes' markers.
17. A page that holds any data is never left out as zeros.
18. Without `--skip-zeros`, no page is left out as zeros, and no report mentions them.
19. Steady new data that outlasts the watch is planned at its whole rate, whatever is freed meanwhile, up to the largest state seen.
20. With `--skip-zeros`, where the kernel can find zeros, a page that's only ever its page of zeros, or not there, is in no size, table, region or plan.
21. A private page that my simulation has written, and holds throughout a sample, is never left out, even in swap. README.md gives the one case in which the kernel's answers can't show such a page.

## Other rules
- With `--skip-zeros`, a private page that's known to hold only zeros at a sample or the baseline isn't there. It's newly mapped once it holds data, and freed if it goes back to zeros. Zeros that were written count as data. Shared and hugetlb pages are never left out.
- With `--skip-zeros`, every report ends with the note on zeros, even for 0 B or after a failed self-test. Its size is the most that the option took off the whole job's state at the baseline or any one reported sample. So it doesn't include pages that wouldn't have counted anyway, nor any that are freed while the sample is taken.
- A view of a file or a segment that was opened only for reading holds no shared page. A file is known by its device and inode.
- If the self-test fails, a thread's ID is refused only among several IDs.
- A shared page keeps its history when its mapping moves. A private page that takes its address is a new page.
- With several IDs, a table has a row for each process's private memory, in the order given, and one for all shared memory if there ever was any. Shared memory that can't be placed, such as a device's, is in that last row, once for each mapping of it.
- A shared page is listed under the first process given that has it at the last sample, at its lowest address there. Regions of equal size go by the order given, then by address.
- Each process is read and cleared before the next is read. The warning about scans goes by the process that's worst off, and the note on a device names the first that uses one.
- An ID given twice is a wrong command line. If any ID would be refused alone, the whole watch is refused in the same way, naming it.
- A page is constantly rewritten if it changed in at least nine samples out of ten, and stable if it changed in none. If it was freed and came back, only its changes since then count. Regions describe the pages that were there at the last sample.
- Reserved space counts as touched once it's read, even if it's never written. It counts only once it's written with `--skip-zeros`, or where the kernel answers the read with its huge page of zeros and shows that as a file's page, as only some kernels do.
- Untouched space isn't state, even if it's write-protected by userfaultfd, with or without `--skip-zeros` and whether or not the self-test passes. Where it can't be told from pages in swap, it counts.
- The pages of a hugetlb or shared mapping count as changed in every sample that begins or ends that way, and there's no option to vouch for them. The report gives their size.
- If no page counted as changed in the whole job, a note says "Nothing changed at all". If only shared or hugetlb pages did, it says "Nothing changed outside shared and hugetlb memory" instead. Both say to check that the simulation is running.
- The tool rests for at least as long as a whole sample took to read, so samples may be longer than `--every`. Intervals are labeled by the samples' median length.
- A watch that's cut short, by Ctrl-C, SIGTERM or any process's exit or exec, reports the samples that were whole for all and exits with 0. Its note names the process, if there are several. The end of a main thread counts as an exit, since /proc shows no mappings after that. With no sample, or if access is lost while the program still runs, it exits with 1.
- Plans are for the largest state that was seen, and use round intervals from 1 s to 7 days.
- Inside the watch, a save is the largest mean share that changed in its interval or a shorter one, taken of the largest state, but no more than changed in any stretch.
- Beyond the length of the watch, a save is the most that changed in any stretch of it, and each further half watch adds what a stretch of half the watch missed, on average. A stretch misses the pages that it held unchanged, if they changed before or after it. The report says so if the recommended style depends on what's added.
- In what's added, newly mapped pages count at no less than the rate at which they came in the slower half of the watch. Of the first half's, only those that lasted for over half of the watch count toward that rate.
- If the report says "That matters", and a row of half the samples or fewer prints the same "At most" as the last row, a note says that a burst may only seem to spread. It comes after any note on scans, and before any on zeros.
- No plan is recommended if it would lose over 99% of the time.
- A disk speed is in bytes. One that ends in a lower-case b, such as 10Gb, is refused.
