# Notes

## Rules that must always hold
1. A page that's written in several samples counts once in their combined interval.
2. A newly mapped page counts as changed, whatever its marker says. A page is newly mapped if a checkpoint would have to hold it now, and didn't at the last sample. So reserved space counts once it's touched, and a private page of a file once it's modified.
3. The contents of my simulation's memory are never read.
4. If the self-test shows that the markers don't work, I get no estimate of change. I still get the state's size and a plan for full checkpoints, with a failing exit code.
5. Memory whose markers are known to miss writes is never called stable. That doesn't reach writes that the tool can't place: a device's to private memory, or one between a page's read and the clear.
6. I'm never told to save only the changes when full checkpoints would lose less time.
7. My simulation is never stopped or signaled, and no other program is measured in its place.
8. A freed page counts only in the intervals that end while it's there.
9. If my simulation repeats one cycle, and the watch covers four rounds or more, "Each save" is no more than the table's largest "At most", wherever the watch stops. That's for watches of two samples or more, in which no write was missed.
10. Steady change is planned at its whole rate, up to the largest state seen, whatever scratch comes and goes or is freed meanwhile. That covers writes that spread through memory that stays mapped, and new data that outlasts the watch.
11. The incremental plan's "Each save" is never less than "Changed" in any row that's no longer than its interval. That goes by the table as it's printed.
12. A shared page counts once however many of my processes hold it, and two different pages never count as one. That doesn't reach files that show the same device and inode.
13. Every sample in the report has all of my processes in it.
14. A watch that's refused at the start has cleared none of my processes' markers.
15. Only `--skip-zeros` leaves out zeros or mentions them, and it never leaves out a page that holds any data. Where the kernel can find zeros, a private page that's only ever its page of zeros, or not there, is then in no size, table, region or plan. A page that was left out is newly mapped once it holds data.
16. A private page that my simulation has written, and holds at one address throughout a sample, is never left out, even in swap. So an array that's moved while it's read may be missing from that sample. README.md gives the one case in which the kernel's answers can't show a page that stays put.

## Other rules

### Watching
- A watch ends with the sample that ends closest to `--for`.
- The tool rests for at least as long as a whole sample took to read, so samples may be longer than `--every`.
- SIGTERM cuts a watch short as Ctrl-C does. The end of a main thread counts as an exit, since /proc shows no mappings after that. The note on an exit or an exec names the process, if there are several.
- A watch that's cut short before its first sample, or loses access while the program still runs, gives no report and exits with 1.
- An ID given twice is a wrong command line. If any ID would be refused alone, the whole watch is refused in the same way, naming it.
- If the self-test fails, a thread's ID is refused only among several IDs.
- A disk speed that ends in a lower-case b, such as 10Gb, is refused.

### Pages and regions
- Reserved space that has only been read doesn't count where the kernel answers the read with its huge page of zeros and shows that as a file's page, as only some kernels do.
- A shared or hugetlb page counts as changed in every sample that begins or ends that way, and a note gives the most that there was of such memory.
- A shared page keeps its history when its mapping moves. A private page that takes its address is a new page.
- Regions describe the pages that were there at the last sample. If a page was freed and came back, only its changes since then decide its kind.
- A shared page is listed under the first process given that has it at the last sample, at its lowest address there. Regions of equal size go by the order given, then by address.
- The table of processes is in the order given, and has a row for shared memory only if there ever was any. Shared memory that can't be placed, such as a device's, is in that row, once for each mapping of it.

### Plans
- Plans use round intervals from 1 s to 7 days.
- Inside the watch, a save is the largest mean share that changed in its interval or a shorter one, taken of the largest state, but no more than changed in any stretch.
- Beyond the length of the watch, a save is the most that changed in any stretch of it, and each further half watch adds what a stretch of half the watch missed, on average. The report says "That matters" if the recommended style depends on what's added, which has two parts:
  - Old pages have been there since the watch began. A stretch misses those that it held unchanged, if they changed before or after it.
  - New pages were mapped during the watch. A stretch misses those that it held unchanged, and they count at no less than the rate at which they came in the slower half of the watch. Of the first half's, only those that lasted for over half of the watch count toward that rate.

### The report's notes
- Notes come in this order: a watch that was cut short, nothing changed, shared or hugetlb memory, a device, scans, a burst, zeros.
- If no page counted as changed in the whole job, a note says "Nothing changed at all". If only shared or hugetlb pages did, it says "Nothing changed outside shared and hugetlb memory" instead. Both say to check that the simulation is running.
- The note on a device names the first process that uses one.
- The note on a burst is printed if the report says "That matters", and a row of half the samples or fewer prints the same "At most" as the last row.
- The note on zeros goes by the whole job, at the baseline or any one reported sample. It doesn't include pages that wouldn't have counted anyway, nor any that are freed while the sample is taken.
