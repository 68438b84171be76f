# pagechurn

Measures which memory pages a running simulation rewrites, to show whether saving only the changes
would make its checkpoints cheaper. It clears Linux's page-written (soft-dirty) markers through
/proc, reads them back, and repeats. It doesn't stop the simulation or read its memory.

## Running it

    stet build    # writes tmp/main, which needs tmp/main.foreign beside it
    tmp/main self-test
    tmp/main watch $PID --every 10s --for 1m --disk-speed 200MB --failure-every 2d

Run it as the user who owns the process, once the simulation has settled, and if you can, for longer
than you'd leave between checkpoints. Ctrl-C reports on the samples so far. `watch --help` lists the
options. This is part of a report on a test workload:

    Between saves   Changed  Of the state   At most
              2 s  24.1 MiB          0.1%  24.1 MiB
             18 s  24.1 MiB          0.1%  24.1 MiB

    Constantly rewritten: 24.1 MiB in 17 regions
        16.0 MiB  7f41bb500000-7f41bc500000  [anonymous]
    Stable: 16.0 GiB in 1 region
        16.0 GiB  7f3dbb300000-7f41bb300000  [anonymous]

    Style        Best interval  Each save   On disk  Lost per week
    full                 1.5 h   16.0 GiB  16.0 GiB          5.4 h
    incremental         20 min   24.1 MiB  16.5 GiB          1.4 h

    Recommended: save only the changes every 20 min, and everything once in 20 saves.
    That wins back 3.9 h a week.
    The change over 20 min is extrapolated. Watch for longer to measure it.

"Changed" is the mean over every stretch of that length. Time is lost to saving, restarting and
repeating work, by Daly's model of random failures.

The kernel needs `CONFIG_MEM_SOFT_DIRTY`, and each watch begins with the self-test. The exit code is
0 after a report, 1 if the process couldn't be sampled, 2 for a wrong command line, and 3 if the
markers don't work.

## What it costs, and what it can't see

With a 16 GiB simulation, the tool took 60 MB, and 0.13 s of CPU for each sample. The simulation
takes one extra page fault for each page that it writes in a sample.

- No watch can settle what happens beyond it. A longer interval starts from the most that was seen to
  change, and adds change that was still spreading (NOTES.md has the rule). So watch four rounds or
  more of your simulation's cycle. With fewer, a burst can look like spreading, and a phase that
  wasn't seen isn't planned for. Scratch that's used only once is taken to be in every save, and
  scratch that's larger than the state's own growth can hide up to half of that growth.
- A write is missed if it falls between a page's read and the clear that follows the scan. The report
  warns if scans take over 5% of the time.
- The kernel marks all of a transparent huge page, and all of a mapping that grows, so those are
  overcounted.
- Markers miss what a GPU or a network card writes, and writes to a shared page by a process that
  doesn't have it mapped at either end of the sample.
- It watches one process. For an MPI job, watch one rank, and give its share of the disk's speed.
- Nothing else, such as CRIU, should clear the markers meanwhile. A second run of this tool is refused.

## What's proved, and what's tested

Proved:
- When scans are combined, an interval's pages are exactly those that were written, untracked or new
  in any of its samples and are still there, and each counts once. Making the scans, and averaging
  and printing the counts, are only tested.
- Sampling starts only after the self-test has passed. That the self-test notices broken markers is
  only tested.
- A page-table entry is never taken as clean if its marker is set, or if it's hugetlb memory, or
  shared memory that's mapped more than once. Telling the kinds of mapping apart is only tested.
- The incremental plan's save is never less than "Changed" in a row of the table that's no longer
  than its interval. Working out the rows, and rounding both for print, are only tested.
- Of the two plans, the incremental one is chosen only if its predicted loss is smaller, and always if
  it's smaller by an hour a week. The predictions are only tested, against simulated failures.

Only tested: regions, extrapolation, and the system calls in src/kernel.c, which is in C because Stet
can't open pagemap. A trace of those calls checks that no memory is read and no signal is sent.
Generated simulations check that a cycle's save is within the table's largest "At most", and that a
steady sweep keeps spreading whatever scratch comes and goes.

test/watch.py runs the built tool on a real process. On a kernel with no soft-dirty markers, it
preloads a stand-in that makes them from userfaultfd's write protection. **So far it has only been run
that way.** On a kernel that has the markers, the same script uses them.
