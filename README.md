# pagechurn

A long simulation saves checkpoints, so that it can restart after a failure. pagechurn measures which
memory pages a running simulation rewrites, to show whether saving only the changes would be cheaper
than saving everything. Given your disk's speed and how often you expect a failure, it recommends which
to do, and how often.

It runs on Linux. It clears the kernel's page-written (soft-dirty) markers through /proc, reads them
back, and repeats. It doesn't stop the simulation or read its memory.

**It hasn't yet been tried with a kernel's real markers, or by an ordinary user.** So far it has been
run as root, with a stand-in for the markers.

## An example

You need Stet and a C compiler. These commands build the tool, and watch a small simulation that has
256 MiB of tables and keeps rewriting a 16 MiB array. The simulation ends by itself after 15 seconds.

    stet build    # writes tmp/main, which needs tmp/main.foreign beside it
    cc -O2 -o tmp/simulation test/support/simulation.c
    sleep 15 | tmp/simulation tables:256 hot:16 &
    sleep 2
    tmp/main watch $! --every 1s --for 8s --regions 1 --disk-speed 8MB --failure-every 1d

If the markers work, you get a report like this one. The small figures vary from one machine to another.

    Watched process 29798 for 8 s, in 8 samples of 1 s.
    Its state, which a full checkpoint saves, was at most 272.1 MiB.

    Between saves   Changed  Of the state   At most
              1 s  16.1 MiB          5.9%  16.1 MiB
              2 s  16.1 MiB          5.9%  16.1 MiB
              4 s  16.1 MiB          5.9%  16.1 MiB
              8 s  16.1 MiB          5.9%  16.1 MiB

    Constantly rewritten: 16.1 MiB in 16 regions
        16.0 MiB  101000000000-101001000000  [anonymous]
    Sometimes rewritten: 0 B in 0 regions
    Stable: 256.0 MiB in 1 region
       256.0 MiB  100000000000-100010000000  [anonymous]

    Style        Best interval  Each save    On disk  Lost per week
    full                45 min  272.1 MiB  272.1 MiB          4.9 h
    incremental         15 min   16.1 MiB  578.3 MiB          1.9 h

    Recommended: save only the changes every 15 min, and everything once in 20 saves.
    That wins back 3.1 h a week.
    The change over 15 min is extrapolated. Watch for longer to measure it.

- The *state* is the memory that a full checkpoint saves. Reserved space is part of it only once it has
  been read or written.
- The first table goes by *stretches* of consecutive samples. "Changed" is the mean over every stretch of
  a row's length, and "At most" is the largest. Rows are labeled by the samples' median length.
- A page is constantly rewritten if it changed in at least nine samples out of ten, and stable if it
  changed in none.
- The second table has the best plan of each style. Time is lost to saving, restarting and repeating
  work, by Daly's model of random failures.
- If the tool sees a reason why its numbers may be off, the report ends with a note on it.

### If your kernel has no markers

The kernel needs `CONFIG_MEM_SOFT_DIRTY`. Each watch begins with a self-test of the markers, and
`tmp/main self-test` runs that alone. If it fails, the example gives only the state's size and a plan for
full checkpoints, and exits with 3:

    The page-written markers don't work here: pages that were written weren't marked (the kernel needs CONFIG_MEM_SOFT_DIRTY).
    So no estimate of change is made.
    The state, which a full checkpoint saves, is now 272.1 MiB.

    Style  Best interval  Each save    On disk  Lost per week
    full          45 min  272.1 MiB  272.1 MiB          4.9 h

On Linux 6.7 or later, you can still try the example with the tests' stand-in, which is how the whole
report above was made. The stand-in only suits the tests' own simulations, so don't measure yours with it.

    cc -O2 -shared -fPIC -o tmp/markers.so test/support/stand_in_markers.c
    sleep 15 | LD_PRELOAD=$PWD/tmp/markers.so tmp/simulation tables:256 hot:16 &
    sleep 2
    LD_PRELOAD=$PWD/tmp/markers.so tmp/main watch $! \
      --every 1s --for 8s --regions 1 --disk-speed 8MB --failure-every 1d

## Watching your own simulation

Run the tool as the user who owns the process, once the simulation has settled. If you can, watch for
longer than you'd leave between checkpoints. This watches every cp2k process for an hour, for a disk that
writes 200 million bytes a second and a failure every two days:

    tmp/main watch $(pgrep -x cp2k) --for 1h --disk-speed 200MB --failure-every 2d

By default, samples last 10 seconds and a watch 10 minutes. `tmp/main watch --help` lists the options. If
you press Ctrl-C, or a process ends or starts another program, you get a report on the whole samples so far.

The exit code is 0 after a report, 1 if a process couldn't be sampled, 2 for a wrong command line, and 3
if the markers don't work. If the report can't be written, it's 101, or 141 for a closed pipe.

### Several processes

Several IDs are watched as one job, as if one process held all of its pages, so give the disk speed
and the fixed cost of the whole job. A shared page counts once. Each region has its process's ID, and
another table shows each process's private memory, and then all that's shared:

    Process  State at most  Changed per sample
       4101      272.0 MiB            16.0 MiB
       4102      272.0 MiB            16.0 MiB
     shared      256.0 MiB           256.0 MiB

The watch stops when any of the processes ends, and is refused if any of them would be.

### Leaving out zeros

If your checkpoints don't write pages that hold only zeros, add `--skip-zeros`. A private page that's
known to be zeros is then in no size, table, region or plan. It's newly mapped once it holds data, and
freed if it goes back to zeros. The report ends with the most that this took off the state in any one
sample, even if that's 0 B or the self-test fails:

    Note: Up to 960.0 MiB of zeros is left out.

## What it costs

With a 16 GiB simulation, the tool took 110 MB, and up to 0.3 s of CPU for each sample. The simulation
takes one extra page fault for each page that it writes in a sample.

Shared memory is read in every process that has it, so 256 ranks that each held the same 1 GiB took 4 s
a sample. Each process takes three open files, so a hard limit of 1,024 allows about 330. If shared
mappings keep being replaced, the tool's memory keeps growing. With 2,000 of them, it passed 230 MB in
657 samples.

With 16 GiB of data, `--skip-zeros` added 0.06 s of CPU to each sample, and less with as many zeros.
Where every other page was zeros, it added 0.3 s and 390 MB. That time is part of the scan, which is the
tool's pass over a process's page table.

## Limits

### Those that most simulations meet

- **No watch can settle what happens beyond it.** A longer interval starts from the most that was seen
  to change, and adds change that was still spreading (NOTES.md has the rule). So watch four rounds or
  more of your simulation's cycle. With fewer, a burst can look like spreading, and a phase that wasn't
  seen isn't planned for. Scratch that's used only once is taken to be in every save.
- **Four rounds are enough only if the watch has two samples or more, and no write was missed.** One
  sample can't tell a cycle from a sweep, so its change is taken to keep spreading. And if part of a burst
  is missed, that part looks new when it's next seen. If that decides the style, and half of the watch
  shows the same "At most" as all of it, a note says to raise `--every` and `--for`.
- **Plans are for the largest state that was seen.** They don't allow for a state that grows after the
  watch, as when a matrix of zeros is filling up, and the report doesn't warn that it's growing.
- **New data that lasts for over half of the watch is taken to keep coming,** as fast as in the slower
  half, up to the largest state that was seen. So data that's freed a little later than that is planned
  as if it stayed, and an early allocation can look steady if scratch comes later. Data that comes in
  steps can be short by up to one step in each half, so watch for many of them.
- **A write is missed if it falls between a page's read and the clear** that follows its process's scan.
  The report warns if any one process's scans take over 5% of the time. Each process is read and cleared
  before the next is read, so a sample isn't of one instant.
- **Some writes are overcounted.** The kernel marks all of a transparent huge page, and all of a mapping
  that grows.
- **All shared and hugetlb memory counts as changed,** since markers miss writes to it. That's so even
  if nothing writes to it, or it has been made read-only, and there's no option to vouch for it. So large
  shared tables rule out saving only the changes.
- **Markers miss what a GPU or a network card writes** to private memory, which can then be called stable.
- **The tool sees only this machine's ranks.**

### Those of `--skip-zeros`

This option reads no memory either. It asks the kernel which private pages are mapped to the kernel's own
page of zeros. Those are pages that have been read, but not written, since they were allocated or given
back, as by `MADV_DONTNEED`. Every other page counts as it does without the option, so the state can still
be larger than your checkpoints, and a small size in the note is the only hint.
- **Zeros that were written count,** as after `memset`, Fortran's `A = 0`, or a `calloc` that reuses memory.
- **All of a transparent huge page counts** if any part of it was written. Many machines use those pages
  by default, so a sparse matrix can count in full.
- **All pages count before Linux 6.7,** or if the kernel won't answer. The note then says 0 B, and
  doesn't say why.
- Pages count if the kernel gave them memory of their own, as for `mlock` or `MAP_POPULATE`.
- Pages in swap count, and so does all shared and hugetlb memory. Zeros that are freed and
  write-protected during a sample count too, if their mapping has pages in swap.

Zeros that are left out still have to be scanned, so they lengthen the time in which writes are missed.

### Rarer ones

These are about running the tool:
- If the tool stalls or is suspended, all of that time counts as one ordinary sample, and no note says
  so. The simulation then seems to change faster than it does, which can turn the advice.
- Nothing else, such as CRIU, should clear the markers meanwhile. A second run of this tool is refused,
  unless it has a /proc of its own, as in another container. So is a thread's ID.
- SIGHUP ends the tool with no report, so use `nohup` if your terminal may close.

These can make the state too small, and no note says so:
- A shared page is in the state only while it's in a watched process's page table. So it's missing if the
  kernel has swapped it out or written it back, or if only other processes have used it, such as a
  watched child's parent. A view of a file or segment that was opened only for reading doesn't count.
- A private, unmodified view of a file is in no size. That includes a memfd, though memory holds the only
  copy of its data.
- A private page is known by its address. So an array that's moved while it's being read, as by
  `realloc`, can be missing from that one sample.
- Shared pages are the same if they have the same offset in the same file or System V segment. A file
  is known by the device and inode that smaps shows, and not by its name, and a segment by its ID and
  IPC namespace. Two files that show the same numbers, as they can in two Btrfs subvolumes, are taken
  for one.

These can make the state too large:
- Private pages of different processes are different, even at one address or after a fork. So don't
  give two processes that have one address space, by `CLONE_VM` or `vfork`. They aren't refused, but their
  memory would count twice, and each clear would hide writes from the other's scan.
- Where nothing shows that two shared pages are the same, both count. That's so for a device, for the
  kernel's own objects, such as an io_uring, and for files in /dev outside shm/ and hugepages/.

These arise only if the simulation write-protects its own memory by userfaultfd:
- Untouched space still isn't state, in any report, but it looks like pages in swap. With
  `CAP_SYS_ADMIN`, as for root, the kernel tells them apart. Otherwise that space is left out only if
  nothing in its mapping is in swap, and **all of it counts if anything is.**
- Since data can leave RAM meanwhile, such a mapping is read twice. A write-protected page of data is
  missed only if it's out of RAM both times, while its mapping shows no swap, as it could be if a driver
  has moved it to a GPU.

## What's proved, and what's tested

The rules' numbers are those of NOTES.md, and src/change.stet defines change for the proofs. The
proofs cover the runs that don't panic, and they trust the kernel and src/kernel.c, which is in C because
Stet can't open pagemap.

Two gaps apply throughout. The proofs go by what the kernel answered, and the simulation keeps running
between one answer and the next. And it's only tested that the options that you give are the ones used.

### Proved

- **Scans (2, 5).** A scan finds exactly the pages that are in RAM or in swap.
  It leaves out guard pages, a file's unmodified pages in a private mapping, and
  any shared or inaccessible mapping that /proc lists as empty. It also leaves out a write-protected
  page that's not in RAM, if the kernel shows that it's untouched, or hides that and showed no swap in
  its mapping. That holds for each page about which the kernel's answers agree during the scan. Shared
  and hugetlb pages are *untracked*, and any other is *written* or *clean*, as its marker says. Reading
  the mappings and their kinds is only tested.
- **Zeros (15).** `--skip-zeros` takes a page out of a scan only if it's private, isn't hugetlb,
  and the kernel said after that scan that it's the page of zeros, or is no longer there, which includes
  a write-protected page that's not in RAM, in a mapping that had no swap. The kernel is asked about
  every such private page, and one is left only if it said that the page is there and isn't zeros, or
  couldn't say. Without the option, none is taken out. The note's size and wording are only tested, and
  so is leaving out zeros when the self-test fails. The rules below are about the pages that are left.
- **The same page (12).** Shared pages of a file or a segment count as one exactly if they're at the
  same place in the same one. Any other page is known by its process and its address, and a private
  page is never taken for a shared one. A sample has a page exactly if the scan of some mapping found
  it. Working out a mapping's file and offset from /proc, and telling a device from a file, are only
  tested.
- **Whole samples (13).** Each sample is made of one reading of each process, and nothing else.
- **Refusals (14).** No markers are cleared until every process has been read and locked, and none is
  a thread. A process that ends, or is denied, just after that can still fail the watch after others
  have been cleared.
- **The table (1, 2, 8).** Every whole sample is counted. A stretch's pages are exactly those that
  were written, untracked or new in any of its samples and are there at its end, and each counts once.
  "Changed" is the mean over every stretch of that length, rounded up to a page, and "At most" is the
  largest. The other two columns, and turning a row into text, are only tested.
- **Regions (5).** A page is stable exactly if it was there and tracked all along, and clean in every
  sample. So a page whose writes the markers missed can be called stable. Each of the three totals is
  the size of all the pages of its kind, and a listed region has only such pages. Counting the regions,
  picking the largest, naming them, choosing the process for a shared page and turning them into text
  are only tested.
- **Plans (11).** They're for the largest state that any scan found, the first included. No other
  round interval has a smaller predicted loss than a plan's. The incremental plan's save is never less
  than "Changed" in a row that's no longer than its interval, or is labeled with it. The predictions
  are only tested, against simulated failures, and so is the plans' table.
- **Advice (6).** The printed advice has the style and the interval of one of those two plans. It's to
  save only the changes only if that's predicted to lose less, and always if it's less by an hour a
  week, except that nothing is recommended if the chosen plan would lose over 99% of the time. Rounding
  the interval for print, and the rest of the wording, are only tested.
- **The self-test (4).** Sampling starts only after it has passed. If it fails, and every process
  can be read, the tool prints only why and the report that needs no markers, and exits with 3. That
  report's size and wording, and that the self-test notices broken markers, are only tested.
- **The processes (7).** A watch looks up only the IDs that it was given, and each only once. It checks
  which program a process is running before each clear of its markers. That this notices every exit and exec
  is only tested, and so is the refusal of a second run.

### Only tested

- **No memory is read and no signal is sent (3, 7).** Traces of the system calls check that for a
  watch that finishes, is interrupted, is refused, or sees an exit or an exec, and for one whose
  self-test fails or that skips zeros.
- **Extrapolation (9, 10).** Generated simulations check that a cycle's save is within the table's
  largest "At most", and that a steady sweep and steady new data go on at their whole rates, whatever
  scratch comes and goes.
- **Reading a mapping again, so that data that has just left RAM isn't taken for untouched space (16).**
  Generated processes change between any two of a fake kernel's answers. Real swap hasn't been tried.
- **The text** of the table and the regions is compared with a plain model's, on generated simulations
  and jobs. So are **the table of processes** and **the note on zeros**.
- **The note that nothing changed** is checked on generated jobs, with and without shared and hugetlb
  memory, and **the note on a burst** against the printed table of generated simulations.
- **Reading one process doesn't delay another's clear,** by a trace. The warning about scans and the
  tool's rest are tried on a fake kernel.
- **Hugetlb and device memory, segments in other containers, and an exec of a setuid program,** are
  tried on a fake kernel.
- **A kernel that can't find zeros** is tried on a fake one, and by making the real request fail.
- **Running as an ordinary user hasn't been tried.** A trace checks only that the tool makes its own
  files in /proc the user's before the self-test opens them.

### Running the checks

`stet prove --thorough` checks the proofs, and `stet test --thorough --scripts` runs the tests. Each
module's own tests are beside it. src/tests/ runs the whole tool on a fake kernel, with a file for each topic.

test/watch.py runs the built tool on a real process, test/job.py on up to 256, test/zeros.py on ones
with empty matrices, and test/protected.py on ones that write-protect their own memory. On a kernel with
no soft-dirty markers, they preload a stand-in that makes them from userfaultfd's write protection. **So
far they have only been run that way.** On a kernel that has the markers, the same scripts use them. The
answers about zeros are always the real kernel's.
