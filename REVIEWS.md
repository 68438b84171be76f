# Reviews

Each review describes the commit that it names. Their bugs have since been fixed, or for a watch of one
sample, made a stated limit. So have the second review's first two gaps. The other gaps stand.

## 2027-01-08, of 6207509 (`--skip-zeros`)

### Bug: zeros that are freed while a sample is taken count as data
**Input.** A has 256 MiB of tables and a 16 MiB array, as in the ticket. It also keeps allocating and
freeing an empty matrix, which it never writes:

    for (;;) {
      volatile char *matrix = calloc(960 << 20, 1);
      for (long at = 0; at < 960 << 20; at += 64) (void)matrix[at];
      /* Rewrite the array every 20 ms, for 200 ms. */
      free((void *)matrix);
    }

Run `watch A --skip-zeros --every 1s --for 32s --disk-speed 8MB --failure-every 1d` several times.

**Right answer.** The state is 272.1 MiB, and the advice is to save only the changes every 15 min,
which wins back 3.1 h a week. At every instant, each of the matrix's pages is either the kernel's page
of zeros or not there, so the ticket and NOTES.md put it in no size, table or plan. It's among the
zeros that README.md says the tool can be sure of, and under none of the limits that it lists for them.

**What it did.** 7 runs of 12 were right. The others gave a state of 336.1 MiB (twice), 656.1 MiB,
812.7 MiB and 1.2 GiB, and the last three advised saving **everything**, every 1 h or 1.5 h. None had a
note about its scans, and all ended with "Up to 960.0 MiB of zeros is left out."
- One sample is enough. In a run without the tables, the 1 s row had 46.1 MiB changed and 976.1 MiB at
  most, where both should be 16.1 MiB. Full saves lost 9.3 h a week, and not 1.5 h.
- With one mapping that's given back by `MADV_DONTNEED` and read again, 6 runs of 10 gave the wrong
  style. With a matrix of 3,840 MiB that's kept for 3 s, and `--for 2m`, 2 runs of 3 did.
- It happens after a failed self-test too, with no stand-in. For the loop alone, whose state is 100 KiB,
  2 runs of 200 gave 128.1 MiB and 576.1 MiB, with 0 B in the note.

### For the owner to decide
README.md or NOTES.md names each of these gaps. Each was tried, and could mislead a user.
1. **Zeros that were written count as data** (the open question in NOTES.md). If case 1's matrix is
   filled with zeros, the option still promises 5.9 h a week, which is what the ticket complains of.
   The only hint is 0 B in the note.
2. **Transparent huge pages can defeat the option.** A 960 MiB matrix with one byte in each 2 MiB counts
   in full, though only 1.9 MiB of its 4 KiB pages hold data. Many machines use those pages by default.
3. **A kernel that can't find zeros looks like a process that has none.** With the request made to fail,
   as before Linux 6.7, case 6 gives 1.0 GiB and "Up to 0 B", and doesn't say why.
4. **A matrix that's filling up is planned at its present size.** Beside 272 MiB of data, 960 MiB that
   fills at 2.5 MiB/s gets full saves of 351.1 MiB every 45 min. By the first save, the state would be
   1.2 GiB. The report warns that the change is extrapolated, but not that the state is growing.
5. **Zeros lengthen the time in which writes are missed.** With 16 GiB of them and `--every 1s`, 59.5 MiB
   of a 256 MiB sweep was called stable. The warning about scans was printed.
6. **Shared pages that were written back and dropped vanish.** A 256 MiB shared file that the process
   had filled was in no size after `MADV_PAGEOUT`, and there was no note.
7. **Two processes with one address space aren't refused.** With `CLONE_VM`, 272 MiB counts as 544 MiB,
   and the second's copy of the rewritten array is called stable, with no note. A parent and its forked
   child count twice too.

### What else was tried, and was right
- The ticket's six cases at full size, and case 5 with a failed self-test.
- 511, 512, 513 and 1,024 runs of zeros in a mapping. Zeros that are inaccessible, and a private
  /dev/zero. Files with odd names, each with overlapping shared views and a private one.
- A matrix that goes from zeros to data and back, watched for five lengths of time (rules 11 and 13).
- A rank killed at a random moment, 40 times. Ctrl-C, SIGTERM, a stall of the tool, a second run, the
  tool watching itself, a kernel thread, and extreme or malformed options.
- 400 processes, 60,000 mappings, and a sparse 1 TiB. 256 GiB of zeros took 3 s a sample and 1 GB.

This kernel has no soft-dirty markers, so watches used the tests' stand-in. That inflates the state of
a sparse mapping (32 GiB for 80 MiB), so that size was checked without it. Real markers, swap, hugetlb
memory, devices, containers and an ordinary user weren't tried.

## 2027-01-08, of fbc8a14 (plans, and what counts as state)

This review looked where the one above didn't. Unless it says otherwise, a run is
`watch A --every 1s --for 32s --disk-speed 8MB --failure-every 1d`.

### Bug 1: data that steadily replaces freed data is planned at half its rate
**Input.** A keeps the latest 1,024 frames of a trajectory, of 1 MiB each. It has no scratch, and its
state doesn't grow. Once all the frames are filled, it runs:

    for (long step = 0;; step++) {
      sleep(2);
      char *frame = malloc(1 << 20);  /* It gets a mapping of its own. */
      memset(frame, 1, 1 << 20);
      free(frames[step % 1024]);
      frames[step % 1024] = frame;
    }

**Right answer.** Save everything every 1.5 h, which loses 9.5 h a week. The table of change is a
straight line, of 1 MiB in each 2 s, so a save after 15 min holds 450 MiB. A watch of 15 min measured
450.1 MiB. A process that rewrites its oldest frame in place gets the very same table, and that advice.

**What it did.** It advised saving **only the changes** every 15 min, at **220.0 MiB** each, to win back
1.6 h a week. With saves of 450 MiB, the tool's own model loses 13.2 h a week on that plan, which is
3.7 h more than full checkpoints (rule 6). The only warning is the usual line on extrapolation.
- It's the same in one mapping that stays mapped, where A writes the next 1 MiB and gives back the
  oldest by `MADV_DONTNEED`: 220.2 MiB, and the wrong style (rule 12).
- The default watch of 10 min got this input's style right, but it halves the rate too. With a frame
  every 10 s, and `--disk-speed 2MB --failure-every 7d`, it gave 299.9 MiB for 1.5 h, and not 540 MiB.
- The figures do follow the formula in NOTES.md. But README.md's limits name only scratch as able to
  hide change beyond the watch.

### Bug 2: reserved space counts as state once it's write-protected
**Input.** A maps 16 GiB of private anonymous memory, and writes only its first 64 MiB. As a checkpoint
library may, it then tracks its own writes with userfaultfd: it asks for `UFFD_FEATURE_WP_UNPOPULATED`
or `UFFD_FEATURE_WP_ASYNC`, registers the mapping, and calls `UFFDIO_WRITEPROTECT` on all of it. Run
with `--skip-zeros` and no stand-in, so that the self-test fails on this kernel.

**Right answer.** The state is 64.1 MiB, and full saves every 20 min lose 2.5 h a week, which is what it
says without those features. The rest was never touched (rule 8), and README.md says that a scan finds
exactly the pages in RAM or in swap. A has 65 MiB in RAM, and the machine has no swap.

**What it did.** It gave a state of **16.0 GiB**, and full saves every 6 h that lose 38.5 h a week, with
0 B of zeros and no warning. The review above saw such a size, and put it down to the stand-in.

### Bug 3, minor: a watch of one sample breaks rule 11
**Input.** A has 256 MiB of tables, and rewrites a 16 MiB array every 100 ms. Run
`watch A --disk-speed 8MB --failure-every 1d`, and press Ctrl-C after 15 s.

**Right answer.** The one sample covers 100 rounds, so by rule 11, "wherever the watch stops", each save
is no more than the table's 16.1 MiB. After 25 s it is, and saving only the changes wins back 3.1 h.

**What it did.** Each save was 272.1 MiB, and it advised saving everything, though it did say that the
style rests on extrapolation. A test shows that this is meant, since one sample can't tell rule 11's
cycle from rule 12's sweep. But neither NOTES.md nor README.md makes that exception.

### For the owner to decide
Each of these was tried, and could mislead a user. README.md or NOTES.md names all but the first.
1. **One shared page silences "Nothing changed at all".** A process that rewrites all of its 512 MiB was
   suspended, as by a batch system, and then watched. It got that note. With 4 KiB of shared memory,
   which nearly any MPI rank has, it didn't, and was told that saving only the changes wins back 4.9 h.
2. **A little scratch can turn the advice.** 1 GiB that grows by 1 MiB every 2 s is rightly told to save
   everything. If it also frees 32 MiB early in the watch, it's told to save only the changes, at
   220.2 MiB each where they'd be 450 MiB.
3. **A long stall of the tool counts as one ordinary sample.** Suspended for 24 s of a steady sweep, it
   labeled 32 s of change as 9 s, and the advice turned to saving everything. No note mentions it.
4. **Memory that holds the only copy of its data can be in no size.** A private, unmodified view of a
   512 MiB memfd gave a state of 100 KiB. A forked child that hadn't yet touched 512 MiB of shared
   memory that its parent had filled gave 92 KiB. Neither had a warning.
5. **Shared tables rule out saving only the changes,** even if they've been made read-only. 960 MiB of
   them beside a 64 MiB array were 100% changed. The note on shared memory was printed.

### What else was tried, and was right
- A thread that keeps splitting and merging mappings by `mprotect`, in a process that calls `system`,
  and has parentheses, a newline and a bad byte in its name. A 32-bit process.
- 200 runs on a 960 MiB array that keeps being resized by `realloc`.
- Two runs started together on the same two ranks, in opposite orders, 40 times. Just one went ahead.
- Closed or full output and error streams, and SIGHUP under `nohup`. Without it, there's no report.
- 4,679 samples at `--every 1ms`. 2,000 shared mappings that keep being replaced, for 657 samples,
  though the tool's memory kept growing, to over 230 MB.

Watches used the tests' stand-in, since this kernel has no soft-dirty markers. Real markers, swap,
hugetlb memory, devices, containers and an ordinary user still haven't been tried. Real markers may
hide bug 1's `malloc` form, if its mappings merge. Its `MADV_DONTNEED` form makes no new mapping.
