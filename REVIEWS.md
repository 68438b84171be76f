# Reviews

## 2027-01-08, of 6207509 (`--skip-zeros`)

### Bug: zeros that are freed while a sample is taken count as data
**Input.** A has 256 MiB of tables and a 16 MiB array, as in the ticket. It also keeps allocating and
freeing an empty matrix, which it never writes:

    for (;;) {
      volatile char *matrix = calloc(960 << 20, 1);
      for (long at = 0; at < 960 << 20; at += 64) (void)matrix[at];
      /* Rewrite the array every 20 ms, for 200 ms. */
      free((void *)matrix);
    }

Run `watch A --skip-zeros --every 1s --for 32s --disk-speed 8MB --failure-every 1d` several times.

**Right answer.** The state is 272.1 MiB, and the advice is to save only the changes every 15 min,
which wins back 3.1 h a week. At every instant, each of the matrix's pages is either the kernel's page
of zeros or not there, so the ticket and NOTES.md put it in no size, table or plan. It's among the
zeros that README.md says the tool can be sure of, and under none of the limits that it lists for them.

**What it did.** 7 runs of 12 were right. The others gave a state of 336.1 MiB (twice), 656.1 MiB,
812.7 MiB and 1.2 GiB, and the last three advised saving **everything**, every 1 h or 1.5 h. None had a
note about its scans, and all ended with "Up to 960.0 MiB of zeros is left out."
- One sample is enough. In a run without the tables, the 1 s row had 46.1 MiB changed and 976.1 MiB at
  most, where both should be 16.1 MiB. Full saves lost 9.3 h a week, and not 1.5 h.
- With one mapping that's given back by `MADV_DONTNEED` and read again, 6 runs of 10 gave the wrong
  style. With a matrix of 3,840 MiB that's kept for 3 s, and `--for 2m`, 2 runs of 3 did.
- It happens after a failed self-test too, with no stand-in. For the loop alone, whose state is 100 KiB,
  2 runs of 200 gave 128.1 MiB and 576.1 MiB, with 0 B in the note.

### For the owner to decide
README.md or NOTES.md names each of these gaps. Each was tried, and could mislead a user.
1. **Zeros that were written count as data** (the open question in NOTES.md). If case 1's matrix is
   filled with zeros, the option still promises 5.9 h a week, which is what the ticket complains of.
   The only hint is 0 B in the note.
2. **Transparent huge pages can defeat the option.** A 960 MiB matrix with one byte in each 2 MiB counts
   in full, though only 1.9 MiB of its 4 KiB pages hold data. Many machines use those pages by default.
3. **A kernel that can't find zeros looks like a process that has none.** With the request made to fail,
   as before Linux 6.7, case 6 gives 1.0 GiB and "Up to 0 B", and doesn't say why.
4. **A matrix that's filling up is planned at its present size.** Beside 272 MiB of data, 960 MiB that
   fills at 2.5 MiB/s gets full saves of 351.1 MiB every 45 min. By the first save, the state would be
   1.2 GiB. The report warns that the change is extrapolated, but not that the state is growing.
5. **Zeros lengthen the time in which writes are missed.** With 16 GiB of them and `--every 1s`, 59.5 MiB
   of a 256 MiB sweep was called stable. The warning about scans was printed.
6. **Shared pages that were written back and dropped vanish.** A 256 MiB shared file that the process
   had filled was in no size after `MADV_PAGEOUT`, and there was no note.
7. **Two processes with one address space aren't refused.** With `CLONE_VM`, 272 MiB counts as 544 MiB,
   and the second's copy of the rewritten array is called stable, with no note. A parent and its forked
   child count twice too.

### What else was tried, and was right
- The ticket's six cases at full size, and case 5 with a failed self-test.
- 511, 512, 513 and 1,024 runs of zeros in a mapping. Zeros that are inaccessible, and a private
  /dev/zero. Files with odd names, each with overlapping shared views and a private one.
- A matrix that goes from zeros to data and back, watched for five lengths of time (rules 11 and 13).
- A rank killed at a random moment, 40 times. Ctrl-C, SIGTERM, a stall of the tool, a second run, the
  tool watching itself, a kernel thread, and extreme or malformed options.
- 400 processes, 60,000 mappings, and a sparse 1 TiB. 256 GiB of zeros took 3 s a sample and 1 GB.

This kernel has no soft-dirty markers, so watches used the tests' stand-in. That inflates the state of
a sparse mapping (32 GiB for 80 MiB), so that size was checked without it. Real markers, swap, hugetlb
memory, devices, containers and an ordinary user weren't tried.
