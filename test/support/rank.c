// rank ARRAY...
//
// One rank of a job. It maps and fills each array, prints a line, and runs until its input ends.
// The first array is at 0x100000000000 in every rank, and each is 4 GiB after the one before.
// Sizes and offsets are in MiB:
//   tables:SIZE            private, and never written again
//   hot:SIZE               private, and rewritten all the time
//   file:SIZE:FD:OFFSET    a shared view of an open file
//   segment:SIZE:ID        a System V segment
#include <poll.h>
#include <stdio.h>
#include <stdlib.h>
#include <string.h>
#include <sys/mman.h>
#include <sys/shm.h>

static const size_t MIB = 1 << 20;

int main(int argc, char **argv) {
  volatile char *hot = NULL;
  size_t hot_size = 0;
  for (long at = 1; at < argc; at++) {
    char kind[8], *start = (char *)0x100000000000 + ((at - 1) << 32), *mapped;
    size_t size, offset = 0;
    int source = -1;
    if (sscanf(argv[at], "%7[a-z]:%zu:%d:%zu", kind, &size, &source, &offset) < 2) return 2;
    size *= MIB;
    if (strcmp(kind, "segment") == 0) {
      mapped = shmat(source, start, 0);
    } else {
      int sharing = source < 0 ? MAP_PRIVATE | MAP_ANONYMOUS : MAP_SHARED;
      mapped = mmap(start, size, PROT_READ | PROT_WRITE, sharing, source, offset * MIB);
    }

    if (mapped != start) abort();
    if (source < 0) madvise(start, size, MADV_NOHUGEPAGE);
    memset(start, 1, size);
    if (strcmp(kind, "hot") == 0) hot = start, hot_size = size;
  }

  puts("ready");
  fflush(stdout);
  struct pollfd input = {.fd = 0, .events = POLLIN};
  while (poll(&input, 1, 50) == 0) {
    for (size_t at = 0; at < hot_size; at += 4096) hot[at]++;
  }
}
