// simulation ARRAY...
//
// A simulation, or one rank of a job. It maps each array, prints a line, and runs until its input
// ends. The first array is at 0x100000000000, and each is 64 GiB after the one before. Sizes and
// offsets are in MiB. These kinds are private:
//   tables:SIZE       only the last byte of each page isn't zero
//   hot:SIZE          rewritten all the time
//   empty:SIZE        read all through, and never written
//   huge:SIZE         the same, with transparent huge pages
//   striped:SIZE      read all through, with data in every other page
//   cleared:SIZE      written with zeros
//   fleeting:SIZE     unmapped, mapped again and read all through, all the time
//   recycled:SIZE     given back to the kernel and read all through, all the time
// These are shared:
//   file:SIZE:FD:OFFSET    a view of an open file, with data in each page
//   segment:SIZE:ID        a System V segment, with data in each page
//   empty-segment:SIZE:ID  one that's read all through, and never written
// Only the last array can be fleeting or recycled.
// It answers each letter on its input with a line:
//   w  writes data to the first quarter of the last array
//   g  gives the last array's pages back to the kernel, and reads it all through again
//   f  forks a child, which only waits
#include <poll.h>
#include <stdio.h>
#include <stdlib.h>
#include <string.h>
#include <sys/mman.h>
#include <sys/shm.h>
#include <unistd.h>

static const size_t MIB = 1 << 20, PAGE = 4096;

typedef struct {
  char *start;
  size_t size;
} Array;

static void read_through(Array array) {
  for (size_t at = 0; at < array.size; at += PAGE) (void)((volatile char *)array.start)[at];
}

static void write_every(size_t stride, Array array, char value) {
  for (size_t at = stride - 1; at < array.size; at += stride) ((volatile char *)array.start)[at] = value;
}

static void map_private(Array array) {
  int flags = MAP_PRIVATE | MAP_ANONYMOUS | MAP_NORESERVE;
  if (mmap(array.start, array.size, PROT_READ | PROT_WRITE, flags, -1, 0) != array.start) abort();
}

static int is(const char *kind, const char *name) { return strcmp(kind, name) == 0; }

static void map(Array array, const char *kind, int source, size_t offset) {
  if (is(kind, "segment") || is(kind, "empty-segment")) {
    if (shmat(source, array.start, 0) != array.start) abort();
  } else if (is(kind, "file")) {
    if (mmap(array.start, array.size, PROT_READ | PROT_WRITE, MAP_SHARED, source, offset) != array.start) abort();
  } else {
    map_private(array);
    madvise(array.start, array.size, is(kind, "huge") ? MADV_HUGEPAGE : MADV_NOHUGEPAGE);
  }

  read_through(array);
  if (is(kind, "tables") || is(kind, "hot") || is(kind, "file") || is(kind, "segment")) write_every(PAGE, array, 1);
  if (is(kind, "striped")) write_every(2 * PAGE, array, 1);
  if (is(kind, "cleared")) write_every(PAGE, array, 0);
}

static void obey(char command, Array last) {
  if (command == 'w') write_every(PAGE, (Array){last.start, last.size / 4}, 1);
  if (command == 'g') {
    madvise(last.start, last.size, MADV_DONTNEED);
    read_through(last);
  }

  if (command == 'f' && fork() == 0) {
    poll(&(struct pollfd){.fd = 0}, 1, -1);  // This waits only for the input to end.
    _exit(0);
  }
}

static void renew(Array array, const char *kind) {
  if (is(kind, "fleeting")) {
    munmap(array.start, array.size);
    map_private(array);
  } else if (is(kind, "recycled")) {
    madvise(array.start, array.size, MADV_DONTNEED);
  } else {
    return;
  }

  read_through(array);
}

int main(int argc, char **argv) {
  Array hot = {0}, last = {0};
  char kind[16] = "";
  for (long at = 1; at < argc; at++) {
    size_t mib, offset = 0;
    int source = -1;
    if (sscanf(argv[at], "%15[a-z-]:%zu:%d:%zu", kind, &mib, &source, &offset) < 2) return 2;
    last = (Array){(char *)0x100000000000 + ((at - 1) << 36), mib * MIB};
    map(last, kind, source, offset * MIB);
    if (is(kind, "hot")) hot = last;
  }

  for (char command;; obey(command, last)) {
    puts("ready");
    fflush(stdout);
    while (poll(&(struct pollfd){.fd = 0, .events = POLLIN}, 1, 20) == 0) {
      write_every(PAGE, hot, 1);
      renew(last, kind);
    }
    if (read(0, &command, 1) != 1) return 0;
  }
}
