// workload STABLE_MIB RESERVED_GIB
//
// A simulation whose writes are known. It prints the addresses of its arrays, and then rewrites the
// first until its input ends. Each `n` on its input touches 4 MiB for the first time, and an `x`
// starts another program.
#include <poll.h>
#include <stdio.h>
#include <stdlib.h>
#include <string.h>
#include <sys/mman.h>
#include <unistd.h>

static const size_t MIB = 1 << 20;

static char *reserve(size_t size) {
  char *start = mmap(NULL, size, PROT_READ | PROT_WRITE, MAP_PRIVATE | MAP_ANONYMOUS | MAP_NORESERVE, -1, 0);
  if (start == MAP_FAILED) abort();
  return start;
}

// The margins keep it from merging with another array.
static char *array(size_t size) {
  char *start = reserve(size + 2 * MIB) + MIB;
  madvise(start, size, MADV_NOHUGEPAGE);
  printf("%012lx-%012lx ", (long)start, (long)(start + size));
  return start;
}

int main(int argc, char **argv) {
  if (argc != 3) return 2;
  size_t stable_size = atol(argv[1]) * MIB, reserved_size = atol(argv[2]) * 1024 * MIB;
  char *hot = array(16 * MIB), *stable = array(stable_size), *late = array(4 * MIB);
  memset(hot, 1, 16 * MIB);
  memset(stable, 1, stable_size);

  // Just the middle of this is used.
  char *island = reserve(reserved_size) + reserved_size / 2;
  memset(island, 1, 8 * MIB);
  puts("");
  fflush(stdout);

  for (int step = 0;; step++) {
    memset(hot, step, 16 * MIB);
    struct pollfd input = {.fd = 0, .events = POLLIN};
    if (poll(&input, 1, 5) == 0) continue;
    char command;
    if (read(0, &command, 1) != 1) return 0;
    if (command == 'n') memset(late, 1, 4 * MIB);
    if (command == 'x') execlp("cat", "cat", NULL);
  }
}
