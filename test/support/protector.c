// protector FEATURE SHARING
//
// A simulation that tracks its own writes. It maps 16 GiB, which is private or shared, writes the
// first 64 MiB, and write-protects all of it by userfaultfd, with the feature async or unpopulated.
// Then it prints a line, and waits until its input ends.
#define _GNU_SOURCE
#include <fcntl.h>
#include <linux/userfaultfd.h>
#include <stdint.h>
#include <stdio.h>
#include <string.h>
#include <sys/ioctl.h>
#include <sys/mman.h>
#include <sys/syscall.h>
#include <unistd.h>

// Older headers don't have these.
enum { WP_UNPOPULATED = 1 << 13, WP_ASYNC = 1 << 15 };

enum { EXIT_UNSUPPORTED = 77 };

int main(int argc, char **argv) {
  if (argc != 3) return 2;
  const size_t size = 16ul << 30;
  int sharing = strcmp(argv[2], "shared") == 0 ? MAP_SHARED : MAP_PRIVATE;
  char *start = mmap(NULL, size, PROT_READ | PROT_WRITE, sharing | MAP_ANONYMOUS | MAP_NORESERVE, -1, 0);
  if (start == MAP_FAILED) return 1;

  // This goes around the stand-in for the markers, which would register the mapping itself.
  syscall(SYS_madvise, start, size, MADV_NOHUGEPAGE);
  memset(start, 1, 64 << 20);

  int faults = syscall(SYS_userfaultfd, O_CLOEXEC | UFFD_USER_MODE_ONLY);
  struct uffdio_api api = {.api = UFFD_API, .features = strcmp(argv[1], "async") == 0 ? WP_ASYNC : WP_UNPOPULATED};
  struct uffdio_register range = {{(uintptr_t)start, size}, .mode = UFFDIO_REGISTER_MODE_WP};
  struct uffdio_writeprotect protect = {range.range, .mode = UFFDIO_WRITEPROTECT_MODE_WP};
  if (ioctl(faults, UFFDIO_API, &api) || ioctl(faults, UFFDIO_REGISTER, &range)) return EXIT_UNSUPPORTED;
  if (ioctl(faults, UFFDIO_WRITEPROTECT, &protect)) return 1;

  puts("ready");
  fflush(stdout);
  while (getchar() != EOF) continue;
}
