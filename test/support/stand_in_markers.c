// For tests on a kernel with no soft-dirty bits. Preloaded into the tool and the workload, this
// makes them from userfaultfd's write protection (Linux 6.7), so that real writes are still tracked
// by a real page table. It covers memory that's given MADV_NOHUGEPAGE. The rest reads as written.
#define _GNU_SOURCE
#include <fcntl.h>
#include <linux/userfaultfd.h>
#include <stdint.h>
#include <stdio.h>
#include <string.h>
#include <sys/ioctl.h>
#include <sys/mman.h>
#include <sys/syscall.h>
#include <unistd.h>

// Older headers don't have these.
struct scan_request {
  uint64_t size, flags, start, end, walk_end, vec, vec_len, max_pages;
  uint64_t category_inverted, category_mask, category_anyof_mask, return_mask;
};
enum { WP_ASYNC = 1 << 15, WP_MATCHING = 1, IS_PRESENT = 1 << 3 };

enum { EXIT_UNSUPPORTED = 77 };

static void give_up(const char *call) {
  perror(call);
  _exit(EXIT_UNSUPPORTED);
}

// Fills in the descriptor's path, and returns its last part.
static char *file_name(int fd, char path[256]) {
  char link[32];
  snprintf(link, sizeof link, "/proc/self/fd/%d", fd);
  ssize_t size = readlink(link, path, 255);
  path[size < 0 ? 0 : size] = 0;
  return basename(path);
}

int madvise(void *start, size_t size, int advice) {
  if (advice == MADV_NOHUGEPAGE) {
    int faults = syscall(SYS_userfaultfd, O_CLOEXEC | UFFD_USER_MODE_ONLY);
    struct uffdio_api api = {.api = UFFD_API, .features = WP_ASYNC};
    struct uffdio_register range = {{(uintptr_t)start, size}, .mode = UFFDIO_REGISTER_MODE_WP};
    if (ioctl(faults, UFFDIO_API, &api) || ioctl(faults, UFFDIO_REGISTER, &range)) give_up("userfaultfd");
  }
  return syscall(SYS_madvise, start, size, advice);
}

ssize_t write(int fd, const void *bytes, size_t size) {
  char path[256], *name = file_name(fd, path);
  if (strcmp(name, "clear_refs") == 0 && size == 1 && *(const char *)bytes == '4') {
    strcpy(name, "pagemap");
    int pagemap = open(path, O_RDONLY);
    struct scan_request protect = {
      .size = sizeof protect, .flags = WP_MATCHING, .end = 0x7ffffffff000, .category_mask = IS_PRESENT,
    };
    // If the process has no memory, the kernel still accepts the request.
    if (pagemap >= 0 && ioctl(pagemap, _IOWR('f', 16, struct scan_request), &protect) < 0) return -1;
    close(pagemap);
  }
  return syscall(SYS_write, fd, bytes, size);
}

ssize_t pread(int fd, void *bytes, size_t size, off_t offset) {
  char path[256];
  int is_pagemap = strcmp(file_name(fd, path), "pagemap") == 0;
  ssize_t count = syscall(SYS_pread64, fd, bytes, size, offset);
  uint64_t *entries = bytes;
  const uint64_t soft_dirty = 1ull << 55, write_protected = 1ull << 57;
  for (ssize_t at = 0; is_pagemap && at < count / 8; at++) {
    if (!(entries[at] & write_protected)) entries[at] |= soft_dirty;
  }
  return count;
}
