// The C side of kernel.stet. It makes the system calls, and leaves every decision to Stet.
// The only files of a process that it opens are stat, smaps, pagemap and clear_refs. It also looks
// up the inode of ns/ipc.
// cc: -D_GNU_SOURCE
#include <errno.h>
#include <fcntl.h>
#include <stdio.h>
#include <stdlib.h>
#include <string.h>
#include <sys/file.h>
#include <sys/ioctl.h>
#include <sys/mman.h>
#include <sys/prctl.h>
#include <sys/stat.h>
#include <unistd.h>
#include "stet.h"

// The folder stays tied to one process, and pagemap to the address space that it had when opened.
typedef struct {
  int folder, pagemap;
  int clear_refs;  // -1 until it's first locked
} Target;

struct Targets {
  Target *items;
  size_t count;
};

struct Probe {
  char *pages;
  size_t size;
};

static StetOutcome fail_with_errno(int code) {
  switch (code) {
    case ENOENT: case ESRCH: return fail_with_Problem((Problem){.kind = Problem_missing});
    case EACCES: case EPERM: return fail_with_Problem((Problem){.kind = Problem_denied});
    case EWOULDBLOCK: return fail_with_Problem((Problem){.kind = Problem_busy});
  }
  return fail_with_Problem((Problem){.kind = Problem_other, .other = stet_string(strerror(code))});
}

static void *or_abort(void *allocated) {
  if (!allocated) abort();
  return allocated;
}

static int64_t kernel_page_size(void) { return sysconf(_SC_PAGESIZE); }

static Targets *kernel_Targets_empty(void) { return or_abort(calloc(1, sizeof(Targets))); }

static Target *target_at(Targets *self, int64_t rank) {
  if ((size_t)rank >= self->count) abort();
  return &self->items[rank];
}

static StetOutcome open_target(Targets *self, const char *path, StetOutcome ok(void)) {
  int folder = open(path, O_RDONLY | O_DIRECTORY | O_CLOEXEC);
  if (folder < 0) return fail_with_errno(errno);
  int pagemap = openat(folder, "pagemap", O_RDONLY | O_CLOEXEC);
  if (pagemap < 0) {
    int code = errno;
    close(folder);
    return fail_with_errno(code);
  }

  self->items = or_abort(reallocarray(self->items, self->count + 1, sizeof(Target)));
  self->items[self->count++] = (Target){.folder = folder, .pagemap = pagemap, .clear_refs = -1};
  return ok();
}

static StetOutcome kernel_Targets_open(Targets *self, int64_t pid, StetOutcome ok(void)) {
  char path[32];
  snprintf(path, sizeof path, "/proc/%lld", (long long)pid);
  return open_target(self, path, ok);
}

static StetOutcome kernel_Targets_open_self(Targets *self, StetOutcome ok(void)) {
  // Stet's runtime makes the process undumpable, and then only root may open its pagemap and
  // clear_refs. This tool holds no secrets, so it can go back to Linux's default.
  if (prctl(PR_SET_DUMPABLE, 1L) < 0) return fail_with_errno(errno);
  return open_target(self, "/proc/self", ok);
}

static void kernel_free_Targets(Targets *self) {
  for (size_t rank = 0; rank < self->count; rank++) {
    Target *target = &self->items[rank];
    close(target->folder);
    close(target->pagemap);
    if (target->clear_refs >= 0) close(target->clear_refs);
  }
  free(self->items);
  free(self);
}

static StetOutcome read_whole(Target *target, const char *name, StetOutcome ok(Bytes result)) {
  int file = openat(target->folder, name, O_RDONLY | O_CLOEXEC);
  if (file < 0) return fail_with_errno(errno);

  size_t size = 0, room = 1 << 16;
  uint8_t *text = or_abort(malloc(room));
  ssize_t count;
  while ((count = TEMP_FAILURE_RETRY(read(file, text + size, room - size))) > 0) {
    size += count;
    if (size == room) text = or_abort(realloc(text, room *= 2));
  }

  int code = errno;
  Bytes result = stet_bytes(text, size);
  free(text);
  close(file);
  return count < 0 ? fail_with_errno(code) : ok(result);
}

static StetOutcome kernel_Targets_read_smaps(Targets *self, int64_t rank,
                                             StetOutcome ok(Bytes result)) {
  return read_whole(target_at(self, rank), "smaps", ok);
}

static StetOutcome kernel_Targets_read_stat(Targets *self, int64_t rank,
                                            StetOutcome ok(Bytes result)) {
  return read_whole(target_at(self, rank), "stat", ok);
}

static StetOutcome kernel_Targets_ipc_namespace(Targets *self, int64_t rank,
                                                StetOutcome ok(uint64_t result)) {
  struct stat found;
  if (fstatat(target_at(self, rank)->folder, "ns/ipc", &found, 0) == 0) return ok(found.st_ino);
  return errno == ENOENT ? ok(0) : fail_with_errno(errno);
}

// The PAGEMAP_SCAN request, which older headers don't have.
struct scan_request {
  uint64_t size, flags, start, end, walk_end, vec, vec_len, max_pages;
  uint64_t category_inverted, category_mask, category_anyof_mask, return_mask;
};
struct scan_region { uint64_t start, end, categories; };
enum { IS_WRITTEN = 1 << 1, IS_PRESENT = 1 << 3, IS_SWAPPED = 1 << 4, IS_PFNZERO = 1 << 5 };
#define SCAN_PAGEMAP _IOWR('f', 16, struct scan_request)

static int64_t kernel_Targets_skip_unused(Targets *self, int64_t rank, int64_t first, int64_t end) {
  Target *target = target_at(self, rank);
  int64_t page_size = kernel_page_size();
  struct scan_region found;
  struct scan_request request = {
    .size = sizeof request, .start = first * page_size, .end = end * page_size,
    .vec = (uintptr_t)&found, .vec_len = 1, .max_pages = 1,
    .category_anyof_mask = IS_PRESENT | IS_SWAPPED, .return_mask = IS_PRESENT | IS_SWAPPED,
  };

  // If the kernel can't say, nothing is skipped, and the read that follows reports any real fault.
  int count = ioctl(target->pagemap, SCAN_PAGEMAP, &request);
  if (count < 0) return first;
  return count == 0 ? end : (int64_t)found.start / page_size;
}

static StetOutcome kernel_Targets_read_pagemap(Targets *self, int64_t rank, int64_t first_page,
                                               U64List entries, StetOutcome ok(void)) {
  Target *target = target_at(self, rank);
  const size_t width = sizeof *entries.data;
  for (size_t done = 0; done < entries.size;) {
    ssize_t count = TEMP_FAILURE_RETRY(pread(target->pagemap, entries.data + done,
                                             (entries.size - done) * width,
                                             (first_page + done) * width));
    if (count < 0) return fail_with_errno(errno);
    if (count == 0) return fail_with_errno(ESRCH);  // The address space has gone.
    done += count / width;
  }
  return ok();
}

static HeldListOrNone kernel_Targets_find_held(Targets *self, int64_t rank, PageRange pages) {
  Target *target = target_at(self, rank);
  int64_t page_size = kernel_page_size();
  enum { ROOM = 512 };
  struct scan_region found[ROOM];
  struct scan_request request = {
    .size = sizeof request, .start = pages.first * page_size, .end = pages.end * page_size,
    .vec = (uintptr_t)found, .vec_len = ROOM,
    .category_anyof_mask = IS_PRESENT | IS_SWAPPED, .return_mask = IS_WRITTEN | IS_PRESENT | IS_PFNZERO,
  };

  HeldList answer = {0};
  while (request.start < request.end) {
    int count = ioctl(target->pagemap, SCAN_PAGEMAP, &request);
    if (count < 0) return (HeldListOrNone){.is_some = false};  // Part of a list would pass for all of it.
    for (int at = 0; at < count; at++) {
      PageRange range = {.first = found[at].start / page_size, .end = found[at].end / page_size};
      uint64_t kind = found[at].categories;
      Held held = {
        .pages = range, .is_zeros = kind & IS_PFNZERO, .is_in_ram = kind & IS_PRESENT,
        .is_protected = !(kind & IS_WRITTEN),
      };
      stet_push(&answer, held);
    }
    if (count < ROOM) break;
    request.start = found[ROOM - 1].end;
  }
  return (HeldListOrNone){.is_some = true, .value = answer};
}

static StetOutcome kernel_Targets_lock(Targets *self, int64_t rank, StetOutcome ok(void)) {
  Target *target = target_at(self, rank);
  if (target->clear_refs < 0) {
    target->clear_refs = openat(target->folder, "clear_refs", O_WRONLY | O_CLOEXEC);
    if (target->clear_refs < 0) return fail_with_errno(errno);
  }

  // Two runs would hide writes from each other.
  if (flock(target->clear_refs, LOCK_EX | LOCK_NB) < 0) return fail_with_errno(errno);
  return ok();
}

static StetOutcome kernel_Targets_clear_markers(Targets *self, int64_t rank, StetOutcome ok(void)) {
  Target *target = target_at(self, rank);

  // 4 clears the soft-dirty bits, and leaves alone those that decide what's swapped out.
  if (TEMP_FAILURE_RETRY(write(target->clear_refs, "4", 1)) < 0) return fail_with_errno(errno);
  return ok();
}

static StetOutcome kernel_Probe_map(int64_t pages, StetOutcome ok(Probe *result)) {
  // A mapping that merges with a new neighbor is all marked as written. An inaccessible page at
  // each end prevents that.
  size_t fence = kernel_page_size(), size = pages * kernel_page_size();
  char *start = mmap(NULL, size + 2 * fence, PROT_NONE, MAP_PRIVATE | MAP_ANONYMOUS, -1, 0);
  if (start == MAP_FAILED) return fail_with_errno(errno);
  if (mprotect(start + fence, size, PROT_READ | PROT_WRITE) < 0) {
    int code = errno;
    munmap(start, size + 2 * fence);
    return fail_with_errno(code);
  }

  // A huge page has just one marker. This call fails on a kernel that has none, which is as good.
  madvise(start + fence, size, MADV_NOHUGEPAGE);
  Probe *probe = or_abort(malloc(sizeof *probe));
  *probe = (Probe){.pages = start + fence, .size = size};
  return ok(probe);
}

static void kernel_free_Probe(Probe *self) {
  size_t fence = kernel_page_size();
  munmap(self->pages - fence, self->size + 2 * fence);
  free(self);
}

static int64_t kernel_Probe_address(Probe *self) { return (intptr_t)self->pages; }

static void kernel_Probe_write(Probe *self, int64_t page) {
  if ((size_t)page >= self->size / kernel_page_size()) abort();
  ((volatile char *)self->pages)[page * kernel_page_size()] = 1;
}
