// habits HABIT
//
// A simulation with one array of 64 MiB, and a habit that could mislead the tool. It prints the
// array's addresses once it's ready to be watched, and runs until its input ends.
#define _GNU_SOURCE
#include <poll.h>
#include <pthread.h>
#include <sched.h>
#include <signal.h>
#include <stdio.h>
#include <stdlib.h>
#include <string.h>
#include <sys/mman.h>
#include <sys/prctl.h>
#include <unistd.h>

static const size_t SIZE = 64 << 20;

static char *map_array(int flags, int file) {
  char *array = mmap(NULL, SIZE, PROT_READ | PROT_WRITE, flags, file, 0);
  if (array == MAP_FAILED) abort();
  madvise(array, SIZE, MADV_NOHUGEPAGE);
  return array;
}

static void announce(const char *array) {
  printf("%012lx-%012lx\n", (long)array, (long)(array + SIZE));
  fflush(stdout);
}

static int has_input(void) {
  struct pollfd input = {.fd = 0, .events = POLLIN};
  return poll(&input, 1, 5) != 0;
}

// Nothing else maps the array, but it's rewritten all the time, through its file.
static void writes_through_a_file(void) {
  int file = memfd_create("array", 0);
  if (ftruncate(file, SIZE) < 0) abort();
  char *array = map_array(MAP_SHARED, file);
  memset(array, 1, SIZE);
  announce(array);
  for (char step = 0; !has_input(); step++) {
    for (size_t at = 0; at < SIZE; at += 4096) {
      if (pwrite(file, &step, 1, at) != 1) abort();
    }
  }
}

// Every page is read, so it's the kernel's page of zeros. At the first input, one byte is written.
static void reads_before_writing(void) {
  volatile char *array = map_array(MAP_PRIVATE | MAP_ANONYMOUS, -1);
  for (size_t at = 0; at < SIZE; at += 4096) (void)array[at];
  announce((char *)array);
  while (getchar() != EOF) array[0] = 1;
}

static void *rewrite(void *array) {
  for (char step = 0; !has_input(); step++) memset(array, step, SIZE);
  exit(0);
}

static void has_a_worker(void) {
  char *array = map_array(MAP_PRIVATE | MAP_ANONYMOUS, -1);
  pthread_t worker;
  if (pthread_create(&worker, NULL, rewrite, array)) abort();
  announce(array);
  pthread_join(worker, NULL);
}

// At the first input, the main thread ends, and another goes on.
static void ends_its_main_thread(void) {
  char *array = map_array(MAP_PRIVATE | MAP_ANONYMOUS, -1);
  announce(array);
  getchar();
  pthread_t worker;
  if (pthread_create(&worker, NULL, rewrite, array)) abort();
  pthread_exit(NULL);
}

static int outlive_the_program(void *unused) {
  prctl(PR_SET_PDEATHSIG, SIGKILL);
  sleep(60);
  return 0;
}

// At the first input, it starts another program, while a helper keeps the old memory alive.
static void leaves_a_helper(void) {
  char *array = map_array(MAP_PRIVATE | MAP_ANONYMOUS, -1);
  if (clone(outlive_the_program, array + SIZE, CLONE_VM | SIGCHLD, NULL) < 0) abort();
  announce(array);
  getchar();
  execlp("cat", "cat", NULL);
}

int main(int argc, char **argv) {
  if (argc != 2) return 2;
  if (strcmp(argv[1], "writes-through-a-file") == 0) writes_through_a_file();
  else if (strcmp(argv[1], "reads-before-writing") == 0) reads_before_writing();
  else if (strcmp(argv[1], "has-a-worker") == 0) has_a_worker();
  else if (strcmp(argv[1], "ends-its-main-thread") == 0) ends_its_main_thread();
  else if (strcmp(argv[1], "leaves-a-helper") == 0) leaves_a_helper();
  else return 2;
}
