// The tests' one timer. It counts this thread's processor time.
#include <math.h>
#include <stdlib.h>
#include <time.h>

static inline double processor_seconds(void) {
  struct timespec now;
  if (clock_gettime(CLOCK_THREAD_CPUTIME_ID, &now) != 0) abort();
  return now.tv_sec + now.tv_nsec / 1e9;
}

// Gives the seconds that a call takes in the best of several rounds. Each round repeats the call until it has taken
// long enough for the clock to measure.
#define BEST_SECONDS(rounds, ...) ({                              \
  double best = INFINITY;                                         \
  for (int round = 0; round < (rounds); round++) {                \
    double start = processor_seconds(), spent;                    \
    int calls = 0;                                                \
    do {                                                          \
      __VA_ARGS__;                                                \
      calls++;                                                    \
    } while ((spent = processor_seconds() - start) < 200e-6);     \
    if (spent / calls < best) best = spent / calls;               \
  }                                                               \
  best;                                                           \
})
