// What the C test programs share. The examples don't use it, so that a user can copy one alone.
#include <stdbool.h>
#include <stdint.h>
#include <stdio.h>
#include <stdlib.h>

// Ends the program unless a condition is true. `expect` says in words what should be so, and
// `EXPECT` prints the condition itself.
#define expect(condition, what) expect_at(condition, what, __FILE__, __LINE__)
#define EXPECT(condition) expect(condition, #condition)

static inline void expect_at(bool is_true, const char *what, const char *file, int line) {
  if (is_true) return;
  fflush(stdout);
  fprintf(stderr, "%s:%d: failed: %s\n", file, line, what);
  _Exit(1);  // This skips the memory check, which would only report what's still in use.
}

// This is xorshift, so the same starting state always gives the same numbers. It can't be 0.
static inline long random_below(uint64_t *state, long n) {
  *state ^= *state << 13;
  *state ^= *state >> 7;
  *state ^= *state << 17;
  return (long)(*state % (uint64_t)n);
}
