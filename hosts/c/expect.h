// The tests' one macro, which ends the program at the first failure.
#include <stdio.h>
#include <stdlib.h>

#define EXPECT(condition) \
  ((condition) ? (void)0 : (printf("FAILED at %s:%d: %s\n", __FILE__, __LINE__, #condition), exit(1)))
