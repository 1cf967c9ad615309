// A test program that's linked with memory_check.c fails if it ends with any of the library's
// memory still allocated.
#include <stddef.h>

// How many bytes the library has allocated and not yet freed.
size_t bytes_in_use(void);
