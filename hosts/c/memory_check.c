// Gives the library an allocator that counts. It starts by itself, so that line.c can be checked
// just as a user would copy it.
#include <stdio.h>
#include <stdlib.h>
#include <string.h>
#include "memory_check.h"
#include "sampler.h"

// This goes before each block, and keeps it aligned as malloc's are.
typedef union { size_t size; max_align_t alignment; } Header;

static size_t allocations, blocks, bytes;

size_t bytes_in_use(void) { return bytes; }

static void *resize(void *block, size_t size) {
  Header *header = block ? (Header *)block - 1 : NULL;
  size_t old_size = header ? header->size : 0;
  bool is_new = !header;
  header = realloc(header, sizeof(Header) + size);
  if (!header) return NULL;

  header->size = size;
  bytes += size - old_size;
  blocks += is_new;
  allocations++;
  return header + 1;
}

static void *allocate(size_t size) { return resize(NULL, size); }

static void *allocate_zeros(size_t size) {
  void *block = allocate(size);
  return block ? memset(block, 0, size) : NULL;
}

static void release(void *block) {
  if (!block) return;
  Header *header = (Header *)block - 1;
  bytes -= header->size;
  blocks--;
  free(header);
}

__attribute__((constructor)) static void start_counting(void) {
  static const sampler_Allocator allocator = {
    .allocate = allocate, .allocate_zeros = allocate_zeros, .resize = resize, .release = release};
  sampler_use_allocator(&allocator);
}

__attribute__((destructor)) static void check_all_freed(void) {
  // With no allocations at all, the library must be getting its memory somewhere else.
  if (allocations > 0 && blocks == 0) return;
  fflush(stdout);
  fprintf(stderr, "memory_check.c: failed: after %zu allocations, %zu blocks (%zu bytes) weren't freed\n",
    allocations, blocks, bytes);
  _Exit(1);
}
