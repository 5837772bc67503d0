// Lists the batches that take more than LIMIT(size) bytes to salvage. The input is many batches,
// each after its size. A heap's limit leaves out a block that's being moved, so this also counts
// all that the heap takes from its allocator.
#include "input.h"

#include <stdlib.h>
#include <string.h>

static size_t held, peak;

static void *allocate(void *context, size_t size) {
  (void)context;
  max_align_t *block = malloc(sizeof *block + size);
  memcpy(block, &size, sizeof size);
  held += size;
  if (held > peak) peak = held;
  return block + 1;
}

static void release(void *context, void *contents) {
  (void)context;
  max_align_t *block = (max_align_t *)contents - 1;
  size_t size;
  memcpy(&size, block, sizeof size);
  held -= size;
  free(block);
}

int main(void) {
  salvager_Bytes input = read_input();
  size_t count = 0;
  for (uint64_t at = 0, size; at < input.size; at += sizeof size + size, count++) {
    memcpy(&size, input.data + at, sizeof size);
    salvager_Bytes batch = {input.data + at + sizeof size, size};
    salvager_Heap heap = {.allocate = allocate, .release = release, .limit = LIMIT(size)};
    salvager_Report report;
    peak = 0;
    bool is_stopped = salvager_try_salvage(&heap, batch, &report) != salvager_RETURNED;
    if (is_stopped || peak > LIMIT(size)) printf("too little for %zu bytes\n", batch.size);
    salvager_free_heap(&heap);
  }

  printf("tried %zu\n", count);
}
