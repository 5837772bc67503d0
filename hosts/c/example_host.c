// Hosts a C example in README.md, for test_readme.py. It passes standard input to the example's
// `load`, and prints what is billed, what is held, and how many of the library's blocks are left.
#include "salvager.h"

#include <assert.h>
#include <inttypes.h>
#include <stdio.h>
#include <stdlib.h>

bool load(const uint8_t *bytes, size_t size);

static long blocks_made, blocks_freed;

static void *counted(void *block) {
  if (block) blocks_made++;
  return block;
}

static void *allocate(size_t size) { return counted(malloc(size)); }

static void *allocate_zeros(size_t size) { return counted(calloc(1, size)); }

static void *resize(void *block, size_t size) {
  return block ? realloc(block, size) : allocate(size);
}

static void release(void *block) {
  if (block) blocks_freed++;
  free(block);
}

void bill(const salvager_Call *call) {
  // The report is in use, so an allocator that counted nothing would be noticed here.
  assert(blocks_made > blocks_freed);
  printf("bill %" PRId64 " for %" PRId64 " s\n", call->sequence, call->seconds);
}

void hold(const uint8_t *bytes, size_t size, const salvager_Problem *why) {
  printf("hold ");
  for (size_t i = 0; i < size; i++) printf("%02x", bytes[i]);

  salvager_Text text = salvager_describe(why);
  printf(": %.*s\n", (int)text.size, text.data);
  salvager_drop_Text(&text);
}

int main(void) {
  static const salvager_Allocator allocator = {
      .allocate = allocate, .allocate_zeros = allocate_zeros, .resize = resize, .release = release};
  salvager_use_allocator(&allocator);

  static uint8_t batch[1 << 24];
  size_t size = fread(batch, 1, sizeof batch, stdin);
  assert(feof(stdin));

  // A loader may well have no buffer for an empty file.
  puts(load(size ? batch : NULL, size) ? "agrees" : "doesn't agree");
  printf("%ld blocks left\n", blocks_made - blocks_freed);
}
