// Hosts one of README.md's C examples, which readme.py puts above this source. It passes standard
// input to `load`, and prints what is billed, held or asked for, and how many of the library's
// blocks are left.
#include "input.h"

#include <inttypes.h>
#include <stdlib.h>

static long blocks_made, blocks_freed;

static void *counted(void *block) {
  if (block) blocks_made++;
  return block;
}

static void *allocate(size_t size) { return counted(malloc(size)); }

static void *allocate_zeros(size_t size) { return counted(calloc(1, size)); }

static void *resize(void *block, size_t size) {
  return block ? realloc(block, size) : allocate(size);
}

static void release(void *block) {
  if (block) blocks_freed++;
  free(block);
}

void bill(const salvager_Call *call) {
  // The report is in use, so an allocator that counted nothing would be noticed here.
  assert(blocks_made > blocks_freed);
  printf("bill %" PRId64 " for %" PRId64 " s\n", call->sequence, call->seconds);
}

void hold(const uint8_t *bytes, size_t size, const salvager_Problem *why) {
  printf("hold ");
  for (size_t i = 0; i < size; i++) printf("%02x", bytes[i]);

  salvager_Text text = salvager_describe(why);
  printf(": %.*s\n", (int)text.size, text.data);
  salvager_drop_Text(&text);
}

void ask_again(int64_t first, int64_t last) {
  printf("ask for %" PRId64 " to %" PRId64 "\n", first, last);
}

int main(void) {
  static const salvager_Allocator allocator = {
      .allocate = allocate, .allocate_zeros = allocate_zeros, .resize = resize, .release = release};
  salvager_use_allocator(&allocator);

  salvager_Bytes input = read_input();
  puts(load(input.data, input.size) ? "agrees" : "doesn't agree");
  printf("%ld blocks left\n", blocks_made - blocks_freed);
}
