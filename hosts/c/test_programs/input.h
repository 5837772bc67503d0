// How each of the tests' C programs gets its input.
#include "salvager.h"

#include <assert.h>
#include <stdio.h>

// Returns all of standard input, which has to be under 16 MB.
static salvager_Bytes read_input(void) {
  static uint8_t bytes[1 << 24];
  size_t size = fread(bytes, 1, sizeof bytes, stdin);
  assert(feof(stdin));

  // A caller may well have no buffer for an empty file.
  return (salvager_Bytes){size ? bytes : NULL, size};
}
