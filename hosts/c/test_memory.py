"""Salvages batches within the memory that README.md gives for their size."""
import re
import struct
import unittest

from batches import call, header, trailer
from test_readme import PROSE, run_example

TIMES, EXTRA = re.search(r"(\d+) times the batch's size, plus ([\d,]+) bytes", PROSE).groups()
LIMIT = f"#define LIMIT(size) ({TIMES} * (size) + {EXTRA.replace(',', '')})\n"

COUNT_PIECES = """
#include "salvager.h"
#include <stdio.h>

bool load(const uint8_t *bytes, size_t size) {
  salvager_Heap heap = {.limit = LIMIT(size)};
  salvager_Report report;
  if (salvager_try_salvage(&heap, (salvager_Bytes){bytes, size}, &report) != salvager_RETURNED) {
    puts("stopped");
    return false;
  }

  size_t strays = 0;
  for (size_t i = 0; i < report.pieces.size; i++) {
    const salvager_Content *content = &report.pieces.data[i].content;
    strays += content->kind == salvager_Content_damaged &&
              content->damaged.kind == salvager_Problem_stray_trailer;
  }

  bool is_closed = report.pieces.data[report.pieces.size - 1].content.kind == salvager_Content_trailer;
  printf("%zu pieces, %zu stray trailers, %s\\n", report.pieces.size, strays,
         is_closed ? "closed" : "open");
  salvager_free_heap(&heap);
  return true;
}
"""

# The input is many batches, each after its size. A heap's limit leaves out a block that's being
# moved, so this also counts all that the heap takes from its allocator.
LIST_OVERRUNS = """
#include "salvager.h"
#include <stdio.h>
#include <stdlib.h>
#include <string.h>

static size_t held, peak;

static void *allocate(void *context, size_t size) {
  (void)context;
  max_align_t *block = malloc(sizeof *block + size);
  memcpy(block, &size, sizeof size);
  held += size;
  if (held > peak) peak = held;
  return block + 1;
}

static void release(void *context, void *contents) {
  (void)context;
  max_align_t *block = (max_align_t *)contents - 1;
  size_t size;
  memcpy(&size, block, sizeof size);
  held -= size;
  free(block);
}

bool load(const uint8_t *bytes, size_t total) {
  size_t count = 0;
  for (uint64_t at = 0, size; at < total; at += sizeof size + size, count++) {
    memcpy(&size, bytes + at, sizeof size);
    salvager_Bytes batch = {bytes + at + sizeof size, size};
    salvager_Heap heap = {.allocate = allocate, .release = release, .limit = LIMIT(size)};
    salvager_Report report;
    peak = 0;
    bool is_stopped = salvager_try_salvage(&heap, batch, &report) != salvager_RETURNED;
    if (is_stopped || peak > LIMIT(size)) printf("too little for %zu bytes\\n", batch.size);
    salvager_free_heap(&heap);
  }

  printf("tried %zu\\n", count);
  return true;
}
"""

# Each has 8 bytes, which is the least that a record can have.
SHORTEST_HEADER, OLD_TRAILER = header(batch=5), trailer(5, 100)
# A byte of padding, and one of damage.
GAP = b"\x00\x42"


class Memory(unittest.TestCase):
    def test_a_million_stray_trailers(self):
        self.assertEqual(run_example(LIMIT + COUNT_PIECES, OLD_TRAILER * 1_048_577)[0],
                         "1048577 pieces, 1048576 stray trailers, closed")

    def test_one_byte(self):
        self.assertEqual(run_example(LIMIT + COUNT_PIECES, b"\x42")[0],
                         "1 pieces, 0 stray trailers, open")

    def test_the_most_pieces_for_their_size_just_as_the_list_grows(self):
        batches = [b"", GAP[:1], GAP]
        for count in [*range(70), *(2**power - less for power in [10, 14] for less in range(-1, 9))]:
            batches += [
                OLD_TRAILER * count,
                SHORTEST_HEADER * count,
                GAP + SHORTEST_HEADER + GAP + OLD_TRAILER * count + trailer(0, 0) + GAP,
                (GAP + call(1)) * (count // 3) + GAP,
            ]
        framed = b"".join(struct.pack("=Q", len(batch)) + batch for batch in batches)
        self.assertEqual(run_example(LIMIT + LIST_OVERRUNS, framed)[:-2], [f"tried {len(batches)}"])
