"""Salvages batches within the memory that README.md gives for their size."""
import re
import unittest

from test_readme import PROSE, run_example
from test_strays import T5_100

TIMES, EXTRA = re.search(r"(\d+) times (?:its|the batch's) size(?:, plus ([\d,]+) bytes)?",
                         PROSE).groups("0")
LIMIT = f"#define LIMIT(size) ({TIMES} * (size) + {EXTRA.replace(',', '')})\n"

COUNT_PIECES = """
#include "salvager.h"
#include <stdio.h>

bool load(const uint8_t *bytes, size_t size) {
  salvager_Heap heap = {.limit = LIMIT(size)};
  salvager_Report report;
  if (salvager_try_salvage(&heap, (salvager_Bytes){bytes, size}, &report) != salvager_RETURNED) {
    puts("stopped");
    return false;
  }

  size_t strays = 0;
  for (size_t i = 0; i < report.pieces.size; i++) {
    const salvager_Content *content = &report.pieces.data[i].content;
    strays += content->kind == salvager_Content_damaged &&
              content->damaged.kind == salvager_Problem_stray_trailer;
  }

  bool is_closed = report.pieces.data[report.pieces.size - 1].content.kind == salvager_Content_trailer;
  printf("%zu pieces, %zu stray trailers, %s\\n", report.pieces.size, strays,
         is_closed ? "closed" : "open");
  salvager_free_heap(&heap);
  return true;
}
"""


class Memory(unittest.TestCase):
    def test_a_million_stray_trailers(self):
        self.assertEqual(run_example(LIMIT + COUNT_PIECES, T5_100 * 1_048_577)[0],
                         "1048577 pieces, 1048576 stray trailers, closed")

    def test_one_byte(self):
        self.assertEqual(run_example(LIMIT + COUNT_PIECES, b"\x42")[0],
                         "1 pieces, 0 stray trailers, open")
