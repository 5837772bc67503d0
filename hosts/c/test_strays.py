"""Checks what a caller in C sees of stray headers and trailers."""
import re
import unittest

from test_loader import load
from test_readme import run_example

H = bytes.fromhex("E1 07 80 01 07 81 02 01 2C")
H301 = bytes.fromhex("E1 07 80 01 07 81 02 01 2D")
FROM_CALLED = "85 02 21 43 A6 12 87 0A 20 27 01 06 09 30 15 2B 01 00 88 04 00 00 10 0C"
C1, C2, C3, C9 = (bytes.fromhex(f"E2 23 82 01 0{sequence} A3 0A 84 04 55 05 01 F0 {FROM_CALLED}")
                  for sequence in [1, 2, 3, 9])
# The calling number's length went from 07 to E1, so its digits spell a header.
X = bytes.fromhex(f"E2 26 82 01 02 A3 0D 84 E1 06 80 01 07 81 01 05 {FROM_CALLED}")
T1_60 = bytes.fromhex("E3 06 8A 01 01 8B 01 3C")
T2_120 = bytes.fromhex("E3 06 8A 01 02 8B 01 78")
T3_180 = bytes.fromhex("E3 07 8A 01 03 8B 02 00 B4")
T5_100 = bytes.fromhex("E3 06 8A 01 05 8B 01 64")

NAME_THE_REASONS = """
#include "salvager.h"
#include <stdio.h>

bool load(const uint8_t *bytes, size_t size) {
  salvager_Report report = salvager_salvage((salvager_Bytes){bytes, size});
  for (size_t i = 0; i < report.pieces.size; i++) {
    const salvager_Content *content = &report.pieces.data[i].content;
    if (content->kind != salvager_Content_damaged) continue;
    switch (content->damaged.kind) {
    case salvager_Problem_stray_header: puts("header"); break;
    case salvager_Problem_stray_trailer: puts("trailer"); break;
    default: puts("other");
    }
  }

  salvager_drop_Report(&report);
  return true;
}
"""


class Strays(unittest.TestCase):
    def test_where_the_loader_ends_a_batch(self):
        # Each has where its pieces end, and then the totals.
        cases = [
            (H + C1 + X + C3 + T3_180, [9, 46, 54, 86, 123, 132],
             "2 calls, 120 s: the trailer differs by +1 calls, +60 s"),
            (H + H + C1 + C2 + T2_120, [9, 18, 55, 92, 100], "2 calls, 120 s: the trailer agrees"),
            (C9 + H + C1 + C2 + T2_120, [37, 46, 83, 120, 128],
             "3 calls, 180 s: the trailer differs by -1 calls, -60 s"),
            (H + C1 + T5_100 + bytes(4) + C2 + T2_120, [9, 46, 58, 95, 103],
             "2 calls, 120 s: the trailer agrees"),
            (H + C1 + T5_100 + T2_120, [9, 46, 54, 62],
             "1 calls, 60 s: the trailer differs by +1 calls, +60 s"),
            (H + C1 + T1_60 + C9 + T5_100, [9, 46, 54, 99], "1 calls, 60 s: the trailer agrees"),
            (H + C1 + T2_120 + bytes(4) + H301 + C3 + T1_60, [9, 46, 54, 58, 112],
             "1 calls, 60 s: the trailer differs by +1 calls, +60 s"),
            (H + C1 + H301 + C2 + T1_60, [9, 46, 55, 92, 100],
             "2 calls, 120 s: the trailer differs by -1 calls, -60 s"),
        ]
        for batch, ends, totals in cases:
            with self.subTest(ends):
                code, lines = load(batch)
                found = [int(re.match(r"\d+\.\.(\d+)", line)[1]) for line in lines[:-1]]
                self.assertEqual((code, found, lines[-1]), (1, ends, f"found {totals}"))

    def test_each_kind_of_stray_has_its_own_constant(self):
        lines = run_example(NAME_THE_REASONS, H + X + T5_100 + C1 + T1_60 + H301)
        self.assertEqual(lines[:-2], ["other", "header", "trailer", "other"])
