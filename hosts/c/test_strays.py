"""Checks what a caller in C sees of stray headers and trailers."""
import re
import unittest

from batches import call, header, trailer
from programs import run_c, salvage

# The calling number's length went from 07 to E1, so its digits spell a header.
SPELLS_A_HEADER = call(2, calling="60081070181050").replace(b"\x84\x07", b"\x84\xE1")


class Strays(unittest.TestCase):
    def test_where_the_loader_ends_a_batch(self):
        # Each has a batch, where its pieces end, and the totals that are found.
        old_trailer, next_header = trailer(5, 100), header(batch=301)
        cases = [
            (header() + call(1) + SPELLS_A_HEADER + call(3) + trailer(3, 180),
             [9, 46, 54, 86, 123, 132], "2 calls, 120 s: the trailer differs by +1 calls, +60 s"),
            (header() + header() + call(1) + call(2) + trailer(2, 120),
             [9, 18, 55, 92, 100], "2 calls, 120 s: the trailer agrees"),
            (call(9) + header() + call(1) + call(2) + trailer(2, 120),
             [37, 46, 83, 120, 128], "3 calls, 180 s: the trailer differs by -1 calls, -60 s"),
            (header() + call(1) + old_trailer + bytes(4) + call(2) + trailer(2, 120),
             [9, 46, 58, 95, 103], "2 calls, 120 s: the trailer agrees"),
            (header() + call(1) + old_trailer + trailer(2, 120),
             [9, 46, 54, 62], "1 calls, 60 s: the trailer differs by +1 calls, +60 s"),
            (header() + call(1) + trailer(1, 60) + call(9) + old_trailer,
             [9, 46, 54, 99], "1 calls, 60 s: the trailer agrees"),
            (header() + call(1) + trailer(2, 120) + bytes(4) + next_header + call(3)
             + trailer(1, 60),
             [9, 46, 54, 58, 112], "1 calls, 60 s: the trailer differs by +1 calls, +60 s"),
            (header() + call(1) + next_header + call(2) + trailer(1, 60),
             [9, 46, 55, 92, 100], "2 calls, 120 s: the trailer differs by -1 calls, -60 s"),
        ]
        for batch, ends, totals in cases:
            with self.subTest(ends):
                code, lines = salvage(batch)
                found = [int(re.match(r"\d+\.\.(\d+)", line)[1]) for line in lines[:-1]]
                self.assertEqual((code, found, lines[-1]), (1, ends, f"found {totals}"))

    def test_each_kind_of_stray_has_its_own_constant(self):
        batch = header() + SPELLS_A_HEADER + trailer(5, 100) + call(1) + trailer(1, 60)
        lines = run_c("name_reasons.c", batch + header(batch=301))
        self.assertEqual(lines, ["other", "header", "trailer", "other"])
