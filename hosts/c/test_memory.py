"""Salvages batches within the memory that README.md gives for their size."""
import re
import struct
import unittest

from batches import call, header, trailer
from programs import run_c
from readme import PROSE

TIMES, EXTRA = re.search(r"(\d+) times the batch's size, plus ([\d,]+) bytes", PROSE).groups()
LIMIT = f"#define LIMIT(size) ({TIMES} * (size) + {EXTRA.replace(',', '')})\n"

# Each has 8 bytes, which is the least that a record can have.
SHORTEST_HEADER, OLD_TRAILER = header(batch=5), trailer(5, 100)
# A byte of padding, and one of damage.
GAP = b"\x00\x42"


class Memory(unittest.TestCase):
    def test_a_million_stray_trailers(self):
        self.assertEqual(run_c("count_pieces.c", OLD_TRAILER * 1_048_577, preamble=LIMIT),
                         ["1048577 pieces, 1048576 stray trailers, closed"])

    def test_one_byte(self):
        self.assertEqual(run_c("count_pieces.c", b"\x42", preamble=LIMIT),
                         ["1 pieces, 0 stray trailers, open"])

    def test_the_most_pieces_for_their_size_just_as_the_list_grows(self):
        batches = [b"", GAP[:1], GAP]
        near_doublings = [2**power - less for power in [10, 14] for less in range(-1, 9)]
        for count in [*range(70), *near_doublings]:
            batches += [
                OLD_TRAILER * count,
                SHORTEST_HEADER * count,
                GAP + SHORTEST_HEADER + GAP + OLD_TRAILER * count + trailer(0, 0) + GAP,
                (GAP + call(1)) * (count // 3) + GAP,
            ]
        framed = b"".join(struct.pack("=Q", len(batch)) + batch for batch in batches)
        self.assertEqual(run_c("list_overruns.c", framed, preamble=LIMIT),
                         [f"tried {len(batches)}"])
