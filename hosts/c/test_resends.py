"""Checks what a caller in C is told to ask for again."""
import unittest

from test_readme import merge
from test_reconcile import D2
from test_strays import C1, C2, H, T2_120

B1, B2 = (call.replace(b"\x01\xF0", b"\x91\xF9") for call in [C1, C2])
T2_121 = T2_120[:-1] + b"\x79"

# The lost bytes join call 1's number to call 2's fields.
WRITTEN = H + C1 + B2 + T2_120
JOINED = WRITTEN[:14] + WRITTEN[14 + 37:]

# Each bills both numbers, with a wrong duration, with no trailer, or with trailers that tie.
UNCONFIRMED = [[C1 + D2 + T2_120], [C1 + C2], [C1 + C2 + T2_120, T2_121]]


class Example(unittest.TestCase):
    def test_it_asks_for_both_calls_that_lost_bytes_joined(self):
        self.assertEqual(JOINED, H + B1 + T2_120)
        self.assertEqual(merge(1, 2, [JOINED]),
                         ["ask for 1 to 2", "doesn't agree", "0 blocks left"])

    def test_it_asks_for_the_whole_batch_if_no_number_is_to_blame(self):
        for copies in UNCONFIRMED:
            with self.subTest(copies):
                self.assertEqual(merge(1, 2, copies),
                                 ["ask for 1 to 2", "doesn't agree", "0 blocks left"])
