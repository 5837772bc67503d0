"""Checks README.md's advice on removing repeats, where damage gives two calls one number."""
import unittest

from batches import call, header, trailer
from programs import reconcile, salvage
from readme import PROSE

# The last call was number 3, before one bit was flipped.
MISNUMBERED = header() + call(1) + call(2) + call(2, 90) + trailer(3, 210)


class Repeats(unittest.TestCase):
    def test_salvaging_returns_both_calls_so_a_number_cannot_mark_a_repeat(self):
        when = "5550100 to 1234 at 2027-01-06T09:30:15+01:00"
        self.assertEqual(salvage(MISNUMBERED), (0, [
            "0..9 header: switch 7, batch 300",
            f"9..46 call 1: {when} for 60 s",
            f"46..83 call 2: {when} for 60 s",
            f"83..120 call 2: {when} for 90 s",
            "120..129 trailer: 3 calls, 210 s",
            "found 3 calls, 210 s: the trailer agrees",
        ]))
        self.assertTrue("repeat has the same number *and* version" in PROSE)

    def test_reconciling_notices_with_one_copy(self):
        code, lines = reconcile(1, 3, [MISNUMBERED])
        self.assertEqual((code, lines[-4:]), (1, [
            "disputed 2", "missing 3 to 3", "ask for 2 to 3",
            "billed 1 calls, 60 s: the trailer differs by +2 calls, +150 s"]))
