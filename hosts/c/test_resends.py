"""Checks what a caller in C is told to ask for again."""
import unittest

from batches import LARGEST_NUMBER, call, header, trailer
from programs import reconcile
from readme import run_reconciling_example

OTHER_CALLER = "5550199"
BOTH_CALLS = call(1) + call(2, calling=OTHER_CALLER)

# Losing a call's worth of bytes, after call 1's number, joins that number to call 2's fields.
JOINED = header() + BOTH_CALLS[:5] + BOTH_CALLS[5 + len(call(1)):] + trailer(2, 120)

# Each bills both numbers, with a wrong duration, with no trailer, or with trailers that tie.
UNCONFIRMED = [
    [call(1) + call(2, 90) + trailer(2, 120)],
    [call(1) + call(2)],
    [call(1) + call(2) + trailer(2, 120), trailer(2, 121)],
]


class Requests(unittest.TestCase):
    def check(self, first, last, copies, last_lines, code):
        found, lines = reconcile(first, last, copies)
        self.assertEqual((found, lines[-len(last_lines):]), (code, last_lines))

    def test_calls_that_lost_bytes_joined(self):
        self.assertEqual(reconcile(1, 2, [JOINED]), (1, [
            "copy 1",
            "0..9 header: switch 7, batch 300",
            "9..46 call 1: 5550199 to 1234 at 2027-01-06T09:30:15+01:00 for 60 s [billed]",
            "46..54 trailer: 2 calls, 120 s",
            "bill 1 from copy 1 at 9",
            "missing 2 to 2",
            "ask for 1 to 2",
            "billed 1 calls, 60 s: the trailer differs by +1 calls, +60 s",
        ]))

    def test_the_joined_call_is_disputed_and_then_outvoted(self):
        self.check(1, 2, [JOINED, BOTH_CALLS], [
            "disputed 1", "bill 2 from copy 2 at 37", "ask for 1 to 1",
            "billed 1 calls, 60 s: the trailer differs by +1 calls, +60 s"], 1)
        self.check(1, 2, [JOINED, BOTH_CALLS, call(1)], [
            "bill 1 from copy 2 at 0", "bill 2 from copy 2 at 37",
            "billed 2 calls, 120 s: the trailer agrees"], 0)

    def test_runs_that_touch_are_joined_in_either_order(self):
        copies = [b"".join(map(call, [2, 3, 4, 6, 7, 8, 9])), call(6, 90) + call(9, 90)]
        for order in [copies, copies[::-1]]:
            self.check(1, 9, order, [
                "disputed 9", "ask for 1 to 1", "ask for 4 to 6", "ask for 9 to 9",
                "billed 5 calls, 300 s: there is no trailer"], 1)

    def test_no_number_is_to_blame(self):
        totals = ["150 s: the trailer differs by +0 calls, -30 s",
                  "120 s: there is no trailer", "120 s: there is no trailer"]
        for copies, total in zip(UNCONFIRMED, totals):
            self.check(1, 2, copies, [
                "bill 1 from copy 1 at 0", "bill 2 from copy 1 at 37", "ask for 1 to 2",
                f"billed 2 calls, {total}"], 1)

    def test_the_widest_range(self):
        self.check(0, LARGEST_NUMBER, [call(1) + call(2)], [
            f"missing 3 to {LARGEST_NUMBER}", "ask for 0 to 0", f"ask for 2 to {LARGEST_NUMBER}",
            "billed 2 calls, 120 s: there is no trailer"], 1)


class ReadmeOnRequests(unittest.TestCase):
    def test_the_example_asks_for_both_calls_that_lost_bytes_joined(self):
        self.assertEqual(JOINED, header() + call(1, calling=OTHER_CALLER) + trailer(2, 120))
        self.assertEqual(run_reconciling_example(1, 2, [JOINED]),
                         ["ask for 1 to 2", "doesn't agree", "0 blocks left"])

    def test_the_example_asks_for_the_whole_batch_if_no_number_is_to_blame(self):
        for copies in UNCONFIRMED:
            with self.subTest(copies):
                self.assertEqual(run_reconciling_example(1, 2, copies),
                                 ["ask for 1 to 2", "doesn't agree", "0 blocks left"])
