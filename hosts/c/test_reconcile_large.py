"""Gives --reconcile large copies, and many. Quadratic work would time out on these."""
import functools
import random
import unittest

import batches
from batches import FULL_SIZE, LARGEST_NUMBER, trailer
from programs import reconcile

call = functools.partial(batches.call, **FULL_SIZE)


class ReconcileLarge(unittest.TestCase):
    def test_three_shuffled_copies_of_a_million_calls(self):
        count, rng = 1_000_000, random.Random(3)
        calls = [call(i, i % 3600, cause=2 + i % 126) for i in range(count)]
        seconds = sum(sequence % 3600 for sequence in range(count))
        copies = []
        for index in range(3):
            # Each copy has a thousand wrong calls of its own, and a thousand wrong causes.
            records = list(calls)
            for sequence in range(index, count, 1000):
                records[sequence] = call(sequence, 9999, cause=1)
            for sequence in range(500 + index, count, 1000):
                records[sequence] = call(sequence, sequence % 3600, cause=1)
            rng.shuffle(records)
            copies.append(b"".join(records) + trailer(count, seconds))

        code, lines = reconcile(0, count - 1, copies)
        self.assertEqual(code, 0)
        self.assertEqual(lines[-1], f"billed {count} calls, {seconds} s: the trailer agrees")
        self.assertEqual(sum(line.endswith("[outvoted]") for line in lines), 3000)
        for sequence, line in enumerate(lines[-count - 1:-1]):
            _, number, _, _, copy, _, at = line.split()
            self.assertEqual((int(number), int(copy)), (sequence, 2 if sequence % 500 == 0 else 1))
            self.assertTrue(copies[int(copy) - 1].startswith(calls[sequence], int(at)), line)

    def test_many_versions_of_one_number(self):
        versions = b"".join(call(7, seconds) for seconds in range(300_000))
        _, lines = reconcile(7, 7, [versions, call(7, 123_456)])
        self.assertEqual(lines[-1], "billed 1 calls, 123456 s: there is no trailer")

    def test_numbers_spread_over_the_widest_range(self):
        spread = b"".join(call(i << 45, 1) for i in range(1 << 18))
        _, lines = reconcile(0, LARGEST_NUMBER, [spread])
        self.assertEqual(sum(line.startswith("missing") for line in lines), 1 << 18)
        self.assertEqual(lines[-3:-1], [
            f"missing {2**63 - 2**45 + 1} to {LARGEST_NUMBER}", f"ask for 0 to {LARGEST_NUMBER}"])

    def test_many_separate_requests(self):
        count = 100_000
        _, lines = reconcile(0, 3 * count - 1,
                             [b"".join(call(3 * i, 1) + call(3 * i + 1, 1) for i in range(count))])
        self.assertTrue(
            lines[-count - 1:-1] == [f"ask for {3 * i + 1} to {3 * i + 2}" for i in range(count)])

    def test_thousands_of_copies(self):
        copies = [call(1, 60) + call(1, 100 + i) + trailer(1, min(i, 60)) for i in range(5000)]
        code, lines = reconcile(1, 1, copies)
        self.assertEqual((code, lines[-1]), (0, "billed 1 calls, 60 s: the trailer agrees"))
