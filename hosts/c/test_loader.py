"""Salvages small batches with the sample loader."""
import unittest

from batches import DAMAGED_EXAMPLE, MENDED_EXAMPLE
from programs import run_loader, salvage


class Loader(unittest.TestCase):
    def test_the_damaged_example(self):
        self.assertEqual(salvage(DAMAGED_EXAMPLE), (1, [
            "0..9 header: switch 7, batch 300",
            "9..49 call 1: 5550100 to 1234 at 2027-01-06T09:30:15+01:00 for 125 s, cause 16",
            "49..86 damaged: the call record has a bad length or is cut short",
            "86..130 call 3: 5550102 to *100# at 2027-01-06T03:32:00-05:00 for 3600 s",
            "130..134 padding",
            "134..143 trailer: 3 calls, 3765 s",
            "found 2 calls, 3725 s: the trailer differs by +1 calls, +40 s",
        ]))

    def test_the_damaged_example_is_clean_once_its_length_is_mended(self):
        code, lines = salvage(MENDED_EXAMPLE)
        self.assertEqual(code, 0)
        self.assertEqual(
            lines[2], "49..86 call 2: 5550101 to 1234 at 2027-01-06T09:31:00+01:00 for 40 s")
        self.assertEqual(lines[-1], "found 3 calls, 3765 s: the trailer agrees")

    def test_an_empty_file_needs_attention(self):
        self.assertEqual(salvage(b""), (1, ["found 0 calls, 0 s: there is no trailer"]))

    def test_a_file_that_cannot_be_read(self):
        for arguments in [[], ["no-such-file"], ["examples"]]:
            done = run_loader(*arguments)
            self.assertEqual((done.returncode, done.stdout), (2, ""))
            self.assertNotEqual(done.stderr, "")
