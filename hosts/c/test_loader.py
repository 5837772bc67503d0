"""Salvages small batches with the sample loader, and gives it jobs that it can't do."""
import unittest

from batches import DAMAGED_EXAMPLE, MENDED_EXAMPLE, call, header, trailer
from programs import run_loader, run_loader_on, salvage


class Salvage(unittest.TestCase):
    def test_the_damaged_example(self):
        self.assertEqual(salvage(DAMAGED_EXAMPLE), (1, [
            "0..9 header: switch 7, batch 300",
            "9..49 call 1: 5550100 to 1234 at 2027-01-06T09:30:15+01:00 for 125 s, cause 16",
            "49..86 damaged: the call record has a bad length or is cut short",
            "86..130 call 3: 5550102 to *100# at 2027-01-06T03:32:00-05:00 for 3600 s",
            "130..134 padding",
            "134..143 trailer: 3 calls, 3765 s",
            "found 2 calls, 3725 s: the trailer differs by +1 calls, +40 s",
        ]))

    def test_the_damaged_example_is_clean_once_its_length_is_mended(self):
        code, lines = salvage(MENDED_EXAMPLE)
        self.assertEqual(code, 0)
        self.assertEqual(
            lines[2], "49..86 call 2: 5550101 to 1234 at 2027-01-06T09:31:00+01:00 for 40 s")
        self.assertEqual(lines[-1], "found 3 calls, 3765 s: the trailer agrees")

    def test_an_empty_file_needs_attention(self):
        self.assertEqual(salvage(b""), (1, ["found 0 calls, 0 s: there is no trailer"]))

    def test_a_batch_with_no_calls_is_clean(self):
        self.assertEqual(salvage(header() + trailer(0, 0)), (0, [
            "0..9 header: switch 7, batch 300",
            "9..17 trailer: 0 calls, 0 s",
            "found 0 calls, 0 s: the trailer agrees",
        ]))

    def test_a_file_of_padding_needs_attention(self):
        self.assertEqual(salvage(b"\x00\xFF\x00"),
                         (1, ["0..3 padding", "found 0 calls, 0 s: there is no trailer"]))

    def test_an_unreadable_cause_is_not_damage(self):
        self.assertEqual(salvage(header() + call(1, cause=0) + trailer(1, 60)), (0, [
            "0..9 header: switch 7, batch 300",
            "9..49 call 1: 5550100 to 1234 at 2027-01-06T09:30:15+01:00 for 60 s, cause unreadable",
            "49..57 trailer: 1 calls, 60 s",
            "found 1 calls, 60 s: the trailer agrees",
        ]))

    def test_a_call_of_no_seconds_in_the_zone_minus_zero(self):
        batch = call(1, 0, start="2027-01-06T09:30:15-00:00") + trailer(1, 0)
        self.assertEqual(salvage(batch), (0, [
            "0..37 call 1: 5550100 to 1234 at 2027-01-06T09:30:15+00:00 for 0 s",
            "37..45 trailer: 1 calls, 0 s",
            "found 1 calls, 0 s: the trailer agrees",
        ]))

    def test_a_call_that_starts_in_a_leap_second_is_damage(self):
        batch = call(1, start="2016-12-31T23:59:60+00:00") + call(2) + trailer(2, 120)
        self.assertEqual(salvage(batch), (1, [
            "0..37 damaged: the start time is invalid",
            "37..74 call 2: 5550100 to 1234 at 2027-01-06T09:30:15+01:00 for 60 s",
            "74..82 trailer: 2 calls, 120 s",
            "found 1 calls, 60 s: the trailer differs by +1 calls, +60 s",
        ]))

    def test_a_damaged_header_needs_attention_though_the_trailer_agrees(self):
        negative_switch_id = header().replace(b"\x80\x01\x07", b"\x80\x01\x87")
        self.assertEqual(salvage(negative_switch_id + call(1) + trailer(1, 60)), (1, [
            "0..9 damaged: the switch id is invalid",
            "9..46 call 1: 5550100 to 1234 at 2027-01-06T09:30:15+01:00 for 60 s",
            "46..54 trailer: 1 calls, 60 s",
            "found 1 calls, 60 s: the trailer agrees",
        ]))


class Trouble(unittest.TestCase):
    clean = header() + call(1) + trailer(1, 60)

    def test_output_that_cannot_be_written(self):
        for arguments in [[], ["--reconcile", "1", "1"]]:
            with self.subTest(arguments), open("/dev/full", "w") as full_disk:
                done = run_loader_on([self.clean], *arguments, stdout=full_disk)
                self.assertEqual(done.returncode, 2)
                self.assertRegex(done.stderr, "^standard output:")

    def test_two_files_are_refused_without_reconcile(self):
        done = run_loader_on([self.clean, self.clean])
        usage = "usage: loader BATCH\n       loader --reconcile FIRST LAST COPY...\n"
        self.assertEqual((done.returncode, done.stdout, done.stderr), (2, "", usage))

    def test_a_file_that_cannot_be_read(self):
        for arguments in [[], ["no-such-file"], ["examples"]]:
            done = run_loader(*arguments)
            self.assertEqual((done.returncode, done.stdout), (2, ""))
            self.assertNotEqual(done.stderr, "")
