"""Reconciles small copies with the sample loader."""
import re
import unittest

from batches import LARGEST_NUMBER, call, header, trailer
from programs import reconcile, run_loader_on, salvage

# The sign that ends the duration is D, and not C.
INVALID_CALL_2 = call(2)[:-1] + b"\x0D"
DAMAGED = header() + call(1) + INVALID_CALL_2 + call(3) + trailer(3, 180)

# Two copies that disagree on how long call 2 was.
RIVALS = [header() + call(1) + call(2, 90) * 2 + trailer(2, 120),
          header() + call(1) + call(2) + trailer(2, 120)]


class Reconcile(unittest.TestCase):
    def check(self, first, last, copies, fates, last_lines, code):
        """Expects each copy's pieces as salvaging prints them, with these fates after its calls."""
        expected, fates = [], iter(fates)
        for number, copy in enumerate(copies, 1):
            expected.append(f"copy {number}")
            expected += [f"{line} [{next(fates)}]" if re.match(r"\S+ call ", line) else line
                         for line in salvage(copy)[1][:-1]]
        self.assertEqual(list(fates), [])
        self.assertEqual(reconcile(first, last, copies), (code, expected + last_lines))

    def test_one_damaged_copy(self):
        self.assertEqual(reconcile(1, 3, [DAMAGED]), (1, [
            "copy 1",
            "0..9 header: switch 7, batch 300",
            "9..46 call 1: 5550100 to 1234 at 2027-01-06T09:30:15+01:00 for 60 s [billed]",
            "46..83 damaged: the duration is invalid",
            "83..120 call 3: 5550100 to 1234 at 2027-01-06T09:30:15+01:00 for 60 s [billed]",
            "120..129 trailer: 3 calls, 180 s",
            "bill 1 from copy 1 at 9",
            "missing 2 to 2",
            "bill 3 from copy 1 at 83",
            "ask for 1 to 2",
            "billed 2 calls, 120 s: the trailer differs by +1 calls, +60 s",
        ]))

    def test_a_partial_resend_makes_the_trailer_agree_despite_damage(self):
        self.check(1, 3, [DAMAGED, header() + call(2) + trailer(1, 60)], ["billed"] * 3, [
            "bill 1 from copy 1 at 9", "bill 2 from copy 2 at 9", "bill 3 from copy 1 at 83",
            "billed 3 calls, 180 s: the trailer agrees"], 0)

    def test_repeats_and_calls_out_of_range(self):
        self.check(2, 3, [header() + b"".join(map(call, [1, 3, 2, 3, 9])) + trailer(2, 120)],
                   ["out of range", "billed", "billed", "repeat", "out of range"], [
            "bill 2 from copy 1 at 83", "bill 3 from copy 1 at 46",
            "billed 2 calls, 120 s: the trailer agrees"], 0)

    def test_a_range_that_has_none_of_the_calls(self):
        self.check(5, 6, [header() + call(1) + call(2) + trailer(2, 120)], ["out of range"] * 2, [
            "missing 5 to 6", "ask for 5 to 6",
            "billed 0 calls, 0 s: the trailer differs by +2 calls, +120 s"], 1)

    def test_copies_of_another_batch_can_outvote_the_right_one(self):
        right, other = header() + call(1) + trailer(1, 60), header(8, 301) + call(1, 90)
        self.check(1, 1, [right, other, other], ["outvoted", "billed", "repeat"], [
            "bill 1 from copy 2 at 9", "ask for 1 to 1",
            "billed 1 calls, 90 s: the trailer differs by +0 calls, -30 s"], 1)

    def test_a_dispute(self):
        self.check(1, 2, RIVALS, ["billed", "disputed", "disputed", "repeat", "disputed"], [
            "bill 1 from copy 1 at 9", "disputed 2", "ask for 2 to 2",
            "billed 1 calls, 60 s: the trailer differs by +1 calls, +60 s"], 1)

    def test_a_third_copy_settles_a_dispute(self):
        self.check(1, 2, RIVALS + [call(2)],
                   ["billed", "outvoted", "outvoted", "repeat", "billed", "repeat"], [
            "bill 1 from copy 1 at 9", "bill 2 from copy 2 at 46",
            "billed 2 calls, 120 s: the trailer agrees"], 0)

    def test_a_release_cause_and_trailers_that_tie(self):
        copies = [call(1, cause=16) + trailer(1, 60), call(1) + trailer(1, 61)]
        self.check(1, 1, copies, ["billed", "repeat"], [
            "bill 1 from copy 1 at 0", "ask for 1 to 1",
            "billed 1 calls, 60 s: there is no trailer"], 1)

    def check_one_bill(self, copies, fates, place):
        self.check(1, 1, copies, fates.split(),
                   [f"bill 1 from {place}", "billed 1 calls, 60 s: the trailer agrees"], 0)

    def test_the_cause_in_the_most_copies_is_billed(self):
        line = "0..40 call 1: 5550100 to 1234 at 2027-01-06T09:30:15+01:00 for 60 s"
        copies = [call(1, cause=17) + trailer(1, 60), call(1, cause=16), call(1, cause=16)]
        self.assertEqual(reconcile(1, 1, copies), (0, [
            "copy 1",
            f"{line}, cause 17 [repeat]",
            "40..48 trailer: 1 calls, 60 s",
            "copy 2",
            f"{line}, cause 16 [billed]",
            "copy 3",
            f"{line}, cause 16 [repeat]",
            "bill 1 from copy 2 at 0",
            "billed 1 calls, 60 s: the trailer agrees",
        ]))

    def test_one_readable_cause_is_enough(self):
        copies = [call(1, cause=0) + trailer(1, 60), call(1), call(1), call(1, cause=41)]
        self.check_one_bill(copies, "repeat repeat repeat billed", "copy 4 at 0")

    def test_the_lowest_of_causes_that_tie(self):
        copies = [call(1, cause=41) + trailer(1, 60), call(1, cause=16)]
        self.check_one_bill(copies, "repeat billed", "copy 2 at 0")
        self.check_one_bill(copies[::-1], "billed repeat", "copy 1 at 0")

    def test_a_copy_counts_once_for_each_cause(self):
        copies = [call(1, cause=16) * 3 + call(1, cause=41) + trailer(1, 60), call(1, cause=41)]
        self.check_one_bill(copies, "repeat repeat repeat billed repeat", "copy 1 at 120")

    def test_no_readable_cause(self):
        copies = [call(1, cause=0) + trailer(1, 60), call(1), call(1)]
        self.check_one_bill(copies, "billed repeat repeat", "copy 1 at 0")

    def test_an_outvoted_call_votes_on_the_cause_but_is_not_billed(self):
        low, high = call(1, cause=16) + trailer(1, 60), call(1, cause=41)
        outvoted = call(1, 90, cause=41)
        self.check_one_bill([low, high, outvoted], "repeat billed outvoted", "copy 2 at 0")
        self.check_one_bill([outvoted, low, high], "outvoted repeat billed", "copy 3 at 0")
        self.check_one_bill([call(1) + trailer(1, 60), call(1), outvoted],
                            "billed repeat outvoted", "copy 1 at 0")

    def test_a_cause_never_settles_a_dispute(self):
        copies = [call(1, cause=16) + trailer(1, 60), call(1, 90)]
        self.check(1, 1, copies, ["disputed", "disputed"], [
            "disputed 1", "ask for 1 to 1",
            "billed 0 calls, 0 s: the trailer differs by +1 calls, +60 s"], 1)

    def test_each_number_has_its_own_cause(self):
        copies = [call(1, cause=16) + call(2) + trailer(2, 120), call(1) + call(2, cause=41)]
        self.check(1, 2, copies, ["billed", "repeat", "repeat", "billed"], [
            "bill 1 from copy 1 at 0", "bill 2 from copy 2 at 37",
            "billed 2 calls, 120 s: the trailer agrees"], 0)

    def test_the_widest_range_and_an_empty_copy(self):
        self.check(0, LARGEST_NUMBER, [b"", call(2) + trailer(1, 60) + call(3)], ["billed"], [
            "missing 0 to 1", "bill 2 from copy 2 at 0", f"missing 3 to {LARGEST_NUMBER}",
            f"ask for 0 to {LARGEST_NUMBER}", "billed 1 calls, 60 s: there is no trailer"], 1)

    def test_leading_zeros_are_decimal(self):
        self.check("0" * 30 + "9", "010", [call(9)], ["billed"], [
            "bill 9 from copy 1 at 0", "missing 10 to 10", "ask for 9 to 10",
            "billed 1 calls, 60 s: there is no trailer"], 1)

    def test_bad_arguments_print_only_an_error(self):
        ranges = [("3", "2"), ("-1", "3"), ("1", "3x"), ("1", str(LARGEST_NUMBER + 1)), ("", "3"),
                  ("+1", "3"), (" 1", "3"), ("-0", "3"), ("1", "0x3"), ("1", str(2**64 + 3))]
        with_no_copy = [[], ["1"], ["1", "3"]]
        with_unreadable_copy = [["1", "3", "examples"],
                                ["1", "3", "examples/damaged.hex", "no-such-file"]]
        cases = [([DAMAGED], bounds) for bounds in ranges]
        cases += [([], arguments) for arguments in with_no_copy + with_unreadable_copy]
        for copies, arguments in cases:
            with self.subTest(arguments):
                done = run_loader_on(copies, "--reconcile", *arguments)
                self.assertEqual((done.returncode, done.stdout), (2, ""))
                self.assertNotEqual(done.stderr, "")
