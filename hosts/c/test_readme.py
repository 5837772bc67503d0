"""Checks the output that README.md shows, and runs its C examples."""
import unittest

from batches import DAMAGED_EXAMPLE, MENDED_EXAMPLE, RESEND_EXAMPLE, duration
from programs import reconcile, salvage
from readme import (SALVAGING_EXAMPLE, output_shown_for, run_reconciling_example,
                    run_salvaging_example)


class ReadmeOnSalvaging(unittest.TestCase):
    def test_the_loader_prints_what_is_shown(self):
        self.assertEqual(salvage(DAMAGED_EXAMPLE)[1],
                         output_shown_for("dist/loader dist/damaged.ber"))

    def test_the_example_bills_the_calls_and_holds_the_damage(self):
        held = DAMAGED_EXAMPLE[49:86].hex()
        self.assertEqual(run_salvaging_example(DAMAGED_EXAMPLE), [
            "bill 1 for 125 s",
            f"hold {held}: the call record has a bad length or is cut short",
            "bill 3 for 3600 s",
            "doesn't agree",
            "0 blocks left",
        ])

    def test_the_example_agrees_with_a_clean_batch(self):
        self.assertEqual(run_salvaging_example(MENDED_EXAMPLE), [
            "bill 1 for 125 s", "bill 2 for 40 s", "bill 3 for 3600 s", "agrees", "0 blocks left"])

    def test_the_example_accepts_an_empty_batch(self):
        self.assertEqual(run_salvaging_example(b""), ["doesn't agree", "0 blocks left"])

    def test_a_report_that_grew_many_times_is_freed(self):
        lines = run_salvaging_example(DAMAGED_EXAMPLE[9:130] * 5000)
        self.assertEqual((len(lines), lines[-1]), (3 * 5000 + 2, "0 blocks left"))

    def test_a_report_is_not_freed_without_its_drop(self):
        leaky = SALVAGING_EXAMPLE.replace("salvager_drop_Report(&report);", "")
        self.assertEqual(run_salvaging_example(DAMAGED_EXAMPLE, leaky)[-1], "1 blocks left")


class ReadmeOnReconciling(unittest.TestCase):
    def test_the_loader_prints_what_is_shown(self):
        self.assertEqual(reconcile(1, 3, [DAMAGED_EXAMPLE, RESEND_EXAMPLE]),
                         (0, output_shown_for("dist/loader --reconcile 1 3")))

    def test_the_example_bills_a_batch_that_agrees(self):
        self.assertEqual(run_reconciling_example(1, 3, [DAMAGED_EXAMPLE, RESEND_EXAMPLE]), [
            "bill 1 for 125 s", "bill 2 for 40 s", "bill 3 for 3600 s", "agrees", "0 blocks left"])

    def test_the_example_asks_for_disputed_and_missing_calls(self):
        resend = RESEND_EXAMPLE.replace(duration(125), duration(126))
        self.assertEqual(run_reconciling_example(1, 5, [DAMAGED_EXAMPLE, resend]), [
            "ask for 1 to 1", "ask for 3 to 5", "doesn't agree", "0 blocks left"])

    def test_a_refused_range_does_not_stop_the_caller(self):
        for first, last in [(-1, 3), (3, 2)]:
            lines = run_reconciling_example(first, last, [DAMAGED_EXAMPLE, RESEND_EXAMPLE])
            self.assertEqual(lines, ["doesn't agree", "0 blocks left"])
