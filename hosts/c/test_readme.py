"""Checks what README.md shows, and runs its C examples inside example_host.c."""
import itertools
import re
import subprocess
import tempfile
import unittest
from pathlib import Path

from batches import DAMAGED_EXAMPLE, MENDED_EXAMPLE, RESEND_EXAMPLE
from test_loader import load, reconcile

PROSE = " ".join(Path("README.md").read_text().split())

# Gives `merge` its RANGE, and the input as the COPIES that it's cut into.
CALL_MERGE = """
#include <inttypes.h>
#include <stdio.h>

void ask_again(int64_t first, int64_t last) {
  printf("ask for %" PRId64 " to %" PRId64 "\\n", first, last);
}

bool load(const uint8_t *bytes, size_t size) {
  (void)size;
  salvager_Bytes copies[] = {COPIES};
  return merge(RANGE, (salvager_BytesSlice){copies, sizeof copies / sizeof *copies});
}
"""


def blocks(language):
    return re.findall(f"```{language}\n(.*?)```", Path("README.md").read_text(), re.DOTALL)


def run_example(source, batch):
    """Builds the example's source with its host, and returns the lines that it prints."""
    with tempfile.TemporaryDirectory() as folder:
        example, program = Path(folder, "example.c"), Path(folder, "example")
        example.write_text(source)
        subprocess.run(["cc", "-Wall", "-Wextra", "-Werror", "-iquote", "dist/c", example,
                        "hosts/c/example_host.c", "dist/c/salvager_try.c",
                        "dist/c/libsalvager.a", "-pthread", "-o", program], check=True)
        done = subprocess.run([program], input=batch, stdout=subprocess.PIPE, check=True, timeout=60)
    return done.stdout.decode().splitlines()


def merge(first, last, copies):
    """Returns the lines that the example on reconciling prints for these copies."""
    starts = itertools.accumulate(map(len, copies), initial=0)
    spans = ", ".join(f"{{bytes + {start}, {len(copy)}}}" for start, copy in zip(starts, copies))
    settings = f"#define RANGE {first}, {last}\n#define COPIES {spans}\n"
    return run_example(settings + blocks("c")[1] + CALL_MERGE, b"".join(copies))


class Readme(unittest.TestCase):
    example = blocks("c")[0]

    def test_the_loader_prints_what_is_shown(self):
        self.assertEqual(load(DAMAGED_EXAMPLE)[1], blocks("text")[0].splitlines())

    def test_the_example_bills_the_calls_and_holds_the_damage(self):
        held = DAMAGED_EXAMPLE[49:86].hex()
        self.assertEqual(run_example(self.example, DAMAGED_EXAMPLE), [
            "bill 1 for 125 s",
            f"hold {held}: the call record has a bad length or is cut short",
            "bill 3 for 3600 s",
            "doesn't agree",
            "0 blocks left",
        ])

    def test_the_example_agrees_with_a_clean_batch(self):
        self.assertEqual(run_example(self.example, MENDED_EXAMPLE), [
            "bill 1 for 125 s", "bill 2 for 40 s", "bill 3 for 3600 s", "agrees", "0 blocks left"])

    def test_the_example_accepts_an_empty_batch(self):
        self.assertEqual(run_example(self.example, b""), ["doesn't agree", "0 blocks left"])

    def test_a_report_that_grew_many_times_is_freed(self):
        lines = run_example(self.example, DAMAGED_EXAMPLE[9:130] * 5000)
        self.assertEqual((len(lines), lines[-1]), (3 * 5000 + 2, "0 blocks left"))

    def test_it_is_the_drop_that_frees_the_report(self):
        leaky = self.example.replace("salvager_drop_Report(&report);", "")
        self.assertEqual(run_example(leaky, DAMAGED_EXAMPLE)[-1], "1 blocks left")


class ReadmeOnReconciling(unittest.TestCase):
    def merge(self, first, last, resend):
        return merge(first, last, [DAMAGED_EXAMPLE, resend])

    def test_the_loader_prints_what_is_shown(self):
        self.assertEqual(reconcile(1, 3, [DAMAGED_EXAMPLE, RESEND_EXAMPLE]),
                         (0, blocks("text")[2].splitlines()))

    def test_the_example_bills_a_batch_that_agrees(self):
        self.assertEqual(self.merge(1, 3, RESEND_EXAMPLE), [
            "bill 1 for 125 s", "bill 2 for 40 s", "bill 3 for 3600 s", "agrees", "0 blocks left"])

    def test_the_example_asks_for_disputed_and_missing_calls(self):
        self.assertEqual(self.merge(1, 5, RESEND_EXAMPLE.replace(b"\x20\x5C", b"\x20\x6C")), [
            "ask for 1 to 1", "ask for 3 to 5", "doesn't agree", "0 blocks left"])

    def test_a_refused_range_does_not_stop_the_caller(self):
        for first, last in [(-1, 3), (3, 2)]:
            self.assertEqual(self.merge(first, last, RESEND_EXAMPLE),
                             ["doesn't agree", "0 blocks left"])
