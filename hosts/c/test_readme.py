"""Checks what README.md shows, and runs its C example inside example_host.c."""
import re
import subprocess
import tempfile
import unittest
from pathlib import Path

from test_loader import SAMPLE, load

MENDED = SAMPLE.replace(b"\xE2\x7B", b"\xE2\x23")


def first_block(language):
    return re.search(f"```{language}\n(.*?)```", Path("README.md").read_text(), re.DOTALL)[1]


def run_example(source, batch):
    """Builds the example's source with its host, and returns the lines that it prints."""
    with tempfile.TemporaryDirectory() as folder:
        example, program = Path(folder, "example.c"), Path(folder, "example")
        example.write_text(source)
        subprocess.run(["cc", "-Wall", "-Wextra", "-Werror", "-iquote", "dist/c", example,
                        "hosts/c/example_host.c", "dist/c/libsalvager.a", "-pthread",
                        "-o", program], check=True)
        done = subprocess.run([program], input=batch, stdout=subprocess.PIPE, check=True, timeout=60)
    return done.stdout.decode().splitlines()


class Readme(unittest.TestCase):
    example = first_block("c")

    def test_the_loader_prints_what_is_shown(self):
        self.assertEqual(load(SAMPLE)[1], first_block("text").splitlines())

    def test_the_example_bills_the_calls_and_holds_the_damage(self):
        self.assertEqual(run_example(self.example, SAMPLE), [
            "bill 1 for 125 s",
            f"hold {SAMPLE[49:86].hex()}: the call record has a bad length or is cut short",
            "bill 3 for 3600 s",
            "doesn't agree",
            "0 blocks left",
        ])

    def test_the_example_agrees_with_a_clean_batch(self):
        self.assertEqual(run_example(self.example, MENDED), [
            "bill 1 for 125 s", "bill 2 for 40 s", "bill 3 for 3600 s", "agrees", "0 blocks left"])

    def test_the_example_accepts_an_empty_batch(self):
        self.assertEqual(run_example(self.example, b""), ["doesn't agree", "0 blocks left"])

    def test_a_report_that_grew_many_times_is_freed(self):
        lines = run_example(self.example, SAMPLE[9:130] * 5000)
        self.assertEqual((len(lines), lines[-1]), (3 * 5000 + 2, "0 blocks left"))

    def test_it_is_the_drop_that_frees_the_report(self):
        leaky = self.example.replace("salvager_drop_Report(&report);", "")
        self.assertEqual(run_example(leaky, SAMPLE)[-1], "1 blocks left")
