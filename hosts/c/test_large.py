"""Gives the sample loader large batches. A search that wasn't linear would time out on these."""
import random
import unittest

from batches import FULL_SIZE, call, call_fields, element, header, trailer
from programs import salvage

MEGABYTE = 1 << 20


class Large(unittest.TestCase):
    def pieces_of(self, batch):
        """Returns what each piece holds, once they're seen to cover the batch, and the totals."""
        code, lines = salvage(batch)
        self.assertEqual(code, 1)
        at, contents = 0, []
        for line in lines[:-1]:
            span, content = line.split(" ", 1)
            start, end = map(int, span.split(".."))
            self.assertTrue(at == start < end, line)
            at = end
            contents.append(content)
        self.assertEqual(at, len(batch))
        return contents, lines[-1]

    def test_bad_lengths_among_half_a_million_calls(self):
        rng = random.Random(1)
        durations = [rng.randrange(360_000) for _ in range(500_000)]
        records = [bytearray(call(i, seconds, **FULL_SIZE)) for i, seconds in enumerate(durations)]
        lost = set(rng.sample(range(len(records)), 5000))
        for sequence in lost:
            records[sequence][1] ^= rng.randrange(1, 256)

        contents, totals = self.pieces_of(b"".join(records) + trailer(len(records), sum(durations)))
        found = [(words[1], words[-2]) for words in map(str.split, contents) if words[0] == "call"]
        intact = [(f"{i}:", f"{seconds}") for i, seconds in enumerate(durations) if i not in lost]
        self.assertTrue(found == intact)
        self.assertTrue(totals.endswith(f"by +5000 calls, +{sum(durations[i] for i in lost)} s"))

    def test_a_call_is_found_after_megabytes_of_near_misses(self):
        fields = call_fields(1, **FULL_SIZE)
        units = {
            "noise": random.Random(2).randbytes(MEGABYTE),
            "tags": b"\xE2",
            "nesting": b"\xE2\x80",
            "long lengths": b"\xE2\xFE" + bytes(125),
            "calls with no end": b"\xE2\x80" + fields,
            "calls inside vendor fields": b"\xE2\x80" + fields + b"\x90\x02",
        }
        for name, unit in units.items():
            with self.subTest(name):
                damage = b"\x42" + unit * (16 * MEGABYTE // len(unit))
                contents, totals = self.pieces_of(damage + element(0xE2, fields))
                self.assertEqual(len(contents), 2)
                self.assertEqual(totals, "found 1 calls, 60 s: there is no trailer")

    def test_each_of_nested_calls_is_returned_once(self):
        fields = call_fields(1, **FULL_SIZE)
        nest = element(0xE2, fields)
        for _ in range(4):
            nest = element(0xE2, fields + element(0x90, nest, is_long=True), is_long=True)

        contents, totals = self.pieces_of(nest * 60_000)
        self.assertEqual([content.split()[0] for content in contents],
                         (["call", "damaged:"] * 4 + ["call"]) * 60_000)
        self.assertEqual(totals, "found 300000 calls, 18000000 s: there is no trailer")

    def test_a_call_is_found_after_megabytes_of_strays(self):
        intact, old = call(1, **FULL_SIZE), trailer(5, 100)
        units = {
            "headers": (header(), ["a stray header"]),
            "trailers": (old, ["a stray trailer"]),
            "both, among calls":
                (header() + old + intact, ["a stray header", "a stray trailer", "call"]),
            "trailers far apart": (old + b"\xE2\x80" * MEGABYTE, ["a stray trailer"]),
        }
        for name, (unit, pieces) in units.items():
            with self.subTest(name):
                count = 8 * MEGABYTE // len(unit)
                contents, _ = self.pieces_of(header() + unit * count + intact)
                found = [content.removeprefix("damaged: ").split(" 1:")[0] for content in contents]
                self.assertTrue(found[1:] == pieces * count + ["call"])
