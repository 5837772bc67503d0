"""Gives the built loader large batches. A search that wasn't linear would time out on these."""
import random
import unittest

from test_loader import load

MEGABYTE = 1 << 20


def element(tag, contents):
    return bytes([tag, len(contents)]) + contents


def integer(tag, value):
    return element(tag, value.to_bytes(value.bit_length() // 8 + 1, "big"))


def call_fields(sequence, seconds):
    parties = bytes.fromhex("84 06 44 77 00 09 10 32 85 06 44 02 97 64 90 85")
    duration = f"{seconds // 3600:03}{seconds // 60 % 60:02}{seconds % 60:02}C"
    timing = bytes.fromhex(f"87 0A 20 27 01 06 09 30 15 2B 00 00 88 04 {duration}")
    return integer(0x82, sequence) + element(0xA3, parties) + element(0xA6, timing)


def trailer(calls, seconds):
    return element(0xE3, integer(0x8A, calls) + integer(0x8B, seconds))


class Large(unittest.TestCase):
    def pieces_of(self, batch):
        """Returns what each piece holds, once they're seen to cover the batch, and the totals."""
        code, lines = load(batch)
        self.assertEqual(code, 1)
        at, contents = 0, []
        for line in lines[:-1]:
            span, content = line.split(" ", 1)
            start, end = map(int, span.split(".."))
            self.assertTrue(at == start < end, line)
            at = end
            contents.append(content)
        self.assertEqual(at, len(batch))
        return contents, lines[-1]

    def test_bad_lengths_among_half_a_million_calls(self):
        rng = random.Random(1)
        durations = [rng.randrange(360_000) for _ in range(500_000)]
        records = [bytearray(element(0xE2, call_fields(*call))) for call in enumerate(durations)]
        lost = set(rng.sample(range(len(records)), 5000))
        for sequence in lost:
            records[sequence][1] ^= rng.randrange(1, 256)

        contents, totals = self.pieces_of(b"".join(records) + trailer(len(records), sum(durations)))
        found = [(words[1], words[-2]) for words in map(str.split, contents) if words[0] == "call"]
        intact = [(f"{i}:", f"{seconds}") for i, seconds in enumerate(durations) if i not in lost]
        self.assertTrue(found == intact)
        self.assertTrue(totals.endswith(f"by +5000 calls, +{sum(durations[i] for i in lost)} s"))

    def test_a_call_is_found_after_megabytes_of_near_misses(self):
        fields = call_fields(1, 60)
        units = {
            "noise": random.Random(2).randbytes(MEGABYTE),
            "tags": b"\xE2",
            "nesting": b"\xE2\x80",
            "long lengths": b"\xE2\xFE" + bytes(125),
            "calls with no end": b"\xE2\x80" + fields,
            "calls inside vendor fields": b"\xE2\x80" + fields + b"\x90\x02",
        }
        for name, unit in units.items():
            with self.subTest(name):
                damage = b"\x42" + unit * (16 * MEGABYTE // len(unit))
                contents, totals = self.pieces_of(damage + element(0xE2, fields))
                self.assertEqual(len(contents), 2)
                self.assertEqual(totals, "found 1 calls, 60 s: there is no trailer")

    def test_each_of_nested_calls_is_returned_once(self):
        fields = call_fields(1, 60)
        nest = element(0xE2, fields)
        for _ in range(4):
            inside = fields + bytes([0x90, 0x81, len(nest)]) + nest
            nest = bytes([0xE2, 0x81, len(inside)]) + inside

        contents, totals = self.pieces_of(nest * 60_000)
        self.assertEqual([content.split()[0] for content in contents],
                         (["call", "damaged:"] * 4 + ["call"]) * 60_000)
        self.assertEqual(totals, "found 300000 calls, 18000000 s: there is no trailer")

    def test_a_call_is_found_after_megabytes_of_strays(self):
        header = element(0xE1, integer(0x80, 7) + integer(0x81, 300))
        call, old = element(0xE2, call_fields(1, 60)), trailer(5, 100)
        units = {
            "headers": (header, ["a stray header"]),
            "trailers": (old, ["a stray trailer"]),
            "both, among calls": (header + old + call, ["a stray header", "a stray trailer", "call"]),
            "trailers far apart": (old + b"\xE2\x80" * MEGABYTE, ["a stray trailer"]),
        }
        for name, (unit, pieces) in units.items():
            with self.subTest(name):
                count = 8 * MEGABYTE // len(unit)
                contents, _ = self.pieces_of(header + unit * count + call)
                found = [content.removeprefix("damaged: ").split(" 1:")[0] for content in contents]
                self.assertTrue(found[1:] == pieces * count + ["call"])
