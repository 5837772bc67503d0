"""Checks that the loader prints a call's own start time, whatever the machine's zone."""
import calendar
import os
import random
import re
import struct
import tempfile
import unittest
from unittest import mock

from batches import call
from programs import reconcile, salvage


def days_of(year):
    for month in range(1, 13):
        length = calendar.mdays[month] + (month == 2 and calendar.isleap(year))
        yield from (f"{year:04}-{month:02}-{day:02}" for day in range(1, length + 1))


def draw_time(rng, day):
    clock = ":".join(f"{rng.choice([0, top, rng.randint(0, top)]):02}" for top in [23, 59, 59])
    zone = rng.randint(-14 * 60, 14 * 60)
    return f"{day}T{clock}{'-' if zone < 0 else '+'}{abs(zone) // 60:02}:{abs(zone) % 60:02}"


# A zone file (RFC 8536) with one leap second, in 1972, since a machine may have no right/ zones.
LEAP_ZONE = struct.pack(">4s16x6I iBB 4s ii", b"TZif", 0, 0, 1, 0, 1, 4, 0, 0, 0, b"UTC",
                        78796800, 1)


class Times(unittest.TestCase):
    def check(self, zone, times):
        batch = b"".join(call(1, start=time) for time in times)
        with self.subTest(zone), mock.patch.dict(os.environ, TZ=zone):
            for _, lines in [salvage(batch), reconcile(1, 1, [batch])]:
                printed = re.findall(r" at (\S+) for ", "\n".join(lines))
                self.assertEqual(len(printed), len(times))
                for found, written in zip(printed, times):
                    self.assertEqual(found, written)

    def test_zones_that_count_leap_seconds(self):
        self.check("right/UTC", ["2027-01-06T09:30:15+01:00"])
        self.check("right/Europe/Berlin", ["2027-01-01T00:00:10+01:00"])

    def test_any_time_is_printed_as_it_was_written_in_any_zone(self):
        rng = random.Random(4)
        years = [0, 1, 4, 100, 400, 1900, 1969, 1970, 1972, 2000, 2027, 2038, 2100, 9999]
        years += rng.sample(range(10_000), 50)
        times = [draw_time(rng, day) for year in years for day in days_of(year)]
        times += ["0000-01-01T00:00:00+14:00", "9999-12-31T23:59:59-14:00"]
        with tempfile.NamedTemporaryFile() as file:
            file.write(LEAP_ZONE)
            file.flush()
            for zone in ["UTC0", "EST5EDT,M3.2.0,M11.1.0", f":{file.name}"]:
                self.check(zone, times)
