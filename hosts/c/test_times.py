"""Checks that the loader prints a call's own start time, whatever the machine's zone."""
import os
import re
import unittest
from unittest import mock

from test_loader import load, reconcile
from test_strays import C1


def call_at(time):
    """Returns call 1 with a start time such as 2027-01-06T09:30:15+01:00."""
    packed = re.sub(r"\D", "", time[:19]) + time[19].encode().hex() + time[20:].replace(":", "")
    return C1.replace(bytes.fromhex("20270106093015 2B 0100"), bytes.fromhex(packed))


class Times(unittest.TestCase):
    def check(self, zone, times):
        batch = b"".join(map(call_at, times))
        with self.subTest(zone), mock.patch.dict(os.environ, TZ=zone):
            for _, lines in [load(batch), reconcile(1, 1, [batch])]:
                printed = re.findall(r" at (\S+) for ", "\n".join(lines))
                self.assertEqual(len(printed), len(times))
                for found, written in zip(printed, times):
                    self.assertEqual(found, written)

    def test_zones_that_count_leap_seconds(self):
        self.check("right/UTC", ["2027-01-06T09:30:15+01:00"])
        self.check("right/Europe/Berlin", ["2027-01-01T00:00:10+01:00"])
