"""Writes the records that the tests' batches are made of. README.md has the layout."""
import functools
import re
from pathlib import Path

LARGEST_NUMBER = 2**63 - 1


def element(tag, contents, is_long=False):
    """Writes the length in one byte, which in the long form comes after 81."""
    return bytes([tag, 0x81, len(contents)] if is_long else [tag, len(contents)]) + contents


def integer(tag, value):
    return element(tag, value.to_bytes(value.bit_length() // 8 + 1, "big"))


def header(switch=7, batch=300):
    return element(0xE1, integer(0x80, switch) + integer(0x81, batch))


def trailer(calls, seconds):
    return element(0xE3, integer(0x8A, calls) + integer(0x8B, seconds))


@functools.cache
def phone_number(tag, digits):
    halves = digits + "F" * (len(digits) % 2)
    return element(tag, bytes.fromhex(halves[::-1])[::-1])


@functools.cache
def start_time(time):
    local, sign, zone = time[:19], time[19], time[20:]
    return element(0x87, bytes.fromhex(re.sub("[-T:]", "", f"{local} {ord(sign):X} {zone}")))


def duration(seconds):
    hours, minutes = divmod(seconds // 60, 60)
    return element(0x88, bytes.fromhex(f"0{hours:02}{minutes:02}{seconds % 60:02}C"))


def call_fields(sequence, seconds=60, calling="5550100", called="1234",
                start="2027-01-06T09:30:15+01:00", cause=None):
    """A cause of 0 is written, and is unreadable."""
    return (integer(0x82, sequence)
            + element(0xA3, phone_number(0x84, calling) + phone_number(0x85, called))
            + element(0xA6, start_time(start) + duration(seconds))
            + (b"" if cause is None else integer(0x89, cause)))


def call(sequence, seconds=60, **values):
    """Takes what call_fields does. With the defaults, a call numbered below 128 has 37 bytes."""
    return element(0xE2, call_fields(sequence, seconds, **values))


# The large batches have values of a more usual size.
FULL_SIZE = dict(calling="447700900123", called="442079460958", start="2027-01-06T09:30:15+00:00")


def read_hex(path):
    return bytes.fromhex(re.sub("#.*", "", Path(path).read_text()))


DAMAGED_EXAMPLE = read_hex("examples/damaged.hex")
# The same batch, with call 2's length put right.
MENDED_EXAMPLE = DAMAGED_EXAMPLE.replace(b"\xE2\x7B", b"\xE2\x23")
RESEND_EXAMPLE = read_hex("examples/resend.hex")
