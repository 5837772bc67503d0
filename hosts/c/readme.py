"""Finds README.md's examples by what they hold, and runs those in C inside example_host.c."""
import itertools
import re
from pathlib import Path

from programs import run_c

PAGE = Path("README.md").read_text()
# The page with no line breaks, for finding a phrase.
PROSE = " ".join(PAGE.split())
BLOCKS = re.findall(r"```\w+\n(.*?)```", PAGE, re.DOTALL)


def block_with(text):
    """Returns the one block of code that has this text."""
    [block] = [each for each in BLOCKS if text in each]
    return block


def output_shown_for(command):
    """Returns the lines of the block that follows this command's."""
    return BLOCKS[BLOCKS.index(block_with(command)) + 1].splitlines()


SALVAGING_EXAMPLE = block_with("salvager_salvage(")
RECONCILING_EXAMPLE = block_with("salvager_reconcile(")

# The host calls `load`. This one passes on a RANGE, and the COPIES that the input is cut into.
LOAD_AS_COPIES = """
bool load(const uint8_t *bytes, size_t size) {
  (void)size;
  salvager_Bytes copies[] = {COPIES};
  return load_copies(RANGE, (salvager_BytesSlice){copies, sizeof copies / sizeof *copies});
}
"""


def run_salvaging_example(batch, source=SALVAGING_EXAMPLE):
    """Returns the lines that the host prints."""
    return run_c("example_host.c", batch, preamble=source)


def run_reconciling_example(first, last, copies):
    """Returns the lines that the host prints."""
    starts = itertools.accumulate(map(len, copies), initial=0)
    spans = ", ".join(f"{{bytes + {start}, {len(copy)}}}" for start, copy in zip(starts, copies))
    settings = f"#define RANGE {first}, {last}\n#define COPIES {spans}\n"
    return run_c("example_host.c", b"".join(copies),
                 preamble=settings + RECONCILING_EXAMPLE + LOAD_AS_COPIES)
