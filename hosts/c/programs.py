"""Runs the built sample loader, whose path is in LOADER, and the C programs in test_programs/."""
import os
import subprocess
import tempfile
from pathlib import Path

LOADER = os.environ["LOADER"]
TEST_PROGRAMS = Path(__file__).with_name("test_programs")
TIME_LIMIT_SECONDS = 60


def run_loader(*arguments, stdout=subprocess.PIPE):
    return subprocess.run([LOADER, *arguments], stdout=stdout, stderr=subprocess.PIPE, text=True,
                          timeout=TIME_LIMIT_SECONDS)


def run_loader_on(batches, *arguments, stdout=subprocess.PIPE):
    """Runs the loader with these arguments, and then a file for each batch."""
    with tempfile.TemporaryDirectory() as folder:
        paths = [Path(folder, str(i)) for i in range(len(batches))]
        for path, batch in zip(paths, batches):
            path.write_bytes(batch)
        return run_loader(*arguments, *paths, stdout=stdout)


def code_and_lines(done):
    assert done.stderr == "", done.stderr
    return done.returncode, done.stdout.splitlines()


def salvage(batch):
    """Returns the loader's exit code and the lines that it printed."""
    return code_and_lines(run_loader_on([batch]))


def reconcile(first, last, copies):
    """Returns the loader's exit code and the lines that it printed."""
    return code_and_lines(run_loader_on(copies, "--reconcile", str(first), str(last)))


def run_c(name, standard_input, preamble=""):
    """Builds a test program with `preamble` above its source, and returns the lines it prints."""
    with tempfile.TemporaryDirectory() as folder:
        source, program = Path(folder, name), Path(folder, "program")
        source.write_text(preamble + (TEST_PROGRAMS / name).read_text())
        subprocess.run(["cc", "-Wall", "-Wextra", "-Werror", "-iquote", "dist/c",
                        "-iquote", TEST_PROGRAMS, source, "dist/c/salvager_try.c",
                        "dist/c/libsalvager.a", "-pthread", "-o", program], check=True)
        done = subprocess.run([program], input=standard_input, stdout=subprocess.PIPE, check=True,
                              timeout=TIME_LIMIT_SECONDS)
    return done.stdout.decode().splitlines()
