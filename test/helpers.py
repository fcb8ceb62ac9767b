"""Shared by the Python scripts here, which run the built program, $PROGRAM, in an empty folder."""
import os
import subprocess
import sys
import tempfile
from concurrent.futures import ThreadPoolExecutor
from pathlib import Path
from subprocess import PIPE

RECORD_PID = Path(__file__).resolve().with_name("record_pid.sh")


def new_folder():
    return tempfile.TemporaryDirectory(dir=".")


def start(arguments, folder, records_pid=False, stdin=PIPE, stdout=PIPE, stderr=PIPE, **options):
    """Starts the program in `folder`. The other options are those of Popen."""
    program = ["sh", RECORD_PID] if records_pid else [os.environ["PROGRAM"]]
    return subprocess.Popen(
        [*program, *arguments], cwd=folder, stdin=stdin, stdout=stdout, stderr=stderr, **options
    )


def run(arguments, folder, upload=None, timeout=60, **options):
    """Runs the program to its end on the bytes `upload`. The other options are those of `start`."""
    with start(arguments, folder, **options) as tool:
        try:
            stdout, stderr = tool.communicate(upload, timeout)
        except subprocess.TimeoutExpired:
            tool.kill()
            raise
    return subprocess.CompletedProcess(arguments, tool.returncode, stdout, stderr)


def seed_count(default):
    """A script's argument says how many seeds to try, for a longer run by hand."""
    return int(sys.argv[1]) if len(sys.argv) > 1 else default


def check_seeds(check, count, at_once=1, **options):
    """Calls `check(seed, folder, **options)` for each seed, with a new folder."""

    def check_one(seed):
        with new_folder() as folder:
            try:
                check(seed, folder, **options)
            except Exception:
                print(f"{check.__name__} failed for seed {seed}", options or "")
                raise

    with ThreadPoolExecutor(at_once) as pool:
        list(pool.map(check_one, range(count)))
