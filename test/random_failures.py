#!/usr/bin/env python3
"""Fails a step in random ways while its readers are busy, and times how soon the run stops."""
import os
import random
import subprocess

from helpers import check_seeds, seed_count, start

# How the line ends, what the message says, and how many seconds it may take to be noticed. What a
# command leaves running has a second of its own.
ENDINGS = [
    ("exit 3", "exited with 3", 1),
    ("false | true", "exited with 1", 1),
    ("kill -9 $$", "was killed by signal 9", 1),
    ("exec >&-; exit 3", "exited with 3", 1),
    ("sleep 100 & exit 0", "left processes running", 2),
]

# The readers' arguments. The upload never ends, and nor does `endless`.
READERS = [
    ["--reads", "upload", "--reads", "outro", "--run", "cat - /dev/fd/3 | wc -c"],
    ["--reads", "endless", "--reads", "outro", "--run", "cat - /dev/fd/3 | wc -c"],
    ["--reads", "outro", "--run", "sleep 100; wc -c"],
    ["--reads", "outro", "--run", "head -c 1; sleep 100"],
    ["--reads", "outro", "--run", "wc -c"],
]

# This step's `stopped` and the outro's `failed` are made at those moments.
WITNESS = 'trap "touch stopped; exit 1" TERM; touch ready; sleep 100 & wait'


def check(seed, folder):
    rng = random.Random(seed)
    ending, message, limit = ENDINGS[seed % len(ENDINGS)]
    size = rng.choice(["0", "1K", "65K", "100K", "190K", "10M"])
    outro = f"timeout --foreground 0.3 head -c {size} /dev/zero; until [ -e ready ]; do sleep 0.01; done"
    steps = ["--measure", "witness", "--reads", "upload", "--run", WITNESS]
    steps += ["--step", "outro", "--run", f"{outro}; touch failed; {ending}"]
    steps += rng.choice([[], ["--deliver", "outro"]])
    for number, reader in enumerate(rng.sample(READERS, rng.randint(1, 3))):
        steps += ["--measure", f"reader{number}", *reader]
    if "endless" in steps:
        steps += ["--step", "endless", "--run", "yes"]

    with start(steps, folder) as tool:
        try:
            code = tool.wait(15)
        except subprocess.TimeoutExpired:
            tool.terminate()
            raise AssertionError("the failure went unnoticed") from None
        printed = tool.stderr.read().decode()
    assert code == 1 and printed.endswith(f"readonce: outro {message}\n"), (code, printed)
    assert sorted(os.listdir(folder)) == ["failed", "ready", "stopped"]
    delay = os.path.getmtime(f"{folder}/stopped") - os.path.getmtime(f"{folder}/failed")
    assert delay < limit, delay


check_seeds(check, seed_count(30), at_once=2)
