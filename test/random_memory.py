#!/usr/bin/env python3
"""Runs plans with real commands, and checks that the program holds no more than they call for."""
import random
import re
import subprocess

from helpers import check_seeds, run, seed_count

MEGABYTE = 1 << 20


def peak_memory(steps, folder, upload):
    """Runs the steps on what the shell line `upload` prints. Returns the most memory that it took."""
    needs = [word for step in steps if step[0] == "--measure" for word in ("--needs", step[1])]
    probe = ["--measure", "memory", *needs, "--run", "grep VmHWM /proc/$(cat pid)/status"]
    with subprocess.Popen(upload, shell=True, stdout=subprocess.PIPE) as source:
        result = run([*sum(steps, []), *probe], folder, timeout=120, records_pid=True, stdin=source.stdout)
    assert result.returncode == 0, result.stderr
    report = result.stdout.decode()
    return int(re.search(r"measured memory: \D*(\d+) kB", report)[1]) << 10


def check_pauses(seed, folder):
    """Steps that read their inputs in step need no backlog, however they're joined or pause."""
    rng = random.Random(seed)
    streams, steps, unread = ["upload"], [], set()
    count = rng.randint(2, 6)
    paused = rng.sample(range(count), rng.randint(1, 2))
    for number in range(count):
        name, reads = f"s{number}", rng.choices(streams, k=rng.choice([1, 2, 2, 3]))
        others = " ".join(f"/dev/fd/{at + 2}" for at in range(1, len(reads)))
        pause = "sleep 3;" if number in paused else ""
        command = rng.choice(["{0} {1} | cut -f1", "{1} | {{ {0} cut -f1; }}"])
        steps.append(["--step", name, "--run", command.format(pause, f"paste - {others}")])
        steps[-1] += [word for stream in reads for word in ("--reads", stream)]
        unread = unread - set(reads) | {name}
        streams.append(name)
    steps += [["--measure", f"size_{name}", "--reads", name, "--run", "wc -c"] for name in sorted(unread)]

    taken = peak_memory(steps, folder, f"yes {'x' * 999} | head -c 40000000")
    assert taken < 24 * MEGABYTE, f"it took {taken} bytes: {steps}"


def check_small_writes(seed, folder):
    """A jam takes about as much memory as the stream that it holds, however that was written."""
    rng = random.Random(seed)
    size, count = int(2 ** rng.uniform(0, 12)), 15_000
    loop = f"for _ in range({count}): os.write(1, bytes({size})); time.sleep(0.00002)"
    writer = f"python3 -c 'import os, time\n{loop}'"
    held = rng.choice(["upload", "copied", "written"])
    steps = [
        ["--step", "copied", "--reads", "upload", "--run", "cat", "--deliver", "copied"],
        ["--step", "written", "--run", writer, "--deliver", "written"],
        ["--measure", "twice", "--reads", held, "--reads", held, "--run", "cat - /dev/fd/3 | wc -c"],
    ]

    taken = peak_memory(steps, folder, writer)
    assert taken < 12 * MEGABYTE + 2 * size * count, f"it took {taken} bytes for {size * count}"


check_seeds(check_pauses, seed_count(24), at_once=8)
check_seeds(check_small_writes, seed_count(24) // 2, at_once=8)
