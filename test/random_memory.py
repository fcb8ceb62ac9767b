#!/usr/bin/env python3
"""Runs plans with real commands, and checks that the program holds no more than they call for."""
import os
import random
import re
import subprocess
import sys
import tempfile
from concurrent.futures import ThreadPoolExecutor

MEGABYTE = 1 << 20


def peak_memory(steps, upload):
    """Runs the steps on what the shell line `upload` prints. Returns the most memory that it took."""
    needs = [word for step in steps if step[0] == "--measure" for word in ("--needs", step[1])]
    probe = ["--measure", "memory", *needs, "--run", "grep VmHWM /proc/$(cat pid)/status"]
    shell = upload + """ | sh -c 'echo $$ > pid; exec "$@"' sh "$PROGRAM" "$@" """
    with tempfile.TemporaryDirectory(dir=".") as folder:
        report = subprocess.run(
            ["sh", "-c", shell, "sh", *sum(steps, []), *probe],
            stdout=subprocess.PIPE, cwd=folder, timeout=120, check=True,
        ).stdout.decode()
    return int(re.search(r"measured memory: \D*(\d+) kB", report)[1]) << 10


def check_pauses(seed):
    """Steps that read their inputs in step need no backlog, however they're joined or pause."""
    rng = random.Random(seed)
    streams, steps, unread = ["upload"], [], set()
    count = rng.randint(2, 6)
    paused = rng.sample(range(count), rng.randint(1, 2))
    for number in range(count):
        name, reads = f"s{number}", rng.choices(streams, k=rng.choice([1, 2, 2, 3]))
        others = " ".join(f"/dev/fd/{at + 2}" for at in range(1, len(reads)))
        pause = "sleep 3;" if number in paused else ""
        command = rng.choice(["{0} {1} | cut -f1", "{1} | {{ {0} cut -f1; }}"])
        steps.append(["--step", name, "--run", command.format(pause, f"paste - {others}")])
        steps[-1] += [word for stream in reads for word in ("--reads", stream)]
        unread = unread - set(reads) | {name}
        streams.append(name)
    steps += [["--measure", f"size_{name}", "--reads", name, "--run", "wc -c"] for name in sorted(unread)]

    taken = peak_memory(steps, f"yes {'x' * 999} | head -c 40000000")
    assert taken < 24 * MEGABYTE, f"seed {seed} took {taken} bytes: {steps}"


def check_small_writes(seed):
    """A jam takes about as much memory as the stream that it holds, however that was written."""
    rng = random.Random(seed)
    size, count = int(2 ** rng.uniform(0, 12)), 15_000
    loop = f"for _ in range({count}): os.write(1, bytes({size})); time.sleep(0.00002)"
    writer = f"python3 -c 'import os, time\n{loop}'"
    held = rng.choice(["upload", "copied", "written"])
    steps = [
        ["--step", "copied", "--reads", "upload", "--run", "cat", "--deliver", "copied"],
        ["--step", "written", "--run", writer, "--deliver", "written"],
        ["--measure", "twice", "--reads", held, "--reads", held, "--run", "cat - /dev/fd/3 | wc -c"],
    ]

    taken = peak_memory(steps, writer)
    assert taken < 12 * MEGABYTE + 2 * size * count, f"seed {seed} took {taken} bytes for {size * count}"


seeds = int(sys.argv[1]) if len(sys.argv) > 1 else 24
with ThreadPoolExecutor(8) as pool:
    list(pool.map(check_pauses, range(seeds)))
    list(pool.map(check_small_writes, range(seeds // 2)))
