#!/usr/bin/env python3
"""Runs random pipelines, and checks that a step succeeds just when all of its commands do."""
import os
import random

from helpers import check_seeds, run, seed_count

# Far more than the pipes of one line can hold, so `head` cuts off the command before it.
UPLOAD = b"1\n" * 1_000_000

# Each of these prints something first, so only its status shows that it failed.
FAILURES = ["(cat; exit {code})", "sh -c 'cat; kill -{signal} $$'", "(cat; no_such_decoder)"]

# The pipeline ends each of these lines.
SHAPES = ["{}", "true; {}", "false\n{}", "true && {}", "( {} )", "f() {{ {}; }}; f"]

# What the host's environment may have, any of which could change how a shell runs a line.
STARTUP = "set +o pipefail; echo noise\n"
ENVIRONMENTS = [
    {},
    {"BASH_ENV": "./.bashrc", "ENV": "./.bashrc"},
    {"SSH_CLIENT": "127.0.0.1 1 22", "SHLVL": "0", "HOME": "."},
    {"SHELLOPTS": "errexit"},
    {"SHELL": "/bin/sh"},
]


def random_line(rng):
    """Returns a line, what it prints, and whether it should count as a success."""
    stages = rng.choices(["whole", "fails", "stops early"], [4, 1, 1], k=rng.randint(1, 4))
    commands, worked, output = [], [], UPLOAD
    for stage in stages:
        if stage == "stops early":
            if output == UPLOAD and worked:
                worked[-1] = False
            commands.append("head -n 1")
            output = b"1\n"
        elif stage == "fails":
            code, signal = rng.choice([1, 2, 141, 255]), rng.choice(["KILL", "TERM", "PIPE"])
            commands.append(rng.choice(FAILURES).format(code=code, signal=signal))
        else:
            commands.append("cat")
        worked.append(stage != "fails")

    line = rng.choice(SHAPES).format(" | ".join(commands))
    if rng.random() < 0.25:
        return "set +o pipefail; " + line, output, worked[-1]
    return line, output, all(worked)


def check(seed, folder):
    rng = random.Random(seed)
    line, output, succeeds = random_line(rng)

    # A measurement has to be short, so that step's line only reports on what it has read.
    steps = ["--step", "copy", "--reads", "upload", "--run", "cat", "--deliver", "copy"]
    if rng.random() < 0.5:
        steps += ["--measure", "figure", "--reads", "upload", "--run", f"echo 7; exec > seen; {line}"]
        culprit, figure = "figure", b"7\n"
    else:
        steps += ["--step", "stream", "--reads", "upload", "--run", line]
        steps += ["--measure", "figure", "--reads", "stream", "--run", "tee seen | wc -c"]
        culprit, figure = "stream", b"%d\n" % len(output)
    steps += ["--step", "note", "--needs", "figure", "--run", "echo $figure | tee used", "--deliver", "note"]

    environment = rng.choice(ENVIRONMENTS)
    with open(f"{folder}/.bashrc", "w") as file:
        file.write(STARTUP)
    result = run(steps, folder, UPLOAD, env={**os.environ, **environment})
    files = {name: open(f"{folder}/{name}", "rb").read() for name in os.listdir(folder)}

    case = f"{line!r} with {environment} gave {result.returncode}: {result.stderr}"
    del files[".bashrc"]
    if succeeds:
        assert result.returncode == 0, case
        assert files == {"copy": UPLOAD, "seen": output, "note": figure, "used": figure}, case
    else:
        assert result.returncode == 1 and f"readonce: {culprit} ".encode() in result.stderr, case
        assert set(files) <= {"seen"}, case


check_seeds(check, seed_count(200), at_once=4)
