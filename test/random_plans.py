#!/usr/bin/env python3
"""Runs random plans with real commands, and compares them with working the steps out one by one."""
import os
import random
import re

from helpers import check_seeds, run, seed_count

# A shell filter, and what it does to bytes.
FILTERS = [
    ("cat", lambda data: data),
    ("tr a-y b-z", lambda data: data.translate(bytes(b + (97 <= b <= 121) for b in range(256)))),
    ("{ echo start; cat; }", lambda data: b"start\n" + data),
    ("head -c 70000", lambda data: data[:70000]),  # stops reading early
    ("tail -c 150000", lambda data: data[-150000:]),  # writes nothing until its input ends
]

# Waits for its stream to end, and prints the lengths of the files that the program has open: the
# sum of those with no name, which are parked, and the sum of them all. `find` fails if the program
# closes a pipe while it's looking, which does no harm.
PROBE = r"""set +o pipefail;
cat > /dev/null
find /proc/$(cat pid)/fd -lname "$(pwd -P)/*" -exec stat -Lc '%h %s' {} + 2> /dev/null |
  awk '{ total += $2 } $1 == 0 { parked += $2 } END { printf "%d %d", parked, total }'
"""


def random_plan(rng, upload):
    """Returns each step's arguments, and the streams, measurements and readers by name."""
    steps, streams, figures, readers = {}, {"upload": upload}, {}, {}
    for number in range(rng.randint(2, 9)):
        name = f"s{number}"
        reads = rng.choices(list(streams), k=rng.choice([0, 1, 1, 1, 2, 3])) if number else ["upload"]
        needs = [figure for figure in figures if rng.random() < 0.4]
        inputs = [("-" if at == 0 else f"/dev/fd/{at + 2}", each) for at, each in enumerate(reads)]
        rng.shuffle(inputs)
        line, change = rng.choice(FILTERS)
        variables = " ".join(f"${figure}" for figure in needs)
        command = f"echo {name} >> ran; {{ echo {variables}; cat {' '.join(p for p, _ in inputs)}; }} | {line}"
        if line.startswith("head"):  # It cuts off the `cat` before it.
            command = "set +o pipefail; " + command
        heading = " ".join(figures[figure] for figure in needs).encode() + b"\n"
        output = change(heading + b"".join(streams[each] for _, each in inputs))
        if rng.random() < 0.35:
            figures[name] = str(len(output))
            steps[name] = ["--measure", name, "--run", command + " | wc -c"]
        else:
            streams[name] = output
            steps[name] = ["--step", name, "--run", command, "--size", str(rng.randint(0, 9))]
        for stream in reads:
            steps[name] += ["--reads", stream]
            readers.setdefault(stream, []).append(name)
        for figure in needs:
            steps[name] += ["--needs", figure]
    return steps, streams, figures, readers


def check(seed, folder, has_probes, has_marks):
    rng = random.Random(seed)
    upload = rng.randbytes(rng.choice([0, 100, 65536, 400_000]))
    steps, streams, figures, readers = random_plan(rng, upload)
    delivered = [n for n in steps if n in streams and (n not in readers or rng.random() < 0.15)]
    for name in delivered:
        steps[name] += ["--deliver", name]
    marked = [name for name in steps if has_marks and name in streams and rng.random() < 0.8]
    for name in marked:
        steps[name] += ["--repeatable"]
    arguments = sum(rng.sample(list(steps.values()), len(steps)), [])
    if has_probes:
        for name in streams:
            arguments += ["--measure", f"probe_{name}", "--reads", name, "--run", PROBE]
    arguments = ["--upload-size", "1" if has_marks else "5", "--scratch", ".", *arguments]

    def run_job(*options):
        return run([*arguments, *options], folder, upload, records_pid=True)

    result = run_job()
    assert result.returncode == 0, result.stderr
    report = result.stdout.decode()
    rounds = [line.split() for line in re.findall(r"^round \d+: (.*)", report, re.M)]
    runs = {name: [at for at, names in enumerate(rounds) if name in names] for name in ["upload", *steps]}

    assert sorted(os.listdir(folder)) == sorted(delivered + ["pid", "ran"])
    ran = open(f"{folder}/ran").read().split()
    for name in steps:
        may_repeat = name in marked and name not in delivered
        assert ran.count(name) == len(runs[name]) >= 1, name
        assert ran.count(name) == 1 or may_repeat, name
    assert dict(re.findall(r"measured (?!probe_)(\w+): (.*)", report)) == figures
    for name in delivered:
        assert open(f"{folder}/{name}", "rb").read() == streams[name], name

    parked, total = [], []
    for now in range(len(rounds)):
        made = [name for name in streams if len(runs[name]) == 1 and runs[name][0] <= now]
        parked.append(sum(
            len(streams[name]) for name in made
            if name not in delivered
            and any(runs[name][0] < runs[reader][-1] >= now for reader in readers[name])
        ))
        total.append(parked[-1] + sum(len(streams[name]) for name in made if name in delivered))
    assert f"peak parked: {max(parked)} bytes" in report, report
    assert f"peak disk use: {max(total)} bytes" in report, report

    # A probe runs in its stream's round, so a round's last one sees all its files at full length.
    if has_probes:
        seen = re.findall(r"measured probe_\w+: (\d+) (\d+)", report)
        assert f"peak parked: {max(int(size) for size, _ in seen)} bytes" in report, report
        assert f"peak disk use: {max(int(size) for _, size in seen)} bytes" in report, report

    # It fits in just that much room, and not in a byte less, unless the estimates already refuse it.
    if has_marks and run_job("--dry-run", f"--disk-limit={max(total) - 1}").returncode == 0:
        assert run_job(f"--disk-limit={max(total)}").returncode == 0
        for name in delivered:
            os.remove(f"{folder}/{name}")
        result = run_job(f"--disk-limit={max(total) - 1}")
        assert result.returncode == 1 and b"--disk-limit" in result.stderr, result.stderr
        assert sorted(os.listdir(folder)) == ["pid", "ran"]


for has_probes, has_marks in ((False, False), (True, False), (False, True)):
    check_seeds(check, seed_count(60), has_probes=has_probes, has_marks=has_marks)
