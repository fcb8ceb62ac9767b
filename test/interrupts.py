#!/usr/bin/env python3
"""Presses Ctrl-C more than once, with real signals and commands."""
import os
import signal
import subprocess
import tempfile
import time
from pathlib import Path


def start(folder, steps):
    return subprocess.Popen(
        [os.environ["PROGRAM"], *steps], cwd=folder, text=True,
        stdin=subprocess.PIPE, stdout=subprocess.PIPE, stderr=subprocess.PIPE,
        preexec_fn=lambda: signal.signal(signal.SIGINT, signal.SIG_DFL),
    )


def wait_until(condition):
    deadline = time.monotonic() + 30
    while not condition():
        assert time.monotonic() < deadline, "timed out"
        time.sleep(0.001)


def stop_slow_step(signals):
    """Returns the exit code, the last line of the message and the files that are left."""
    with tempfile.TemporaryDirectory(dir=".") as folder:
        line = 'trap "sleep 1; touch stopped; exit 1" TERM; touch began; cat'
        with start(folder, ["--step", "e", "--reads", "upload", "--deliver", "o", "--run", line]) as tool:
            wait_until(Path(folder, "began").exists)
            for each in signals:
                time.sleep(0.3)
                tool.send_signal(each)
            return tool.wait(30), tool.stderr.readlines()[-1:], sorted(os.listdir(folder))


ending = stop_slow_step([signal.SIGINT, signal.SIGINT])
assert ending == (-signal.SIGINT, ["readonce: interrupted\n"], ["began", "stopped"]), ending
