#!/usr/bin/env python3
"""Stops runs with real signals, and presses Ctrl-C more than once."""
import os
import re
import resource
import signal
import time
from pathlib import Path
from signal import SIGHUP, SIGINT, SIGKILL, SIGQUIT, SIGTERM, SIGXCPU

from helpers import new_folder, start


def start_step(line, folder, on_interrupt=signal.SIG_DFL):
    """Starts a job that delivers what `line` makes of the upload, as the file `o`."""

    def set_signals():
        for each in [SIGHUP, SIGQUIT]:
            signal.signal(each, signal.SIG_DFL)
        signal.signal(SIGINT, on_interrupt)

    steps = ["--step", "e", "--reads", "upload", "--deliver", "o", "--run", line]
    return start(steps, folder, text=True, preexec_fn=set_signals)


def wait_until(condition):
    deadline = time.monotonic() + 30
    while not condition():
        assert time.monotonic() < deadline, "timed out"
        time.sleep(0.001)


def is_gone(pid):
    try:
        return not re.search(r"^State:.[RSD]", Path(f"/proc/{pid}/status").read_text(), re.M)
    except (FileNotFoundError, ProcessLookupError):
        return True


def stop_slow_step(signals):
    """Returns the exit code, the last line of the message and the files that are left."""
    with new_folder() as folder:
        line = 'trap "sleep 1; touch stopped; exit 1" TERM; touch began; cat'
        with start_step(line, folder) as tool:
            wait_until(Path(folder, "began").exists)
            for each in signals:
                time.sleep(0.3)
                tool.send_signal(each)
            return tool.wait(30), tool.stderr.readlines()[-1:], sorted(os.listdir(folder))


# A signal, while the upload is stalled, ends the commands and all that they started.
for sent in [SIGTERM, SIGKILL]:
    steps = ["--measure", "slow", "--reads", "upload", "--run", "sleep 100 & echo $! > sleeper; wait"]
    steps += ["--step", "a", "--reads", "upload", "--needs", "slow", "--run", "cat", "--deliver", "a"]
    with new_folder() as folder, start(steps, folder, env={**os.environ, "TMPDIR": "."}) as tool:
        tool.stdin.write(b"some\n")
        tool.stdin.flush()
        sleeper = Path(folder, "sleeper")
        wait_until(lambda: sleeper.exists() and sleeper.read_text())
        tool.send_signal(sent)
        assert tool.wait(30) == -sent, (sent, tool.returncode)
        wait_until(lambda: is_gone(int(sleeper.read_text())))

        # Only SIGKILL leaves a draft, and nothing leaves a parked stream.
        left = " ".join(sorted(os.listdir(folder)))
        assert re.fullmatch(r"a\.\w+\.part sleeper" if sent == SIGKILL else "sleeper", left), (sent, left)

# Whichever signal stops the run, Ctrl-C doesn't cut its cleanup short. It ends by the strongest.
for signals, strongest in [
    ([SIGINT, SIGINT], SIGINT),
    ([SIGTERM, SIGINT], SIGTERM),
    ([SIGINT, SIGTERM, SIGINT], SIGTERM),
    ([SIGHUP, SIGINT], SIGINT),
]:
    ending = stop_slow_step(signals)
    assert ending == (-strongest, ["readonce: interrupted\n"], ["began", "stopped"]), (signals, ending)

# These still end it on the spot.
resource.setrlimit(resource.RLIMIT_CORE, (0, 0))
for last in [SIGQUIT, SIGXCPU]:
    code, _, files = stop_slow_step([SIGINT, last])
    assert code == -last and any(name.endswith(".part") for name in files), (last, code, files)

# A run that's started with SIGINT ignored, as after a script's `&`, takes no notice of it.
with new_folder() as folder:
    with start_step("touch began; cat", folder, signal.SIG_IGN) as tool:
        wait_until(Path(folder, "began").exists)
        for _ in range(2):
            tool.send_signal(SIGINT)
            time.sleep(0.3)
        tool.communicate("talk", timeout=30)
        assert tool.returncode == 0 and Path(folder, "o").read_text() == "talk", tool.returncode
