#!/usr/bin/env python3
"""Runs the program at a terminal, with commands that use it."""
import fcntl
import itertools
import os
import pty
import signal
import termios
from subprocess import DEVNULL

from helpers import start


def run_at_terminal(steps):
    """Returns the exit code, and all that was printed. A run that hangs is killed."""

    def take_terminal():
        os.setsid()
        fcntl.ioctl(1, termios.TIOCSCTTY, 0)
        signal.alarm(20)

    terminal, tool_end = pty.openpty()
    tool = start(steps, ".", stdin=DEVNULL, stdout=tool_end, stderr=tool_end, preexec_fn=take_terminal)
    os.close(tool_end)
    printed = b""
    try:
        while piece := os.read(terminal, 4096):
            printed += piece
    except OSError:  # This is how a terminal ends.
        pass
    code = tool.wait()
    os.close(terminal)
    return code, printed.decode()


code, printed = run_at_terminal(["--step", "signed", "--reads", "upload", "--deliver", "signed",
                                 "--run", "echo Passphrase: > /dev/tty; read secret < /dev/tty; cat"])
assert code == 1 and "signed needs the terminal" in printed, (code, printed)
assert not any(name.startswith("signed") for name in os.listdir())

# However and whenever a step needs the terminal, the run ends and says which step it was.
uses = ["read line < /dev/tty", "stty -echo < /dev/tty", "head -n 1 /dev/tty | cat"]
moments = ["", "echo 1; exec >&-;"]
kinds = [["--measure", "asks"], ["--step", "asks", "--deliver", "asks"]]
for use, moment, kind in itertools.product(uses, moments, kinds):
    code, printed = run_at_terminal([*kind, "--reads", "upload", "--run", moment + use])
    assert code == 1 and "asks needs the terminal" in printed, (kind, moment + use, code, printed)

# A step may print there, and may be paused for a while.
for use in ["echo working >&2", "echo working > /dev/tty", "(sleep 1; kill -CONT $$) & kill -STOP $$"]:
    code, printed = run_at_terminal(["--measure", "fine", "--reads", "upload", "--run", use + "; echo 1"])
    assert code == 0 and "measured fine: 1" in printed, (use, code, printed)
