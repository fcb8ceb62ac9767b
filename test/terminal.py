#!/usr/bin/env python3
"""Runs the program at a terminal, with commands that use it."""
import os
import pty
import signal


def run(steps):
    """Returns the exit code, and all that was printed. A run that hangs is killed."""
    pid, terminal = pty.fork()
    if pid == 0:
        os.dup2(os.open(os.devnull, os.O_RDONLY), 0)
        signal.alarm(20)
        os.execv(os.environ["PROGRAM"], ["readonce", *steps])
    printed = b""
    try:
        while piece := os.read(terminal, 4096):
            printed += piece
    except OSError:  # This is how a terminal ends.
        pass
    code = os.waitstatus_to_exitcode(os.waitpid(pid, 0)[1])
    os.close(terminal)
    return code, printed.decode()


code, printed = run(["--step", "signed", "--reads", "upload", "--deliver", "signed",
                     "--run", "echo Passphrase: > /dev/tty; read secret < /dev/tty; cat"])
assert code == 1 and "signed needs the terminal" in printed, (code, printed)
assert not any(name.startswith("signed") for name in os.listdir())
