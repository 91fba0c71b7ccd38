#!/usr/bin/env python3
"""Stops the built program, $PROGRAM, in each way that it can notice, at each stage of a run.

It has to end by that signal, or exit with 3, and leave the outputs' folder just as it was.
"""
import fcntl
import os
import signal
import subprocess
import time
from itertools import product
from pathlib import Path
from signal import SIGHUP, SIGINT, SIGTERM

from harness import OLD_OUTPUTS, command, files_in, fill, on_cores, wait_for_draft

OUTPUTS = Path("outputs")
PRODUCT = "product Coat\nbox 0,0 1000x1000\n"


def one_shot(count, products=PRODUCT):
    return f"shot 0-{count - 1} Wall\n{products}"


def signal_on_change(kind, change):
    """Has Linux send this process the signal at the first such change in the outputs' folder."""
    folder = os.open(OUTPUTS, os.O_RDONLY)
    os.set_inheritable(folder, True)
    fcntl.fcntl(folder, fcntl.F_SETSIG, kind)
    fcntl.fcntl(folder, fcntl.F_NOTIFY, change)


def start(
    count, shots, side=1000, old=OLD_OUTPUTS, cores=4, ignored=None, trap=(), streams={}, **options
):
    """The frames are all zeros, which are outside the limits and take no room on the disk."""
    fill(OUTPUTS, old)
    with open("frames", "wb") as file:
        file.truncate(3 * side * side * count)
    Path("shots").write_text(shots)

    def set_signals():
        for kind in SIGINT, SIGTERM, SIGHUP:
            signal.signal(kind, signal.SIG_IGN if kind == ignored else signal.SIG_DFL)
        if trap:
            signal_on_change(*trap)

    files = {"out": OUTPUTS / "legal.yuv", "warnings": OUTPUTS / "warnings.txt"}
    words = command(f"{side}x{side}", **(files | options))
    return subprocess.Popen(
        words, env=on_cores(cores), preexec_fn=set_signals, close_fds=False, **streams
    )


def expect_end(run, code, old=OLD_OUTPUTS):
    try:
        assert run.wait(60) == code, (run.returncode, code)
    finally:
        run.kill()
    assert sorted(os.listdir(OUTPUTS)) == sorted(old), os.listdir(OUTPUTS)
    assert code == 0 or files_in(OUTPUTS) == old


def expect_stop(run, kind, written=0, pause=0, old=OLD_OUTPUTS):
    """Sends the signal `pause` seconds after the run has saved that many bytes."""
    wait_for_draft(run, OUTPUTS, old, written)
    time.sleep(pause)
    run.send_signal(kind)
    expect_end(run, -kind, old)


def closed_pipe():
    reader, writer = os.pipe()
    os.close(reader)
    return writer


# With a product it's still measuring, which would take minutes, and with none it's soon writing.
for kind, cores, (count, products, written) in product(
    (SIGINT, SIGTERM, SIGHUP), (1, 4), ((100_000, PRODUCT, 0), (2000, "", 1))
):
    expect_stop(start(count, one_shot(count, products), cores=cores), kind, written)

# The first file to be created is the draft of the warnings' trial save. That's often gone before a
# signal can take effect, so each case is run many times.
QUIET = {"stderr": subprocess.DEVNULL}
for kind, cores, _ in product((SIGINT, SIGTERM, SIGHUP), (1, 4), range(30)):
    trap = kind, fcntl.DN_CREATE
    expect_end(start(100_000, one_shot(100_000), cores=cores, trap=trap, streams=QUIET), -kind)

# A folder that was empty is left empty.
expect_stop(start(2000, one_shot(2000, ""), old={}), SIGTERM, old={})

# A range stops too, while the rest of its shot is being measured.
expect_stop(start(100_000, one_shot(100_000), frames="7-7"), SIGINT)

# The summaries of 2,000 shots are more than a pipe holds, and nobody reads them.
shots = "".join(f"shot {n}-{n} Close-up\n" for n in range(2000))
expect_stop(start(2000, shots, side=170, streams={"stderr": subprocess.PIPE}), SIGTERM, pause=2)

# Whoever was to read the warnings has gone.
expect_end(start(1, one_shot(1), warnings="/dev/stdout", streams={"stdout": closed_pipe()}), 3)

# These aren't reasons to stop: nobody reads the summaries, or it's under nohup.
expect_end(start(1, one_shot(1), streams={"stderr": closed_pipe()}), 0)
run = start(50, one_shot(50), cores=1, ignored=SIGHUP)
wait_for_draft(run, OUTPUTS, OLD_OUTPUTS)
run.send_signal(SIGHUP)
expect_end(run, 0)
