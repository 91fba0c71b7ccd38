#!/usr/bin/env python3
"""Stops the built program, $PROGRAM, in each way that it can notice, at each stage of a run.

It has to end by that signal, or exit with 3, and leave the outputs' folder just as it was.
"""
import os
import signal
import subprocess
import time
from itertools import product
from pathlib import Path
from signal import SIGHUP, SIGINT, SIGTERM

from harness import command, on_cores

OUTPUTS = Path("outputs")
BEFORE = {"legal.yuv": b"yesterday's frames", "warnings.txt": b"yesterday's warnings"}
PRODUCT = "product Coat\nbox 0,0 1000x1000\n"


def one_shot(count, products=PRODUCT):
    return f"shot 0-{count - 1} Wall\n{products}"


def start(count, shots, side=1000, cores=4, ignored=None, stdout=None, stderr=None, **options):
    """The frames are all zeros, which are outside the limits and take no room on the disk."""
    OUTPUTS.mkdir(exist_ok=True)
    for name, data in BEFORE.items():
        (OUTPUTS / name).write_bytes(data)
    with open("frames", "wb") as file:
        file.truncate(3 * side * side * count)
    Path("shots").write_text(shots)

    def set_signals():
        for kind in SIGINT, SIGTERM, SIGHUP:
            signal.signal(kind, signal.SIG_IGN if kind == ignored else signal.SIG_DFL)

    files = {"out": OUTPUTS / "legal.yuv", "warnings": OUTPUTS / "warnings.txt"}
    words = command(f"{side}x{side}", **files | options)
    return subprocess.Popen(
        words, env=on_cores(cores), preexec_fn=set_signals, stdout=stdout, stderr=stderr
    )


def wait_for_new_file(run, size):
    while not any(f.name not in BEFORE and f.stat().st_size >= size for f in OUTPUTS.iterdir()):
        assert run.poll() is None, "it ended too soon"
        time.sleep(0.005)


def expect_end(run, code):
    try:
        assert run.wait(60) == code, (run.returncode, code)
    finally:
        run.kill()
    assert sorted(os.listdir(OUTPUTS)) == sorted(BEFORE), os.listdir(OUTPUTS)


def outputs():
    return {name: (OUTPUTS / name).read_bytes() for name in BEFORE}


def closed_pipe():
    reader, writer = os.pipe()
    os.close(reader)
    return writer


# With a product it's still measuring, which would take minutes, and with none it's soon writing.
for kind, cores, (count, products, written) in product(
    (SIGINT, SIGTERM, SIGHUP), (1, 4), ((100_000, PRODUCT, 0), (2000, "", 1))
):
    run = start(count, one_shot(count, products), cores=cores)
    wait_for_new_file(run, written)
    run.send_signal(kind)
    expect_end(run, -kind)
    assert outputs() == BEFORE

# A range stops too, while the rest of its shot is being measured.
run = start(100_000, one_shot(100_000), frames="7-7")
wait_for_new_file(run, 0)
run.send_signal(SIGINT)
expect_end(run, -SIGINT)
assert outputs() == BEFORE

# The summaries of 2,000 shots are more than a pipe holds, and nobody reads them.
shots = "".join(f"shot {n}-{n} Close-up\n" for n in range(2000))
run = start(2000, shots, side=170, stderr=subprocess.PIPE)
wait_for_new_file(run, 0)
time.sleep(2)
run.send_signal(SIGTERM)
expect_end(run, -SIGTERM)
assert outputs() == BEFORE

# Whoever was to read the warnings has gone.
expect_end(start(1, one_shot(1), warnings="/dev/stdout", stdout=closed_pipe()), 3)
assert outputs() == BEFORE

# These aren't reasons to stop: nobody reads the summaries, or it's under nohup.
expect_end(start(1, one_shot(1), stderr=closed_pipe()), 0)
run = start(50, one_shot(50), cores=1, ignored=SIGHUP)
wait_for_new_file(run, 0)
run.send_signal(SIGHUP)
expect_end(run, 0)
