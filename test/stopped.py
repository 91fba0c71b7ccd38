#!/usr/bin/env python3
"""Stops the built program, $PROGRAM, in each way that it can notice, at each stage of a run.

It has to end by that signal, or exit with 3, and leave the outputs' folder just as it was.
"""
import os
import signal
import subprocess
import time
from itertools import product
from pathlib import Path
from signal import SIGHUP, SIGINT, SIGTERM

OUTPUTS = Path("outputs")
BEFORE = {"legal.yuv": b"yesterday's frames", "warnings.txt": b"yesterday's warnings"}
PRODUCT = "product Coat\nbox 0,0 1000x1000\n"


def start(frames, products, cores=4, warnings="outputs/warnings.txt", ignored=None, more="", **streams):
    """The frames are all zeros, which are outside the limits and take no room on the disk."""
    OUTPUTS.mkdir(exist_ok=True)
    for name, data in BEFORE.items():
        (OUTPUTS / name).write_bytes(data)
    with open("frames.yuv", "wb") as file:
        file.truncate(3_000_000 * frames)
    Path("shots.txt").write_text(f"shot 0-{frames - 1} Wall\n{products}")

    def set_signals():
        for kind in SIGINT, SIGTERM, SIGHUP:
            signal.signal(kind, signal.SIG_IGN if kind == ignored else signal.SIG_DFL)

    options = "frames.yuv --size 1000x1000 --bits 8 --luma 16-235 --rgb 16-235 --shots shots.txt"
    files = f"--out outputs/legal.yuv --warnings {warnings}"
    return subprocess.Popen(
        [os.environ["PROGRAM"], *options.split(), *files.split(), *more.split()],
        env=os.environ | {"STET_CORES": str(cores)},
        preexec_fn=set_signals,
        **streams,
    )


def wait_for_new_file(command, size):
    while not any(f.name not in BEFORE and f.stat().st_size >= size for f in OUTPUTS.iterdir()):
        assert command.poll() is None, "it ended too soon"
        time.sleep(0.005)


def expect_end(command, code):
    try:
        assert command.wait(60) == code, (command.returncode, code)
    finally:
        command.kill()
    assert sorted(os.listdir(OUTPUTS)) == sorted(BEFORE), os.listdir(OUTPUTS)


def outputs():
    return {name: (OUTPUTS / name).read_bytes() for name in BEFORE}


def closed_pipe():
    reader, writer = os.pipe()
    os.close(reader)
    return writer


# With a product it's still measuring, which would take minutes, and with none it's soon writing.
for kind, cores, (frames, products, written) in product(
    (SIGINT, SIGTERM, SIGHUP), (1, 4), ((100_000, PRODUCT, 0), (2000, "", 1))
):
    command = start(frames, products, cores)
    wait_for_new_file(command, written)
    command.send_signal(kind)
    expect_end(command, -kind)
    assert outputs() == BEFORE

# A range stops too, while the rest of its shot is being measured.
command = start(100_000, PRODUCT, more="--frames 7-7")
wait_for_new_file(command, 0)
command.send_signal(SIGINT)
expect_end(command, -SIGINT)
assert outputs() == BEFORE

# Whoever was to read the warnings has gone.
expect_end(start(1, PRODUCT, warnings="/dev/stdout", stdout=closed_pipe()), 3)
assert outputs() == BEFORE

# These aren't reasons to stop: nobody reads the summaries, or it's under nohup.
expect_end(start(1, PRODUCT, stderr=closed_pipe()), 0)
command = start(50, PRODUCT, cores=1, ignored=SIGHUP)
wait_for_new_file(command, 0)
command.send_signal(SIGHUP)
expect_end(command, 0)

# The summaries of 2,000 shots are more than a pipe holds, and nobody reads them.
for name, data in BEFORE.items():
    (OUTPUTS / name).write_bytes(data)
os.truncate("frames.yuv", 172_800_000)
Path("shots.txt").write_text("".join(f"shot {n}-{n} Close-up\n" for n in range(2000)))
options = "frames.yuv --size 160x90 --luma 64-940 --rgb 64-940 --shots shots.txt"
files = "--out outputs/legal.yuv --warnings outputs/warnings.txt"
command = subprocess.Popen(
    [os.environ["PROGRAM"], *options.split(), *files.split()], stderr=subprocess.PIPE
)
wait_for_new_file(command, 0)
time.sleep(2)
command.terminate()
expect_end(command, -SIGTERM)
assert outputs() == BEFORE
