#!/usr/bin/env python3
"""Has the built program, $PROGRAM, send three frames from the middle of a very long recording.

The others are all zeros, which are outside the limits and take no room on the disk. Measuring them
would take many minutes.
"""
import subprocess
from pathlib import Path

from harness import command, on_cores

PIXELS = 1000 * 1000
FRAMES, MIDDLE = 100_000, 50_000
PRODUCT = "product Wall\nbox 0,0 1000x1000\n"


def gray(luma):
    return bytes([luma]) * PIXELS + bytes([128]) * (2 * PIXELS)


with open("frames", "wb") as file:
    file.truncate(3 * PIXELS * FRAMES)
    file.seek(3 * PIXELS * MIDDLE)
    file.write(b"".join(gray(luma) for luma in (250, 100, 101, 255, 103)))

SHOTS = [(0, MIDDLE - 1), (MIDDLE, MIDDLE + 1), (MIDDLE + 2, MIDDLE + 4), (MIDDLE + 5, FRAMES - 1)]
Path("shots").write_text("".join(f"shot {a}-{b} A\n{PRODUCT}" for a, b in SHOTS))

# The option comes first, so that its value could be taken for the frames' file.
words = command("1000x1000", before=["--frames", f"{MIDDLE + 1}-{MIDDLE + 3}"], out="/dev/stdout")
for cores in (4, 1):
    done = subprocess.run(words, capture_output=True, check=True, timeout=30, env=on_cores(cores))
    assert done.stdout == gray(100) + gray(101) + gray(235)
    summaries = [line.split(":")[0] for line in done.stderr.decode().splitlines()]
    assert summaries == ["A, frames 50000-50001", "A, frames 50002-50004"], summaries
    [warning] = Path("warnings").read_text("utf-8").splitlines()
    assert warning.startswith("A, frame 50003: Wall looks darker"), warning
