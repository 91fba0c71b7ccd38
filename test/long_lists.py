#!/usr/bin/env python3
"""Runs the built program, $PROGRAM, on long shot lists, which each take it about a second.

Work that grew with the square of a list's length would take minutes.
"""
import os
import subprocess
from pathlib import Path

from harness import command

FRAMES = 400_000
ONE_SHOT = [f"shot 0-{FRAMES - 1} A", "product B"]


def box(first, last):
    return f"box 0,0 1x1 {first}-{min(last, FRAMES - 1)}"


LISTS = {
    "a box for each frame": ONE_SHOT + [box(n, n) for n in range(FRAMES)],
    "those in reverse": ONE_SHOT + [box(n, n) for n in reversed(range(FRAMES))],
    "those after a box that stays": ONE_SHOT + ["box 0,0 1x1"] + [box(n, n) for n in range(FRAMES)],
    "boxes that overlap in time": ONE_SHOT + [box(n, n + n % 13) for n in range(FRAMES)],
    "a shot for each frame": [f"shot {n}-{n} A\nproduct B\n{box(n, n)}" for n in range(FRAMES)],
}

Path("frames").write_bytes(bytes([100, 98, 230]) * FRAMES)
for name, lines in LISTS.items():
    Path("shots").write_text("\n".join(lines))
    before = os.times().children_user
    subprocess.run(command("1x1"), check=True, stderr=subprocess.DEVNULL)
    seconds = os.times().children_user - before
    assert seconds < 20, f"{name} took {seconds:.0f} s"
    assert Path("out").read_bytes() == bytes([100, 102, 216]) * FRAMES, name
    assert f"{FRAMES - 1}: B looks darker" in Path("warnings").read_text("utf-8"), name
