#!/usr/bin/env python3
"""Runs the built program, $PROGRAM, with its outputs named in every pair of ways.

If the frames have a place to themselves, the run succeeds, and each place gets just what was meant
for it. If they'd share one with the warnings or the summaries, it's refused.
"""
import os
import subprocess
import tempfile
from itertools import product
from pathlib import Path

from harness import command

FRAMES, CORRECTED = bytes([100, 125, 98, 128, 230, 128]), bytes([100, 125, 102, 128, 216, 128])
SUMMARY = "A, frame 0: toward gray (5.15 ΔE toward gray, 5.41 ΔE brightness)\n".encode()
WARNING = (
    "A, frame 0: B looks darker on air than it really is (up to 100% of its box, by 5.15 ΔE).\n"
).encode()

# The ways to name each place. {fd} is a descriptor for the named pipe.
NAMES = {
    "new": ["new", "folder/../new", "link_to_new", "folder/link_to_link"],
    "old": ["old", "link_to_old"],
    "pipe": ["pipe", "hard_link_to_pipe", "/dev/fd/{fd}"],
    "stdout": ["/dev/stdout", "/dev/fd/1"],
    "stderr": ["/dev/stderr"],
    "nowhere": ["/dev/null"],
}


def run(out, warnings, stderr):
    """Returns the exit code, and what each place that was written to now holds."""
    os.chdir(tempfile.mkdtemp(dir=TOP))
    Path("frames").write_bytes(FRAMES)
    Path("shots").write_text("shot 0-0 A\nproduct B\nbox 0,0 1x1\n")
    Path("old").touch()
    os.mkdir("folder")
    os.mkfifo("pipe")
    os.link("pipe", "hard_link_to_pipe")
    os.symlink("new", "link_to_new")
    os.symlink("old", "link_to_old")
    os.symlink("../link_to_new", "folder/link_to_link")

    reader = os.open("pipe", os.O_RDONLY | os.O_NONBLOCK)
    fd = os.open("pipe", os.O_WRONLY)
    ended = subprocess.run(
        command("2x1", out=out.format(fd=fd), warnings=warnings.format(fd=fd)),
        stdout=subprocess.PIPE,
        stderr=STREAMS[stderr],
        pass_fds=[fd],
        timeout=60,
    )

    os.close(fd)
    held = {name: Path(name).read_bytes() for name in ("new", "old") if Path(name).exists()}
    held |= {"pipe": os.read(reader, 1000), "stdout": ended.stdout, "stderr": ended.stderr}
    os.close(reader)
    return ended.returncode, {place: data for place, data in held.items() if data}


TOP = os.getcwd()
STREAMS = {"stderr": subprocess.PIPE, "stdout": subprocess.STDOUT, "nowhere": subprocess.DEVNULL}
wrong = []
for stderr in STREAMS:
    ways = [(name, stderr if place == "stderr" else place) for place in NAMES for name in NAMES[place]]
    for (out, out_place), (warnings, warnings_place) in product(ways, ways):
        code, held = run(out, warnings, stderr)
        if out_place != "nowhere" and out_place in (warnings_place, stderr):
            message = held.pop(stderr, b"")
            is_right = (code, held) == (2, {}) and CORRECTED not in message
        else:
            meant = {}
            for place, data in (stderr, SUMMARY), (warnings_place, WARNING), (out_place, CORRECTED):
                meant[place] = meant.get(place, b"") + data
            meant.pop("nowhere", None)
            is_right = (code, held) == (0, meant)

        if not is_right:
            wrong.append(f"--out {out} --warnings {warnings}, errors to {stderr}: {code}, {held}")

assert not wrong, f"{len(wrong)} are wrong, such as {wrong[:3]}"
