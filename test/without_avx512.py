#!/usr/bin/env python3
"""Runs the built program, $PROGRAM, on a processor without AVX-512, and expects the same answers.

That processor is Valgrind's, which has AVX2 at most. The program has to notice, since an AVX-512
instruction would kill it there.
"""
import os
import platform
import random
import shutil
import subprocess
import sys

from harness import command

if platform.machine() != "x86_64" or not shutil.which("valgrind"):
    with open(os.environ["SKIP_FILE"], "w") as file:
        file.write("it needs Valgrind on x86-64")
    sys.exit(0)

# A frame has two bands, and ends partway through a group.
WIDTHS, HEIGHT = {"444": 401, "422": 402}, 333
SHOTS = """
shot 0-0 Coat
  product Red coat
    box 0,0 1x1
shot 1-1 Scarf
  product Green scarf
    box 2,0 1x1
shot 2-2 Noise
  product All of it
    box 0,0 401x333
  product Some of it
    box 7,300 45x33
"""
COAT, SCARF = (400, 392, 922), (828, 236, 186)


def noise(bits, chroma):
    """Three frames that begin with the coat and the scarf, which each suit another method."""
    rng = random.Random(bits)
    for plane in list(range(3)) * 3:
        samples = [pixel[plane] >> (10 - bits) for pixel in (COAT, COAT, SCARF, SCARF)]
        samples += [rng.getrandbits(bits) for _ in range(WIDTHS[chroma] * HEIGHT - 4)]
        if chroma == "422" and plane > 0:
            samples = samples[::2]
        yield b"".join(sample.to_bytes(1 if bits == 8 else 2, "little") for sample in samples)


def legalize(processor, options):
    run = subprocess.run(processor + command(**options), capture_output=True, encoding="utf-8")
    assert run.returncode == 0, (run.returncode, run.stderr)
    with open("out", "rb") as frames, open("warnings", "rb") as warnings:
        return run.stderr, warnings.read(), frames.read()


with open("shots", "w") as file:
    file.write(SHOTS)

for bits, chroma, all_limits in (
    (10, "444", [("64-940", "64-940"), ("64-940", "20-984"), ("500-500", "500-503")]),
    (8, "444", [("16-235", "16-235"), ("90-120", "0-255")]),
    (10, "422", [("64-940", "64-940")]),
    (8, "422", [("16-235", "16-235")]),
):
    with open("frames", "wb") as file:
        file.writelines(noise(bits, chroma))

    methods = ""
    for luma, rgb in all_limits:
        size = f"{WIDTHS[chroma]}x{HEIGHT}"
        options = {"size": size, "bits": bits, "chroma": chroma, "luma": luma, "rgb": rgb}
        usual = legalize([], options)
        is_same = legalize(["valgrind", "--tool=none", "--log-file=valgrind.log"], options) == usual
        assert is_same, f"the answers differ with {options}"
        methods += usual[0]

    assert ": toward gray" in methods and ": brightness" in methods, methods
