#!/usr/bin/env python3
"""Runs the built program, $PROGRAM, on 1080p frames, and checks the result from BT.709's formulas.

The 4:2:2 result is then worked out by the rules for pairs, from what each pixel gets alone.
"""
import subprocess
import sys
from array import array
from functools import cache
from math import dist, floor, sin

from harness import command, on_cores

WIDTH, HEIGHT = 1920, 1080
PIXELS = WIDTH * HEIGHT
LUMA, RGB = (64, 940), (20, 984)
SHOTS = """
shot 0-2 Coat
  product Red coat
    box 200,140 600x800
  product Gray wall
    box 0,0 100x100
shot 3-4 Scarf
  product Yellow scarf
    box 1100,300 500x400
"""


@cache
def encode(r, g, b):
    y = 0.2126 * r + 0.7152 * g + 0.0722 * b
    samples = (64 + 876 * y, 512 + 896 * (b - y) / 1.8556, 512 + 896 * (r - y) / 1.5748)
    return tuple(min(max(round(sample), 0), 1023) for sample in samples)


def decode(luma, cb, cr):
    y = (luma - 64) / 876
    r, b = y + 1.5748 * (cr - 512) / 896, y + 1.8556 * (cb - 512) / 896
    g = (y - 0.2126 * r - 0.0722 * b) / 0.7152
    return [floor(64 + 876 * value + 0.5) for value in (r, g, b)]


def is_within(pixel):
    return LUMA[0] <= pixel[0] <= LUMA[1] and all(RGB[0] <= c <= RGB[1] for c in decode(*pixel))


def studio(x, y):
    """A coat and a scarf whose folds catch too much light, in front of a wall."""
    light = round(0.85 + 0.15 * sin(x / 25 + y / 90), 3)
    if 200 <= x < 800 and 140 <= y < 940:
        return encode(1.18 * light, 0.3 * light, 0.16 * light)
    if 1100 <= x < 1600 and 300 <= y < 700:
        return encode(1.16 * light, 1.12 * light, 0.3 * light)
    return encode(0.5, 0.5, round(0.45 + y / 10_000, 3))


def to_frame(pixels, shared_by=1):
    samples = array("H", (pixel[0] for pixel in pixels))
    samples.extend(pixel[plane] for plane in (1, 2) for pixel in pixels[::shared_by])
    if sys.byteorder == "big":
        samples.byteswap()
    return samples.tobytes()


def to_pixels(frame):
    samples = array("H", frame)
    if sys.byteorder == "big":
        samples.byteswap()
    return zip(samples[:PIXELS], samples[PIXELS : 2 * PIXELS], samples[2 * PIXELS :])


def legalize(chroma="444", env=None):
    limits = {"bits": None, "luma": f"{LUMA[0]}-{LUMA[1]}", "rgb": f"{RGB[0]}-{RGB[1]}"}
    subprocess.run(command(f"{WIDTH}x{HEIGHT}", chroma=chroma, **limits), check=True, env=env)
    with open("out", "rb") as frames, open("warnings", encoding="utf-8") as warnings:
        size = {"444": 6, "422": 4}[chroma] * PIXELS
        return list(iter(lambda: frames.read(size), b"")), warnings.read().splitlines()


picture = [studio(x, y) for y in range(HEIGHT) for x in range(WIDTH)]
with open("frames", "wb") as file:
    file.write(to_frame(picture) * 5)
with open("shots", "w") as file:
    file.write(SHOTS)

frames, warnings = legalize()
assert (frames, warnings) == legalize(env=on_cores(1))
assert len(frames) == 5 and frames[0] == frames[1] == frames[2] != frames[3] == frames[4]
assert [line.split(" on air")[0] for line in warnings] == [
    "Coat, frames 0-2: Red coat looks darker and less vivid",
    "Scarf, frames 3-4: Yellow scarf looks darker",
], warnings

for frame in (frames[0], frames[3]):
    for before, after in set(zip(picture, to_pixels(frame), strict=True)):
        assert is_within(after), (before, after)
        assert (after == before) == is_within(before), (before, after)


def nearest_within(luma, chroma):
    levels = (level for step in range(1024) for level in (luma - step, luma + step))
    return next((level, *chroma) for level in levels if is_within((level, *chroma)))


@cache
def fit_pair(left, right, left_alone, right_alone):
    chroma = left[1:]
    if not is_within(left) and not is_within(right):
        chroma = min(left_alone[1:], right_alone[1:], key=lambda c: dist(c, (512, 512)))
    return nearest_within(left[0], chroma), nearest_within(right[0], chroma)


# Each right pixel takes its left one's chroma. The same picture is then sent in both forms.
picture[1::2] = [(right[0], *left[1:]) for left, right in zip(picture[::2], picture[1::2])]
with open("frames", "wb") as file:
    file.write(to_frame(picture) * 5)
alone, _ = legalize()
with open("frames", "wb") as file:
    file.write(to_frame(picture, shared_by=2) * 5)
frames, paired_warnings = legalize("422")
assert (frames, paired_warnings) == legalize("422", env=on_cores(1))
assert len(frames) == 5 and frames[0] == frames[1] == frames[2] != frames[3] == frames[4]
assert [line.split(" looks")[0] for line in paired_warnings] == [
    "Coat, frames 0-2: Red coat",
    "Scarf, frames 3-4: Yellow scarf",
], paired_warnings

for number in (0, 3):
    each = list(to_pixels(alone[number]))
    pairs = map(fit_pair, picture[::2], picture[1::2], each[::2], each[1::2])
    assert frames[number] == to_frame([pixel for pair in pairs for pixel in pair], shared_by=2)
