#!/usr/bin/env python3
"""Changes the frames while the built program, $PROGRAM, sends them down a pipe.

Most of the changes are through a memory map, which alters neither the file's size nor its time. The
run may stop, but every pixel that does go out has to be within the limits.
"""
import mmap
import os
import subprocess
import time

from harness import command, on_cores

GRAY = (128, 128, 128)
COAT, PALER_COAT = (100, 98, 230), (100, 102, 216)


def frame_of(pixel, pixels, chroma="444"):
    shared = pixels // 2 if chroma == "422" else pixels
    return b"".join(bytes([sample]) * n for sample, n in zip(pixel, (pixels, shared, shared)))


def run(width, height, frames, pixel, sent_first, change, cores, chroma="444", only=None):
    """Calls `change` on the file once `sent_first` bytes have gone out. Returns all that did."""
    with open("shots", "w") as file:
        file.write(f"shot 0-{frames - 1} Wall\n")
    frame = frame_of(pixel, width * height, chroma)
    with open("frames", "w+b") as file:
        file.truncate(len(frame) * frames)
        mapped = mmap.mmap(file.fileno(), 0)

    # Only the first write to each page of a map sets the file's time.
    mapped[:] = frame * frames
    with subprocess.Popen(
        command(f"{width}x{height}", chroma=chroma, frames=only, out="/dev/stdout"),
        stdout=subprocess.PIPE,
        stderr=subprocess.PIPE,
        env=on_cores(cores),
    ) as process:
        sent = process.stdout.read(sent_first)
        time.sleep(0.3)  # The pipe holds the writer back, and the other cores get ahead of it.
        change(mapped)
        sent += process.stdout.read()
        errors = process.stderr.read()

    mapped.close()
    return process.returncode, errors, sent


def setting(start, end, sample):
    def change(mapped):
        mapped[start:end] = bytes([sample]) * (end - start)

    return change


def expect_stop(outcome, correct):
    code, errors, sent = outcome
    assert correct.startswith(sent), "a changed pixel went out"
    assert code == 3 and b"changed" in errors, (code, errors)
    assert not os.path.exists("warnings")


def write_one_luma(_mapped):
    with open("frames", "r+b") as file:
        file.seek(6_900_000)
        file.write(b"\xff")


# An ordinary write always stops the run, whether its frame has been patched or is yet to be read.
gray = frame_of(GRAY, 1_000_000)
expect_stop(run(1000, 1000, 3, GRAY, 4_000_000, write_one_luma, 4), gray * 3)

# The last frame's luma goes to 255 while the second is going out. If that frame was patched before
# the change then the run stops, and if not then it's corrected as it now is.
for cores in (4, 1):
    outcome = run(1000, 1000, 3, GRAY, 4_000_000, setting(6_000_000, 7_000_000, 255), cores)
    if outcome[0] == 0:
        assert outcome[2] == gray * 2 + frame_of((235, 128, 128), 1_000_000), "a pixel is outside"
        os.remove("warnings")
    else:
        expect_stop(outcome, gray * 2)

# One sample changes after its frame has begun to go out, so it has surely been patched. It's the
# last of each plane in turn, in a pixel that had no correction and in one that had.
PIXELS = 2001 * 2001
for plane in range(3):
    end = (plane + 1) * PIXELS
    for pixel, corrected in ((GRAY, GRAY), (COAT, PALER_COAT)):
        outcome = run(2001, 2001, 1, pixel, 1, setting(end - 1, end, 255), 4)
        expect_stop(outcome, frame_of(corrected, PIXELS))

# The same in 4:2:2, whose planes end in other places.
PIXELS = 2002 * 2001
for end in (PIXELS, PIXELS * 3 // 2, PIXELS * 2):
    for pixel, corrected in ((GRAY, GRAY), (COAT, PALER_COAT)):
        outcome = run(2002, 2001, 1, pixel, 1, setting(end - 1, end, 255), 4, "422")
        expect_stop(outcome, frame_of(corrected, PIXELS, "422"))

# The same for the middle frame of three, when it's the only one to go out.
end = 2 * 3 * PIXELS
outcome = run(2002, 2001, 3, COAT, 1, setting(end - 1, end, 255), 4, only="1-1")
expect_stop(outcome, frame_of(PALER_COAT, PIXELS))


# Tiny frames are read many at a time, and some are patched from one read and written from the next.
# Every luma changes, and each frame has to go out as it was or corrected as it now is.
def brighten(mapped):
    mapped[::3] = b"\xff" * 200_000


code, errors, sent = run(1, 1, 200_000, GRAY, 1, brighten, 4)
assert code == 0 and len(sent) == 600_000 or code == 3 and b"changed" in errors, (code, errors)
assert set(sent[::3]) <= {128, 235} and set(sent[1::3] + sent[2::3]) == {128}, "a pixel is outside"
