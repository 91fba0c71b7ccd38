#!/usr/bin/env python3
"""Makes runs of the built program, $PROGRAM, fail while their frames go down each kind of pipe.

Every pipe has to get the whole frames before the failure, just as a run that succeeds saves them.
"""
import os
import random
import subprocess
from pathlib import Path

from harness import TEN_BIT, command, on_cores, socket_pair


def unblocked_pipe():
    reader, writer = os.pipe()
    os.set_blocking(writer, False)
    return reader, writer


def named_pipe():
    reader = os.open("pipe", os.O_RDONLY | os.O_NONBLOCK)
    os.set_blocking(reader, True)
    return reader, os.open("pipe", os.O_WRONLY)


# How each pipe is made and named. {fd} is its descriptor, as for >(command).
PIPES = [(os.pipe, "/dev/fd/{fd}"), (named_pipe, "pipe"), (named_pipe, "link_to_pipe")] + [
    (make, name)
    for make in (os.pipe, unblocked_pipe, socket_pair)
    for name in ("/dev/stdout", "link_to_stdout")
]


def send(options, make, name):
    """Returns the exit code, and what came out of the pipe."""
    reader, writer = make()
    with subprocess.Popen(
        command(**options, out=name.format(fd=writer)),
        stdout=writer if "stdout" in name else None,
        stderr=subprocess.DEVNULL,
        pass_fds=[writer],
        env=on_cores(random.choice([1, 4])),
    ) as run:
        os.close(writer)
        with open(reader, "rb") as pipe:
            sent = pipe.read()
    return run.returncode, sent


def expect_everywhere(options, code, frames):
    for make, name in PIPES:
        got, sent = send(options, make, name)
        assert (got, sent) == (code, frames), (
            f"{options} to {name} ({make.__name__}): exit {got}, {len(sent)} bytes of {len(frames)}"
        )


os.mkfifo("pipe")
os.symlink("pipe", "link_to_pipe")
os.symlink("/dev/stdout", "link_to_stdout")

# A sample over 1023 in the third 720p frame stops the run, after the two before it have gone out.
FRAME = 1280 * 720 * 4
Path("frames").write_bytes(bytes(2 * FRAME) + b"\xff\xff" + bytes(FRAME - 2))
Path("shots").write_text("shot 0-1 Wide\nshot 2-2 Presenter\n")
words = command("1280x720", **TEN_BIT, chroma="422", out="pipe")
with subprocess.Popen(words, stderr=subprocess.DEVNULL) as run:
    sent = Path("pipe").read_bytes()
assert (run.returncode, len(sent)) == (1, 2 * FRAME), (run.returncode, len(sent))

random.seed(1)
for _ in range(40):
    width, height = 2 * random.randint(1, random.choice([2, 40, 400])), random.choice([1, 9, 200])
    chroma, count = random.choice(["444", "422"]), random.randint(2, 6)
    frame_bytes = width * height * {"444": 6, "422": 4}[chroma]
    samples = bytearray(random.randbytes(count * frame_bytes))
    samples[1::2] = samples[1::2].translate(bytes(range(4)) * 64)
    Path("frames").write_bytes(samples)

    # The second shot's box is either the whole frame, or not there.
    cut, has_box, first = random.randrange(1, count), random.random() < 0.5, random.choice([0, 0, 1])
    box = f"product C\nbox 0,0 {width}x{height}\n" if has_box else ""
    Path("shots").write_text(f"shot 0-{cut - 1} A\nshot {cut}-{count - 1} B\n{box}")
    size, sent_frames = f"{width}x{height}", f"{first}-{count - 1}"
    options = TEN_BIT | {"size": size, "chroma": chroma, "frames": sent_frames}
    subprocess.run(command(**options, out="saved"), stderr=subprocess.DEVNULL, check=True)
    corrected = Path("saved").read_bytes()

    # This fails after the last frame.
    if Path("warnings").read_bytes() and os.path.exists("/dev/full"):
        expect_everywhere(options | {"warnings": "/dev/full"}, 3, corrected)

    bad = random.randrange(first * frame_bytes + 1, len(samples), 2)
    samples[bad] = random.randrange(4, 256)
    Path("frames").write_bytes(samples)
    end = min(bad // frame_bytes, cut if has_box else count)
    expect_everywhere(options, 1, corrected[: (end - first) * frame_bytes])
