#!/usr/bin/env python3
"""Kills the built program, $PROGRAM, and gives the file that it leaves to another run as an input.

However the inputs and outputs are named, the input has to be there afterward. The run may only be
refused if the same outputs do remove that file, and then it has to change nothing.
"""
import os
import random
import signal
import subprocess
import tempfile
from pathlib import Path

from harness import command, wait_for_draft

CONTENTS = {"frames": b"\x80" * 3_000_000, "shots": b"shot 0-0 Wall\n"}

# A long name is cut short in its hidden file's. \udc80 stands for a byte that isn't UTF-8.
NAMES = ["legal.yuv", "Legal.YUV", "legal", ".legal", "Été 1", "a" * 222, "a" * 254 + "b", "a" * 255]
NAMES += ["a" + "é" * 125, "a" * 219 + "😀" * 3, "\udc80" * 250]


def command_for(frames, shots, out, warnings):
    return command("1000x1000", frames, shots=shots, out=out, warnings=warnings)


def begin_save(out):
    """Returns a run that's paused while it saves, and its hidden file."""
    known = os.listdir("saved")
    run = subprocess.Popen(command_for(f"{TOP}/long", f"{TOP}/long_shots", out, "/dev/null"))
    draft = wait_for_draft(run, Path("saved"), known, least_bytes=1)
    run.send_signal(signal.SIGSTOP)
    return run, draft


def kill(run):
    run.kill()
    run.wait()


def name_for(path, link, ways):
    way = random.choice(["plain", "absolute", "linked folder", "link", *ways])
    if way == "link":
        os.symlink(path, link)
    if way == "hard link":
        os.link(path, link)
    names = {"plain": str(path), "absolute": str(path.absolute()), "descriptor": "/dev/stdin"}
    return (names | {"linked folder": f"other/../via_{path}"}).get(way, link)


def everything():
    return {path: path.read_bytes() for path in Path().rglob("*") if path.is_file()}


def try_case(role, leftover, output):
    """Returns whether the run was refused."""
    for name, data in CONTENTS.items():
        Path(name).write_bytes(data)
    leftover.write_bytes(CONTENTS[role])
    given = name_for(leftover, "input", ["hard link", "descriptor"])
    kept = leftover if given == "/dev/stdin" else Path(given)
    if random.random() < 0.3:
        os.link(leftover, "spare")
    inputs = {"frames": "frames", "shots": "shots", role: given}
    outputs = random.sample([name_for(output, "output", []), "another"], 2)
    case = ascii((inputs, outputs, leftover))

    before = everything()
    with open(leftover, "rb") as stdin:
        words = command_for(*inputs.values(), *outputs)
        ended = subprocess.run(words, stdin=stdin, capture_output=True)
    assert kept.exists() and kept.read_bytes() == CONTENTS[role], f"the input was lost: {case}"
    if ended.returncode != 2:
        assert ended.returncode == 0, (case, ended.stderr)
        assert ended.stderr == b"Wall, frame 0: toward gray (no products)\n", (case, ended.stderr)
        return False

    assert everything() == before, f"a refusal changed something: {case}"
    assert not given.isascii() or given.encode() in ended.stderr, (case, ended.stderr)
    subprocess.run(command_for("frames", "shots", *outputs), capture_output=True, check=True)
    assert not kept.exists(), f"the input was in no danger: {case}"
    return True


TOP = os.getcwd()
with open("long", "wb") as file:
    file.truncate(3_000_000 * 2000)
Path("long_shots").write_text("shot 0-1999 Wall\n")

random.seed(1)
refusals = []
for name in NAMES * 16:
    with tempfile.TemporaryDirectory(dir=TOP) as top:
        os.chdir(top)
        for folder in "saved", "other":
            os.mkdir(folder)
            os.symlink(folder, f"via_{folder}")

        # While another run saves to the same name, a save uses a second hidden file.
        rival = random.choice([None, None, "ended", "still saving"])
        other_run, other_file = begin_save(f"saved/{name}") if rival else (None, None)
        try:
            run, leftover = begin_save(f"saved/{name}")
            kill(run)
            if rival == "ended":
                kill(other_run)
                other_file.unlink()

            similar = [f"other/{name}", f"saved/{name.swapcase()}", f"saved/{random.choice(NAMES)}"]
            output = random.choice([f"saved/{name}", random.choice(similar)])
            refusals.append(try_case(random.choice(list(CONTENTS)), leftover, Path(output)))
        finally:
            if rival:
                kill(other_run)
        os.chdir(TOP)

assert 40 < sum(refusals) < len(refusals) - 40, sum(refusals)
