#!/usr/bin/env python3
"""Stalls each kind of stream that the built program, $PROGRAM, may print to while it saves frames.

A signal has to end it, and leave the folder as it was. If the reader comes back instead, it has to
get just what a file would have.
"""
import os
import signal
import subprocess
import termios
import time
import tty
from concurrent.futures import ThreadPoolExecutor
from contextlib import suppress
from itertools import product
from pathlib import Path
from signal import SIGHUP, SIGINT, SIGTERM

from harness import OLD_OUTPUTS, command, files_in, fill, socket_pair, wait_for_draft

# Every product gets a warning, and they're more than any of the streams holds. What's printed of
# the shot's name has to be safe for a terminal.
PRODUCTS = "".join(f"product {n} {'very ' * 200}red coat\nbox 0,0 1x1\n" for n in range(1500))
Path("shots").write_text(f"shot 0-0 Close-up\a\n{PRODUCTS}shot 1-1 Presenter\n")
Path("frames").write_bytes(bytes([100, 98, 230]) * 2)


def terminal():
    reader, writer = os.openpty()
    tty.setraw(writer)
    return reader, writer


def stall(writer):
    """Pauses a terminal, as Ctrl-S does, or fills any other stream with zeros."""
    if os.isatty(writer):
        return termios.tcflow(writer, termios.TCOOFF)
    os.set_blocking(writer, False)
    with suppress(BlockingIOError):
        while True:
            os.write(writer, bytes(4096))
    os.set_blocking(writer, True)


def read_all(reader):
    data = b""
    with suppress(OSError):  # A terminal's end is an error.
        while chunk := os.read(reader, 1 << 16):
            data += chunk
    return data.lstrip(b"\0")


def start(folder, warnings, stream, to):
    fill(folder, OLD_OUTPUTS)
    return subprocess.Popen(
        command("1x1", "../frames", shots="../shots", out="legal.yuv", warnings=warnings),
        cwd=folder,
        **{"stderr": subprocess.DEVNULL, stream: to},
    )


def wait_for_stall(run, folder):
    wait_for_draft(run, folder, OLD_OUTPUTS)
    time.sleep(0.3)


def stop(run, folder, kind):
    """Returns what went wrong, if anything."""
    try:
        wait_for_stall(run, folder)
        run.send_signal(kind)
        code = run.wait(60)
    finally:
        run.kill()
    left = files_in(folder)
    if (code, left) != (-kind, OLD_OUTPUTS):
        return f"exit {code}, and left {sorted(left)}"


def try_case(number, case):
    make, (warnings, stream, is_stalled_at_once), kind = case
    folder, (reader, writer) = Path(str(number)), make()
    if is_stalled_at_once:
        stall(writer)
    run = start(folder, warnings, stream, writer)
    if kind:
        wrong = stop(run, folder, kind)
    else:
        wait_for_stall(run, folder)
        if os.isatty(writer):
            termios.tcflow(writer, termios.TCOON)
        os.close(writer)
        got = read_all(reader), run.wait(60)
        with open(f"{number}.txt", "wb") as file:
            start(Path(f"{number}_again"), warnings, stream, file).wait(60)
        is_right = got == (Path(file.name).read_bytes(), 0)
        wrong = None if is_right and (stream == "stdout" or b"up\\x07," in got[0]) else "other text"
    return wrong and f"{stream} is a {make.__name__}, --warnings {warnings}, {kind!r}: {wrong}"


# The command would go on ignoring any signal that this script was started ignoring.
for kind in SIGINT, SIGTERM, SIGHUP:
    signal.signal(kind, signal.SIG_DFL)

# A stream that isn't stalled at once takes the summaries, and then fills up with warnings.
USES = [("warnings.txt", "stderr", True), ("/dev/stderr", "stderr", False)]
USES += [(name, "stdout", True) for name in ("/dev/stdout", "/dev/fd/1")]
cases = list(product((os.pipe, socket_pair, terminal), USES, (SIGINT, SIGTERM, SIGHUP, None)))
with ThreadPoolExecutor(6) as pool:
    wrong = [message for message in pool.map(try_case, range(len(cases)), cases) if message]

os.mkfifo("unopened")
if message := stop(start(Path("last"), "../unopened", "stdout", None), Path("last"), SIGTERM):
    wrong.append(f"the warnings' pipe has no reader: {message}")

assert not wrong, f"{len(wrong)} are wrong:\n" + "\n".join(wrong)
