"""What the scripts share. They run the built program, which is at $PROGRAM."""
import os
import socket
import time
from contextlib import suppress

EIGHT_BIT = {"bits": 8, "luma": "16-235", "rgb": "16-235"}
TEN_BIT = {"bits": None, "luma": "64-940", "rgb": "64-940"}
FILES = {"shots": "shots", "out": "out", "warnings": "warnings"}

# What's in the outputs' folder before a run that mustn't change it.
OLD_OUTPUTS = {"legal.yuv": b"yesterday's frames", "warnings.txt": b"yesterday's warnings"}


def command(size, recording="frames", before=(), **options):
    """Returns a command line with those options, in place of EIGHT_BIT's and FILES'.

    An option that's None is left out. The words in `before` come ahead of the recording's name.
    """
    words = [os.environ["PROGRAM"], *before, recording, "--size", size]
    for name, value in (EIGHT_BIT | FILES | options).items():
        if value is not None:
            words += [f"--{name}", str(value)]
    return words


def on_cores(count):
    """Returns the environment for a run that sees that many cores."""
    return os.environ | {"STET_CORES": str(count)}


def socket_pair():
    return [end.detach() for end in socket.socketpair()]


def fill(folder, files):
    """Leaves just those files in the folder."""
    folder.mkdir(exist_ok=True)
    for path in list(folder.iterdir()):
        path.unlink()
    for name, data in files.items():
        (folder / name).write_bytes(data)


def files_in(folder):
    return {path.name: path.read_bytes() for path in folder.iterdir()}


def wait_for_draft(run, folder, known, least_bytes=0):
    """Returns the run's hidden file once it's that large. The `known` names were there before."""
    while True:
        for path in folder.iterdir():
            with suppress(FileNotFoundError):
                if path.name not in known and path.stat().st_size >= least_bytes:
                    return path
        assert run.poll() is None, "it ended too soon"
        time.sleep(0.002)
