"""What the scripts share. They run the built program, which is at $PROGRAM."""
import os
import socket

EIGHT_BIT = {"bits": 8, "luma": "16-235", "rgb": "16-235"}
TEN_BIT = {"bits": None, "luma": "64-940", "rgb": "64-940"}
FILES = {"shots": "shots", "out": "out", "warnings": "warnings"}


def command(size, recording="frames", before=(), **options):
    """Returns a command line with those options, in place of EIGHT_BIT's and FILES'.

    An option that's None is left out. The words in `before` come ahead of the recording's name.
    """
    words = [os.environ["PROGRAM"], *before, recording, "--size", size]
    for name, value in (EIGHT_BIT | FILES | options).items():
        if value is not None:
            words += [f"--{name}", str(value)]
    return words


def on_cores(count):
    """Returns the environment for a run that sees that many cores."""
    return os.environ | {"STET_CORES": str(count)}


def socket_pair():
    return [end.detach() for end in socket.socketpair()]
