#!/usr/bin/env python3
"""Sends the summaries of the built program, $PROGRAM, to a log server that pauses for 35 s.

That's longer than a TCP peer is usually given, but the run has to wait, and lose no line.
"""
import socket
import subprocess
import time
from pathlib import Path

from harness import command

SHOTS = 50_000
Path("frames").write_bytes(b"\x80" * 3 * SHOTS)
Path("shots").write_text("".join(f"shot {n}-{n} Wall\n" for n in range(SHOTS)))

server = socket.create_server(("127.0.0.1", 0))
server.setsockopt(socket.SOL_SOCKET, socket.SO_RCVBUF, 1 << 16)
with socket.create_connection(server.getsockname()) as writer:
    writer.setsockopt(socket.SOL_SOCKET, socket.SO_SNDBUF, 1 << 16)
    run = subprocess.Popen(command("1x1"), stderr=writer)

time.sleep(35)
assert run.poll() is None, "it didn't wait"
log = server.accept()[0].makefile().read()
assert run.wait(60) == 0
assert log == "".join(f"Wall, frame {n}: toward gray (no products)\n" for n in range(SHOTS))
