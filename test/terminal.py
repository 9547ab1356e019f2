#!/usr/bin/env python3
# With the commands redirected to a file, what the editor draws still goes to the terminal.
import os
import pty
from pathlib import Path

Path("node.xc").write_text("1/1 2/1\n")
Path("editor").write_text('echo drawing; echo "1/2 2/2" >> "$1"\n')
os.environ.update(VISUAL="sh editor", TMPDIR=os.getcwd())

screen = bytearray()


def read_screen(terminal):
    drawn = os.read(terminal, 1024)
    screen.extend(drawn)
    return drawn


status = pty.spawn(["sh", "-c", '"$PROGRAM" node.xc > commands'], read_screen)
assert status == 0, status
assert screen == b"drawing\r\n", screen
assert Path("commands").read_text() == "connect 1/2 2/2\n"
