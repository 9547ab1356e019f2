#!/usr/bin/env python3
# With the commands redirected to a file, what the editor draws still goes to the terminal.
import os
import pty
import subprocess
from pathlib import Path

Path("node.xc").write_text("1/1 2/1\n")
Path("editor").write_text('echo drawing; echo "1/2 2/2" >> "$1"\n')
os.environ.update(VISUAL="sh editor", TMPDIR=os.getcwd())

screen = bytearray()


def read_screen(terminal):
    drawn = os.read(terminal, 1024)
    screen.extend(drawn)
    return drawn


status = pty.spawn(["sh", "-c", '"$PROGRAM" node.xc > commands'], read_screen)
assert status == 0, status
assert screen == b"drawing\r\n", screen
assert Path("commands").read_text() == "connect 1/2 2/2\n"

# With no terminal at all, what the editor prints stays out of the commands.
program = [os.environ["PROGRAM"], "node.xc"]
outcome = subprocess.run(program, capture_output=True, start_new_session=True)
assert (outcome.stdout, outcome.stderr) == (b"connect 1/2 2/2\n", b"drawing\n"), outcome

# With TABLE on standard input, the editor's keys still come from the terminal.
Path("editor").write_text('grep -q ERROR "$1" && exit 1; read keys; echo "$keys" >> "$1"\n')
child, terminal = pty.fork()
if child == 0:
    os.execvp("sh", ["sh", "-c", '"$PROGRAM" /dev/stdin < node.xc > commands'])

os.write(terminal, b"1/2 2/2\n")
assert os.waitpid(child, 0)[1] == 0
assert Path("commands").read_text() == "connect 1/2 2/2\n"
