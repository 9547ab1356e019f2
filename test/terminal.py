#!/usr/bin/env python3
# However the tool's streams are redirected, standard output has only the commands, and the editor
# uses the terminal. If there's none, it prints on standard error.
import itertools
import os
import pty
import signal
import subprocess
from pathlib import Path

CONNECT = "connect 1/2 2/2\n"
Path("node.xc").write_text("1/1 2/1\n")
Path("editor").write_text("""
grep -q ERROR "$1" && exit 1
echo drawing
read keys && echo "$keys" >> "$1"
""")
os.environ.update(VISUAL="sh editor", TMPDIR=os.getcwd())
signal.alarm(60)  # An editor that draws anywhere else would wait forever for its keys.

INPUTS = [
    '"$PROGRAM" node.xc',
    '"$PROGRAM" node.xc < /dev/null',
    '"$PROGRAM" node.xc <&-',
    '"$PROGRAM" /dev/stdin < node.xc',
    'cat node.xc | "$PROGRAM" /dev/stdin',
    'echo 9/9 9/8 | "$PROGRAM" node.xc',
]
OUTPUTS = ["> commands", "| cat > commands", "> commands 2>&1", "> commands 2> /dev/null"]


# Types a connection once the editor has drawn. Returns the exit status and the screen.
def run_on_terminal(command):
    child, terminal = pty.fork()
    if child == 0:
        os.execvp("sh", ["sh", "-c", f"stty -echo; {command}"])

    screen = b""
    try:
        while drawn := os.read(terminal, 1024):
            screen += drawn
            if screen == b"drawing\r\n":
                os.write(terminal, b"1/2 2/2\n")
    except OSError:  # That's how Linux says that the terminal has closed.
        pass

    os.close(terminal)
    return os.waitpid(child, 0)[1], screen


for start, end in itertools.product(INPUTS, OUTPUTS):
    outcome = (*run_on_terminal(f"{start} {end}"), Path("commands").read_text())
    assert outcome == (0, b"drawing\r\n", CONNECT), (start, end, outcome)

# With no terminal, a script can give the editor its keys.
ran = subprocess.run(
    [os.environ["PROGRAM"], "node.xc"],
    input="1/2 2/2\n",
    capture_output=True,
    text=True,
    start_new_session=True,
)
assert (ran.returncode, ran.stdout, ran.stderr) == (0, CONNECT, "drawing\n"), ran
