#!/usr/bin/env python3
# How the editor is chosen and run, with real processes and a real terminal.
import os
import pty
import tempfile
from pathlib import Path

ADD = 'echo "1/2 2/2" >> "$1"\n'
CONNECT = "connect 1/2 2/2\r\n"
Path("node.xc").write_text("1/1 2/1\n")


# Types `keys` once the editor says "ready". Returns the exit code, the screen and the files left.
def run(script, keys=b"", visual="sh editor", editor="false", options=()):
    Path("editor").write_text(script)
    temp = Path(tempfile.mkdtemp(prefix="it's $a ", dir=os.getcwd()))
    child, terminal = pty.fork()
    if child == 0:
        settings = dict(os.environ, VISUAL=visual, EDITOR=editor, TMPDIR=str(temp))
        os.execve(os.environ["PROGRAM"], ["xconnect", "node.xc", *options], settings)

    screen = b""
    try:
        while drawn := os.read(terminal, 1024):
            screen += drawn
            if keys and b"ready" in screen:
                os.write(terminal, keys)
                keys = b""
    except OSError:  # That's how Linux says that the terminal has closed.
        pass

    code = os.waitstatus_to_exitcode(os.waitpid(child, 0)[1])
    return code, screen.decode(), [file.read_text() for file in temp.iterdir()]


def check(outcome, expected):
    assert outcome == expected, outcome


# VISUAL comes first unless it's blank, and the shell reads it.
for visual, editor in [("sh editor", "false"), (" ", "sh editor"), ("A=1 'sh' editor", "")]:
    check(run(ADD, visual=visual, editor=editor), (0, CONNECT, []))

# --editor comes before both, and the shell reads it too.
for command in ["sh editor", "A=1 'sh' -e editor"]:
    check(run(ADD, visual="false", options=["--editor", command]), (0, CONNECT, []))

# Only the technician can read the file.
check(run('ls -l "$1" | cut -c 1-10\n' + ADD), (0, "-rw-------\r\n" + CONNECT, []))

# Ctrl-C and Ctrl-\ go to an editor that wants them, with or without a shell under it.
for visual in ["sh editor", "A=1 sh editor"]:
    for key in [b"\x03", b"\x1c"]:
        script = "trap '' INT QUIT; stty -echo noflsh; echo ready; read line\n" + ADD
        check(run(script, key + b"\n", visual), (0, "ready\r\n" + CONNECT, []))

# An editor that's killed gives no commands, and its file is kept only if it had saved a change.
killed = "xconnect: no commands: the editor was killed by signal 9\r\n"
check(run("kill -9 $$"), (1, killed, []))
code, screen, [draft] = run(ADD + "kill -9 $$")
assert code == 1 and screen.startswith(killed) and "--resume" in screen, screen
assert draft.endswith("1/1 2/1\n1/2 2/2\n"), draft
