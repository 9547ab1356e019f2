# xconnect

Opens a node's cross-connect table in your editor, and reopens it with the errors marked until no
slot is double-assigned. Then it prints the commands to paste into the node's craft terminal.

    xconnect TABLE [--save NEW] [--resume DRAFT]

Build it with `stet build -o tmp/xconnect`, and put that file on your PATH. The editor is the one
that VISUAL or EDITOR names.

## Using it
TABLE is a text file with the node's current connections, one on each line. A slot is
`CARD/TIMESLOT`, and `#` starts a comment.

    $ printf '1/1 2/1  # bank\n1/2 2/2\n1/3 2/3\n' > node.xc
    $ xconnect node.xc --save new.xc

Change `1/2 2/2` to `1/2 2/3`, save and quit. That slot is taken, so the editor opens again:

    1/1 2/1  # bank
    1/2 2/3  #>> ERROR: slot 2/3 is also used on line 7
    1/3 2/3  #>> ERROR: slot 2/3 is also used on line 6

Change `1/3 2/3` to `1/3 2/2`, save and quit, and it prints:

    disconnect 1/2 2/2
    disconnect 1/3 2/3
    connect 1/2 2/3
    connect 1/3 2/2

TABLE is never changed. `--save` writes the accepted table to a new file, so once the node has taken
the commands, run `mv new.xc node.xc`.

To stop without commands, delete everything and save, or quit without changing a table that has
errors. If the table had been reopened, your edits are kept in a draft, which `--resume` opens again.

| Exit code | Meaning |
|-|-|
| 0 | The table was accepted, and its commands, if any, were printed. |
| 1 | You canceled or gave up, or the editor failed. There are no commands. |
| 2 | It couldn't start: a wrong option, no editor, or a file that's unreadable, inconsistent or in the way. |
| 3 | The new table couldn't be saved, or the commands couldn't all be printed. Don't paste any. |

## What's proved and what's tested
These are proved for all tables, once they've been read from their text:
- A list of connections is accepted if, and only if, no slot is in more than one of them.
- Applying the commands to the old table gives exactly the new one.
- Each connect finds both of its slots free, and each disconnect finds its connection there.
- A connection that's in both tables gets no command, whichever way round it's written.
- If you stop pasting after any command, no slot carries two connections, and every connection
  that you didn't change is still up.

The rest is only tested: reading the text, marking the errors, keeping what you typed, running the
editor, drafts, `--save` and printing the commands as text. One test pastes that text into a model of
the node for generated tables, and another edits 200,000 connections. Nothing checks that TABLE
matches the real node.
