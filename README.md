# xconnect

Opens a node's cross-connect table in your editor, and reopens it with the errors marked until no
slot is double-assigned. Then it prints the commands to paste into the node's craft terminal.

    xconnect TABLE [--cards CARDS] [--save NEW] [--resume DRAFT] [--editor COMMAND]

Build it with `stet build -o tmp/xconnect`, and put that file on your PATH. The editor is the one
that `--editor` names, or else VISUAL or EDITOR. It has to wait until you close the file, as in
`--editor 'code --wait'`.

## Using it
TABLE is a text file with the node's current connections, one on each line. A slot is
`CARD/TIMESLOT`, and `#` starts a comment. A table with no connections needs a comment, such as
`# no circuits`, since a blank file is refused.

    $ printf '1/1 2/1  # bank\n1/2 2/2\n1/3 2/3\n' > node.xc
    $ xconnect node.xc --save new.xc

Change `1/2 2/2` to `1/2 2/3`, save and quit. That slot is taken, so the editor opens again:

    1/1 2/1  # bank
    1/2 2/3  #>> ERROR: slot 2/3 is also used on line 7
    1/3 2/3  #>> ERROR: slot 2/3 is also used on line 6

Change `1/3 2/3` to `1/3 2/2`, save and quit, and it prints:

    disconnect 1/2 2/2
    disconnect 1/3 2/3
    connect 1/3 2/2
    connect 1/2 2/3

Text behind `#>>` is the tool's, and is dropped. But if a connection ends up there, as when you join
two lines, it's an error until you move it or delete it. One behind a plain `#` counts as deleted.

TABLE is never changed. `--save` writes the accepted table to a new file, so once the node has taken
the commands, run `mv new.xc node.xc`.

Once your table is accepted, TABLE is read again, unless it came from standard input or a pipe. If
it has other connections by then, or would be refused, you get no commands and no `--save` file, and
your edits are kept in a draft. Order, comments and how a connection is written don't count.

To stop without commands, delete all your lines and save, with or without the header. Or quit
without changing a table that has errors. If the table had been reopened, your edits are kept in a
draft, which `--resume` opens again. If the editor dies while it saves, you also get its file. That
may be cut short, so look it over.

A save, a draft or a TABLE is refused if it has a NUL anywhere, as a crash can leave it, or begins
with UTF-16's byte-order mark. Such a save isn't reopened, and is kept as a draft, byte for byte.
Restore what's been zeroed, or convert it to UTF-8, and then resume it.

The header has a fingerprint of the connections that TABLE had when the editing began. If TABLE has
others now, or the fingerprint has been altered or partly deleted, `--resume` refuses the draft. To
use it anyway, bring it up to date and delete its header. A draft whose header doesn't say
`Started from table` is resumed unchecked.

A save that has another table's fingerprint, as when you paste in an old draft, gives no commands.
Altering the one that the editor was opened with, as a search and replace may, doesn't stop a save.

| Exit code | Meaning |
|-|-|
| 0 | The table was accepted, and its commands, if any, were printed. |
| 1 | You canceled or gave up, TABLE changed meanwhile, or the editor failed or saved a NUL, UTF-16, Unicode line breaks or an old draft. There are no commands. |
| 2 | It couldn't start: a wrong option, no editor, or a file that's unreadable, blank, zeroed, in UTF-16, inconsistent, out of date or in the way, or a card list with errors or no card. |
| 3 | The new table couldn't be saved, or the commands couldn't all be printed. Don't paste any. |

## The order of the commands
A circuit that keeps one end is reconnected straight away:

    disconnect 1/1 2/1
    connect 1/1 3/1
    disconnect 1/2 2/2
    connect 1/2 3/2

Take the connections that TABLE doesn't have, in your table's order. Each is the *move* of the old
connection that had its lower slot, or failing that its higher slot, passing over one that has its
move already. Lower means by card and then by timeslot. An old connection that goes and has no move
is a *deletion*, and a new one that isn't a move is an *addition*. The order is:

1. The deletions, in TABLE's order.
2. The moves, in your table's order, each as its disconnect and then its connect.
3. The additions, in your table's order.

A slot that's in use is never connected, so if a move needs a slot that a later move frees, the
later one is brought forward to just before it. If moves need each other's slots in a *ring*, as in
the swap above, the first of them is disconnected, and stays down until the others have been moved.

## Checking against the node's cards
`--cards` names a file that says which slots the node has:

    1-2 1-15,17-31  # E1
    5 1-24

Each line has two lists: cards, and the timeslots that can be connected on them. Those slots are
*listed*. A list has numbers and ranges, with commas between and no spaces. They may overlap, and
come in any order. A range includes both ends, and can't run backwards. A card can only be on one
line. Numbers, white space, comments, line ends and encoding are as in TABLE.

CARDS is read once. If it has errors or lists no card, the editor isn't opened. Each error begins
with its place, as in `cards.txt:2:`.

A new connection is then marked for each slot that isn't listed, and the editor's file ends with
what's free:

    1/1 2/1  # bank
    1/2 2/2
    1/3 2/44  #>> ERROR: slot 2/44: no such timeslot
    #>> free on card 1: 4-15,17-31
    #>> free on card 2: 3-15,17-31
    #>> free on card 5: 1-24

A timeslot is *free* if it's listed and no connection on your lines takes it, even one that's
marked. A malformed line takes none. The free lines are worked out each time that the editor opens,
and you can type between or after them.

The list may be out of date, so a connection that TABLE has can stay or be deleted, listed or not.
Standard error says how many of those that stay are not listed. If you change one end, both slots
have to be listed.

A draft doesn't record the list. It's checked against the one that you give with `--resume`, if any.

## Limits
- The commands are always `disconnect` and `connect`. Nothing checks that your craft terminal takes
  those words.
- The tool doesn't talk to the node. It trusts TABLE and CARDS to match it.
- A slot is two whole numbers from 0 up. Without `--cards`, the tool doesn't know which cards are
  fitted, or how many timeslots each has.
- Connections are two-way, so `1/3 2/7` and `2/7 1/3` are the same. A loopback can't be written.
- A save or a draft that's cut short is taken as whole, so all that's missing is disconnected.
- If you paste in an old draft and then alter its fingerprint, the tool can't tell that from its own
  being altered. The save may be taken, and undo any change to TABLE since that draft was begun.
- An older version's fingerprints are 32 letters from a to p, with no check on them. Any such word
  passes for one, so it stops a save unless it's TABLE's, even if it came from an alteration.
- The editor's file is named `*.txt`, so with vim's default settings a new line holds just what you
  type. An editor that's set up to continue comments in plain text may begin it with `#`. The tool
  can't tell that from your own `#`, so the connection counts as deleted. Behind `#>>` it's an
  error. One that's set up to wrap plain text may split a long line.
- An editor that returns at once, such as `code` without `--wait`, counts as closed with no change,
  so a valid draft gets its commands unseen. A script that changes a faulty table on every save is
  reopened until Ctrl-C.

## What's proved and what's tested
A line is *at fault* if it isn't UTF-8, has a stray carriage return, has two slots behind `#>>`
other than a mark's own example, is neither blank nor a comment nor a connection, or shares a slot
with another line. With a card list, it's also at fault if its connection isn't in TABLE and takes a
slot that isn't listed. src/table_format.stet and src/card_format.stet say so exactly.

The proofs are about runs that don't crash or run out of memory, and texts that aren't first refused
as blank, as UTF-16 or for their NULs or Unicode line breaks. They stop at the editor's file and at
standard output, and the node in them is a model that starts with TABLE's connections.

### Proved
The commands:
- Applying them to the old table gives exactly the new one.
- Each connect finds both of its slots free, and each disconnect finds its connection there.
- Each connection that goes gets one disconnect, each new one gets one connect, and there's no other
  command. So one that's in both tables gets none, whichever way round it's written.
- If you stop pasting after any command, no slot carries two connections, and every connection that
  you didn't change is still up.
- If no move needs a slot that a later move frees, the order is exactly the deletions, the moves and
  the additions, as they're described above. If even one does, the whole order is only tested, but
  the rules above are still proved.
- Apart from `--help`, the tool prints nothing on standard output but the commands from TABLE to the
  table that the editor last saved, one on each line.

When you get no commands:
- There are none unless the editor exited with 0, and any `--save` has worked.
- There are none, and no `--save` file, unless TABLE was read again after the editor last closed,
  and had the same connections as at the start. A pipe or standard input isn't read again. TABLE
  isn't locked, so a change after the second reading isn't noticed.
- There are none from a save, a draft or a TABLE that has a NUL, and such a save isn't reopened.
- There are none from a save, a draft or a TABLE that's found to be blank, from a save that's found
  to have another table's fingerprint, or from a draft that's found to have any but TABLE's.

Checking your table:
- A table is accepted if, and only if, no line is at fault. It then has just the connections on its
  lines, and no slot is in more than one of them.
- The editor first shows TABLE, or the draft that `--resume` names. It's reopened only if what it
  saved has errors. Each line that's at fault then has a mark after it, and no other line has.
- Closing a reopened table with no change gives back every byte of your lines, even if they aren't
  UTF-8. So none of the tool's own marks is ever at fault.
- `--save` writes just your lines.

Keeping what you typed:
- Reading a save drops `#>>` text and the gap before it, whoever typed it. It also drops byte-order
  marks and the CR of a CR LF, and nothing else. The proof leaves out a save that has a connection
  further along a line than a dropped mark, or a lone CR behind `#>>` or at the end of what you
  typed. Those are tested.
- A save or a draft isn't accepted if a connection's line is joined on behind `#>>`, however the
  connection is written. The proof leaves out a line with a CR or a byte-order mark, which is
  tested. There's one exception: if you cut a mark off at `as in`, `1/3 2/7` passes for its example.
- A save isn't accepted if a digit comes straight after a lone CR, as when an editor ends its lines
  with CR alone.

With a card list:
- The slots that count as listed are just those that its lines give.
- No connect names a slot that isn't listed.
- The list never gets a connection marked that TABLE has, and never stops a table that only has such
  connections.
- The lines at the end of the editor's file show a timeslot as free if, and only if, it's listed and
  no connection on your lines takes it.

### Only tested
- Choosing and running the editor, that its file is private, and that it uses the terminal and
  prints nothing among the commands.
- That a line which you open in vim, with its default settings, holds just what you type.
- That a table with errors does get reopened, that an accepted one does get its commands, and the
  exit codes.
- Giving up, and that your edits are kept in a draft.
- Telling which files are blank, in UTF-16 or have Unicode line breaks, and whether TABLE is a pipe
  or standard input.
- Writing, finding and comparing fingerprints, and telling a whole one from one that's been altered.
- The words of each error, and which other line it names.
- Which card lists are refused, and with which errors.
- That the free lines have every listed card, in order, and are as few and as short as they can be.
- The message that counts the connections that are not listed.
- That TABLE's own text, closed with no change, has the same connections as TABLE.
- The order when a move needs a slot that a later move frees: that only one circuit in each ring
  waits for its connect, and that no more than two moved circuits are down at once.
- Which of two slots is the lower, and that TABLE's order is the one that it had when first read.
- That kills, power cuts and disk faults leave TABLE alone, and never give commands without the
  whole of the `--save` file.

One test pastes the printed text into a separate model of the node for generated tables. Others edit
200,000 connections, with and without a card list of 200,000 lines, and move a million.

These are checked at run time: the limits in package.stet, on which files the tool may use, and that
a word quoted in an error has no white space. The editor isn't bound by the limits.
