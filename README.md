# xconnect

A transmission node's cross-connect table says which timeslot on which card joins which other.
xconnect helps a technician to change that table by hand. It opens the table in your editor, and
reopens it with the errors marked until no slot is double-assigned. Then it prints the commands to
paste into the node's craft terminal, in an order that never takes a slot that's still in use.

    xconnect TABLE [--cards CARDS] [--save NEW] [--resume DRAFT] [--editor COMMAND]

Build it with `stet build -o tmp/xconnect`, and put that file on your PATH.

## Changing a table
TABLE is a text file with the node's current connections, one on each line. A connection is two
slots, a slot is `CARD/TIMESLOT`, and `#` starts a comment. Make a small table and open it:

    $ printf '1/1 2/1  # bank\n1/2 2/2\n1/3 2/3\n' > node.xc
    $ xconnect node.xc --save new.xc --editor vi

The editor shows your three lines below a header of four. Change `1/2 2/2` to `1/2 2/3`, save and
quit. Slot 2/3 is taken, so the editor opens again, with both of its lines marked:

    #>> NOT ACCEPTED: 2 errors, starting on line 6. To give up, quit with no change.  #>> Started from table egplicfaomkhjnfnllpmmfamvtwyyuzttyyv
    #>> Write one connection on each line, as two slots: CARD/TIMESLOT CARD/TIMESLOT
    #>> Save and quit to check the table. To cancel, delete everything and save.
    #>> # starts a comment, which is kept. Text after #>> is the tool's, and isn't.
    1/1 2/1  # bank
    1/2 2/3  #>> ERROR: slot 2/3 is also used on line 7
    1/3 2/3  #>> ERROR: slot 2/3 is also used on line 6

Change `1/3 2/3` to `1/3 2/2`, save and quit. The table is accepted, and the tool prints:

    disconnect 1/2 2/2
    disconnect 1/3 2/3
    connect 1/3 2/2
    connect 1/2 2/3

Paste those commands into the craft terminal. TABLE is never changed, but `--save` has written the
accepted table to a new file. So once the node has taken the commands, run `mv new.xc node.xc`.

You needn't delete the header or the marks, since text behind `#>>` is the tool's, and is dropped.
But if a connection ends up there, as when you join two lines, it's an error until you move it or
delete it.

Without `--editor`, the tool runs the editor that VISUAL or EDITOR names. The editor has to wait
until you close the file, as `--editor 'code --wait'` does.

## Stopping and resuming
To stop without commands, delete all your lines and save, with or without the header. You can also
quit without changing a table that has errors, or make the editor fail, as vim's `:cq` does.

If you get no commands after the table has been reopened, your edits are kept in a *draft*. The tool
names that file, and `--resume` opens it again. If the editor dies while it saves, you also get its
file. That may be cut short, so look it over.

| Exit code | Meaning |
|-|-|
| 0 | The table was accepted, and its commands, if any, were printed. |
| 1 | There are no commands, because you canceled or gave up, the editor failed, its save was refused, or TABLE changed meanwhile. |
| 2 | The tool couldn't start. An option is wrong, no editor is set, TABLE, DRAFT or CARDS is unreadable or was refused, or the `--save` file already exists. |
| 3 | The new table couldn't be saved, or the commands couldn't all be printed. Don't paste any. |

## The order of the commands
A circuit that keeps one end is reconnected straight away. Moving two from card 2 to card 3 gives:

    disconnect 1/1 2/1
    connect 1/1 3/1
    disconnect 1/2 2/2
    connect 1/2 3/2

Take the connections that TABLE doesn't have, in your table's order. Each is the *move* of the old
connection that had its lower slot, or failing that its higher slot, passing over one that has its
move already. Lower means by card and then by timeslot. An old connection that goes and has no move
is a *deletion*, and a new one that isn't a move is an *addition*. The order is:

1. The deletions, in TABLE's order.
2. The moves, in your table's order, each as its disconnect and then its connect.
3. The additions, in your table's order.

A slot that's in use is never connected, so if a move needs a slot that a later move frees, the
later one is brought forward to just before it, and so on down the chain. If moves need each other's
slots in a *ring*, as in the swap above, the one that's first in your table is disconnected, and
stays down until the others have been moved. No more than two moved circuits are ever down at once.

## Checking against the node's cards
`--cards` names a file that says which slots the node has:

    1-2 1-15,17-31  # E1
    5 1-24

Each line has two lists: cards, and the timeslots that can be connected on them. Those slots are
*listed*. A list has numbers and ranges, with commas between and no spaces. They may overlap, and
come in any order. A range includes both ends, and can't run backwards. A card can only be on one
line. Numbers, white space, comments, line ends and encoding are as in TABLE.

CARDS is read once. If it has errors or lists no card, the editor isn't opened. Each error begins
with its place, as in `cards.txt:2:`.

A new connection is then marked for each slot that isn't listed, and the editor's file ends with
what's free. With that list, changing `1/3 2/3` to `1/3 2/44` in the first example's table gets you
this below the header:

    1/1 2/1  # bank
    1/2 2/2
    1/3 2/44  #>> ERROR: slot 2/44: no such timeslot
    #>> free on card 1: 4-15,17-31
    #>> free on card 2: 3-15,17-31
    #>> free on card 5: 1-24

A timeslot is *free* if it's listed and no connection on your lines takes it, even one that's
marked. A malformed line takes none. The free lines are worked out each time that the editor opens,
and you can type between or after them.

The list may be out of date, so a connection that TABLE has can stay or be deleted, listed or not.
Standard error says how many of those that stay are not listed. If you change one end, both slots
have to be listed.

A draft doesn't record the list. It's checked against the one that you give with `--resume`, if any.

## Files that are refused
The tool gives no commands from a file that may have lost connections, or may be out of date.

**It's blank.** A blank TABLE or draft is refused, and a blank save cancels. So a table with no
connections needs a comment, such as `# no circuits`.

**It's damaged.** A save, a draft or a TABLE is refused if it has a NUL anywhere, as a crash can
leave it, or begins with UTF-16's byte-order mark. Such a save isn't reopened, and is kept as a
draft, byte for byte. Restore what's been zeroed, or convert it to UTF-8, and then resume it. A file
with one of Unicode's own line breaks, such as U+2028, is refused too, until you change that to LF.

**TABLE has changed while you edited.** Once your table is accepted, TABLE is read again, unless it
came from standard input or a pipe. If it has other connections by then, or would be refused, you
get no commands and no `--save` file, and your edits are kept in a draft. Order, comments and how a
connection is written don't count.

**It was begun from another table.** The letters after `Started from table` in the header are a
*fingerprint* of the connections that TABLE had when the editing began. If TABLE has others now, or
the fingerprint has been altered or partly deleted, `--resume` refuses the draft. To use it anyway,
bring it up to date and delete its header.

A save that has another table's fingerprint, as when you paste in an old draft, gives no commands
either. Altering the one that the editor was opened with, as a search and replace may, doesn't stop
a save.

## Limits
The node:
- The tool doesn't talk to the node. It trusts TABLE and CARDS to match it.
- The commands are always `disconnect` and `connect`. Nothing checks that your craft terminal takes
  those words.
- A slot is two whole numbers from 0 up. Without `--cards`, the tool doesn't know which cards are
  fitted, or how many timeslots each has.
- Connections are two-way, so `1/3 2/7` and `2/7 1/3` are the same. A loopback can't be written.

Slips that the tool can't tell from an edit:
- A connection that's joined behind a plain `#` comment counts as deleted, and is disconnected.
- If you wrap a marked line just after `as in`, the mark's example gets a line of its own, and
  `1/3 2/7` is connected.
- A save or a draft that's cut short is taken as whole, so all that's missing is disconnected. If
  it's cut inside a number, a wrong slot may be connected too.
- The editor's file is named `*.txt`, so with vim's default settings a new line holds just what you
  type. An editor that's set up to continue comments in plain text may begin it with `#`, and the
  connection then counts as deleted. One that's set up to wrap plain text may split a long line.
- A comment of yours loses everything from `#>>` on, even if it came from TABLE.

Drafts:
- Quitting a resumed draft without saving prints its commands, if it has no errors. An editor that
  returns at once, such as `code` without `--wait`, has the same effect.
- A draft whose header doesn't say `Started from table` is resumed unchecked, so it undoes any
  change to TABLE since it was made.
- If you paste in an old draft and then alter its fingerprint, the tool can't tell that from its own
  being altered. The save may be taken, and undo any change to TABLE since that draft was begun.
- An older version's fingerprints are 32 letters from a to p, with no check on them. Any such word
  passes for one, so it stops a save unless it's TABLE's, even if it came from an alteration.
- A signal that ends the tool names no draft. While the editor is open, its file is left in TMPDIR
  or /tmp. Once the editor has closed, the edits are lost.

Options and files:
- A `--save` file has no fingerprint, so it's resumed unchecked. It doesn't keep TABLE's
  permissions, and it can be left after exit 3. A missing folder for it is found only after the
  editing, and your edits are then kept in a draft.
- If an option is given twice, the last one counts.
- TABLE isn't locked, so a change after its second reading isn't noticed.
- A script that changes a faulty table on every save is reopened until you press Ctrl-C.

## What's proved and what's tested
A rule that's *proved* holds for every input, and `stet prove` checks it. One that's *only tested*
has been tried on examples, many of them generated, by `stet test --scripts`.

In short, it's proved that the commands turn TABLE into the table that you saved, that they never
take a slot that's in use, and that they leave alone what you didn't change. Running the editor,
keeping drafts and the wording of messages are only tested.

The proofs are about runs that don't crash or run out of memory. They stop at the editor's file and
at standard output, and the node in them is a model that starts with TABLE's connections.

### The commands
It's proved that:
- Applying them to the old table gives exactly the new one.
- Each connect finds both of its slots free, and each disconnect finds its connection there.
- Each connection that goes gets one disconnect, each new one gets one connect, and there's no other
  command. So one that's in both tables gets none, whichever way round it's written.
- If you stop pasting after any command, no slot carries two connections, and every connection that
  you didn't change is still up.
- If no move needs a slot that a later move frees, the order is exactly the deletions, the moves and
  the additions, as they're described above.
- Apart from `--help`, the tool prints nothing on standard output but the commands from TABLE to the
  table that the editor last saved, one on each line.

If even one move needs a slot that a later one frees, the whole order is only tested. That includes
that only one circuit in each ring waits for its connect, and that no more than two moved circuits
are down at once. It's also only tested which of two slots is the lower, that TABLE's order is the
one that it had when first read, and that an accepted table does get its commands.

### Checking your table
A line is *at fault* if it shares a slot with another line, is neither blank nor a comment nor a
connection, isn't UTF-8, has a stray carriage return, or has two slots behind `#>>` other than a
mark's own example. With a card list, it's also at fault if its connection isn't in TABLE and takes
a slot that isn't listed. src/table_format.stet and src/card_format.stet say so exactly.

For a file that isn't refused first, it's proved that:
- A table is accepted if, and only if, no line is at fault. It then has just the connections on its
  lines, and no slot is in more than one of them.
- The editor first shows TABLE, or the draft that `--resume` names. It's reopened only if what it
  saved has errors. Each line that's at fault then has a mark after it, and no other line has.
- A save or a draft isn't accepted if a connection's line is joined on behind `#>>`, however the
  connection is written, unless you had cut the mark off at `as in`. The proof leaves out a line
  with a carriage return or a byte-order mark, which is tested.
- A save isn't accepted if a digit comes straight after a lone carriage return, as when an editor
  ends its lines with those alone.

It's only tested that a table with errors does get reopened, and what each error says, including
which other line it names.

### Keeping what you typed
For a file that isn't refused first, it's proved that:
- Closing a reopened table with no change gives back every byte of your lines, even if they aren't
  UTF-8. So none of the tool's own marks is ever at fault.
- Reading a save drops `#>>` text and the gap before it, byte-order marks and the CR of a CR LF, and
  nothing else. The proof leaves out a save that has a connection further along a line than a
  dropped mark, or a lone CR behind `#>>` or at the end of what you typed. Those are tested.
- `--save` writes just your lines.

Giving up and keeping your edits in a draft are only tested. So is the rule that TABLE's own text,
closed with no change, has the same connections as TABLE.

### When you get no commands
It's proved that there are none:
- Unless the editor exited with 0, and any `--save` has worked.
- Unless TABLE was read again after the editor last closed, and had the same connections as at the
  start. Otherwise there's no `--save` file either. A pipe or standard input isn't read again.
- From a save, a draft or a TABLE that has a NUL, or is found to be blank. Such a save isn't
  reopened.
- From a save that's found to have another table's fingerprint, or from a draft that's found to have
  any but TABLE's.

The finding is only tested: which files are blank, in UTF-16 or have Unicode line breaks, whether
TABLE is a pipe or standard input, and how fingerprints are written, found and compared. The exit
codes are only tested too. So is the rule that kills, power cuts and disk faults leave TABLE alone,
and never give commands without the whole of the `--save` file.

### Card lists
It's proved that:
- The slots that count as listed are just those that the list's lines give.
- No connect names a slot that isn't listed.
- The list never gets a connection marked that TABLE has, and never stops a table that only has such
  connections.
- The lines at the end of the editor's file show a timeslot as free if, and only if, it's listed and
  no connection on your lines takes it.

It's only tested which lists are refused, and with which errors, and how many connections are said
to be not listed. So is the layout of the free lines, which have every listed card in order, and are
as few and as short as they can be.

### The editor, and the rest
Choosing and running the editor is only tested. That covers that its file is private, that it uses
the terminal and prints nothing among the commands, and that a line which you open in vim holds just
what you type.

One test pastes the printed text into a separate model of the node for generated tables. Others edit
200,000 connections, with and without a card list of 200,000 lines, and move a million.

Two things are checked as the tool runs: the limits in package.stet on which files it may use, and
that a word quoted in an error has no white space. The editor isn't bound by those limits.
