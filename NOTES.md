# Notes

## Rules that always hold
1. In a table that's accepted, no slot is in more than one connection.
2. Pasting the commands into a node that has the old table leaves it with exactly the new one.
3. No command connects a slot that's still in use: it has always been disconnected first.
4. I get one disconnect for each connection that goes, one connect for each that's new, and no other
   command. So the traffic on a connection that I didn't change is never interrupted.
5. I get no commands until my table is free of errors, and every line that's at fault is marked.
6. Reopening the table never loses or changes what I typed.
7. Joining a connection's line onto the tool's text never gets it disconnected.
8. I get no commands from a save, a draft or a TABLE that's blank or has a NUL.
9. I get no commands once the TABLE file has other connections than those that my edits are known to
   have started from. Changing a draft's fingerprint never gets it resumed unchecked, while its
   header still says `Started from table`.
10. With a card list, no connect names a slot that isn't listed.
11. A card list never forces me to change a connection that the node already has.
12. A timeslot is shown as free if, and only if, it's listed and no connection on my lines takes it.

## Other rules
### Lines and marks
- Leading zeros don't matter, so `01/03` is `1/3`. A command names the lower slot first.
- A connection that's listed twice is a double assignment. A malformed line is marked for that, and
  clashes with no other line until it's mended.
- A mark gives the slots that aren't listed first, the lower one first, and then the clashes.
- A mark runs from `#>>` to the next `#>>`, a carriage return or the end of its line.
- A mark hides a connection if it has a slot, then spaces, tabs or form feeds, and another slot,
  whatever touches them. That whole mark stays, and its line is an error. The example in
  `expected two slots, as in 1/3 2/7` doesn't count, unless a digit follows it.
- A carriage return at the start or in the middle of a line is an error, even in a comment.
- A line of a save or a draft that isn't UTF-8 is an error, even in a comment. TABLE is refused if
  it isn't UTF-8, or if it has errors, which are then listed.

### Files that are refused
- A NUL, or UTF-16's byte-order mark, is reported before anything else about a file. So a save that
  has one is kept as a draft even if it's otherwise blank, or the editor failed.
- A file is blank if only white space is left once the tool's text is dropped, and a blank file is
  never kept as a draft. A save that has just a comment isn't blank, and disconnects everything.
- Unicode's own line breaks are U+0085, U+2028 and U+2029, and count even in a comment. A save that
  has one is kept as a draft and isn't reopened.
- TABLE is read again even if I changed nothing. It isn't if it's a pipe, a socket or a terminal, or
  is named `/dev/stdin`, `/dev/fd/0` or `/proc/self/fd/0`. A file that has since been removed, or
  replaced by a pipe, has changed.

### Drafts and fingerprints
- A draft is a private `.txt` file in TMPDIR, or /tmp, and the tool never removes it. If it can't be
  written, the edits are printed on standard error.
- If the editor changes a reopened table and then fails, or its save is refused, there are two
  drafts: the file as the editor left it, with or without a header, and then the reopened table.
- A fingerprint is 36 letters, of which the last 12 are a check on the rest. It ends at white space,
  a `#` or a joined-on slot.
- `Started from table` counts as a header wherever it's behind `#>>`, and each one is checked. In a
  plain comment it only counts in a draft with no such header, before a word of 24 letters or more.

### The editor
- The editor reads its keys from the terminal and draws there, whatever is redirected, so TABLE can
  be `/dev/stdin`. With no terminal at all, it reads standard input and prints on standard error. In
  a background job it reads standard input too.

### Card lists
- A line of CARDS that's malformed is reported for that, and shares a card with no other line until
  it's mended. A line that shares cards gets one error, which names one card and one other line.
- In CARDS, a line that isn't UTF-8, or has a Unicode line break or a stray carriage return, is an
  error with its place like any other. `#>>` there is a plain comment, whatever follows it.
- The count of connections that are "not listed" comes as soon as my table is accepted, even if I
  changed nothing, or TABLE then turns out to have changed.
