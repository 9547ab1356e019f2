# Notes

## Open questions
None.

## Rules that always hold
1. In a table that's accepted, no slot is in more than one connection.
2. Pasting the commands into a node that has the old table leaves it with exactly the new one.
3. No command connects a slot that's still in use: it has always been disconnected first.
4. A connection that I didn't change gets no command, so its traffic is never interrupted.
5. I get no commands until my table is free of errors, and every line that's at fault is marked.
6. Reopening the table never loses or changes what I typed.
7. Joining a connection's line onto the tool's text never gets it disconnected.
8. I get no commands from a blank save, draft or TABLE.
9. I get no commands once the TABLE file has other connections than those that my edits are known to
   have started from.
10. With a card list, no connect names a slot that isn't listed.
11. A card list never forces me to change a connection that the node already has.
12. A timeslot is shown as free if, and only if, it's listed and no connection on my lines takes it.
13. I get one disconnect for each connection that goes, one connect for each that's new, and no other
    command.
14. I get no commands from a save, a draft or a TABLE that has a NUL.
15. Changing a draft's fingerprint never gets it resumed unchecked, while its header still says
    `Started from table`.

## Other rules
- The deletions come first, in TABLE's order. Then come the moves, each as its disconnect and then
  its connect, and then the additions, both in my table's order. README.md says what a move is.
- If a move needs a slot that a later move frees, that one is brought forward to just before it, and
  so on down the chain.
- If moves need each other's slots in a ring, as in a swap, none can go first. The one that's first
  in my table is disconnected, the others are moved one by one, and then it's connected. So no more
  than two moved circuits are ever down at once.
- A command names the lower slot first, by card and then by timeslot.
- Leading zeros don't matter: `01/03` is `1/3`.
- A connection that's listed twice is an error, like any other double assignment.
- A line that doesn't hold a valid connection is marked for that, and clashes with no other line
  until it's mended.
- A TABLE that has errors is refused, with its errors listed, and the editor isn't opened.
- A file is blank if only white space is left once the tool's text is dropped. A blank TABLE is
  refused, even one that an earlier version's `--save` wrote.
- Deleting every connection but leaving a comment disconnects everything.
- An editor that exits with an error, as with vim's `:cq`, gives no commands, whatever it saved.
- A mark runs from `#>>` to the next `#>>` or the end of its line. It's dropped, even if the
  technician typed it, unless it hides a connection. Byte-order marks are dropped too, and lines end
  with LF.
- A mark hides a connection if it has a slot, then spaces, tabs or form feeds, and another slot,
  whatever touches them. That whole mark stays, and its line is an error. The example in
  `expected two slots, as in 1/3 2/7` doesn't count, unless a digit follows it.
- TABLE has to be UTF-8. A line that comes back from the editor or a draft in another encoding, such
  as Latin-1, is an error, even in a comment. It's reopened with its bytes as they were.
- A NUL, or UTF-16's byte-order mark, is reported before anything else about a file. So a save that
  has one is kept as a draft even if it's otherwise blank, or the editor failed.
- Unicode's own line breaks (U+0085, U+2028 and U+2029) are refused, even in a comment. A save that
  has one is kept as a draft and isn't reopened. TABLE or a draft is refused until they're changed.
- A carriage return in the middle of a line is an error, even in a comment. So is one at its start.
  The tool's own text stops at one, so what's typed behind it is kept, and its line is marked.
- A draft is a private `.txt` file in TMPDIR, or /tmp, and the tool never removes it. If it can't be
  written, the edits are printed on standard error.
- If the editor changes a reopened table and then fails, or its save is refused, there are two
  drafts: the file as the editor left it, and then the table as it was reopened.
- A blank file is never a draft, and `--resume` refuses one.
- The header has four lines, and the first ends with a fingerprint of TABLE's connections. A save
  that has another table's, whole and unaltered, gives no commands (exit 1) and is kept as a draft.
- A fingerprint is 36 letters, of which the last 12 are a check on the rest. Older drafts have 32
  letters from a to p, which count as whole too. It ends at white space, a `#` or a joined-on slot.
- `Started from table` counts as a header wherever it's behind `#>>`, and each one is checked. In a
  plain comment it only counts in a draft with no such header, before a word of 24 letters or more.
- A draft is a whole table, so one with no fingerprint undoes any change to TABLE since it was made.
  A failed editor's file is kept as it was left, so it has none if I'd deleted the header.
- TABLE is read again once my table is accepted, even if I changed nothing. It isn't if it's a pipe,
  a socket or a terminal, or is named `/dev/stdin`, `/dev/fd/0` or `/proc/self/fd/0`. A file that
  has since been removed, or replaced by a pipe, has changed.
- Standard output has only commands. The editor reads its keys from the terminal and draws there,
  whatever is redirected, so TABLE can be `/dev/stdin`. With no terminal at all, it reads standard
  input and prints on standard error. In a background job it reads standard input too.
- A line of CARDS that's malformed is reported for that, and shares a card with no other line until
  it's mended. A line that shares cards gets one error, which names one card and one other line.
- In CARDS, a line that isn't UTF-8, or has a Unicode line break or a stray carriage return, is an
  error with its place like any other. `#>>` there is a plain comment, whatever follows it.
- A mark gives the slots that aren't listed first, the lower one first, and then the clashes.
- The count of connections that are "not listed" comes as soon as my table is accepted, even if I
  changed nothing, or TABLE then turns out to have changed.
- A draft may have the marks and free lines that I last saw. They're dropped when it's resumed.
