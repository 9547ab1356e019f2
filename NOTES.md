# Notes

## Open questions
- **Which commands does the craft terminal take?** SPEC.md names no equipment, so the tool prints
  `disconnect 1/3 2/7` and `connect 1/3 2/7`. A real node probably wants its own words, such as
  TL1's.
- **Where does the node's current table come from?** The tool doesn't talk to the node. It reads a
  text file that the technician keeps, and trusts it to match the node.
- **How are slots named, and which exist?** A slot is `CARD/TIMESLOT`, two whole numbers from 0 up.
  The tool doesn't know which cards are fitted, or how many timeslots each has.
- **Are there one-way connections?** All are taken to be two-way, so `1/3 2/7` and `2/7 1/3` are the
  same connection. A slot can't be joined to itself, so a loopback can't be written.

## Rules that always hold
1. In a table that's accepted, no slot is in more than one connection.
2. Pasting the commands into a node that has the old table leaves it with exactly the new one.
3. No command connects a slot that's still in use: it has always been disconnected first.
4. A connection that I didn't change gets no command, so its traffic is never interrupted.
5. I get no commands until my table is free of errors, and every line that's at fault is marked.
6. Reopening the table never loses or changes what I typed.
