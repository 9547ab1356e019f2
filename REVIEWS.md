# Reviews

## 2027-01-07, at fa10b43
One minor bug was found, and it gives no commands. No wrong or unsafe command, panic or slow case
was found. Below, node.xc has the lines `1/1 2/1  # bank`, `1/2 2/2` and `1/3 2/3`.

### What was tried
- 4,500 random edits, with chains and rings, against a separate model of the order. All matched.
- 12,000 odd texts, each as TABLE, as a save and as CARDS, with marks, CRs, byte-order marks, NULs,
  other white space, Latin-1 and huge numbers.
- A million connections as moves, a chain, a ring, swaps, clashes and one long line, and with large
  card lists. None took over 6 s.
- TABLE or its folder replaced or relinked during the edit, TABLE from a pipe, the tool piped into
  itself, a `--save` name that's taken meanwhile, and output that's full, closed or slow.
- vim on a terminal, with joins, sorting, Ctrl-C, Ctrl-Z, `:cq`, a hangup, other line ends and UTF-16.

### Bugs
1. **Minor: a UTF-16 save or draft of one line isn't recognized, and its draft is garbled.**

       printf '1/1 3/1\n' | iconv -t UTF-16BE > one.xc
       echo '[ -e once ] || cp one.xc "$1"; touch once' > ed.sh
       xconnect node.xc --editor 'sh ed.sh'
       xconnect node.xc --resume one.xc --editor true

   - Right answer: NOTES.md says that a save in UTF-16, or with a line that starts with NUL, isn't
     reopened, and is kept as a draft, which `--resume` refuses (exit 2) until it's UTF-8.
   - What it did: the first run reopened the editor, with a UTF-8 header and mark around the UTF-16
     line. It then said "convert the draft to UTF-8", but that draft is in both encodings, and
     `iconv` turns the header and mark into nonsense. The second run opened the editor, and exited
     with 1.
   - It's also reopened with a byte-order mark (in vim, `:v/bank/d`, `:set fenc=utf-16 bomb`, `:wq`),
     or in little-endian with no final line end. So is an emptied file that has only UTF-16's
     byte-order mark, which was meant to cancel. A whole worksheet in UTF-16 is refused as it should be.

### Gaps for the owner to decide
Each of these was seen, and could hurt a user. None breaks a rule as it's written.
1. **vim can turn a new connection into a comment.** With its default settings, vim takes the file
   for a config file, so `o` on the header or a free line begins the new line with `#`. Typing
   `5Gdd4Go1/1 3/1`, Esc and `:wq` was meant as a move, but printed only `disconnect 1/1 2/1`, with
   exit 0. The `#` shows on the screen, but README.md invites typing after the free lines.
2. **In a ring, the first customer is down throughout.** Rotating the far ends of 63 circuits
   disconnects `1/1` with command 1, and connects it with command 126. This belongs with the open
   question in NOTES.md.
3. **A signal after the editor has closed loses the edits.** With 50,000 moves waiting on a slow
   reader, SIGHUP left no draft and no editor's file. During the editing, a hangup leaves the
   editor's file in TMPDIR, though nothing names it.
4. **Quitting a resumed draft without saving prints its commands,** if it has no errors. So `:q!`
   doesn't back out of a `--resume`.
5. **A `--save` file has no fingerprint.** Resuming one after `5/1 6/1` was added to TABLE printed
   `disconnect 5/1 6/1`, with no warning.

These were settled by an earlier ticket, and still behave as README.md says, each with exit 0:
- A line that's joined behind a plain comment (`:5`, `J`) gets `disconnect 1/2 2/2`.
- A save that's cut short disconnects what's missing. Cut inside a number, it also connects a wrong
  slot: `1/3 2/31` became `connect 1/3 2/3`.
- A TABLE on standard input isn't read again, so `connect 1/4 3/1` came after its file took `3/1`.
- TABLE's own comments lose all from `#>>` on, so `1/1 2/1  #>> VIP` is saved as `1/1 2/1`.

## 2027-01-07, at cb482e0
This looked where the review above didn't. It found one more minor bug, which gives no commands and
loses no edits. The code hasn't changed, so the bug and the gaps above are still open. node.xc is as
above.

### What was tried
- 6,000 random card lists, some with the largest numbers, and sessions of up to three saves, against
  a separate model. The lists that were refused, each mark's words and line number, the free lines,
  the "not listed" count, the drafts and the `--save` file all matched.
- Search and replace over the whole file, wrapped lines, no-break spaces and runs of NULs.
- TABLE, CARDS and drafts from `<(…)`, named pipes and `/dev/fd/3`. Odd `--save` names and TMPDIRs,
  repeated options, and editors that remove, rename or link their file.
- Disk errors forced into `fsync`, `rename` and other calls, and a limit on file size. Commands never
  came without the whole `--save` file.
- A hangup or SIGTERM with unsaved typing in vim and ed. As much was recovered as without the tool.
- A million lines with long comments, marks, hidden connections or four errors each, and a card list
  of a million ranges. The worst took 5.3 s and 1.6 GB.

### Bugs
1. **Minor: replacing text in my comments can get a valid table refused as an old draft.**

       printf '1/1 2/1  # cut over at 2am\n1/2 2/2\n1/3 2/3\n' > night.xc
       xconnect night.xc --editor 'sed -i -e s/am/pm/ -e s,2/1,3/1,'

   - Right answer: `disconnect 1/1 2/1` and `connect 1/1 3/1`, with exit 0. The table has no errors,
     TABLE hasn't changed, and no draft was used. At the least, it mustn't say that TABLE changed.
   - What it did: it gave no commands (exit 1), and said "the editor saved the header of an old
     draft, and TABLE has changed since that was begun". The `--resume` that it offered was refused
     too (exit 2), with "night.xc has changed since …". Deleting the draft's header gets round it.
   - vim's `:%s/am/pm/` does the same. The replacement also hits the header's fingerprint, and about
     one table in nine has any given pair of the letters a to p there.

### Gaps for the owner to decide
Each of these was seen. None breaks a rule as it's written.
1. **A replacement can also switch the fingerprint off.** After `:%s/am/AM/`, `:w` and `:cq`,
   `5/1 6/1` was added to TABLE. The draft still had its whole header, but `--resume` took it, and
   printed `disconnect 5/1 6/1` with exit 0. Without that replacement it's refused.
2. **Wrapping a marked line can connect the mark's example.** The line `1/4` was marked with
   `expected two slots, as in 1/3 2/7`, and mended to `1/4 2/4  # the new school on Elm`. vim's `gqq`
   at 72 columns put `1/3 2/7` on its own line, which gave `connect 1/3 2/7` with exit 0. The line
   has to break just there, and both slots have to be free.
3. **Exit 3 can leave the `--save` file, though no command is to be pasted.** With
   `--save new.xc > /dev/full`, new.xc looks as it does after a good run. Adding the `--resume` that's
   offered is then refused (exit 2), since new.xc exists.
4. **A `--save` file in a folder that doesn't exist is only refused after the editing** (exit 3).
   The edits are kept in a draft.
5. **`--save` doesn't keep TABLE's permissions.** From a TABLE with mode 600 it wrote one with 644,
   so `mv new.xc node.xc` lets everyone read the customers' names.
6. **NULs in a comment are accepted.** A save whose end was zeroed from inside `# bank`, as a crash
   can leave it, disconnected both later circuits with exit 0. It's like a save that's cut short.
7. **If `--cards` is given twice, the first list is ignored,** with no warning.
