// Terms and lemmas for the proofs of table_text.stet.
part of table_text

// Whether there's one entry for each connection on the first `count` lines, in order.
spec fn are_entries_of(
  lines: [List<u8>],
  count: Int,
  first_line_number: Int,
  entries: [Entry],
) -> Bool {
  count <= lines.size
    and (every entry in entries {
      0 <= entry.line_number - first_line_number < count
        and connection_on(lines[entry.line_number - first_line_number]) == entry.connection
    })
    and (every at in 0..count {
      connection_on(lines[at]) is none
        or any entry in entries { entry.line_number == first_line_number + at }
    })
    and every later in 0..entries.size {
      every earlier in 0..later { entries[earlier].line_number < entries[later].line_number }
    }
}

spec fn is_shared(entries: [Entry], entry: Entry) -> Bool {
  any other in entries {
    other.line_number != entry.line_number and share_a_slot(entry.connection, other.connection)
  }
}

proof fn consistent_if_no_clash(lines: [List<u8>], first_line_number: Int, entries: [Entry]) {
  require are_entries_of(lines, lines.size, first_line_number, entries)

  claim every entry in entries {
    is_shared(entries, entry) == is_at_fault(lines, entry.line_number - first_line_number, none)
  }

  claim is_consistent(entries.map(entry => entry.connection))
    == every entry in entries { not is_shared(entries, entry) }
}

// Whether the errors are on just the entries that the card list rules out.
spec fn are_unlisted_in(entries: [Entry], inventory: Inventory?, errors: [LineError]) -> Bool {
  (every error in errors {
    any entry in entries {
      entry.line_number == error.line_number and is_ruled_out(entry.connection, inventory)
    }
  })
    and every entry in entries {
      if is_ruled_out(entry.connection, inventory) { has_error(errors, entry.line_number) }
    }
}

// Whether a line would be at fault even if it were the only one.
spec fn has_own_fault(line: [u8], inventory: Inventory?) -> Bool {
  is_malformed(line)
    or (connection_on(line) is some(connection) and is_ruled_out(connection, inventory))
}

proof fn own_faults_are_found(
  lines: [List<u8>],
  first_line_number: Int,
  inventory: Inventory?,
  entries: [Entry],
  malformed: [LineError],
  errors: [LineError],
) {
  require are_entries_of(lines, lines.size, first_line_number, entries)
  require malformed.is_prefix_of(errors),
    are_unlisted_in(entries, inventory, errors[malformed.size..])
  require every error in malformed {
    0 <= error.line_number - first_line_number < lines.size
      and is_malformed(lines[error.line_number - first_line_number])
  }

  require every at in 0..lines.size {
    if is_malformed(lines[at]) { has_error(malformed, first_line_number + at) }
  }

  claim every error in errors {
    0 <= error.line_number - first_line_number < lines.size
      and has_own_fault(lines[error.line_number - first_line_number], inventory)
  }

  claim every at in 0..lines.size {
    if has_own_fault(lines[at], inventory) { has_error(errors, first_line_number + at) }
  }
}

spec fn is_used_on(entries: [Entry], slot: Slot, line: Int) -> Bool {
  any entry in entries { entry.line_number == line and takes(entry.connection, slot) }
}

spec fn lists(lines_using: Map<Slot, List<Int>>, slot: Slot, line: Int) -> Bool {
  lines_using.get(slot) is some(lines) and lines.has(line)
}

proof fn both_kinds_are_kept(own: [LineError], clashes: [LineError], errors: [LineError]) {
  require is_permutation(errors, own + clashes)

  claim every error in errors { own.has(error) or clashes.has(error) }
  claim every error in own { has_error(errors, error.line_number) }
  claim every error in clashes { has_error(errors, error.line_number) }
}
