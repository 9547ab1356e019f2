// Lemmas to show that a printed command reads back.
part of commands

spec fn slot_text(slot: Slot) -> [u8] { decimal(slot.card) + "/" + decimal(slot.timeslot) }

spec fn is_slot_text(word: [u8]) -> Bool {
  word.size > 0 and every c in word { '/' <= c <= '9' }
}

proof fn slot_reads_back(slot: Slot) {
  claim is_slot_text(slot_text(slot)), slot_named(slot_text(slot)) == slot
}

proof fn connection_reads_back(connection: Connection, line: [u8]) {
  require line == slot_text(connection.low) + " " + slot_text(connection.high)

  claim has_no_break(line), connection_on(line) == connection

  // Each slot reads back, and they are the two words of a line that has no comment.
  slot_reads_back(connection.low)
  slot_reads_back(connection.high)
  prove every c in line { c == ' ' or '/' <= c <= '9' }
  utf8_ascii(line)
  prove table_format.is_readable(line)
  prove table_format.before_comment(line) == line
}

proof fn command_reads_back(command: Command, line: [u8]) {
  require line
    == command.action.name.bytes
      + " "
      + slot_text(command.connection.low)
      + " "
      + slot_text(command.connection.high)

  claim has_no_break(line), command_on(line) == command

  size = command.action.name.size
  connection_reads_back(command.connection, line[size + 1..])
}
