// What the lines of a table mean. Only claims use this, and table_text.stet is proved against it.
import ./cards { Inventory, is_in_groups, is_ruled_out }
import ./connections { Connection, Slot, share_a_slot, takes }
import ./marks { has_hidden_slots }

// A line has to be UTF-8, only spaces may follow a carriage return, and `#>>` can't hide a
// connection.
pub spec fn is_readable(line: [u8]) -> Bool {
  is_utf8(line)
    and not has_hidden_slots(line)
    and every at in line.find_or_end('\r')..line.size { line[at].is_space() }
}

pub spec fn before_comment(line: [u8]) -> [u8] { line.cut('#').0 }

// Whether a line is blank or only has a comment.
pub spec fn is_spare(line: [u8]) -> Bool {
  is_readable(line) and every char in utf8_chars(before_comment(line)) { is_blank_char(char) }
}

// A slot is CARD/TIMESLOT, in decimal digits.
pub spec fn slot_named(word: [u8]) -> Slot? {
  (card, some(timeslot)) = word.cut('/') else return none
  Slot { card: try card.parse_digits(10), timeslot: try timeslot.parse_digits(10) }
}

// A line holds a connection if it has two different slots before any comment, and nothing else.
pub spec fn connection_on(line: [u8]) -> Connection? {
  if not is_readable(line) or is_spare(line) { return none }
  [first, second] = before_comment(line).word_list() else return none
  Connection.between(try slot_named(first), try slot_named(second))
}

pub spec fn is_malformed(line: [u8]) -> Bool { not is_spare(line) and connection_on(line) is none }

// Whether the two lines both hold connections, and those share a slot.
pub spec fn clash(line: [u8], other: [u8]) -> Bool {
  connection_on(line) is some(a) and connection_on(other) is some(b) and share_a_slot(a, b)
}

// With no inventory, there's no card list to check against.
pub spec fn is_at_fault(lines: [List<u8>], at: Int, inventory: Inventory?) -> Bool {
  0 <= at < lines.size
    and (is_malformed(lines[at])
      or (connection_on(lines[at]) is some(connection) and is_ruled_out(connection, inventory))
      or any other in 0..lines.size { other != at and clash(lines[at], lines[other]) })
}

pub spec fn has_no_fault(lines: [List<u8>], inventory: Inventory?) -> Bool {
  every at in 0..lines.size { not is_at_fault(lines, at, inventory) }
}

// A timeslot is free if it's listed and no line's connection takes it, even one that's at fault.
pub spec fn is_free(lines: [List<u8>], slot: Slot, inventory: Inventory?) -> Bool {
  inventory is some(node) and is_in_groups(node.cards.groups, slot) and not any line in lines {
    connection_on(line) is some(connection) and takes(connection, slot)
  }
}

// The connections on the lines, in order.
pub spec fn connections_on(lines: [List<u8>]) -> [Connection] {
  claim every connection in result {
    any line in lines { connection_on(line) == connection }
  }

  claim every line in lines {
    if connection_on(line) is some(connection) { result.has(connection) }
  }

  last = lines.last() else return []
  earlier = connections_on(lines[..lines.size - 1])
  if connection_on(last) is some(connection) { earlier + [connection] } else { earlier }
}

pub proof fn blank_line_is_spare(line: [u8]) {
  claim if line.trim().size == 0 { is_spare(line) }
}

// Whatever else is typed, a card list never gets a connection marked that the node already has.
pub proof fn a_list_faults_nothing_that_is_up(lines: [List<u8>], at: Int, node: Inventory) {
  require 0 <= at < lines.size
  require connection_on(lines[at]) is some(connection) and node.connections.has(connection)

  claim is_at_fault(lines, at, node) == is_at_fault(lines, at, none)
}
