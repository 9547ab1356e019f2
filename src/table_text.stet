// Reads a table from its text, which has a line such as `1/3 2/7  # a comment` for each connection.
// The text is bytes, so that a line which isn't UTF-8 is an error like any other.
part proofs/table_text

import ./cards { Inventory, Missing, is_ruled_out }
import ./connections { Connection, Number, Slot, Table, is_consistent, share_a_slot, takes }
import ./lines { byte_order_mark, has_no_break }
import ./marks { marker }
import ./table_format {
  connection_on, connections_on, has_no_fault, is_at_fault, is_malformed, slot_named,
}

pub type Word = Text where not it.bytes.any(byte => byte.is_space())

pub type Problem =
  | not_two_slots
  | not_a_slot(Word)
  | joined_to_itself(Slot)
  | double_assigned(Slot, other_line: Int)
  | not_listed(Slot, Missing)
  | stray_carriage_return
  | not_utf8
  | hidden_connection

pub fn Problem.message(self) -> Text {
  // So that a mark which is left as it was written is never at fault.
  claim has_no_break(result), not marks.has_two_slots(result)
  claim if result.bytes.contains(byte_order_mark) { quotes_order_mark(self) }

  match self {
    :not_two_slots => marks.expected_two_slots
    :not_a_slot(word) => "\"{word}\" isn't a slot: write CARD/TIMESLOT, as in 1/3"
    :joined_to_itself(slot) => "slot {slot} is joined to itself"
    :double_assigned(slot, other_line) => "slot {slot} is also used on line {other_line}"
    :not_listed(slot, :card) => "slot {slot}: no such card"
    :not_listed(slot, :timeslot) => "slot {slot}: no such timeslot"
    :stray_carriage_return => "there's a carriage return in the middle of this line"
    :not_utf8 => "this line isn't UTF-8: save the file as UTF-8"
    :hidden_connection =>
      "there's a connection behind {marker}: move it to its own line, or delete it"
  }
}

pub data LineError { line_number: Int, problem: Problem }

pub data Rejected {
  errors: List<LineError>,        // They're in the order of their lines, and there's at least one.
  connections: List<Connection>,  // Those on the lines, whether or not they're at fault.
}

data Entry { line_number: Int, connection: Connection }

// Errors count the lines from `first_line_number`, for a text that's shown below a header.
pub fn parse(text: [u8], first_line_number: Size = 1, inventory: Inventory? = none) -> Table {
  // A table is accepted just if no line is at fault, and then it has just its lines' connections.
  claim succeeds == has_no_fault(text.line_list(), inventory)
  claim if succeeds { result.connections == connections_on(text.line_list()) }

  // Otherwise every line that's at fault has an error, and no other line does.
  claim if fails Rejected { errors: reported, .. } {
    are_errors_of(text.line_list(), first_line_number, inventory, reported)
  }

  claim if fails Rejected { connections: found, .. } { found == connections_on(text.line_list()) }

  // An error only quotes a byte-order mark if there's one to quote.
  claim if fails Rejected { errors: reported, .. } and has_no_order_mark(text.line_list()) {
    every error in reported { not quotes_order_mark(error.problem) }
  }

  spec lines = text.line_list()
  var entries = List<Entry>(), errors = List<LineError>()
  for index, line in text.lines() {
    invariant entries.map(entry => entry.connection) == connections_on(lines[..index])
    invariant are_entries_of(lines, index, first_line_number, entries)
    invariant every error in errors {
      0 <= error.line_number - first_line_number < index
        and is_malformed(lines[error.line_number - first_line_number])
    }

    invariant if has_no_order_mark(lines) {
      every error in errors { not quotes_order_mark(error.problem) }
    }

    invariant every at in 0..index {
      if is_malformed(lines[at]) { has_error(errors, first_line_number + at) }
    }

    line_number = first_line_number + index
    parsed = parse_line(line) catch problem {
      errors.push(LineError { line_number, problem })
      continue
    }

    if parsed is some(connection) { entries.push(Entry { line_number, connection }) }
  }

  spec malformed = errors
  if inventory is some(node) { errors.append(unlisted_slots(entries, node)) }
  proof own_faults_are_found(lines, first_line_number, inventory, entries, malformed, errors)

  proof consistent_if_no_clash(lines, first_line_number, entries)
  connections = entries.map(entry => entry.connection)
  if errors.is_empty() and Table.of(connections) is some(accepted) { return accepted }

  spec own = errors
  errors.append(double_assignments(entries))
  spec clashes = errors[own.size..]
  errors.sort_by(error => error.line_number)
  proof both_kinds_are_kept(own, clashes, errors)
  fail Rejected { errors, connections }
}

// Returns none for a line that's blank or only has a comment.
fn parse_line(line: [u8]) -> Connection? {
  claim fails == is_malformed(line)
  claim if succeeds { result == connection_on(line) }
  claim if fails Problem(problem) and quotes_order_mark(problem) { line.contains(byte_order_mark) }

  // In a file whose lines end with CR alone, the first comment would hide all the connections.
  if line.trim_end().has('\r') { fail Problem.stray_carriage_return }

  text = line.utf8() else fail Problem.not_utf8
  if marks.hides_connection(line) { fail Problem.hidden_connection }

  (content, _) = text.cut('#')
  if content.is_blank() { return none }
  [first, second] = content.words().list() else fail Problem.not_two_slots
  from = parse_slot(first) else fail Problem.not_a_slot(first)
  to = parse_slot(second) else fail Problem.not_a_slot(second)
  some(Connection.between(from, to) else fail Problem.joined_to_itself(from))
}

fn parse_slot(word: Str) -> Slot? {
  claim result == slot_named(word)

  (card, some(timeslot)) = word.cut('/') else return none
  Slot { card: try card.parse_digits(10), timeslot: try timeslot.parse_digits(10) }
}

fn unlisted_slots(entries: [Entry], inventory: Inventory) -> List<LineError> {
  claim every error in result { error.problem is :not_listed(_, _) }
  claim are_unlisted_in(entries, inventory, result)

  var errors = List<LineError>()
  for entry in entries {
    for (slot, part) in inventory.missing_for(entry.connection) {
      errors.push(LineError { line_number: entry.line_number, problem: :not_listed(slot, part) })
    }
  }

  errors
}

// Every line that shares a slot is reported, since any of them might be the one to change. Each
// names only one other line, so that the report can't grow with the square of the table.
fn double_assignments(entries: [Entry]) -> List<LineError> {
  claim every error in result { error.problem is :double_assigned(_, _) }
  claim every error in result {
    any entry in entries {
      entry.line_number == error.line_number and is_shared(entries, entry)
    }
  }

  claim every entry in entries {
    if is_shared(entries, entry) { has_error(result, entry.line_number) }
  }

  lines_using = lines_by_slot(entries)
  var errors = List<LineError>()
  for entry in entries {
    spec before = errors
    for slot in [entry.connection.low, entry.connection.high] {
      if lines_using[slot].first_where(line => line != entry.line_number) is some(other_line) {
        problem = Problem.double_assigned(slot, other_line)
        errors.push(LineError { line_number: entry.line_number, problem })
      }
    }

    prove (errors.size > before.size) == is_shared(entries, entry)
  }

  errors
}

fn lines_by_slot(entries: [Entry]) -> Map<Slot, List<Int>> {
  claim every entry in entries {
    lists(result, entry.connection.low, entry.line_number)
      and lists(result, entry.connection.high, entry.line_number)
  }

  claim every slot, lines in result {
    every line in lines { is_used_on(entries, slot, line) }
  }

  var lines_using = Map<Slot, List<Int>>()
  for at, entry in entries {
    invariant every done in entries[..at] {
      lists(lines_using, done.connection.low, done.line_number)
        and lists(lines_using, done.connection.high, done.line_number)
    }

    invariant every slot, lines in lines_using {
      every line in lines { is_used_on(entries, slot, line) }
    }

    for slot in [entry.connection.low, entry.connection.high] {
      lines_using.get_or_insert(slot, []).push(entry.line_number)
    }
  }

  lines_using
}

pub spec fn has_error(errors: [LineError], line_number: Int) -> Bool {
  any error in errors { error.line_number == line_number }
}

pub spec fn are_errors_of(
  lines: [List<u8>],
  first_line_number: Int,
  inventory: Inventory?,
  errors: [LineError],
) -> Bool {
  (every error in errors {
    is_at_fault(lines, error.line_number - first_line_number, inventory)
  })
    and every at in 0..lines.size {
      if is_at_fault(lines, at, inventory) { has_error(errors, first_line_number + at) }
    }
}

pub spec fn quotes_order_mark(problem: Problem) -> Bool {
  problem is :not_a_slot(word) and word.bytes.contains(byte_order_mark)
}

spec fn has_no_order_mark(lines: [List<u8>]) -> Bool {
  every line in lines { not line.contains(byte_order_mark) }
}
