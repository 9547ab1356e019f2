// Reads a table from its text, which has a line such as `1/3 2/7  # a comment` for each connection.
// The text is bytes, so that a line which isn't UTF-8 is an error like any other.
import ./connections { Connection, Number, Slot, Table }

pub type Problem =
  | not_two_slots
  | not_a_slot(Text)
  | joined_to_itself(Slot)
  | double_assigned(Slot, other_line: Int)
  | stray_carriage_return
  | not_utf8

pub fn Problem.message(self) -> Text {
  match self {
    :not_two_slots => "expected two slots, as in 1/3 2/7"
    :not_a_slot(word) => "\"{word}\" isn't a slot: write CARD/TIMESLOT, as in 1/3"
    :joined_to_itself(slot) => "slot {slot} is joined to itself"
    :double_assigned(slot, other_line) => "slot {slot} is also used on line {other_line}"
    :stray_carriage_return => "there's a carriage return in the middle of this line"
    :not_utf8 => "this line isn't UTF-8: save the file as UTF-8"
  }
}

pub data LineError { line_number: Int, problem: Problem }

// The errors are in the order of their lines, and there's at least one.
pub data Rejected { errors: List<LineError> }

data Entry { line_number: Int, connection: Connection }

// Errors count the lines from `first_line_number`, for a text that's shown below a header.
pub fn parse(text: [u8], first_line_number: Size = 1) -> Table {
  var entries = List<Entry>(), errors = List<LineError>()
  for index, line in text.lines() {
    line_number = first_line_number + index
    parsed = parse_line(line) catch problem {
      errors.push(LineError { line_number, problem })
      continue
    }

    if parsed is some(connection) { entries.push(Entry { line_number, connection }) }
  }

  if errors.is_empty() and Table.of(entries.map(entry => entry.connection)) is some(accepted) {
    return accepted
  }

  errors.append(double_assignments(entries))
  fail Rejected { errors: errors.sorted_by(error => error.line_number) }
}

// Returns none for a line that's blank or only has a comment.
fn parse_line(line: [u8]) -> Connection? {
  // In a file whose lines end with CR alone, the first comment would hide all the connections.
  if line.trim_end().has('\r') { fail Problem.stray_carriage_return }

  text = line.utf8() else fail Problem.not_utf8
  (content, _) = text.cut('#')
  if content.is_blank() { return none }
  [first, second] = content.words().list() else fail Problem.not_two_slots
  from = parse_slot(first) else fail Problem.not_a_slot(first)
  to = parse_slot(second) else fail Problem.not_a_slot(second)
  some(Connection.between(from, to) else fail Problem.joined_to_itself(from))
}

fn parse_slot(word: Str) -> Slot? {
  (card, some(timeslot)) = word.cut('/') else return none
  Slot { card: try card.parse_digits(10), timeslot: try timeslot.parse_digits(10) }
}

// Every line that shares a slot is reported, since any of them might be the one to change. Each
// names only one other line, so that the report can't grow with the square of the table.
fn double_assignments(entries: [Entry]) -> List<LineError> {
  var lines_using = Map<Slot, List<Int>>()
  for entry in entries {
    for slot in [entry.connection.low, entry.connection.high] {
      lines_using.get_or_insert(slot, []).push(entry.line_number)
    }
  }

  var errors = List<LineError>()
  for entry in entries {
    for slot in [entry.connection.low, entry.connection.high] {
      if lines_using[slot].first_where(line => line != entry.line_number) is some(other_line) {
        problem = Problem.double_assigned(slot, other_line)
        errors.push(LineError { line_number: entry.line_number, problem })
      }
    }
  }

  errors
}
