// The text that the editor shows: the technician's own lines, with a header and error marks.
//
// A mark goes at the end of its line, and the header always has the same size. So a line keeps its
// number from one round to the next, and an error can name another line by the editor's number.
import ./connections { Table }
import ./table_text { LineError }

// Begins all that the tool writes. It's a comment, so a worksheet can be read as a table.
const marker = "#>>"
const gap = "  "

pub const byte_order_mark = "\u{feff}"

const instructions: List<Text> = [
  "Write one connection on each line, as two slots: CARD/TIMESLOT CARD/TIMESLOT",
  "Save and quit to check the table. To cancel, delete everything and save.",
  "# starts a comment, which is kept. Text after {marker} is the tool's, and isn't.",
]

// The instructions and a line of status come before the technician's lines.
const first_line_number = instructions.size + 2

pub type Worksheet {
  pub readonly typed: List<u8>,  // The technician's lines, each ended by LF. They may not be UTF-8.
  pub readonly accepted: Table?,
  errors: List<LineError>,
}

// Checks a table's text, or a worksheet that has come back from the editor.
pub fn Worksheet.new(text: [u8]) -> Worksheet {
  typed = without_marks(text)
  accepted = table_text.parse(typed, first_line_number) catch rejected {
    return Worksheet { typed, accepted: none, errors: rejected.errors }
  }

  Worksheet { typed, accepted, errors: [] }
}

pub fn Worksheet.marked_text(self) -> List<u8> {
  var text = List<u8>()
  text.extend("{marker} {@status()}\n")
  for line in instructions { text.extend("{marker} {line}\n") }

  errors_by_line = @errors.group_by(error => error.line_number)
  for index, line in @typed.lines() {
    text.extend(line)
    if errors_by_line.get(first_line_number + index) is some(errors) {
      text.extend("{gap}{marker} ERROR: {errors.map(error => error.problem.message()).join("; ")}")
    }

    text.push('\n')
  }

  text
}

fn Worksheet.status(self) -> Text {
  first = @errors.first() else return "Edit the node's cross-connect table."
  count = @errors.size.with_noun("error", "errors")
  "NOT ACCEPTED: {count}, starting on line {first.line_number}. To give up, quit with no change."
}

fn without_marks(text: [u8]) -> List<u8> {
  var typed = List<u8>()
  for line in text.lines() {
    kept = typed_on(line) else continue
    typed.extend(kept)
    typed.push('\n')
  }

  typed
}

// What the technician typed on a line, or none if all of it is the tool's. This also drops
// byte-order marks and extra CRs, so that the result stays the same however often it goes through
// the editor.
fn typed_on(line: [u8]) -> List<u8>? {
  // Dropping a byte-order mark can bring the halves of a marker together.
  var kept = copy line
  while kept.contains(marker) or kept.contains(byte_order_mark) {
    kept = cut_marks(kept).replace(byte_order_mark, "")
  }

  if line.contains(marker) and kept.trim().is_empty() { return none }
  kept.truncate(kept.trim_end_chars("\r").size)
  kept
}

// A mark stops at a carriage return. If an editor ends its lines with CR alone, the whole file is
// one line that starts with the header, and the table mustn't be dropped along with that.
fn cut_marks(line: [u8]) -> List<u8> {
  var kept = List<u8>(), rest = line
  while rest.find_bytes(marker) is some(start) {
    (before, mark) = (rest[..start], rest[start..])
    kept.extend(before.strip_suffix(gap) else before.strip_suffix("\r") else before)
    rest = mark[mark.find_or_end('\r')..]
  }

  kept.extend(rest)

  // The header leaves one CR behind, so that the line is an error, but doesn't add one each round.
  if line.starts_with(marker) and kept.starts_with("\r\r") { _ = kept.remove(0) }
  kept
}
