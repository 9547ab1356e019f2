// The text that the editor shows: the technician's own lines, with a header and error marks.
//
// A mark goes at the end of its line, and the header always has the same size. So a line keeps its
// number from one round to the next, and an error can name another line by the editor's number.
import ./connections { Table }
import ./table_text { LineError }

// Begins all that the tool writes. It's a comment, so a worksheet can be read as a table.
const marker = "#>>"
const gap = "  "

const instructions: List<Text> = [
  "Write one connection on each line, as two slots: CARD/TIMESLOT CARD/TIMESLOT",
  "Save and quit to check the table. To cancel, delete everything and save.",
  "# starts a comment, which is kept. Text after {marker} is the tool's, and isn't.",
]

// The instructions and a line of status come before the technician's lines.
const first_line_number = instructions.size + 2

pub type Worksheet {
  pub readonly typed: Text,  // The technician's lines, each ended by LF.
  pub readonly accepted: Table?,
  errors: List<LineError>,
}

// Checks a table's text, or a worksheet that has come back from the editor.
pub fn Worksheet.new(text: Str) -> Worksheet {
  typed = without_marks(text)
  accepted = table_text.parse(typed, first_line_number) catch rejected {
    return Worksheet { typed, accepted: none, errors: rejected.errors }
  }

  Worksheet { typed, accepted, errors: [] }
}

pub fn Worksheet.marked_text(self) -> Text {
  var text = "{marker} {@status()}\n"
  for line in instructions { text.add("{marker} {line}\n") }

  errors_by_line = @errors.group_by(error => error.line_number)
  for index, line in @typed.lines() {
    text.add(line)
    if errors_by_line.get(first_line_number + index) is some(errors) {
      text.add("{gap}{marker} ERROR: {errors.map(error => error.problem.message()).join("; ")}")
    }

    text.add("\n")
  }

  text
}

fn Worksheet.status(self) -> Text {
  first = @errors.first() else return "Edit the node's cross-connect table."
  count = @errors.size.with_noun("error", "errors")
  "NOT ACCEPTED: {count}, starting on line {first.line_number}. To give up, quit with no change."
}

// This also drops byte-order marks and extra CRs, which `lines` would only take off one at a time.
// The result then stays the same however often it goes through the editor.
fn without_marks(text: Str) -> Text {
  var typed = ""
  for line in text.replace("\u{feff}", "").lines() {
    kept = cut_marks(line)
    if line.contains(marker) and kept.trim().is_empty() { continue }
    typed.add("{kept.trim_end_chars("\r")}\n")
  }

  typed
}

// A mark stops at a carriage return. If an editor ends its lines with CR alone, the whole file is
// one line that starts with the header, and the table mustn't be dropped along with that.
fn cut_marks(line: Str) -> Text {
  var kept = "", rest = line
  while rest.cut_text(marker) is (before, some(mark)) {
    kept.add(before.strip_suffix(gap) else before.trim_suffix("\r"))
    rest = mark[mark.find_or_end('\r')..]
  }

  kept.add(rest)

  // The header leaves one CR behind, so that the line is an error, but doesn't add one each round.
  if line.starts_with(marker) and kept.starts_with("\r\r") { kept[1..] } else { kept }
}
