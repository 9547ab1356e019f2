// Tells the tool's own text on a line from a connection that has ended up behind it.
part proofs/marks

// Begins all that the tool writes. It's a comment, so a worksheet can be read as a table.
pub const marker = "#>>"

// Goes between a line and its mark, and is dropped with the mark.
pub const gap = "  "

// The only text of the tool's that has two slots side by side.
pub const expected_two_slots = "expected two slots, as in 1/3 2/7"
const first_example_slash = expected_two_slots.size - "/3 2/7".size

const digits = ascii_set("0123456789")
const spaces = ascii_set(" \t\u{c}")  // All that can separate the slots of a connection.

pub fn hides_connection(line: [u8]) -> Bool {
  claim result == has_hidden_slots(line)

  line.find_bytes(marker) is some(start) and has_connection(line[start..])
}

// Where the line's first mark is, passing over any that hides a connection.
pub fn find_mark(line: [u8]) -> Int? {
  claim terminates
  claim result == first_mark(line, 0)

  var from = 0
  while line[from..].find_bytes(marker) is some(skipped) {
    decreases line.size - from
    invariant 0 <= from <= line.size, every at in 0..from { not is_mark_at(line, at) }

    start = from + skipped
    from = start + mark_size(line[start..])
    if not has_connection(line[start..from]) { return start }
  }

  none
}

// A mark stops at the next one, or at a carriage return. If an editor ends its lines with CR alone,
// the whole file is one line that starts with the header, and the table mustn't be part of that.
pub fn mark_size(text: [u8]) -> Int {
  proved require text.starts_with(marker)
  claim result == mark_end(text, 0)

  (behind, _) = text[marker.size..].cut_bytes(marker)
  marker.size + behind.find_or_end('\r')
}

fn has_connection(text: [u8]) -> Bool {
  claim result == has_two_slots(text)

  for slash in 0..text.size {
    if has_connection_at(text, slash) { return true }
  }

  false
}

fn has_connection_at(text: [u8], slash: Size) -> Bool {
  claim result == has_two_slots_at(text, slash)

  if not is_in_slot(text, slash) { return false }
  rest = text[slash..]
  from = rest.skip(1, digits)
  to = rest.skip(from, spaces)
  next_slash = rest.skip(to, digits)
  is_pair = from < to and is_in_slot(rest, next_slash)
  prove is_pair == is_laid_out(rest, from, to, next_slash)
  is_pair and not is_example(text, slash)
}

fn is_in_slot(text: [u8], slash: Int) -> Bool {
  text.get(slash) == '/' and has_digit_at(text, slash - 1) and has_digit_at(text, slash + 1)
}

fn is_example(text: [u8], slash: Int) -> Bool {
  start = slash - first_example_slash
  end = start + expected_two_slots.size
  text.slice(start, end) == expected_two_slots and not has_digit_at(text, end)
}

fn has_digit_at(text: [u8], at: Int) -> Bool { text.get(at) is some(byte) and digits.has(byte) }

// Whether a mark starts here that hides no connection, so that it's dropped.
pub spec fn is_mark_at(line: [u8], start: Int) -> Bool {
  appears_at(line, marker, start) and not has_two_slots(line[start..mark_end(line, start)])
}

pub spec fn mark_end(line: [u8], start: Int) -> Int {
  require 0 <= start < line.size
  decreases line.size - start
  claim start < result <= line.size
  claim result == line.size or line[result] == '\r' or appears_at(line, marker, result)
  claim every at in start + 1..result { line[at] != '\r' and not appears_at(line, marker, at) }

  next = start + 1
  if next == line.size or line[next] == '\r' or appears_at(line, marker, next) { return next }
  mark_end(line, next)
}

pub spec fn first_mark(line: [u8], from: Int) -> Int? {
  decreases line.size - from
  claim if result is some(start) { from <= start and is_mark_at(line, start) }
  claim every at in from..(result else line.size) { not is_mark_at(line, at) }

  if from >= line.size {
    none
  } else if is_mark_at(line, from) {
    from
  } else {
    first_mark(line, from + 1)
  }
}

pub spec fn has_hidden_slots(line: [u8]) -> Bool {
  line.find_bytes(marker) is some(start) and has_two_slots(line[start..])
}

// Whether the text has a slot, spaces and another slot, whatever touches them, besides the example.
pub spec fn has_two_slots(text: [u8]) -> Bool {
  any slash in 0..text.size { has_two_slots_at(text, slash) }
}

// `slash` is that of the first slot.
spec fn has_two_slots_at(text: [u8], slash: Int) -> Bool {
  0 < slash < text.size
    and digits.has(text[slash - 1])
    and finishes_two_slots(text[slash..])
    and not is_example_at(text, slash)
}

spec fn finishes_two_slots(rest: [u8]) -> Bool {
  any from in 0..rest.size {
    any to in 0..rest.size {
      any slash in 0..rest.size { is_laid_out(rest, from, to, slash) }
    }
  }
}

// The spaces run from `from` to `to`, and `slash` is that of the second slot.
spec fn is_laid_out(rest: [u8], from: Int, to: Int, slash: Int) -> Bool {
  1 < from < to < slash < rest.size - 1
    and rest[0] == '/'
    and (every at in 1..from { digits.has(rest[at]) })
    and (every at in from..to { spaces.has(rest[at]) })
    and (every at in to..slash { digits.has(rest[at]) })
    and rest[slash] == '/'
    and digits.has(rest[slash + 1])
}

spec fn is_example_at(text: [u8], slash: Int) -> Bool {
  start = slash - first_example_slash
  end = start + expected_two_slots.size
  0 <= start
    and end <= text.size
    and text[start..end] == expected_two_slots
    and (end == text.size or not digits.has(text[end]))
}

pub spec fn is_ascii_without_slash(text: [u8]) -> Bool {
  every byte in text { byte < 128 and byte != '/' }
}
