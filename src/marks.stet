// Tells the tool's own text on a line from a connection that has ended up behind it.

// Begins all that the tool writes. It's a comment, so a worksheet can be read as a table.
pub const marker = "#>>"

// The only text of the tool's that has two slots side by side.
pub const expected_two_slots = "expected two slots, as in 1/3 2/7"
const first_example_slash = expected_two_slots.size - "/3 2/7".size

const digits = ascii_set("0123456789")
const spaces = ascii_set(" \t\u{c}")  // All that can separate the slots of a connection.

pub fn hides_connection(line: [u8]) -> Bool {
  claim result == has_hidden_slots(line)

  line.find_bytes(marker) is some(start) and has_connection(line[start..])
}

// Where the line's first mark is, passing over any that hides a connection.
pub fn find_mark(line: [u8]) -> Int? {
  var from = 0
  while line[from..].find_bytes(marker) is some(skipped) {
    start = from + skipped
    from = start + mark_size(line[start..])
    if not has_connection(line[start..from]) { return start }
  }

  none
}

// A mark stops at the next one, or at a carriage return. If an editor ends its lines with CR alone,
// the whole file is one line that starts with the header, and the table mustn't be part of that.
pub fn mark_size(text: [u8]) -> Int {
  proved require text.starts_with(marker)

  (behind, _) = text[marker.size..].cut_bytes(marker)
  marker.size + behind.find_or_end('\r')
}

fn has_connection(text: [u8]) -> Bool {
  claim result == has_two_slots(text)

  for slash in 0..text.size {
    if not is_in_slot(text, slash) { continue }
    end = text.skip(slash + 1, digits)
    next = text.skip(end, spaces)
    if end < next and is_in_slot(text, text.skip(next, digits)) and not is_example(text, slash) {
      return true
    }
  }

  false
}

fn is_in_slot(text: [u8], slash: Int) -> Bool {
  text.get(slash) == '/' and has_digit_at(text, slash - 1) and has_digit_at(text, slash + 1)
}

fn is_example(text: [u8], slash: Int) -> Bool {
  start = slash - first_example_slash
  end = start + expected_two_slots.size
  text.slice(start, end) == expected_two_slots and not has_digit_at(text, end)
}

fn has_digit_at(text: [u8], at: Int) -> Bool { text.get(at) is some(byte) and digits.has(byte) }

pub spec fn has_hidden_slots(line: [u8]) -> Bool {
  line.find_bytes(marker) is some(start) and has_two_slots(line[start..])
}

// Whether the text has a slot, spaces and another slot, whatever touches them, besides the example.
pub spec fn has_two_slots(text: [u8]) -> Bool {
  any first in 0..text.size {
    starts_two_slots(text, first) and not is_example_at(text, first)
  }
}

// `first` and `second` are where the slashes are, and the spaces run from `from` to `to`.
spec fn starts_two_slots(text: [u8], first: Int) -> Bool {
  any from in 0..text.size {
    any to in 0..text.size {
      any second in 0..text.size { are_slots(text, first, from, to, second) }
    }
  }
}

spec fn are_slots(text: [u8], first: Int, from: Int, to: Int, second: Int) -> Bool {
  0 < first
    and first + 1 < from < to < second < text.size - 1
    and digits.has(text[first - 1])
    and text[first] == '/'
    and (every at in first + 1..from { digits.has(text[at]) })
    and (every at in from..to { spaces.has(text[at]) })
    and (every at in to..second { digits.has(text[at]) })
    and text[second] == '/'
    and digits.has(text[second + 1])
}

spec fn is_example_at(text: [u8], first: Int) -> Bool {
  start = first - first_example_slash
  end = start + expected_two_slots.size
  appears_at(text, expected_two_slots, start) and (end == text.size or not digits.has(text[end]))
}
