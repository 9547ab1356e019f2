// Builds a text a line at a time, so that `lines` reads the same lines back, and finds the texts
// whose line breaks `lines` would miss.

pub const byte_order_mark = "\u{feff}"

const unicode_breaks: List<Text> = ["\u{85}", "\u{2028}", "\u{2029}"]

// NULs may be where a crash has zeroed some lines, even in a comment. In UTF-16 every digit has
// one, and marks would leave such a file readable in no encoding.
pub fn has_nul_or_is_utf16(text: [u8]) -> Bool {
  text.has(0) or text.starts_with([0xfe, 0xff]) or text.starts_with([0xff, 0xfe])
}

// The number of the first line that has one of Unicode's own line breaks. An editor may show a new
// line there, but a comment or a mark would run on past it, and hide the connections that follow.
pub fn line_with_unicode_break(text: [u8]) -> Int? {
  first = try unicode_breaks.filter_map(ending => text.find_bytes(ending)).min()
  text[..first].count(byte => byte == '\n') + 1
}

pub fn unicode_breaks_to_lf(text: [u8]) -> List<u8> {
  var changed = copy text
  for ending in unicode_breaks { changed = changed.replace(ending, "\n") }
  changed
}

// Whether `line` can be written before an LF and read back as it is.
pub spec fn is_one_line(line: [u8]) -> Bool { not line.has('\n') and line.last() != '\r' }

pub spec fn has_no_break(text: [u8]) -> Bool { not text.has('\n') and not text.has('\r') }

// Whether each of the text's lines ends with LF alone, the last one too.
pub spec fn is_whole(text: [u8]) -> Bool {
  (text.size == 0 or text.last() == '\n')
    and text == text.line_list().flat_map(line => line + ['\n'])
}

pub fn add_line(edit text: List<u8>, line: [u8]) {
  proved require is_whole(text), is_one_line(line)
  claim is_whole(text)
  claim text.line_list() == (old text).line_list() + [line]

  proof line_reads_back(text, line)
  text.extend(line)
  text.push('\n')
}

proof fn line_reads_back(text: [u8], line: [u8]) {
  require text.size == 0 or text.last() == '\n', is_one_line(line)
  decreases text.size

  claim (text + line + ['\n']).line_list() == text.line_list() + [line]

  if text.size > 0 {
    end = text.find_or_end('\n')
    line_reads_back(text[end + 1..], line)
  }
}

// A byte-order mark can't be made by joining two texts at an ASCII character.
pub proof fn order_mark_is_on_one_side(left: [u8], right: [u8]) {
  claim if (left.last() else 0) < 128 or (right.first() else 0) < 128 {
    (left + right).contains(byte_order_mark)
      == (left.contains(byte_order_mark) or right.contains(byte_order_mark))
  }
}
