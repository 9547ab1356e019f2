// Builds a text a line at a time, so that `lines` reads the same lines back.

// Whether `line` can be written before an LF and read back as it is.
pub spec fn is_one_line(line: [u8]) -> Bool { not line.has('\n') and line.last() != '\r' }

pub spec fn has_no_break(text: [u8]) -> Bool { not text.has('\n') and not text.has('\r') }

// Whether each of the text's lines ends with LF alone, the last one too.
pub spec fn is_whole(text: [u8]) -> Bool {
  (text.size == 0 or text.last() == '\n')
    and text == text.line_list().flat_map(line => line + ['\n'])
}

pub fn add_line(edit text: List<u8>, line: [u8]) {
  proved require is_whole(text), is_one_line(line)
  claim is_whole(text)
  claim text.line_list() == (old text).line_list() + [line]

  proof line_reads_back(text, line)
  text.extend(line)
  text.push('\n')
}

proof fn line_reads_back(text: [u8], line: [u8]) {
  require text.size == 0 or text.last() == '\n', is_one_line(line)
  decreases text.size

  claim (text + line + ['\n']).line_list() == text.line_list() + [line]

  if text.size > 0 {
    end = text.find_or_end('\n')
    line_reads_back(text[end + 1..], line)
  }
}
