// Lemmas for the proofs of worksheet.stet.
part of worksheet

proof fn shown_lines_read_back(typed: [List<u8>], shown: [List<u8>], count: Int) {
  require 0 <= count <= shown.size, shown.size == header_size + typed.size
  require every line in typed { is_plain(line) }
  require every at in 0..header_size { is_header_line(shown[at]) }
  require every at, line in typed {
    is_shown_as(line, is_at_fault(typed, at), shown[header_size + at])
  }

  decreases count

  claim is_ordinary(shown[..count])
  claim typed_lines(shown[..count]) == typed[..max(count - header_size, 0)]

  if count > 0 {
    shown_lines_read_back(typed, shown, count - 1)
    last = count - 1

    // A mark would be dropped along with a blank line, but a blank line is never at fault.
    if last >= header_size and is_at_fault(typed, last - header_size) {
      table_format.blank_line_is_spare(typed[last - header_size])
      marked_line_reads_back(typed[last - header_size], shown[last])
    }
  }
}

proof fn marked_line_reads_back(typed: [u8], shown: [u8]) {
  require is_plain(typed), is_shown_as(typed, true, shown)

  claim is_ordinary_line(shown), before_mark(shown) == typed

  start = typed.size + gap.size
  prove appears_at(shown, marker, start)
  prove every at in 0..start { not appears_at(shown, marker, at) }
}

proof fn digit_outlasts_order_marks(line: [u8]) {
  decreases line.size

  claim if has_digit_after_return(line) {
    has_digit_after_return(line.replace(byte_order_mark, ""))
  }

  if line.find_bytes(byte_order_mark) is some(start) {
    digit_outlasts_order_marks(line[start + byte_order_mark.size..])
  }
}
