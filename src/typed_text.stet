// Reads back a file that has been through the editor, by dropping the tool's text from what the
// technician typed. worksheet.stet writes that file.
part proofs/typed_text

import ./lines {
  add_line, byte_order_mark, has_no_break, is_one_line, is_whole, unicode_breaks_to_lf,
}
import ./marks {
  find_mark, first_mark, gap, has_hidden_slots, has_two_slots, is_mark_at, mark_size, marker,
}

// Whether only white space is left without the tool's text. Such a file isn't a table, since one
// with no connections has a comment. What follows a Unicode line break isn't part of a mark.
//
// It goes line by line so that it stops at the first one that's typed, and a large table isn't
// copied just to find that it isn't blank.
pub fn is_blank(text: [u8]) -> Bool {
  text.split('\n').all(line => {
    typed = without_marks(unicode_breaks_to_lf(line))
    typed.utf8() is some(chars) and chars.is_blank()
  })
}

// The technician's lines, each ended by LF.
pub fn without_marks(text: [u8]) -> List<u8> {
  claim is_whole(result), every line in result.line_list() { has_nothing_to_drop(line) }
  claim if every line in text.line_list() { loses_only_tail_and_order_marks(line) } {
    result.line_list() == typed_lines(text.line_list())
  }

  claim if any line in text.line_list() { has_digit_after_return(line) } {
    any line in result.line_list() { has_digit_after_return(line) }
  }

  claim if any line in text.line_list() { is_joined(line) } {
    any line in result.line_list() { is_joined(line) }
  }

  var typed = List<u8>()
  for line in text.lines() {
    if typed_on(line) is some(kept) { add_line(edit typed, kept) }
  }

  typed
}

// What the technician typed on a line, or none if all of it is the tool's. This also drops
// byte-order marks and extra CRs, so that the result stays the same however often it goes through
// the editor.
fn typed_on(line: [u8]) -> List<u8>? {
  proved require not line.has('\n')
  claim terminates
  claim if result is some(typed) { has_nothing_to_drop(typed) }
  claim if has_digit_after_return(line) { result is some(typed) and has_digit_after_return(typed) }
  claim if is_joined(line) { result is some(typed) and is_joined(typed) }
  claim if loses_only_tail_and_order_marks(line) {
    if is_all_mark(line) { result is none } else { result == typed_part(line) }
  }

  // Byte-order marks go first, since one can stand between the halves of a marker or a connection.
  var kept = copy line
  while find_mark(kept) is not none or kept.contains(byte_order_mark) {
    decreases kept.size
    invariant not kept.has('\n')
    invariant if has_digit_after_return(line) { has_digit_after_return(kept) }
    invariant if is_joined(line) { is_joined(kept) }
    invariant if loses_only_tail_and_order_marks(line) {
      without_order_marks(kept) == without_order_marks(line) or kept == typed_part(line)
    }

    proof digit_outlasts_order_marks(kept)
    kept = if kept.contains(byte_order_mark) {
      kept.replace(byte_order_mark, "")
    } else {
      cut_marks(kept)
    }
  }

  if line.contains(marker) and kept.trim().is_empty() { return none }
  proof marks.no_mark_before_returns(kept, kept.trim_end_chars("\r").size)
  kept.truncate(kept.trim_end_chars("\r").size)
  kept
}

// A mark that hides a connection is left whole, since there's no telling where the tool's text ends
// in `on line 51/3 2/3`. Its line is then an error.
fn cut_marks(line: [u8]) -> List<u8> {
  claim if not line.has('\n') { not result.has('\n') }
  claim if loses_only_its_tail(line) { result == before_mark(line) }
  claim if has_digit_after_return(line) { has_digit_after_return(result) }
  claim if is_joined(line) { is_joined(result) }
  claim if first_mark(line, 0) is not none { result.size < line.size } else { result == line }

  var kept = List<u8>(), rest = line
  while find_mark(rest) is some(start) {
    invariant (kept.is_empty() and rest == line)
      or (first_mark(line, 0) is not none and kept.size + rest.size < line.size)
    invariant if loses_only_its_tail(line) {
      (kept.is_empty() and rest == line)
        or (kept == before_mark(line)
          and fits_in_a_mark(rest)
          and (rest.is_empty() or rest.starts_with(marker)))
    }

    invariant if is_joined(line) { is_joined(kept + rest) }

    (before, mark) = (rest[..start], rest[start..])
    proof marks.slots_are_on_one_side(mark, mark_size(mark))
    proof marks.mark_without_slots_is_found(rest)
    proof lines.order_mark_is_on_one_side(mark[..mark_size(mark)], mark[mark_size(mark)..])
    typed = before.strip_suffix(gap) else before.strip_suffix("\r") else before
    proof if is_joined(line) { connection_outlasts_cut(kept, rest, start, typed) }
    kept.extend(typed)
    rest = mark[mark_size(mark)..]
  }

  proof marks.mark_without_slots_is_found(rest)
  kept.extend(rest)
  if line.starts_with(marker) { drop_repeated_return(edit kept) }
  kept
}

// If an editor ends lines with CR alone, its whole file is one line that starts with the header.
// The header's last CR is kept, which makes that line an error. If it's saved that way again, the
// new header's CR lands in front of the old one's. Keeping both would change the text in every
// round, so the tool would never see it as unchanged, and would reopen it forever.
fn drop_repeated_return(edit kept: List<u8>) {
  if kept.starts_with("\r\r") { _ = kept.remove(0) }
}

// Whether the text can be written as a mark, so that all of it is dropped when it's read back.
pub spec fn fits_in_a_mark(text: [u8]) -> Bool {
  has_no_break(text) and not has_two_slots(text) and not text.contains(byte_order_mark)
}

// Whether a line is read back just as it is.
pub spec fn has_nothing_to_drop(line: [u8]) -> Bool {
  is_one_line(line) and first_mark(line, 0) is none and not line.contains(byte_order_mark)
}

pub spec fn before_mark(line: [u8]) -> [u8] {
  start = first_mark(line, 0) else return line
  line[..start].strip_suffix(gap) else line[..start]
}

// A byte-order mark can stand between the bytes of another, so one pass may not be enough.
pub spec fn without_order_marks(line: [u8]) -> [u8] {
  decreases line.size

  if not line.contains(byte_order_mark) { return line }
  without_order_marks(line.replace(byte_order_mark, ""))
}

pub spec fn typed_part(line: [u8]) -> [u8] { before_mark(without_order_marks(line)) }

pub spec fn is_all_mark(line: [u8]) -> Bool {
  line.contains(marker) and typed_part(line).trim().size == 0
}

// The lines without their marks, leaving out those that only have a mark.
pub spec fn typed_lines(lines: [List<u8>]) -> [List<u8>] {
  last = lines.last() else return []
  earlier = typed_lines(lines[..lines.size - 1])
  if is_all_mark(last) { earlier } else { earlier + [typed_part(last)] }
}

// Whether all that's dropped from a line is its tail, which runs from its first mark to its end.
pub spec fn loses_only_its_tail(line: [u8]) -> Bool {
  not line.contains(byte_order_mark)
    and has_nothing_to_drop(before_mark(line))
    and if first_mark(line, 0) is some(start) { fits_in_a_mark(line[start..]) }
}

// The same, for a line that may have byte-order marks to drop as well.
pub spec fn loses_only_tail_and_order_marks(line: [u8]) -> Bool {
  loses_only_its_tail(without_order_marks(line))
}

pub spec fn has_digit_after_return(line: [u8]) -> Bool {
  any at in 1..line.size { line[at - 1] == '\r' and '0' <= line[at] <= '9' }
}

// Whether a connection is behind a marker, on a line with no CR or byte-order mark.
pub spec fn is_joined(line: [u8]) -> Bool {
  has_hidden_slots(line) and not line.has('\r') and not line.contains(byte_order_mark)
}

// Byte-order marks behind a marker cost nothing that was typed, if the mark hides no connection.
pub proof fn order_marks_go_with_their_mark(typed: [u8], behind: [u8]) {
  require has_nothing_to_drop(typed), fits_in_a_mark(marker + without_order_marks(behind))

  spec line = typed + gap + marker + behind
  claim loses_only_tail_and_order_marks(line), typed_part(line) == typed

  front_keeps_its_bytes(typed + gap + marker, behind)
  marked_line_reads_back(typed, without_order_marks(line))
}
