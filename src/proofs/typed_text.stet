// Lemmas for the proofs of typed_text.stet.
part of typed_text

pub proof fn marked_line_reads_back(typed: [u8], shown: [u8]) {
  require has_nothing_to_drop(typed), shown.starts_with(typed + gap + marker)
  require fits_in_a_mark(shown[typed.size + gap.size..])

  claim loses_only_its_tail(shown), before_mark(shown) == typed

  start = typed.size + gap.size
  marks.mark_without_slots_is_found(shown[start..])
  marks.mark_is_same_in_suffix(shown, start)
  prove every at in 0..start { not is_mark_at(shown, at) } by {
    marks.gap_keeps_connection_hidden(typed, shown, at)
  }
}

proof fn digit_outlasts_order_marks(line: [u8]) {
  decreases line.size

  claim if has_digit_after_return(line) {
    has_digit_after_return(line.replace(byte_order_mark, ""))
  }

  if line.find_bytes(byte_order_mark) is some(start) {
    digit_outlasts_order_marks(line[start + byte_order_mark.size..])
  }
}

proof fn front_keeps_its_bytes(front: [u8], rest: [u8]) {
  require not front.contains(byte_order_mark), front.ends_with(marker)
  decreases rest.size

  claim without_order_marks(front + rest) == front + without_order_marks(rest)

  if rest.find_bytes(byte_order_mark) is some(start) {
    prove every at in 0..rest.size {
      appears_at(front + rest, byte_order_mark, front.size + at)
        == appears_at(rest, byte_order_mark, at)
    }

    prove (front + rest).find_bytes(byte_order_mark) == front.size + start
    front_keeps_its_bytes(front, rest.replace(byte_order_mark, ""))
  }
}

proof fn connection_outlasts_cut(kept: [u8], rest: [u8], start: Int, typed: [u8]) {
  require is_joined(kept + rest), is_mark_at(rest, start)
  require rest[..start] == typed or rest[..start] == typed + gap

  claim is_joined(kept + typed + rest[marks.mark_end(rest, start)..])

  end = marks.mark_end(rest, start)
  prove kept + rest == (kept + rest[..start]) + rest[start..]
  marks.hidden_slots_are_on_one_side(kept + rest[..start], rest[start..])
  marks.slots_are_on_one_side(rest[start..], end - start)
  marks.spaces_hide_nothing(kept + typed)

  lines.order_mark_is_on_one_side(kept + rest[..start], rest[start..])
  lines.order_mark_is_on_one_side(kept + typed, rest[end..])
}
