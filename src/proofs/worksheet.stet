// Lemmas for the proofs of worksheet.stet.
part of worksheet

proof fn shown_lines_read_back(
  typed: [List<u8>],
  inventory: Inventory?,
  shown: [List<u8>],
  count: Int,
) {
  require 0 <= count <= shown.size, shown.size >= header_size + typed.size
  require every line in typed { has_nothing_to_drop(line) }
  require every at in 0..header_size { is_tool_line(shown[at]) }
  require every at in header_size + typed.size..shown.size { is_tool_line(shown[at]) }
  require every at, line in typed {
    is_shown_as(line, is_at_fault(typed, at, inventory), shown[header_size + at])
  }

  decreases count

  claim every line in shown[..count] { loses_only_tail_and_order_marks(line) }
  claim typed_lines(shown[..count]) == typed[..min(max(count - header_size, 0), typed.size)]

  if count > 0 {
    shown_lines_read_back(typed, inventory, shown, count - 1)
    last = count - 1
    is_typed = header_size <= last < header_size + typed.size
    if not is_typed { tool_line_reads_back(shown[last]) }

    // A mark would be dropped along with a blank line, but a blank line is never at fault.
    if is_typed and is_at_fault(typed, last - header_size, inventory) {
      table_format.blank_line_is_spare(typed[last - header_size])
      typed_text.marked_line_reads_back(typed[last - header_size], shown[last])
    }
  }
}

proof fn tool_line_reads_back(shown: [u8]) {
  require is_tool_line(shown)

  claim loses_only_tail_and_order_marks(shown), is_all_mark(shown)

  marks.mark_without_slots_is_found(shown)
}

proof fn joined_messages_fit_in_a_mark(earlier: [u8], message: [u8]) {
  claim if fits_in_a_mark(earlier) and fits_in_a_mark(message) {
    fits_in_a_mark(earlier + "; " + message)
  }

  marks.slots_are_on_one_side(earlier + "; " + message, earlier.size)
}

proof fn plain_words_fit_in_a_mark(text: [u8]) {
  require has_no_break(text)
  require is_ascii_without_slash(text)
    or every byte in text { byte < 128 and not '0' <= byte <= '9' }

  claim fits_in_a_mark(text)
}

proof fn joined_connection_is_found(before: [u8], joined: [u8]) {
  require before.contains(marker), connection_on(joined) is not none, has_no_break(joined)
  require not before.ends_with("as in"), not before.ends_with("as in ")

  claim has_hidden_slots(before + joined)

  content = table_format.before_comment(joined)
  start = content.word_start(0)
  from = content.word_end(start + 1)
  rest = content[from..]
  next = rest.word_start(0)
  end = rest.word_end(next + 1)
  prove content.word_list() == [content[start..from]] + rest.word_list()
  slot_has_digits(joined[start..from])
  marks.two_words_are_found(before, joined, start, from, from + next, from + end)
}

proof fn slot_has_digits(word: [u8]) {
  require table_format.slot_named(word) is not none

  claim marks.is_slot_word(word, word.find_or_end('/'))
}

proof fn free_line_reads_back(line: [u8], noun: [u8], cards: [u8], timeslots: [u8]) {
  require noun == "card" or noun == "cards", not cards.has(':')
  require line == marker + " free on " + noun + " " + cards + ": " + timeslots

  claim every slot: Slot {
    shows_as_free(line, slot)
      == (item_names(cards, slot.card) and list_names(timeslots, slot.timeslot))
  }

  rest = cards + ": " + timeslots
  prove (line.strip_prefix("#>> free on card ") else line.strip_prefix("#>> free on cards "))
    == rest
}
