// Lemmas on how `has_two_slots` and `is_mark_at` carry over between a text and its parts.
part of marks

// No pair of slots runs across such a byte, and nor does the example.
pub spec fn is_boundary(text: [u8], at: Int) -> Bool {
  at == text.size or (0 <= at < text.size and text[at] is '#' | ';' | '\r')
}

pub spec fn has_no_digit(text: [u8]) -> Bool {
  every byte in text { not digits.has(byte) }
}

pub proof fn slots_are_on_one_side(text: [u8], at: Int) {
  require is_boundary(text, at)

  claim has_two_slots(text) == (has_two_slots(text[..at]) or has_two_slots(text[at..]))

  prove every slash in 0..at {
    has_two_slots_at(text, slash) == has_two_slots_at(text[..at], slash)
  }
}

pub proof fn words_in_front_add_no_slots(text: [u8], low: Int) {
  require 0 <= low <= text.size, has_no_digit(text[..low])

  claim if has_two_slots(text) { has_two_slots(text[low..]) }
}

pub proof fn spaces_change_nothing(text: [u8]) {
  claim has_two_slots(text + "  ") == has_two_slots(text)
}

pub proof fn mark_without_slots_is_found(text: [u8]) {
  claim if text.starts_with(marker) and not has_two_slots(text) { first_mark(text, 0) == 0 }

  if text.starts_with(marker) { slots_are_on_one_side(text, mark_end(text, 0)) }
}

pub proof fn mark_is_same_in_suffix(line: [u8], start: Int) {
  require 0 <= start < line.size

  claim mark_end(line, start) == start + mark_end(line[start..], 0)
  claim is_mark_at(line, start) == is_mark_at(line[start..], 0)
}

pub proof fn no_mark_before_returns(line: [u8], size: Int) {
  require 0 <= size <= line.size,
    size == line.size or line[size] == '\r',
    first_mark(line, 0) is none

  claim first_mark(line[..size], 0) is none

  prove every at in 0..size { mark_end(line[..size], at) == mark_end(line, at) }
}

// A mark that hides a connection still does once the tool has put another after it.
pub proof fn gap_keeps_connection_hidden(typed: [u8], shown: [u8], start: Int) {
  require shown.starts_with(typed + "  " + marker), 0 <= start < typed.size + 2

  claim if is_mark_at(shown, start) { is_mark_at(typed, start) }

  if is_mark_at(shown, start) {
    prove appears_at(typed, marker, start), appears_at(shown, marker, typed.size + 2)
    end = mark_end(typed, start)
    if end < typed.size {
      prove mark_end(shown, start) == end
    } else {
      spaces_change_nothing(typed[start..end])
    }
  }
}

pub proof fn hidden_slots_are_on_one_side(left: [u8], right: [u8]) {
  require right.size == 0 or right.starts_with(marker)

  claim has_hidden_slots(left + right) == (has_hidden_slots(left) or has_two_slots(right))

  if left.find_bytes(marker) is some(start) {
    first_marker_stays_first(left, right)
    slots_are_on_one_side((left + right)[start..], left.size - start)
  } else if right.size > 0 {
    prove appears_at(left + right, marker, left.size)
  }
}

pub proof fn spaces_hide_nothing(line: [u8]) {
  claim has_hidden_slots(line + "  ") == has_hidden_slots(line)

  prove every at in 0..line.size + 2 {
    appears_at(line + "  ", marker, at) == appears_at(line, marker, at)
  }

  if line.find_bytes(marker) is some(start) { spaces_change_nothing(line[start..]) }
}

proof fn first_marker_stays_first(left: [u8], right: [u8]) {
  claim if left.find_bytes(marker) is some(start) { (left + right).find_bytes(marker) == start }

  if left.find_bytes(marker) is some(start) {
    prove every at in 0..start + 1 {
      appears_at(left + right, marker, at) == appears_at(left, marker, at)
    }
  }
}

pub spec fn is_slot_word(word: [u8], slash: Int) -> Bool {
  0 < slash < word.size - 1 and every at in 0..word.size {
    if at == slash { word[at] == '/' } else { digits.has(word[at]) }
  }
}

// The first two words of `joined` run from `start` to `from`, and from `to` to `end`.
pub proof fn two_words_are_found(
  before: [u8],
  joined: [u8],
  start: Int,
  from: Int,
  to: Int,
  end: Int,
) {
  require before.contains(marker), not before.ends_with("as in"), not before.ends_with("as in ")
  require 0 <= start < from < to < end <= joined.size
  require every at in 0..start { spaces.has(joined[at]) }
  require every at in from..to { spaces.has(joined[at]) }
  require is_slot_word(joined[start..from], joined[start..from].find_or_end('/'))
  require is_slot_word(joined[to..end], joined[to..end].find_or_end('/'))

  claim has_hidden_slots(before + joined)

  first = start + joined[start..from].find_or_end('/')
  second = to + joined[to..end].find_or_end('/')
  prove is_laid_out(joined[first..], from - first, to - first, second - first)

  line = before + joined
  slash = before.size + first
  prove line[slash..] == joined[first..]
  prove not is_example_at(line, slash)
}
