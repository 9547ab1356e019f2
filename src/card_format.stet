// What the lines of a card list mean. Only claims use this, and card_text.stet is proved against
// it.
import ./connections { Slot }
import ./lines { byte_order_mark }
import ./table_format { before_comment }

// An item is a number, or a range that includes both of its ends.
pub spec fn item_names(item: [u8], number: Int) -> Bool {
  (from, to) = item.cut('-')
  from.parse_digits(10) is some(first)
    and (to else from).parse_digits(10) is some(last)
    and first <= number <= last
}

pub spec fn list_names(list: [u8], number: Int) -> Bool {
  any item in list.parts(',') { item_names(item, number) }
}

pub spec fn line_lists(line: [u8], slot: Slot) -> Bool {
  if every char in utf8_chars(before_comment(line)) { is_blank_char(char) } { return false }
  [cards, timeslots] = before_comment(line).word_list() else return false
  list_names(cards, slot.card) and list_names(timeslots, slot.timeslot)
}

pub spec fn is_listed(text: [u8], slot: Slot) -> Bool {
  any line in (text.strip_prefix(byte_order_mark) else text).line_list() { line_lists(line, slot) }
}
