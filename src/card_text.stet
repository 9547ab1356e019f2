// Reads a card list from its text, which has lines such as `1-2 1-15,17-31  # a comment`.
import ./card_format { is_listed, item_names, line_lists, list_names }
import ./cards { CardList, Group, is_in_groups }
import ./connections { Number, Slot }
import ./lines { byte_order_mark, line_with_unicode_break }
import ./numbers { NumberSet, Range, covers, is_in }
import ./table_text

pub type Problem =
  | not_two_lists
  | not_a_list(Text)
  | backwards(from: Number, to: Number)
  | listed_twice(card: Number, other_line: Int)
  | stray_carriage_return
  | unicode_break
  | not_utf8

pub fn Problem.message(self) -> Text {
  match self {
    :not_two_lists => "expected cards and then timeslots, as in 1-2 1-15,17-31"
    :not_a_list(word) => "\"{word}\" isn't a list: write numbers and ranges, as in 1-15,17"
    :backwards(from, to) => "the range {from}-{to} runs backwards"
    :listed_twice(card, other_line) => "card {card} is also on line {other_line}"
    :stray_carriage_return => table_text.Problem.stray_carriage_return.message()
    :unicode_break => "this line has a Unicode line break, such as U+2028: change it to LF"
    :not_utf8 => table_text.Problem.not_utf8.message()
  }
}

pub data LineError { line_number: Int, problem: Problem }

// The errors are in the order of their lines, and there's at least one.
pub data Rejected { errors: List<LineError> }

data Entry { line_number: Int, cards: NumberSet, timeslots: NumberSet }

pub fn parse(text: [u8]) -> CardList {
  // A list that's accepted has just the slots that its lines give.
  claim if succeeds {
    every slot: Slot { is_in_groups(result.groups, slot) == is_listed(text, slot) }
  }

  unmarked = text.strip_prefix(byte_order_mark) else text
  var entries = List<Entry>(), errors = List<LineError>()
  for index, line in unmarked.lines() {
    invariant if errors.is_empty() {
      every slot: Slot {
        is_in_entries(entries, slot)
          == any earlier in unmarked.line_list()[..index] { line_lists(earlier, slot) }
      }
    }

    line_number = index + 1
    parsed = parse_line(line) catch problem {
      errors.push(LineError { line_number, problem })
      continue
    }

    if parsed is some((cards, timeslots)) { entries.push(Entry { line_number, cards, timeslots }) }
  }

  if errors.is_empty() and CardList.of(groups_of(entries)) is some(accepted) { return accepted }

  errors.append(cards_listed_twice(entries))
  errors.sort_by(error => error.line_number)
  errors.dedup_by(error => error.line_number)
  fail Rejected { errors }
}

// Returns the cards and their timeslots, or none for a line that's blank or only has a comment.
fn parse_line(line: [u8]) -> (NumberSet, NumberSet)? {
  claim if succeeds {
    every slot: Slot {
      line_lists(line, slot)
        == (result is some((cards, timeslots)) and is_on(cards, timeslots, slot))
    }
  }

  // With either of these, a comment would hide what an editor shows as the next line.
  if line.trim_end().has('\r') { fail Problem.stray_carriage_return }
  if line_with_unicode_break(line) is not none { fail Problem.unicode_break }

  text = line.utf8() else fail Problem.not_utf8
  (content, _) = text.cut('#')
  if content.is_blank() { return none }
  [cards, timeslots] = content.words().list() else fail Problem.not_two_lists
  (parse_list(cards), parse_list(timeslots))
}

fn parse_list(word: Str) -> NumberSet {
  claim if succeeds {
    every number: Int { is_in(result.ranges, number) == list_names(word, number) }
  }

  var ranges = List<Range>()
  for item in word.split(',') {
    invariant every number: Int {
      list_names(word, number)
        == (is_in(ranges, number) or any later in _rest.remaining() { item_names(later, number) })
    }

    (from, to) = item.cut('-')
    first = from.parse_digits(10) else fail Problem.not_a_list(word)
    last = (to else from).parse_digits(10) else fail Problem.not_a_list(word)
    if last < first { fail Problem.backwards(first, last) }
    ranges.push(Range { first, last })
  }

  NumberSet.of(ranges)
}

fn groups_of(entries: [Entry]) -> List<Group> {
  claim every slot: Slot { is_in_groups(result, slot) == is_in_entries(entries, slot) }

  var groups = List<Group>()
  for at, entry in entries {
    for done, cards in entry.cards.ranges {
      invariant every slot: Slot {
        is_in_groups(groups, slot)
          == (is_in_entries(entries[..at], slot)
            or (is_in(entry.cards.ranges[..done], slot.card)
              and is_in(entry.timeslots.ranges, slot.timeslot)))
      }

      groups.push(Group { cards, timeslots: entry.timeslots })
    }
  }

  groups
}

// A line's own ranges never overlap, so two that do are on different lines. Each range is compared
// with just the earlier one that reaches furthest, which is enough to find every such line.
fn cards_listed_twice(entries: [Entry]) -> List<LineError> {
  var placed =
    entries.flat_map(entry => entry.cards.ranges.map(cards => (cards, entry.line_number)))
  placed.sort_by(((cards, _)) => cards.first)

  var errors = List<LineError>(), reach = -1, reaching_line = 0
  for (cards, line_number) in placed {
    if cards.first <= reach {
      errors.extend([
        LineError { line_number, problem: :listed_twice(cards.first, reaching_line) },
        LineError { line_number: reaching_line, problem: :listed_twice(cards.first, line_number) },
      ])
    }

    if cards.last > reach {
      reach = cards.last
      reaching_line = line_number
    }
  }

  errors
}

spec fn is_on(cards: NumberSet, timeslots: NumberSet, slot: Slot) -> Bool {
  is_in(cards.ranges, slot.card) and is_in(timeslots.ranges, slot.timeslot)
}

spec fn is_in_entries(entries: [Entry], slot: Slot) -> Bool {
  any entry in entries { is_on(entry.cards, entry.timeslots, slot) }
}
