// Reads a card list from its text, which has lines such as `1-2 1-15,17-31  # a comment`.
import ./cards { CardList, Group }
import ./connections { Number }
import ./lines { byte_order_mark, line_with_unicode_break }
import ./numbers { NumberSet, Range }
import ./table_text

pub type Problem =
  | not_two_lists
  | not_a_list(Text)
  | backwards(from: Number, to: Number)
  | listed_twice(card: Number, other_line: Int)
  | stray_carriage_return
  | unicode_break
  | not_utf8

pub fn Problem.message(self) -> Text {
  match self {
    :not_two_lists => "expected cards and then timeslots, as in 1-2 1-15,17-31"
    :not_a_list(word) => "\"{word}\" isn't a list: write numbers and ranges, as in 1-15,17"
    :backwards(from, to) => "the range {from}-{to} runs backwards"
    :listed_twice(card, other_line) => "card {card} is also on line {other_line}"
    :stray_carriage_return => table_text.Problem.stray_carriage_return.message()
    :unicode_break => "this line has a Unicode line break, such as U+2028: change it to LF"
    :not_utf8 => table_text.Problem.not_utf8.message()
  }
}

pub data LineError { line_number: Int, problem: Problem }

// The errors are in the order of their lines, and there's at least one.
pub data Rejected { errors: List<LineError> }

data Entry { line_number: Int, cards: NumberSet, timeslots: NumberSet }

pub fn parse(text: [u8]) -> CardList {
  var entries = List<Entry>(), errors = List<LineError>()
  for index, line in (text.strip_prefix(byte_order_mark) else text).lines() {
    line_number = index + 1
    parsed = parse_line(line) catch problem {
      errors.push(LineError { line_number, problem })
      continue
    }

    if parsed is some((cards, timeslots)) { entries.push(Entry { line_number, cards, timeslots }) }
  }

  if errors.is_empty() and CardList.of(groups_of(entries)) is some(accepted) { return accepted }

  errors.append(cards_listed_twice(entries))
  errors.sort_by(error => error.line_number)
  errors.dedup_by(error => error.line_number)
  fail Rejected { errors }
}

// Returns the cards and their timeslots, or none for a line that's blank or only has a comment.
fn parse_line(line: [u8]) -> (NumberSet, NumberSet)? {
  // With either of these, a comment would hide what an editor shows as the next line.
  if line.trim_end().has('\r') { fail Problem.stray_carriage_return }
  if line_with_unicode_break(line) is not none { fail Problem.unicode_break }

  text = line.utf8() else fail Problem.not_utf8
  (content, _) = text.cut('#')
  if content.is_blank() { return none }
  [cards, timeslots] = content.words().list() else fail Problem.not_two_lists
  (parse_list(cards), parse_list(timeslots))
}

fn parse_list(word: Str) -> NumberSet {
  var ranges = List<Range>()
  for item in word.split(',') {
    (from, to) = item.cut('-')
    first = from.parse_digits(10) else fail Problem.not_a_list(word)
    last = (to else from).parse_digits(10) else fail Problem.not_a_list(word)
    if last < first { fail Problem.backwards(first, last) }
    ranges.push(Range { first, last })
  }

  NumberSet.of(ranges)
}

fn groups_of(entries: [Entry]) -> List<Group> {
  var groups = List<Group>()
  for entry in entries {
    for cards in entry.cards.ranges { groups.push(Group { cards, timeslots: entry.timeslots }) }
  }

  groups
}

// A line's own ranges never overlap, so two that do are on different lines. Each range is compared
// with just the earlier one that reaches furthest, which is enough to find every such line.
fn cards_listed_twice(entries: [Entry]) -> List<LineError> {
  var placed =
    entries.flat_map(entry => entry.cards.ranges.map(cards => (cards, entry.line_number)))
  placed.sort_by(((cards, _)) => cards.first)

  var errors = List<LineError>(), reach = -1, reaching_line = 0
  for (cards, line_number) in placed {
    if cards.first <= reach {
      errors.extend([
        LineError { line_number, problem: :listed_twice(cards.first, reaching_line) },
        LineError { line_number: reaching_line, problem: :listed_twice(cards.first, line_number) },
      ])
    }

    if cards.last > reach {
      reach = cards.last
      reaching_line = line_number
    }
  }

  errors
}
