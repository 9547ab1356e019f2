import ./connections { Slot }

// The list's groups, or else its errors.
fn outcome(text: [u8]) -> List<Text> {
  list = parse(text) catch rejected {
    return rejected.errors.map(error => "line {error.line_number}: {error.problem.message()}")
  }

  list.groups.map(group => "{group.cards} {group.timeslots.text()}")
}

test "numbers and ranges may overlap, and come in any order" {
  expect outcome("6,9,5-6 3,1-2,2\n1-2 17-31,1-15\n") == ["1-2 1-15,17-31", "5-6 1-3", "9 1-3"]
}

test "numbers, white space, comments and line ends are as in a table" {
  expect outcome("\u{feff}# node 7\r\n\u{a0}\r\n  01\t0-002  # 2 1\r\r\n3\u{c}4#>> 1/1 2/2")
    == ["1 0-2", "3 4"]
}

test "a range can be as wide as the numbers go" {
  all = "0-9223372036854775807"
  expect outcome("{all} {all}") == ["{all} {all}"]
}

test "a line has to have two lists" {
  expect outcome(each("1", "1 2 3", "1, 2 3", "1 - 2 3", "1 # 2", "1\u{a0}2"))
    == ["line 1: expected cards and then timeslots, as in 1-2 1-15,17-31"]
}

test "a list is whole numbers and ranges, with commas between" {
  word = each("1,", ",1", "1,,2", "-1", "1-", "1-2-3", "+1", "1/2", "a", "1-9223372036854775808")
  expect outcome(each("{word} 5", "5 {word}"))
    == ["line 1: \"{word}\" isn't a list: write numbers and ranges, as in 1-15,17"]
}

test "a range can't run backwards" {
  expect outcome(each("5-3 1", "1 1-9,5-03")) == ["line 1: the range 5-3 runs backwards"]
}

test "a comment can't hide a line behind another kind of line end, or be in another encoding" {
  text = concat(["# a\r1 1\n# b", each("\u{85}", "\u{2028}", "\u{2029}"), "2 1\n3 1 # Z", [0xfc]])
  expect outcome(text) == [
    "line 1: there's a carriage return in the middle of this line",
    "line 2: this line has a Unicode line break, such as U+2028: change it to LF",
    "line 3: this line isn't UTF-8: save the file as UTF-8",
  ]
}

test "a card on two lines is an error on both, and errors come in the order of their lines" {
  expect outcome("1-2,7 1-31\n2\n2,5,7 1-24\n3 1") == [
    "line 1: card 2 is also on line 3",
    "line 2: expected cards and then timeslots, as in 1-2 1-15,17-31",
    "line 3: card 2 is also on line 1",
  ]
}

// There are only a few, so that generated lines often share a card.
type Small = Int where 0 <= it <= 11
type Width = Int where 0 <= it <= 3

// A list for a line, which is never empty. Each range is its first number and how many follow.
data Drawn { head: (Small, Width), rest: List<(Small, Width)>? }

fn Drawn.ranges(self) -> List<(Small, Width)> { [@head] + (@rest else []) }

fn Drawn.text(self) -> Text {
  @ranges().map(((first, width)) => "{first}-{first + width}").join(",")
}

fn Drawn.has(self, number: Int) -> Bool {
  @ranges().any(((first, width)) => first <= number <= first + width)
}

test "just the lines that share a card have errors, and otherwise just their slots are listed" (
  drawn: List<(Drawn, Drawn)>,
) {
  var at_fault = Set<Int>()
  for card in 0..16 {
    for index, (cards, _) in drawn {
      if cards.has(card) and drawn.count(line => line.0.has(card)) > 1 { at_fault.add(index + 1) }
    }
  }

  text = drawn.map(((cards, timeslots)) => "{cards.text()} {timeslots.text()}\n").join("")
  list = parse(text) catch rejected {
    expect not at_fault.is_empty()
    expect rejected.errors.map(error => error.line_number) == at_fault.keys().sorted()
    for error in rejected.errors {
      :listed_twice(card, other_line) = error.problem else panic("every line is well formed")
      expect other_line != error.line_number
      expect drawn[error.line_number - 1].0.has(card) and drawn[other_line - 1].0.has(card)
    }

    return
  }

  expect at_fault.is_empty()
  for card in 0..16 {
    for timeslot in 0..16 {
      missing = list.missing(Slot { card, timeslot })
      expect (missing == :card) == not drawn.any(line => line.0.has(card))
      expect (missing is none) == drawn.any(line => line.0.has(card) and line.1.has(timeslot))
    }
  }
}

test "damaged text is accepted or has an error to show" (position: u16, new_byte: u8?) {
  var input = copy "# node 7\r\n1-2 1-15,17-31  # E1\n\n5\t1-24\n".bytes
  index = Int(position) % input.size
  if new_byte is some(byte) { input[index] = byte } else { input.truncate(index) }
  _ = parse(input) catch rejected { expect not rejected.errors.is_empty() }
}
