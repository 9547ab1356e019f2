import ./card_text

fn origin() -> Fingerprint { Fingerprint(table_text.parse("# no circuits")) }

test "a consistent table is shown as it was typed, below the header" {
  expect Worksheet("2/7  1/3 # bank\n\n1/4 2/8").marked_text(origin()) == """
    #>> Edit the node's cross-connect table.  #>> Started from table odlameecjipmbmbejkplpemiwsyywuzyzyyv
    #>> Write one connection on each line, as two slots: CARD/TIMESLOT CARD/TIMESLOT
    #>> Save and quit to check the table. To cancel, delete everything and save.
    #>> # starts a comment, which is kept. Text after #>> is the tool's, and isn't.
    2/7  1/3 # bank

    1/4 2/8

    """
}

test "errors are marked on their lines, and name other lines by the editor's numbers" {
  sheet = Worksheet("1/1 2/1\n1/2 2/2\n2/1 1/1 # again\n1/3\n")
  expect sheet.accepted is none
  expect sheet.marked_text(origin()) == """
    #>> NOT ACCEPTED: 5 errors, starting on line 5. To give up, quit with no change.  #>> Started from table odlameecjipmbmbejkplpemiwsyywuzyzyyv
    #>> Write one connection on each line, as two slots: CARD/TIMESLOT CARD/TIMESLOT
    #>> Save and quit to check the table. To cancel, delete everything and save.
    #>> # starts a comment, which is kept. Text after #>> is the tool's, and isn't.
    1/1 2/1  #>> ERROR: slot 1/1 is also used on line 7; slot 2/1 is also used on line 7
    1/2 2/2
    2/1 1/1 # again  #>> ERROR: slot 1/1 is also used on line 5; slot 2/1 is also used on line 5
    1/3  #>> ERROR: expected two slots, as in 1/3 2/7

    """
}

test "a line that's mended loses its mark, and so does the line that it clashed with" {
  shown = Worksheet("1/1 2/1\n1/1 2/2\n").marked_text(origin())
  mended = Worksheet(shown.replace("1/1 2/2", "1/2 2/2"))
  expect mended.accepted is not none
  expect mended.typed == "1/1 2/1\n1/2 2/2\n"
  expect not mended.marked_text(origin()).contains("ERROR")
}

test "a connection that's typed above the header, or in front of one of its lines, counts" {
  sheet = Worksheet(concat(["1/1 2/1\n1/2 2/2", Worksheet("").marked_text(origin())]))
  expect sheet.typed == "1/1 2/1\n1/2 2/2\n"
}

test "a mark can't hide what's typed behind a carriage return" {
  (text, typed) = each(
    ("#>> a\r#>> b\r1/1 2/1\r", "\r1/1 2/1\n"),
    ("#>> a\r\r\r1/1 2/1\r", "\r\r1/1 2/1\n"),
    ("1/1 2/1  #>> a\r#>> b\r1/2 2/2  #>> c\r", "1/1 2/1\r1/2 2/2\n"),
    ("1/1 2/1\n#>> a\r1/2 2/2\n", "1/1 2/1\n\r1/2 2/2\n"),
  )
  sheet = Worksheet(text)
  expect sheet.typed == typed
  expect sheet.accepted is none
  expect Worksheet(sheet.marked_text(origin())).typed == typed
  expect Worksheet(sheet.marked_text(origin()).replace("\n", "\r")).accepted is none
}

table Piece | bytes: [u8] {
  first     | "1/1"
  second    | "2/1"
  third     | "3/1"
  space     | " "
  tab       | "\t"
  comment   | "#"
  arrow     | "> "
  word      | "Zürich"
  latin_1   | [0xfc]
  stray     | "\r\u{a0}"
  line_end  | "\n"
}

test "reopening never loses or changes what was typed" (pieces: List<Piece>) {
  typed = concat(pieces.map(piece => piece.bytes)) + "\n"
  sheet = Worksheet(typed)
  expect sheet.typed == typed
  expect Worksheet(sheet.marked_text(origin())).typed == typed
  expect sheet.marked_text(origin()).contains("ERROR") == (sheet.accepted is none)
}

table OddPiece | text: Str {
  connection   | "1/1 2/1"
  comment      | " # a"
  mark         | "#>> a"
  spaced_mark  | "  #>> a"
  split_mark   | "#\u{feff}>>"
  order_mark   | "\u{feff}"
  return_alone | "\r"
  line_end     | "\n"
}

// What's typed between one CR or LF and the next.
fn typed_parts(text: Str) -> List<Text> {
  parts = text.replace("\u{feff}", "").split_in(ascii_set("\r\n"))
  parts.map(part => "{part.cut_text("#>>").0.trim()}").filter(part => not part.is_empty())
}

test "a byte-order mark behind #>> goes with its mark, unless it splits a hidden connection" {
  expect Worksheet("1/1 2/1  #>> a\u{feff}b\n#>>\u{feff}\n").typed == "1/1 2/1\n"
  expect Worksheet("1/1 2/1  #>> 1/2 \u{feff}2/2\n").typed == "1/1 2/1  #>> 1/2 2/2\n"
}

// The claim on Worksheet.new leaves some of these texts out.
test "among marks and carriage returns, nothing typed is lost or hidden" (pieces: List<OddPiece>) {
  text = pieces.map(piece => piece.text).join("")
  sheet = Worksheet(text)
  expect typed_parts(sheet.typed.utf8_lossy()) == typed_parts(text)

  is_behind_return = text.lines().any(line => not typed_parts(line.cut('\r').1 else "").is_empty())
  connection_count = typed_parts(text).count(part => not part.starts_with("#"))
  if sheet.accepted is some(accepted) {
    expect not is_behind_return and accepted.connections.size == connection_count
  }
}

test "a worksheet that's closed with no change is the same worksheet" (text: List<u8>) {
  sheet = Worksheet(text)
  expect Worksheet(sheet.marked_text(origin())).typed == sheet.typed
}

test "that's so with odd line endings and byte-order marks too" {
  sheet = Worksheet(each("1/1 2/1\r\r\n", "oops\r\r\n", "1/1 2/1\r", "#>>\n\u{feff}1/1 2/1\n"))
  expect Worksheet(sheet.marked_text(origin())).typed == sheet.typed
}

// Between them, these get each kind of mark.
table Faulty   | line: [u8] {
  one_slot     | "7/1"
  not_a_slot   | "7/2 7/3x"
  to_itself    | "7/4 7/4"
  clashing     | "7/5 7/6  # twice"
  stray_return | "7/7\r7/8"
  latin_1      | concat(["# Z", [0xfc]])
  hiding       | "#>> a 7/9 8/9"
}

table Spacing | text: Str {
  space       | " "
  tab         | "\t"
  several     | " \t  "
  form_feed   | "\u{c}"
  order_mark  | " \u{feff}"
}

// The second is the example that one mark has, and the third goes on from that example.
table Ends  | first: Str | second: Str {
  short     | "1/1"      | "2/1"
  example   | "1/3"      | "2/7"
  following | "2/7"      | "1/3"
  long      | "010/200"  | "33/04"
}

test "a connection that's joined onto any of the tool's text is marked, and kept until it's moved" (
  faulty: List<Faulty>,
  position: u8,
  glue: Spacing?,
  ends: Ends,
  spacing: Spacing,
  has_comment: Bool,
) {
  line = "{ends.first}{spacing.text}{ends.second}{if has_comment { "  # bank" } else { "" }}"
  shown = Worksheet(faulty.map(fault => copy fault.line).join("\n")).marked_text(origin())
  var lines = shown.lines().map(text => copy text)
  var marked = List<Int>()
  for at, text in lines {
    if text.contains("#>>") { marked.push(at) }
  }

  lines[marked[Int(position) % marked.size]].extend("{glue?.text else ""}{line}")

  sheet = Worksheet(lines.join("\n"))
  reopened = sheet.marked_text(origin())
  kept = line.replace("\u{feff}", "")
  expect sheet.accepted is none
  expect reopened.contains("{kept}  #>> ERROR: ")
  expect Worksheet(reopened).typed == sheet.typed

  // Once it has its own line, just the lines that were at fault before are.
  (before, some(after)) = reopened.cut_bytes("{kept}  #>> ERROR: ") else panic("it's marked")
  moved = Worksheet(concat([before, "\n{kept}  #>> ERROR: ", after]))
  expect moved.typed.lines().has(kept.bytes)
  expect moved.errors.size == Worksheet(shown).errors.size
}

// A node with these connections, and E1 cards 1 and 2.
fn e1_node(current: Str) -> Inventory {
  Inventory {
    cards: card_text.parse("1-2 1-15,17-31"),
    connections: Set.of(table_text.parse(current).connections),
  }
}

// The lines that have an error mark, as they're shown.
fn marked_lines(sheet: Worksheet) -> List<Text> {
  shown = sheet.marked_text(origin()).utf8_lossy()
  shown.lines().filter(line => line.contains("ERROR")).map(line => "{line}")
}

test "each slot that isn't listed is marked, and its line still clashes" {
  expect marked_lines(Worksheet("1/1 2/1\n9/1 2/1\n2/44 1/16\n", e1_node(""))) == [
    "1/1 2/1  #>> ERROR: slot 2/1 is also used on line 6",
    "9/1 2/1  #>> ERROR: slot 9/1: no such card; slot 2/1 is also used on line 5",
    "2/44 1/16  #>> ERROR: slot 1/16: no such timeslot; slot 2/44: no such timeslot",
  ]
}

test "a connection that the node has can stay or go, but both ends are checked if one changes" {
  node = e1_node("1/16 9/1\n9/2 9/3")
  expect Worksheet("09/1\t1/016  # old card\n", node).accepted is not none
  expect marked_lines(Worksheet("1/4 9/1\n", node))
    == ["1/4 9/1  #>> ERROR: slot 9/1: no such card"]
  expect marked_lines(Worksheet("9/2 9/3\n9/3 9/2\n", node))
    .all(line => line.contains("also used") and not line.contains("no such"))
}

// What's shown below the header.
fn body(sheet: Worksheet) -> Text {
  sheet.marked_text(origin()).utf8_lossy().lines()[header_size..].join("\n")
}

test "a line that clashes or isn't listed takes its slots, and a malformed one takes none" {
  malformed = each("1/9", "1/9 1/9", "1/9 2/9 3/9", "# 1/9 2/9", "1/9 2/9 #>> 1/8 2/8")
  expect body(Worksheet("1/1 2/1\n1/1 2/2\n1/3 9/1\n{malformed}\n", e1_node("")))
    .ends_with("\n#>> free on card 1: 2,4-15,17-31\n#>> free on card 2: 3-15,17-31")
}

test "I can type between and after the free lines, which go back to the end" {
  node = e1_node("")
  shown = Worksheet("1/1 2/2\n", node).marked_text(origin())
  edited = shown.replace("#>> free on card 2", "1/2 2/1\n#>> free on card 2") + "2/1 1/2\n"
  expect body(Worksheet(edited, node)) == """
    1/1 2/2
    1/2 2/1  #>> ERROR: slot 1/2 is also used on line 7; slot 2/1 is also used on line 7
    2/1 1/2  #>> ERROR: slot 1/2 is also used on line 6; slot 2/1 is also used on line 6
    #>> free on cards 1-2: 3-15,17-31
    """
}

test "a connection that's joined onto a free line or a slot's mark is an error, and is kept" {
  node = e1_node("")
  shown = Worksheet("1/1 9/1\n", node).marked_text(origin())
  ending = each("no such card", "2-15,17-31", " 1-15,17-31")
  joined = "{ending}{each("", " ")}1/3 2/3"
  sheet = Worksheet(shown.replace("1/1 9/1", "1/1 2/1").replace(ending, joined), node)
  expect sheet.accepted is none and sheet.typed.contains(joined)
}

test "with a card list too, reopening changes nothing" (pieces: List<Piece>, has_returns: Bool) {
  node = e1_node("")
  shown = Worksheet(concat(pieces.map(piece => piece.bytes)), node).marked_text(origin())
  sheet = Worksheet(if has_returns { shown.replace("\n", "\r") } else { shown }, node)
  expect not sheet.typed.contains("free")
  expect Worksheet(sheet.marked_text(origin()), node).typed == sheet.typed
}

// There are only a few, so that neighboring cards often have the same timeslots free.
type Card = Int where 0 <= it <= 4
type Timeslot = Int where 0 <= it <= 3

// Writes `numbers`, which ascend, with each run of two or more as a range.
fn model_list(numbers: [Int]) -> Text {
  var text = ""
  for number in numbers {
    if not numbers.has(number - 1) {
      text.add(",{number}")
    } else if not numbers.has(number + 1) {
      text.add("-{number}")
    }
  }

  text.strip_prefix(",") else "none"
}

// This model goes through every slot, as the tool mustn't.
test "the free lines are those of a plain model" (
  listed: List<(Card, Card, Timeslot)>,
  pairs: List<((Card, Timeslot), (Card, Timeslot))>,
) {
  var list = "", free_by_card = Map<Int, Text>()
  for card in 0..=4 {
    var timeslots = List<Int>(), free = List<Int>()
    for timeslot in 0..=3 {
      if not listed.any(((from, to, chosen)) => from <= card <= to and chosen == timeslot) {
        continue
      }

      timeslots.push(timeslot)
      if not pairs.any(
        ((a, b)) => a != b and [a, b].any(end => end.0 == card and end.1 == timeslot)
      ) {
        free.push(timeslot)
      }
    }

    if timeslots.is_empty() { continue }
    list.add("{card} {model_list(timeslots)}\n")
    free_by_card[card] = model_list(free)
  }

  var expected = List<Text>(), first = 0
  for card, free in free_by_card {
    if free_by_card.get(card - 1) != free { first = card }
    if free_by_card.get(card + 1) == free { continue }
    cards = if first == card { "card {card}" } else { "cards {first}-{card}" }
    expected.push("#>> free on {cards}: {free}")
  }

  text = pairs.map(((a, b)) => "{a.0}/{a.1} {b.0}/{b.1}\n").join("")
  sheet = Worksheet(text, Inventory { cards: card_text.parse(list), connections: Set() })
  expect body(sheet).lines()[pairs.size..].join("\n") == expected.join("\n")
}
