// The table's connections, or else its errors.
fn outcome(text: [u8]) -> List<Text> {
  accepted = parse(text) catch rejected {
    return rejected.errors.map(error => "line {error.line_number}: {error.problem.message()}")
  }

  accepted.connections.map(connection => "{connection.low} {connection.high}")
}

test "comments, blank lines, spacing and line endings are ignored" {
  expect outcome("").is_empty()
  expect outcome("# node 7\r\n\r\n  2/7\t1/3  # 9/9 9/8\r\r\n0/0 10/63#spare")
    == ["1/3 2/7", "0/0 10/63"]
}

test "a line has to have two slots" {
  expect outcome(each("1/1", "1/1 2/2 3/3", "1/1-2/2", "1/1 # 2/2"))
    == ["line 1: expected two slots, as in 1/3 2/7"]
}

test "a slot is two whole numbers" {
  word = each("1", "1/", "/1", "1/2/3", "-1/2", "+1/2", "a/1", "1/1.0", "1/9223372036854775808")
  expect outcome(each("{word} 5/5", "5/5 {word}"))
    == ["line 1: \"{word}\" isn't a slot: write CARD/TIMESLOT, as in 1/3"]
}

test "leading zeros don't make a different slot" {
  expect outcome("01/003 1/3") == ["line 1: slot 1/3 is joined to itself"]
  expect outcome("1/3 2/1\n01/03 2/2")
    == ["line 1: slot 1/3 is also used on line 2", "line 2: slot 1/3 is also used on line 1"]
}

test "a comment can't hide connections behind carriage returns" {
  expect outcome("# node 7\r1/1 2/1\r1/2 2/2\r")
    == ["line 1: there's a carriage return in the middle of this line"]
}

test "a carriage return is an error if anything follows it on its line" {
  expect outcome(each("\r1/1 2/1", " \r# a", "1/1\r2/1", "1/1 2/1\r#", "#>> a\r1/1 2/1"))
    == ["line 1: there's a carriage return in the middle of this line"]
}

test "two slots anywhere behind #>> are an error, whatever touches them" {
  start = each("#>>", "5/5 6/6  #>> ", "# a #>> # line 5", "#>> a #>> x", "#>> as in ")
  expect outcome("{start}{each("1/3 2/7", "1/3\t \t2/7x", "10/30 20/70/3 # a")}")
    == ["line 1: there's a connection behind #>>: move it to its own line, or delete it"]
}

test "other text behind #>> isn't an error" {
  text = each(
    "1/3",
    "1/3 2",
    "1/3 2/",
    "/3 2/7",
    "1/ 2/7",
    "1/3 /7",
    "1/32/7",
    "1/3, 2/7",
    "1/3 #>> 2/7",
  )
  expect outcome("5/5 6/6 # 7/7 8/8 #>> {text}") == ["5/5 6/6"]
}

test "a mark's example isn't an error, unless it's changed or makes a pair with what follows" {
  marked = "5/5 6/6  #>> ERROR: expected two slots, as in 1/3 2/7"
  expect outcome(marked + each("", " ", " # a", "  #>> ERROR: a")) == ["5/5 6/6"]
  expect outcome(marked + each("0", " 2/8", " 1/3 2/7", "1/3 2/7"))
    == ["line 1: there's a connection behind #>>: move it to its own line, or delete it"]
}

test "a line that isn't UTF-8 is an error, even if that's only in its comment" {
  line = concat([each("", "1/4 2/4", "1/4 2/4 # Z", "# Z"), [0xfc]])
  expect outcome(concat(["1/4 2/5 # Zürich \u{fffd}\n", line]))
    == ["line 2: this line isn't UTF-8: save the file as UTF-8"]
}

test "errors of every kind are reported together, in the order of their lines" {
  expect outcome("1/1 2/1\noops\n3/1 1/1\n4/1 4/2\n1/1 3/1") == [
    "line 1: slot 1/1 is also used on line 3",
    "line 2: expected two slots, as in 1/3 2/7",
    "line 3: slot 1/1 is also used on line 1",
    "line 3: slot 3/1 is also used on line 5",
    "line 5: slot 1/1 is also used on line 1",
    "line 5: slot 3/1 is also used on line 3",
  ]
}

// There are only a few, so that generated lines often share one.
type Timeslot = Int where 0 <= it <= 7

test "a line has an error just if it uses a slot twice or shares one" (
  pairs: List<(Timeslot, Timeslot)>,
) {
  var at_fault = List<Int>()
  for index, (a, b) in pairs {
    users = pairs.count(((c, d)) => c != d and (c == a or c == b or d == a or d == b))
    if a == b or users > 1 { at_fault.push(index + 1) }
  }

  accepted = parse(pairs.map(((a, b)) => "1/{a} 1/{b}").join("\n")) catch rejected {
    expect not at_fault.is_empty()
    expect Set.of(rejected.errors.map(error => error.line_number)).keys() == at_fault
    return
  }

  expect at_fault.is_empty()
  expect accepted.connections.map(joined => (Int(joined.low.timeslot), Int(joined.high.timeslot)))
    == pairs.map(((a, b)) => (Int(min(a, b)), Int(max(a, b))))
}

test "damaged text is accepted or has an error to show" (position: u16, new_byte: u8?) {
  var input = copy "# node 7\r\n1/1 2/1  # a\n\n1/2\t2/12\n".bytes
  index = Int(position) % input.size
  if new_byte is some(byte) { input[index] = byte } else { input.truncate(index) }
  _ = parse(input) catch rejected { expect not rejected.errors.is_empty() }
}
