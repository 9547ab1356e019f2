fn slot(card: Number, timeslot: Number) -> Slot { Slot { card, timeslot } }

fn joining(a: Slot, b: Slot) -> Connection {
  Connection.between(a, b) else panic("the test joins two different slots")
}

test "a connection's ends are ordered by card, and then by timeslot" {
  expect joining(slot(10, 1), slot(2, 30)) == Connection { low: slot(2, 30), high: slot(10, 1) }
  expect joining(slot(1, 10), slot(1, 9)) == Connection { low: slot(1, 9), high: slot(1, 10) }
}

test "a slot can't be joined to itself" {
  expect Connection.between(slot(1, 1), slot(1, 1)) is none
}

test "a table may be empty, and may use the same timeslot on different cards" {
  expect Table.of([]) is not none
  expect Table.of([joining(slot(1, 1), slot(2, 1)), joining(slot(3, 1), slot(1, 2))]) is not none
}

test "a table is refused if either end of a connection is used again, at either end" {
  first = joining(slot(2, 1), slot(3, 1))
  second = joining(each(first.low, first.high), each(slot(1, 1), slot(4, 1)))
  expect Table.of([first, joining(slot(8, 8), slot(9, 9)), second]) is none
}

test "a table is refused if it lists a connection twice" {
  expect Table.of([joining(slot(1, 1), slot(2, 1)), joining(slot(2, 1), slot(1, 1))]) is none
}
