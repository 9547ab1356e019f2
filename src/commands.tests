import ./one_card { joining, table_of }

fn connect(a: u8, b: u8) -> Command { Command { action: :connect, connection: joining(a, b) } }

fn disconnect(a: u8, b: u8) -> Command {
  Command { action: :disconnect, connection: joining(a, b) }
}

test "connections that are only reordered or turned around get no commands" {
  expect plan(table_of([(1, 2), (3, 4)]), table_of([(4, 3), (1, 2)])).is_empty()
}

test "the deletions come first, then each move's two commands, and then the additions" {
  expect plan(table_of([(1, 2), (3, 4), (5, 6)]), table_of([(7, 8), (3, 9), (0, 2)])) == [
    disconnect(5, 6),
    disconnect(3, 4),
    connect(3, 9),
    disconnect(1, 2),
    connect(0, 2),
    connect(7, 8),
  ]
}

test "a move that needs the slot of a later one waits for it, and both stay together" {
  expect plan(table_of([(1, 5), (2, 6)]), table_of([(1, 6), (2, 7)]))
    == [disconnect(2, 6), connect(2, 7), disconnect(1, 5), connect(1, 6)]
}

test "in a ring, the first circuit is down while the others are moved one by one" {
  expect plan(table_of([(1, 5), (2, 6), (3, 7)]), table_of([(1, 6), (2, 7), (3, 5)])) == [
    disconnect(1, 5),
    disconnect(3, 7),
    connect(3, 5),
    disconnect(2, 6),
    connect(2, 7),
    connect(1, 6),
  ]
}

test "two connections that swap ends are both taken down before either is made" {
  expect plan(table_of([(1, 2), (3, 4), (5, 6)]), table_of([(1, 4), (5, 6), (3, 2)]))
    == [disconnect(1, 2), disconnect(3, 4), connect(2, 3), connect(1, 4)]
}

test "an empty node is filled, and a full one is cleared" {
  expect plan(table_of([]), table_of([(3, 4), (1, 2)])) == [connect(3, 4), connect(1, 2)]
  expect plan(table_of([(3, 4), (1, 2)]), table_of([])) == [disconnect(3, 4), disconnect(1, 2)]
  expect plan(table_of([]), table_of([])).is_empty()
}
