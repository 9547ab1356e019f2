import ./one_card { joining, table_of }

fn connect(a: u8, b: u8) -> Command { Command { action: :connect, connection: joining(a, b) } }

fn disconnect(a: u8, b: u8) -> Command {
  Command { action: :disconnect, connection: joining(a, b) }
}

test "connections that are only reordered or turned around get no commands" {
  expect plan(table_of([(1, 2), (3, 4)]), table_of([(4, 3), (1, 2)])).is_empty()
}

test "two connections that swap ends are both taken down before either is made" {
  expect plan(table_of([(1, 2), (3, 4), (5, 6)]), table_of([(1, 4), (5, 6), (3, 2)]))
    == [disconnect(1, 2), disconnect(3, 4), connect(1, 4), connect(2, 3)]
}

test "an empty node is filled, and a full one is cleared" {
  expect plan(table_of([]), table_of([(3, 4), (1, 2)])) == [connect(3, 4), connect(1, 2)]
  expect plan(table_of([(3, 4), (1, 2)]), table_of([])) == [disconnect(3, 4), disconnect(1, 2)]
  expect plan(table_of([]), table_of([])).is_empty()
}
