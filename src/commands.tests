import random
import ./connections { Slot }
import ./one_card { joining, table_of }

fn connect(a: u8, b: u8) -> Command { Command { action: :connect, connection: joining(a, b) } }

fn disconnect(a: u8, b: u8) -> Command {
  Command { action: :disconnect, connection: joining(a, b) }
}

test "connections that are only reordered or turned around get no commands" {
  expect plan(table_of([(1, 2), (3, 4)]), table_of([(4, 3), (1, 2)])).is_empty()
}

test "the deletions come first, then each move's two commands, and then the additions" {
  expect plan(table_of([(1, 2), (3, 4), (5, 6)]), table_of([(7, 8), (3, 9), (0, 2)])) == [
    disconnect(5, 6),
    disconnect(3, 4),
    connect(3, 9),
    disconnect(1, 2),
    connect(0, 2),
    connect(7, 8),
  ]
}

test "a move that needs the slot of a later one waits for it, and both stay together" {
  expect plan(table_of([(1, 5), (2, 6)]), table_of([(1, 6), (2, 7)]))
    == [disconnect(2, 6), connect(2, 7), disconnect(1, 5), connect(1, 6)]
}

test "in a ring, the first circuit is down while the others are moved one by one" {
  expect plan(table_of([(1, 5), (2, 6), (3, 7)]), table_of([(1, 6), (2, 7), (3, 5)])) == [
    disconnect(1, 5),
    disconnect(3, 7),
    connect(3, 5),
    disconnect(2, 6),
    connect(2, 7),
    connect(1, 6),
  ]
}

test "two connections that swap ends are both taken down before either is made" {
  expect plan(table_of([(1, 2), (3, 4), (5, 6)]), table_of([(1, 4), (5, 6), (3, 2)]))
    == [disconnect(1, 2), disconnect(3, 4), connect(2, 3), connect(1, 4)]
}

test "an empty node is filled, and a full one is cleared" {
  expect plan(table_of([]), table_of([(3, 4), (1, 2)])) == [connect(3, 4), connect(1, 2)]
  expect plan(table_of([(3, 4), (1, 2)]), table_of([])) == [disconnect(3, 4), disconnect(1, 2)]
  expect plan(table_of([]), table_of([])).is_empty()
}

// Tables on up to twelve slots, most of which are in use, so that chains and rings are common.
fn crowded_tables(seed: u64) -> (Table, Table) {
  var rng = random.new(seed)
  var slots = List.filled_by(rng.between(2, 12), slot => u8(slot))
  current = crowded_table(edit slots, edit rng)
  (current, crowded_table(edit slots, edit rng))
}

fn crowded_table(edit slots: List<u8>, edit rng: random.Rng) -> Table {
  rng.shuffle(edit slots)
  var pairs = List<(u8, u8)>()
  for at in 0..slots.size / 2 {
    if rng.chance(0.9) { pairs.push((slots[2 * at], slots[2 * at + 1])) }
  }

  table_of(pairs)
}

fn Connection.ends(self) -> List<Slot> { [@low, @high] }

fn Connection.meets(self, other: Connection) -> Bool { @ends().any(end => other.ends().has(end)) }

fn Connection.down(self) -> Command { Command { action: :disconnect, connection: self } }

fn Connection.up(self) -> Command { Command { action: :connect, connection: self } }

// A slow model of which connections are moves. It shares no code with src/moves.stet.
fn model_changes(current: Table, wanted: Table) -> Changes {
  var deletions = current.connections.filter(connection => not wanted.connections.has(connection))
  var moves = List<Move>(), additions = List<Connection>()
  for after in wanted.connections {
    if current.connections.has(after) { continue }
    had_lower = deletions.find_where(before => before.ends().has(after.low))
    had_higher = deletions.find_where(before => before.ends().has(after.high))
    if (had_lower else had_higher) is some(at) {
      moves.push(Move { before: deletions.remove(at), after })
    } else {
      additions.push(after)
    }
  }

  Changes { deletions, moves, additions }
}

fn takes_a_busy_slot(start: Table, commands: [Command]) -> Bool {
  var up = copy start.connections
  for command in commands {
    match command.action {
      :disconnect => up.retain(connection => connection != command.connection)
      :connect => {
        if up.any(connection => connection.meets(command.connection)) { return true }
        up.push(command.connection)
      }
    }
  }

  false
}

test "the order is the usual one unless that takes a busy slot, and the commands are the same" (
  seed: u64,
) {
  (current, wanted) = crowded_tables(seed)
  changes = model_changes(current, wanted)
  first = changes.deletions.map(connection => connection.down())
  last = changes.additions.map(connection => connection.up())
  usual = first + changes.moves.flat_map(move => [move.before.down(), move.after.up()]) + last

  planned = plan(current, wanted)
  expect (planned == usual) == not takes_a_busy_slot(current, usual)
  expect not takes_a_busy_slot(current, planned)
  expect planned.size == usual.size and Set.of(planned) == Set.of(usual)
  expect planned.first_items(first.size) == first and planned.last_items(last.size) == last
}

// Whether following the slots that are needed leads back to this move, past only later ones.
fn starts_a_ring(moves: [Move], start: Int) -> Bool {
  var move = moves[start]
  loop {
    next =
      moves.find_where(other => other != move and other.before.meets(move.after)) else return false
    if next <= start { return next == start }
    move = moves[next]
  }
}

test "only a ring's first circuit waits for its connect, and at most two are down at once" (
  seed: u64,
) {
  (current, wanted) = crowded_tables(seed)
  moves = model_changes(current, wanted).moves
  planned = plan(current, wanted)
  outages = moves.map(
    move => (
      planned.find(move.before.down()) else panic("a move has its disconnect"),
      planned.find(move.after.up()) else panic("a move has its connect"),
    )
  )

  for at, (from, until) in outages {
    expect from < until and (until > from + 1) == starts_a_ring(moves, at)
    expect outages.count(other => other.0 <= from < other.1) <= 2
  }
}
