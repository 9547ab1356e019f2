// Sorts the differences between two tables into deletions, moves and additions.
import ./connections { Connection, Slot, Table }

// A circuit that keeps one of its ends.
pub data Move { before: Connection, after: Connection }

// The end that the circuit leaves.
pub fn Move.freed_slot(self) -> Slot { end_outside(@before, @after) }

// The end that it goes to.
pub fn Move.needed_slot(self) -> Slot { end_outside(@after, @before) }

fn end_outside(connection: Connection, other: Connection) -> Slot {
  is_low_shared = connection.low == other.low or connection.low == other.high
  if is_low_shared { connection.high } else { connection.low }
}

pub data Changes {
  deletions: List<Connection>,  // They're in the old table's order.
  moves: List<Move>,            // These and the additions are in the new one's.
  additions: List<Connection>,
}

pub fn Changes.between(current: Table, wanted: Table) -> Changes {
  removed = only_in(current, wanted)
  var unmoved = by_slot(removed), moves = List<Move>(), additions = List<Connection>()
  for after in only_in(wanted, current) {
    if (unmoved.get(after.low) else unmoved.get(after.high)) is some(before) {
      moves.push(Move { before, after })
      _ = unmoved.swap_remove(before.low)
      _ = unmoved.swap_remove(before.high)
    } else {
      additions.push(after)
    }
  }

  Changes { deletions: removed.filter(gone => unmoved.has(gone.low)), moves, additions }
}

fn only_in(one: Table, other: Table) -> List<Connection> {
  in_other = Set.of(other.connections)
  one.connections.filter(connection => not in_other.has(connection))
}

fn by_slot(connections: [Connection]) -> Map<Slot, Connection> {
  var holders = Map<Slot, Connection>()
  for connection in connections {
    holders[connection.low] = connection
    holders[connection.high] = connection
  }

  holders
}

// Keeps the moves in order, except that one which frees a slot is brought in front of the one that
// needs it. In a ring that can't be done for them all, and the ring's first move comes last.
pub fn in_working_order(moves: [Move]) -> List<Move> {
  var unplaced = Map.of(moves, move => (move.freed_slot(), move))
  var ordered = List<Move>(), chain = List<Move>()
  for first in moves {
    var slot = first.freed_slot()
    while unplaced.swap_remove(slot) is some(move) {
      chain.push(move)
      slot = move.needed_slot()
    }

    while chain.pop() is some(move) { ordered.push(move) }
  }

  ordered
}
