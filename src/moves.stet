// Sorts the differences between two tables into deletions, moves and additions.
import ./connections { Connection, Slot, Table }

// A circuit that keeps one of its ends.
pub data Move { before: Connection, after: Connection }

pub data Changes {
  deletions: List<Connection>,  // They're in the old table's order.
  moves: List<Move>,            // These and the additions are in the new one's.
  additions: List<Connection>,
}

pub fn Changes.between(current: Table, wanted: Table) -> Changes {
  removed = only_in(current, wanted)
  var unmoved = by_slot(removed), moves = List<Move>(), additions = List<Connection>()
  for after in only_in(wanted, current) {
    if (unmoved.get(after.low) else unmoved.get(after.high)) is some(before) {
      moves.push(Move { before, after })
      _ = unmoved.swap_remove(before.low)
      _ = unmoved.swap_remove(before.high)
    } else {
      additions.push(after)
    }
  }

  Changes { deletions: removed.filter(gone => unmoved.has(gone.low)), moves, additions }
}

fn only_in(one: Table, other: Table) -> List<Connection> {
  in_other = Set.of(other.connections)
  one.connections.filter(connection => not in_other.has(connection))
}

fn by_slot(connections: [Connection]) -> Map<Slot, Connection> {
  var holders = Map<Slot, Connection>()
  for connection in connections {
    holders[connection.low] = connection
    holders[connection.high] = connection
  }

  holders
}
