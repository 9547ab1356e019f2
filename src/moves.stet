// Sorts the differences between two tables into deletions, moves and additions.
import ./connections { Connection, Slot, Table }

// A circuit that keeps one of its ends.
pub data Move { before: Connection, after: Connection }

// The end that the circuit leaves.
pub fn Move.freed_slot(self) -> Slot { end_outside(@before, @after) }

// The end that it goes to.
pub fn Move.needed_slot(self) -> Slot { end_outside(@after, @before) }

fn end_outside(connection: Connection, other: Connection) -> Slot {
  is_low_shared = connection.low == other.low or connection.low == other.high
  if is_low_shared { connection.high } else { connection.low }
}

pub data Changes {
  deletions: List<Connection>,  // They're in the old table's order.
  moves: List<Move>,            // These and the additions are in the new one's.
  additions: List<Connection>,
}

// An old connection is matched once it's found to stay or to have a move.
pub fn Changes.between(current: Table, wanted: Table) -> Changes {
  positions = positions_by_slot(current)
  var is_matched = List.filled(current.connections.size, false)
  var moves = List<Move>(), additions = List<Connection>()
  for after in wanted.connections {
    found = find_unmatched(after.low, positions, is_matched)
      else find_unmatched(after.high, positions, is_matched)
    if found is some(at) {
      is_matched[at] = true
      before = current.connections[at]
      if before != after { moves.push(Move { before, after }) }
    } else {
      additions.push(after)
    }
  }

  var deletions = List<Connection>()
  for at, connection in current.connections {
    if not is_matched[at] { deletions.push(connection) }
  }

  Changes { deletions, moves, additions }
}

fn find_unmatched(slot: Slot, positions: Map<Slot, Size>, is_matched: [Bool]) -> Size? {
  at = try positions.get(slot)
  if is_matched[at] { none } else { at }
}

fn positions_by_slot(current: Table) -> Map<Slot, Size> {
  var positions = Map<Slot, Size>()
  positions.reserve(2 * current.connections.size)
  for at, connection in current.connections {
    positions[connection.low] = at
    positions[connection.high] = at
  }

  positions
}

// Keeps the moves in order, except that one which frees a slot is brought in front of the one that
// needs it. In a ring that can't be done for them all, and the ring's first move comes last.
pub fn in_working_order(moves: [Move]) -> List<Move> {
  var unplaced = Map.of(moves, move => (move.freed_slot(), move))
  var ordered = List<Move>(), chain = List<Move>()
  for first in moves {
    var slot = first.freed_slot()
    while unplaced.swap_remove(slot) is some(move) {
      chain.push(move)
      slot = move.needed_slot()
    }

    while chain.pop() is some(move) { ordered.push(move) }
  }

  ordered
}
