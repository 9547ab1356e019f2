// Sorts the differences between two tables into deletions, moves and additions.
part proofs/moves

import ./connections { Connection, Slot, Table, is_consistent, share_a_slot, takes }

// A circuit that keeps one of its ends.
pub data Move { before: Connection, after: Connection }

// The end that the circuit leaves.
pub fn Move.freed_slot(self) -> Slot { end_outside(@before, @after) }

// The end that it goes to.
pub fn Move.needed_slot(self) -> Slot { end_outside(@after, @before) }

fn end_outside(connection: Connection, other: Connection) -> Slot {
  is_low_shared = connection.low == other.low or connection.low == other.high
  if is_low_shared { connection.high } else { connection.low }
}

pub data Changes {
  deletions: List<Connection>,  // They're in the old table's order.
  moves: List<Move>,            // These and the additions are in the new one's.
  additions: List<Connection>,
}

// Each new connection is the move of the old one that had its lower slot, or failing that its
// higher slot, passing over one that has its move already.
pub spec fn moves_between(current: [Connection], wanted: [Connection]) -> [Move] {
  after = wanted.last() else return []
  earlier = moves_between(current, wanted[..wanted.size - 1])
  if current.has(after) { return earlier }
  if unmoved_holder(current, earlier, after.low) is some(before) {
    return earlier + [Move { before, after }]
  }

  before = unmoved_holder(current, earlier, after.high) else return earlier
  earlier + [Move { before, after }]
}

spec fn unmoved_holder(current: [Connection], moves: [Move], slot: Slot) -> Connection? {
  holder = current[try current.find_where(connection => takes(connection, slot))]
  if is_moved(moves, holder) { none } else { holder }
}

pub spec fn deletions_between(current: [Connection], wanted: [Connection]) -> [Connection] {
  moves = moves_between(current, wanted)
  current.filter(connection => not wanted.has(connection) and not is_moved(moves, connection))
}

pub spec fn additions_between(current: [Connection], wanted: [Connection]) -> [Connection] {
  moves = moves_between(current, wanted)
  wanted.filter(connection => not current.has(connection) and not is_moved_to(moves, connection))
}

pub spec fn is_moved(moves: [Move], connection: Connection) -> Bool {
  any move in moves { move.before == connection }
}

pub spec fn is_moved_to(moves: [Move], connection: Connection) -> Bool {
  any move in moves { move.after == connection }
}

// Each move keeps just one end, and two moves share no slot before they're made, or afterward.
pub spec fn are_apart(moves: [Move]) -> Bool {
  every a in moves {
    share_a_slot(a.before, a.after) and every b in moves {
      a.before != b.after
        and (a == b or not (share_a_slot(a.before, b.before) or share_a_slot(a.after, b.after)))
    }
  }
}

pub spec fn has_no_repeat(moves: [Move]) -> Bool {
  every later in 0..moves.size {
    every earlier in 0..later { moves[earlier] != moves[later] }
  }
}

pub spec fn is_only_in(one: Table, other: Table, connection: Connection) -> Bool {
  one.connections.has(connection) and not other.connections.has(connection)
}

// An old connection is matched once it's found to stay or to have a move.
pub fn Changes.between(current: Table, wanted: Table) -> Changes {
  claim result.moves == moves_between(current.connections, wanted.connections)
  claim result.deletions == deletions_between(current.connections, wanted.connections)
  claim result.additions == additions_between(current.connections, wanted.connections)

  // Each connection that's in just one of the tables is in just one change.
  claim every move in result.moves {
    is_only_in(current, wanted, move.before) and is_only_in(wanted, current, move.after)
  }

  claim every connection: Connection {
    result.deletions.has(connection)
      == (is_only_in(current, wanted, connection) and not is_moved(result.moves, connection))
  }

  claim every connection: Connection {
    result.additions.has(connection)
      == (is_only_in(wanted, current, connection) and not is_moved_to(result.moves, connection))
  }

  claim is_consistent(result.deletions), is_consistent(result.additions)
  claim are_apart(result.moves), has_no_repeat(result.moves)

  positions = positions_by_slot(current)
  var is_matched = List.filled(current.connections.size, false)
  var moves = List<Move>(), additions = List<Connection>()
  for done, after in wanted.connections {
    invariant is_matched.size == current.connections.size
    invariant every at, connection in current.connections {
      is_matched[at] == (wanted.connections[..done].has(connection) or is_moved(moves, connection))
    }

    invariant every move in moves {
      is_only_in(current, wanted, move.before)
        and wanted.connections[..done].has(move.after)
        and not current.connections.has(move.after)
    }

    invariant every connection: Connection {
      additions.has(connection)
        == (wanted.connections[..done].has(connection)
          and not current.connections.has(connection)
          and not is_moved_to(moves, connection))
    }

    invariant is_consistent(additions), are_apart(moves), has_no_repeat(moves)
    invariant moves == moves_between(current.connections, wanted.connections[..done])
    invariant additions == additions_between(current.connections, wanted.connections[..done])

    proof holder_is_found(current, wanted, done, moves, positions, is_matched, after.low)
    proof holder_is_found(current, wanted, done, moves, positions, is_matched, after.high)
    proof additions_grow(current.connections, wanted, done)
    found = find_unmatched(after.low, positions, is_matched)
      else find_unmatched(after.high, positions, is_matched)
    if found is some(at) {
      is_matched[at] = true
      before = current.connections[at]
      if before != after { moves.push(Move { before, after }) }
    } else {
      additions.push(after)
    }
  }

  var deletions = List<Connection>()
  for at, connection in current.connections {
    invariant is_consistent(deletions)
    invariant deletions == current.connections[..at].filter(
      other => not wanted.connections.has(other) and not is_moved(moves, other)
    )
    invariant every other: Connection {
      deletions.has(other)
        == (current.connections[..at].has(other)
          and not wanted.connections.has(other)
          and not is_moved(moves, other))
    }

    if not is_matched[at] { deletions.push(connection) }
  }

  Changes { deletions, moves, additions }
}

fn find_unmatched(slot: Slot, positions: Map<Slot, Size>, is_matched: [Bool]) -> Size? {
  at = try positions.get(slot)
  if is_matched[at] { none } else { at }
}

fn positions_by_slot(current: Table) -> Map<Slot, Size> {
  claim are_positions(current.connections, result)

  var positions = Map<Slot, Size>()
  positions.reserve(2 * current.connections.size)
  for at, connection in current.connections {
    invariant are_positions(current.connections[..at], positions)

    positions[connection.low] = at
    positions[connection.high] = at
  }

  positions
}

// Whether no move needs a slot that a later one has yet to free.
pub spec fn can_go_in_order(moves: [Move]) -> Bool {
  every later in 0..moves.size {
    every earlier in 0..later { not share_a_slot(moves[earlier].after, moves[later].before) }
  }
}

// Keeps the moves in order, except that one which frees a slot is brought in front of the one that
// needs it. In a ring that can't be done for them all, and the ring's first move comes last.
pub fn in_working_order(moves: [Move]) -> List<Move> {
  proved require are_apart(moves), has_no_repeat(moves)

  claim if can_go_in_order(moves) { result == moves }

  // No move is lost or repeated.
  claim every move: Move { result.has(move) == moves.has(move) }
  claim has_no_repeat(result)

  var unplaced = Map.of(moves, move => (move.freed_slot(), move))
  var ordered = List<Move>(), chain = List<Move>()
  for done, first in moves {
    invariant chain.is_empty(), are_shared_out(moves, unplaced, chain, ordered)
    invariant every move in moves[..done] { not unplaced.has(move.freed_slot()) }
    invariant if can_go_in_order(moves) { ordered == moves[..done] }

    proof first_goes_alone(moves, unplaced, ordered, done)
    var slot = first.freed_slot()
    while unplaced.swap_remove(slot) is some(move) {
      invariant are_shared_out(moves, unplaced, chain, ordered)
      invariant every earlier in moves[..done] { not unplaced.has(earlier.freed_slot()) }
      invariant slot == first.freed_slot() or not unplaced.has(first.freed_slot())
      invariant if can_go_in_order(moves) {
        (chain.is_empty()
            and slot == first.freed_slot()
            and unplaced.get(slot) == first
            and not unplaced.has(first.needed_slot()))
          or (chain == [first] and not unplaced.has(slot))
      }

      chain.push(move)
      slot = move.needed_slot()
    }

    while chain.pop() is some(move) {
      invariant are_shared_out(moves, unplaced, chain, ordered)
      invariant if can_go_in_order(moves) {
        chain.size <= 1 and ordered + chain == moves[..done + 1]
      }

      ordered.push(move)
    }
  }

  ordered
}
