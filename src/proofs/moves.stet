// Terms and lemmas for the proofs about moves.
part of moves

spec fn are_positions(connections: [Connection], positions: Map<Slot, Size>) -> Bool {
  (every at, connection in connections {
    positions.get(connection.low) == at and positions.get(connection.high) == at
  }) and every slot, at in positions { at < connections.size and takes(connections[at], slot) }
}

// Each of the moves is in just one of the three places.
spec fn are_shared_out(
  moves: [Move],
  unplaced: Map<Slot, Move>,
  chain: [Move],
  ordered: [Move],
) -> Bool {
  (every slot, move in unplaced { moves.has(move) and slot == move.freed_slot() })
    and (every move in chain {
      moves.has(move) and not unplaced.has(move.freed_slot()) and not ordered.has(move)
    })
    and (every move in ordered { moves.has(move) and not unplaced.has(move.freed_slot()) })
    and (every move in moves {
      unplaced.get(move.freed_slot()) == move or chain.has(move) or ordered.has(move)
    })
    and has_no_repeat(chain)
    and has_no_repeat(ordered)
}

pub proof fn freed_slots_differ(moves: [Move]) {
  require are_apart(moves)

  claim every a in moves {
    every b in moves {
      a == b or (a.freed_slot() != b.freed_slot() and a.before != b.before)
    }
  }
}
