// Terms and lemmas for the proofs about moves.
part of moves

spec fn are_positions(connections: [Connection], positions: Map<Slot, Size>) -> Bool {
  (every at, connection in connections {
    positions.get(connection.low) == at and positions.get(connection.high) == at
  }) and every slot, at in positions { at < connections.size and takes(connections[at], slot) }
}

// Each of the moves is in just one of the three places.
spec fn are_shared_out(
  moves: [Move],
  unplaced: Map<Slot, Move>,
  chain: [Move],
  ordered: [Move],
) -> Bool {
  (every slot, move in unplaced { moves.has(move) and slot == move.freed_slot() })
    and (every move in chain {
      moves.has(move) and not unplaced.has(move.freed_slot()) and not ordered.has(move)
    })
    and (every move in ordered { moves.has(move) and not unplaced.has(move.freed_slot()) })
    and (every move in moves {
      unplaced.get(move.freed_slot()) == move or chain.has(move) or ordered.has(move)
    })
    and has_no_repeat(chain)
    and has_no_repeat(ordered)
}

proof fn holder_is_found(
  current: Table,
  wanted: Table,
  done: Int,
  moves: [Move],
  positions: Map<Slot, Size>,
  is_matched: [Bool],
  slot: Slot,
) {
  require 0 <= done < wanted.connections.size, takes(wanted.connections[done], slot)
  require are_positions(current.connections, positions), is_matched.size == current.connections.size
  require every at, connection in current.connections {
    is_matched[at] == (wanted.connections[..done].has(connection) or is_moved(moves, connection))
  }

  claim unmoved_holder(current.connections, moves, slot)
    == if positions.get(slot) is some(at) and not is_matched[at] {
      some(current.connections[at])
    } else {
      none
    }
}

// A later move never makes an earlier connection stop being an addition.
proof fn additions_grow(current: [Connection], wanted: Table, done: Int) {
  require 0 <= done < wanted.connections.size

  spec (earlier, next) = (wanted.connections[..done], wanted.connections[done])
  spec (moves, more_moves) =
    (moves_between(current, earlier), moves_between(current, wanted.connections[..done + 1]))
  claim additions_between(current, wanted.connections[..done + 1])
    == if current.has(next) or is_moved_to(more_moves, next) {
      additions_between(current, earlier)
    } else {
      additions_between(current, earlier) + [next]
    }

  filter_same(
    earlier,
    other => not current.has(other) and not is_moved_to(moves, other),
    other => not current.has(other) and not is_moved_to(more_moves, other),
  )
}

// If the moves can go in order, a move only needs a slot that an earlier one frees.
pub proof fn needed_slot_is_freed_earlier(moves: [Move], at: Int) {
  require are_apart(moves), can_go_in_order(moves), 0 <= at < moves.size

  claim every later in moves[at..] { later.freed_slot() != moves[at].needed_slot() }
}

proof fn first_goes_alone(moves: [Move], unplaced: Map<Slot, Move>, ordered: [Move], done: Int) {
  require are_apart(moves), has_no_repeat(moves), 0 <= done < moves.size
  require are_shared_out(moves, unplaced, [], ordered)

  claim if can_go_in_order(moves) and ordered == moves[..done] {
    unplaced.get(moves[done].freed_slot()) == moves[done]
      and not unplaced.has(moves[done].needed_slot())
  }
}
