// Terms and lemmas for the proofs about which commands are planned, and in what order.
part of commands

// Nothing that's up has a slot that a move needs, unless it's to be moved too.
spec fn only_block_each_other(start: [Connection], commands: [Command], moves: [Move]) -> Bool {
  every other: Connection {
    if is_up(start, commands, other) and not is_moved(moves, other) {
      every move in moves { not share_a_slot(other, move.after) }
    }
  }
}

proof fn order_is_ignored(
  start: [Connection],
  commands: [Command],
  moves: [Move],
  ordered: [Move],
) {
  require every move: Move { ordered.has(move) == moves.has(move) }
  require are_apart(moves), only_block_each_other(start, commands, moves)

  claim are_apart(ordered), only_block_each_other(start, commands, ordered)
  claim every other: Connection {
    is_moved(ordered, other) == is_moved(moves, other)
      and is_moved_to(ordered, other) == is_moved_to(moves, other)
  }
}

spec fn is_part_of(command: Command, moves: [Move]) -> Bool {
  match command.action {
    :disconnect => is_moved(moves, command.connection)
    :connect => is_moved_to(moves, command.connection)
  }
}

// Since `earlier`, the first `done` moves have been connected, and some have been disconnected.
spec fn is_midway(
  start: [Connection],
  earlier: [Command],
  commands: [Command],
  moves: [Move],
  done: Int,
) -> Bool {
  0 <= done <= moves.size
    and are_allowed(start, commands)
    and (every command in commands { earlier.has(command) or is_part_of(command, moves) })
    and every other: Connection {
      is_moved(moves, other)
        or is_up(start, commands, other)
          == (is_moved_to(moves[..done], other) or is_up(start, earlier, other))
    }
}

// `still_up` has just the moves' old connections that are up, each under the slot that it frees.
spec fn has_those_up(
  still_up: Map<Slot, Connection>,
  start: [Connection],
  commands: [Command],
  moves: [Move],
) -> Bool {
  (every slot, connection in still_up {
    any move in moves { move.freed_slot() == slot and move.before == connection }
  })
    and every move in moves {
      is_up(start, commands, move.before) == still_up.has(move.freed_slot())
    }
}

proof fn disconnect_is_safe(
  start: [Connection],
  earlier: [Command],
  commands: [Command],
  moves: [Move],
  done: Int,
  still_up: Map<Slot, Connection>,
  slot: Slot,
) {
  require are_apart(moves), is_midway(start, earlier, commands, moves, done)
  require has_those_up(still_up, start, commands, moves)

  claim if still_up.get(slot) is some(connection) {
    is_midway(start, earlier, commands + [Command { action: :disconnect, connection }], moves, done)
      and every move in moves { (move.before == connection) == (move.freed_slot() == slot) }
  }
}

proof fn connect_is_safe(
  start: [Connection],
  earlier: [Command],
  commands: [Command],
  moves: [Move],
  done: Int,
  still_up: Map<Slot, Connection>,
) {
  require are_apart(moves), has_no_repeat(moves), only_block_each_other(start, earlier, moves)
  require is_midway(start, earlier, commands, moves, done), done < moves.size
  require has_those_up(still_up, start, commands, moves)
  require not still_up.has(moves[done].needed_slot()), not still_up.has(moves[done].freed_slot())

  spec connect = Command { action: :connect, connection: moves[done].after }
  claim is_midway(start, earlier, commands + [connect], moves, done + 1)
  claim has_those_up(still_up, start, commands + [connect], moves)
}

// No command here undoes another, so the node would refuse one that came a second time.
proof fn allowed_commands_are_not_repeated(
  current: Table,
  wanted: Table,
  commands: [Command],
  command: Command,
) {
  require are_allowed(current.connections, commands)
  require every given in commands { is_called_for(current, wanted, given) }

  spec has_effect =
    is_up(current.connections, commands, command.connection) == (command.action == :connect)
  claim commands.count_of(command)
    == if is_called_for(current, wanted, command) and has_effect { 1 } else { 0 }

  if commands.size > 0 {
    allowed_commands_are_not_repeated(current, wanted, commands[..commands.size - 1], command)
  }
}
