// Works out the commands that turn one table into another.
part proofs/commands, proofs/plan

import ./connections { Connection, Slot, Table, share_a_slot }
import ./lines { add_line, has_no_break, is_whole }
import ./moves {
  Changes, Move, additions_between, are_apart, can_go_in_order, deletions_between, has_no_repeat,
  in_working_order, is_moved, is_moved_to, moves_between, needed_slot_is_freed_earlier,
}
import ./table_format { connection_on, slot_named }

pub type Action = disconnect | connect

pub data Command { action: Action, connection: Connection }

// The model of a node: whether a connection is up after `commands` have been entered, in order,
// on a node that started with `start`.
pub spec fn is_up(start: [Connection], commands: [Command], connection: Connection) -> Bool {
  last = commands.last() else return start.has(connection)
  if last.connection == connection { return last.action == :connect }
  is_up(start, commands[..commands.size - 1], connection)
}

// Whether that node would take `next`: it can only disconnect what's up, and connect free slots.
pub spec fn is_allowed(start: [Connection], commands: [Command], next: Command) -> Bool {
  match next.action {
    :disconnect => is_up(start, commands, next.connection)
    :connect => every other: Connection {
      if is_up(start, commands, other) { not share_a_slot(other, next.connection) }
    }
  }
}

// Whether it would take each of the commands in turn.
pub spec fn are_allowed(start: [Connection], commands: [Command]) -> Bool {
  last = commands.last() else return true
  earlier = commands[..commands.size - 1]
  are_allowed(start, earlier) and is_allowed(start, earlier, last)
}

// Whether it disconnects something that goes, or connects something that's new.
pub spec fn is_called_for(current: Table, wanted: Table, command: Command) -> Bool {
  was_there = current.connections.has(command.connection)
  is_wanted = wanted.connections.has(command.connection)
  match command.action {
    :disconnect => was_there and not is_wanted
    :connect => is_wanted and not was_there
  }
}

spec fn commands_to(action: Action, connections: [Connection]) -> [Command] {
  connections.map(connection => Command { action, connection })
}

// Each move's disconnect, and straight after it the move's connect.
spec fn in_pairs(moves: [Move]) -> [Command] {
  last = moves.last() else return []
  in_pairs(moves[..moves.size - 1])
    + [Command { action: :disconnect, connection: last.before }]
    + [Command { action: :connect, connection: last.after }]
}

// The deletions come first and the additions last, so only a move can be in another move's way.
pub fn plan(current: Table, wanted: Table) -> List<Command> {
  // The node ends up with exactly the new table.
  claim every connection: Connection {
    is_up(current.connections, result, connection) == wanted.connections.has(connection)
  }

  // No command takes a slot that's still in use, or disconnects what isn't there.
  claim are_allowed(current.connections, result)

  // Only what goes is disconnected, and only what's new is connected. So a connection that's the
  // same in both tables gets no command.
  claim every command in result { is_called_for(current, wanted, command) }

  // The order is deletions, moves and additions, unless a move needs a slot that a later one frees.
  spec moves = moves_between(current.connections, wanted.connections)
  claim if can_go_in_order(moves) {
    result
      == commands_to(:disconnect, deletions_between(current.connections, wanted.connections))
        + in_pairs(moves)
        + commands_to(:connect, additions_between(current.connections, wanted.connections))
  }

  changes = Changes.between(current, wanted)
  var commands = List<Command>()
  for at, connection in changes.deletions {
    invariant commands == commands_to(:disconnect, changes.deletions[..at])
    invariant are_allowed(current.connections, commands)
    invariant every other: Connection {
      is_up(current.connections, commands, other)
        == (current.connections.has(other) and not changes.deletions[..at].has(other))
    }

    commands.push(Command { action: :disconnect, connection })
  }

  ordered = in_working_order(changes.moves)

  // Once the deletions are gone, all that's up either stays or is moved.
  prove only_block_each_other(current.connections, commands, changes.moves)

  // That holds in any order, as does all else that's known about the moves.
  proof order_is_ignored(current.connections, commands, changes.moves, ordered)
  add_moves(edit commands, ordered, proof_only(current))
  spec earlier = commands
  for at, connection in changes.additions {
    invariant commands == earlier + commands_to(:connect, changes.additions[..at])
    invariant are_allowed(current.connections, commands)
    invariant every other: Connection {
      is_up(current.connections, commands, other)
        == (wanted.connections.has(other) and not changes.additions[at..].has(other))
    }

    commands.push(Command { action: :connect, connection })
  }

  commands
}

// A move's two commands are together, unless an earlier move needs the slot that it frees. Then it
// has to be disconnected early. In working order, that only happens to one move in each ring.
fn add_moves(edit commands: List<Command>, moves: [Move], start: ProofOnly<Table>) {
  proved require are_apart(moves), has_no_repeat(moves)
  proved require are_allowed(start.connections, commands)
  proved require every move in moves { is_up(start.connections, commands, move.before) }
  proved require only_block_each_other(start.connections, commands, moves)

  claim are_allowed(start.connections, commands)
  claim every other: Connection {
    is_up(start.connections, commands, other)
      == (is_moved_to(moves, other)
        or (is_up(start.connections, old commands, other) and not is_moved(moves, other)))
  }

  claim every command in commands { (old commands).has(command) or is_part_of(command, moves) }
  claim if can_go_in_order(moves) { commands == old commands + in_pairs(moves) }

  spec earlier = commands
  var still_up = Map.of(moves, move => (move.freed_slot(), move.before))
  for done, move in moves {
    invariant is_midway(start.connections, earlier, commands, moves, done)
    invariant has_those_up(still_up, start.connections, commands, moves)
    invariant every made in moves[..done] { not still_up.has(made.freed_slot()) }
    invariant if can_go_in_order(moves) {
      commands == earlier + in_pairs(moves[..done])
        and every later in moves[done..] { still_up.has(later.freed_slot()) }
    }

    prove if can_go_in_order(moves) {
      not still_up.has(move.needed_slot()) and still_up.get(move.freed_slot()) == move.before
    } by {
      needed_slot_is_freed_earlier(moves, done)
    }

    for slot in [move.needed_slot(), move.freed_slot()] {
      proof disconnect_is_safe(start.connections, earlier, commands, moves, done, still_up, slot)
      if still_up.swap_remove(slot) is some(connection) {
        commands.push(Command { action: :disconnect, connection })
      }
    }

    proof connect_is_safe(start.connections, earlier, commands, moves, done, still_up)
    commands.push(Command { action: :connect, connection: move.after })
  }
}

// How the craft terminal is taken to read a line: an action, and then a connection as a table has
// it.
pub spec fn command_on(line: [u8]) -> Command? {
  (word, some(rest)) = line.cut(' ') else return none
  connection = try connection_on(rest)
  if word == "connect" { return Command { action: :connect, connection } }
  if word == "disconnect" { return Command { action: :disconnect, connection } }
  none
}

// The commands as the craft terminal takes them, one on each line.
pub fn script(commands: [Command]) -> List<u8> {
  // The text reads back as just these commands, in order, and the last line is ended too.
  claim is_whole(result), result.line_list().size == commands.size
  claim every at, command in commands { command_on(result.line_list()[at]) == command }

  var text = List<u8>()
  for done, command in commands {
    invariant is_whole(text), text.line_list().size == done
    invariant every at in 0..done { command_on(text.line_list()[at]) == commands[at] }

    add_line(edit text, command.line())
  }

  text
}

fn Command.line(self) -> Text {
  claim has_no_break(result), command_on(result) == self

  line = "{@action.name} {@connection.low} {@connection.high}"
  proof command_reads_back(self, line)
  line
}

// Each connection that goes gets one disconnect, each new one gets one connect, and that's all.
pub proof fn each_command_comes_once(current: Table, wanted: Table, command: Command) {
  claim if plan(current, wanted) returns planned {
    planned.count_of(command) == if is_called_for(current, wanted, command) { 1 } else { 0 }
  }

  if plan(current, wanted) returns planned {
    allowed_commands_are_not_repeated(current, wanted, planned, command)
  }
}

// However far the technician gets with pasting, no slot carries two connections.
pub proof fn no_slot_is_ever_shared(current: Table, wanted: Table, pasted: Size) {
  require pasted <= plan(current, wanted).size

  claim shares_no_slot(current.connections, plan(current, wanted)[..pasted])

  allowed_commands_share_no_slot(current, plan(current, wanted), pasted)
}

// However far the technician gets with pasting, a connection that they didn't change is still up.
pub proof fn traffic_is_never_cut(current: Table, wanted: Table, kept: Connection, pasted: Size) {
  require current.connections.has(kept), wanted.connections.has(kept)
  require pasted <= plan(current, wanted).size

  claim is_up(current.connections, plan(current, wanted)[..pasted], kept)
}

pub spec fn shares_no_slot(start: [Connection], commands: [Command]) -> Bool {
  every a: Connection {
    every b: Connection {
      if is_up(start, commands, a) and is_up(start, commands, b) {
        a == b or not share_a_slot(a, b)
      }
    }
  }
}

proof fn allowed_commands_share_no_slot(start: Table, commands: [Command], pasted: Int) {
  require are_allowed(start.connections, commands), 0 <= pasted <= commands.size

  claim shares_no_slot(start.connections, commands[..pasted])

  if commands.size > 0 {
    allowed_commands_share_no_slot(
      start,
      commands[..commands.size - 1],
      min(pasted, commands.size - 1),
    )
  }
}
