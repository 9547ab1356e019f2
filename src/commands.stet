// Works out the commands that turn one table into another.
part proofs/commands

import ./connections { Connection, Slot, Table, share_a_slot }
import ./lines { add_line, has_no_break, is_whole }
import ./table_format { connection_on, slot_named }

pub type Action = disconnect | connect

pub data Command { action: Action, connection: Connection }

// The model of a node: whether a connection is up after `commands` have been entered, in order,
// on a node that started with `start`.
pub spec fn is_up(start: [Connection], commands: [Command], connection: Connection) -> Bool {
  last = commands.last() else return start.has(connection)
  if last.connection == connection { return last.action == :connect }
  is_up(start, commands[..commands.size - 1], connection)
}

// Whether that node would take `next`: it can only disconnect what's up, and connect free slots.
pub spec fn is_allowed(start: [Connection], commands: [Command], next: Command) -> Bool {
  match next.action {
    :disconnect => is_up(start, commands, next.connection)
    :connect => every other: Connection {
      if is_up(start, commands, other) { not share_a_slot(other, next.connection) }
    }
  }
}

// Whether it would take each of the commands in turn.
pub spec fn are_allowed(start: [Connection], commands: [Command]) -> Bool {
  last = commands.last() else return true
  earlier = commands[..commands.size - 1]
  are_allowed(start, earlier) and is_allowed(start, earlier, last)
}

// All the disconnects come first, since any connect might need a slot that one of them frees.
pub fn plan(current: Table, wanted: Table) -> List<Command> {
  // The node ends up with exactly the new table.
  claim every connection: Connection {
    is_up(current.connections, result, connection) == wanted.connections.has(connection)
  }

  // No command takes a slot that's still in use, or disconnects what isn't there.
  claim are_allowed(current.connections, result)

  // A connection that's in both tables gets no command.
  claim every command in result {
    not (current.connections.has(command.connection) and wanted.connections.has(command.connection))
  }

  // Only what's new gets connected.
  claim every command in result {
    command.action == :disconnect
      or (wanted.connections.has(command.connection)
        and not current.connections.has(command.connection))
  }

  in_current = Set.of(current.connections)
  in_wanted = Set.of(wanted.connections)
  var commands = List<Command>()
  for at, connection in current.connections {
    invariant are_allowed(current.connections, commands)
    invariant every other: Connection {
      is_up(current.connections, commands, other)
        == (in_current.has(other)
          and (in_wanted.has(other) or not current.connections[..at].has(other)))
    }

    if not in_wanted.has(connection) { commands.push(Command { action: :disconnect, connection }) }
  }

  for at, connection in wanted.connections {
    invariant are_allowed(current.connections, commands)
    invariant every other: Connection {
      is_up(current.connections, commands, other)
        == (in_wanted.has(other) and (in_current.has(other) or wanted.connections[..at].has(other)))
    }

    if not in_current.has(connection) { commands.push(Command { action: :connect, connection }) }
  }

  commands
}

// How the craft terminal is taken to read a line: an action, and then a connection as a table has
// it.
pub spec fn command_on(line: [u8]) -> Command? {
  (word, some(rest)) = line.cut(' ') else return none
  connection = try connection_on(rest)
  if word == "connect" { return Command { action: :connect, connection } }
  if word == "disconnect" { return Command { action: :disconnect, connection } }
  none
}

// The commands as the craft terminal takes them, one on each line.
pub fn script(commands: [Command]) -> List<u8> {
  // The text reads back as just these commands, in order, and the last line is ended too.
  claim is_whole(result), result.line_list().size == commands.size
  claim every at, command in commands { command_on(result.line_list()[at]) == command }

  var text = List<u8>()
  for done, command in commands {
    invariant is_whole(text), text.line_list().size == done
    invariant every at in 0..done { command_on(text.line_list()[at]) == commands[at] }

    add_line(edit text, command.line())
  }

  text
}

fn Command.line(self) -> Text {
  claim has_no_break(result), command_on(result) == self

  line = "{@action.name} {@connection.low} {@connection.high}"
  proof command_reads_back(self, line)
  line
}

// However far the technician gets with pasting, no slot carries two connections.
pub proof fn no_slot_is_ever_shared(current: Table, wanted: Table, pasted: Size) {
  require pasted <= plan(current, wanted).size

  claim shares_no_slot(current.connections, plan(current, wanted)[..pasted])

  allowed_commands_share_no_slot(current, plan(current, wanted), pasted)
}

// However far the technician gets with pasting, a connection that they didn't change is still up.
pub proof fn traffic_is_never_cut(current: Table, wanted: Table, kept: Connection, pasted: Size) {
  require current.connections.has(kept), wanted.connections.has(kept)
  require pasted <= plan(current, wanted).size

  claim is_up(current.connections, plan(current, wanted)[..pasted], kept)
}

pub spec fn shares_no_slot(start: [Connection], commands: [Command]) -> Bool {
  every a: Connection {
    every b: Connection {
      if is_up(start, commands, a) and is_up(start, commands, b) {
        a == b or not share_a_slot(a, b)
      }
    }
  }
}

proof fn allowed_commands_share_no_slot(start: Table, commands: [Command], pasted: Int) {
  require are_allowed(start.connections, commands), 0 <= pasted <= commands.size

  claim shares_no_slot(start.connections, commands[..pasted])

  if commands.size > 0 {
    allowed_commands_share_no_slot(
      start,
      commands[..commands.size - 1],
      min(pasted, commands.size - 1),
    )
  }
}
