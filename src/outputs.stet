// Delivers a table that's been accepted: its commands, and the file that --save names.
import io
import ./cards { CardList }
import ./commands
import ./connections { Table }
import ./failures { cannot_start, output_lost, unusable }
import ./worksheet { Worksheet }

pub fn print_commands(current: Table, wanted: Table) {
  planned = commands.plan(current, wanted)
  if planned.is_empty() { io.print_error("xconnect: no connections changed") }
  io.write_stdout(commands.script(planned)) catch e {
    fail output_lost("the commands are incomplete: {e.unquoted()}")
  }
}

// These were in TABLE, so they may stay, but they show that the card list is out of date.
pub fn report_unlisted(wanted: Table, list: CardList) {
  count = list.count_unlisted(wanted.connections)
  if count > 0 {
    kept = count.with_noun("connection", "connections")
    io.print_error("xconnect: keeping {kept} with a slot that's not listed")
  }
}

// No file is ever replaced. Only the technician knows when the node has taken the commands, and
// until then the old table is the true one.
pub fn check_name_is_free(path: Path) {
  is_taken = io.exists(path) catch e { fail unusable(e) }
  if is_taken {
    fail cannot_start("{path.display()} already exists, and --save only writes a new file")
  }
}

pub fn save_table(path: Path, sheet: Worksheet) {
  io.save_new(path, sheet.typed) catch e {
    fail output_lost("no commands: the new table couldn't be saved: {e.unquoted()}")
  }
}
