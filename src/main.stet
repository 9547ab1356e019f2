// xconnect TABLE
//
// Standard output gets nothing but commands, so that all of it can be pasted.
must be proved

import cli
import exec
import io
import ./commands
import ./connections { Table }
import ./editing
import ./table_text
import ./worksheet { Worksheet }

// Opens a node's cross-connect table in your editor, and prints the commands for your changes.
data Options {
  current: cli.File,  // the node's current table, which is never changed
}

Options is cli.Cli { current as "TABLE" }

table Exit     | code: u8 {
  not_accepted | 1
  cannot_start | 2
  output_lost  | 3
}

type Failure { exit: Exit, message: Text }

fn read_text(path: Path) -> Text {
  io.read_text(path) catch e { fail Failure { exit: :cannot_start, message: e.unquoted() } }
}

// The technician can't mend this table in the editor, since the commands have to start from it.
fn parse_current(text: Str, name: Str) -> Table {
  table_text.parse(text) catch rejected {
    var message = "{name} can't be a node's current table, so correct that file first"
    for error in rejected.errors {
      message.add("\n{name}:{error.line_number}: {error.problem.message()}")
    }

    fail Failure { exit: :cannot_start, message }
  }
}

fn not_accepted(reason: Str) -> Failure {
  Failure { exit: :not_accepted, message: "no commands: {reason}" }
}

fn describe(status: exec.ExitStatus) -> Text {
  match status {
    :exited(code) => "exited with code {code}"
    :killed(signal) => "was killed by signal {signal}"
    else => "couldn't be run ({status})"
  }
}

fn edit_table(edit sheet: Worksheet) -> Table {
  editing.edit_until_consistent(edit sheet) catch e {
    fail match e {
      editing.Stopped(:canceled) => not_accepted("the edit was canceled")
      editing.Stopped(:gave_up) => not_accepted("the table was closed with its errors unchanged")
      editing.Stopped(:editor_failed(status)) => not_accepted("the editor {describe(status)}")
      editing.Stopped(:no_editor) => Failure {
        exit: :cannot_start,
        message: "set VISUAL or EDITOR to your editor, as in EDITOR=vi",
      }
      io.Error(reason) => not_accepted("the editor's file couldn't be used: {reason.unquoted()}")
    }
  }
}

fn print_commands(current: Table, wanted: Table) {
  planned = commands.plan(current, wanted)
  if planned.is_empty() { io.print_error("xconnect: no connections changed") }
  io.write_stdout(commands.script(planned)) catch e {
    fail Failure { exit: :output_lost, message: "the commands are incomplete: {e.unquoted()}" }
  }
}

fn run(options: Options) {
  exported = read_text(options.current.path())
  current = parse_current(exported, options.current.text())
  var sheet = Worksheet(exported)
  print_commands(current, edit_table(edit sheet))
}

fn main() -> u8 {
  options = cli.read<Options>("xconnect") catch e { return cli.report(e) }
  run(options) catch failure {
    io.print_error("xconnect: {failure.message}")
    return failure.exit.code
  }

  0
}
