// xconnect TABLE [--cards CARDS] [--save NEW] [--resume DRAFT] [--editor COMMAND]
//
// Standard output gets nothing but commands, so that all of it can be pasted.
must be proved

import cli
import io
import ./cards { are_both_listed }
import ./commands
import ./connections { Table, are_the_same }
import ./editing
import ./editor
import ./fingerprint { Fingerprint }
import ./inputs {
  check_unchanged, is_stream, parse_current, read_draft, read_inventory, read_table,
}
import ./lines { byte_order_mark }
import ./outputs
import ./refusals { is_blank_or_zeroed }
import ./table_text
import ./worksheet { Worksheet }

// Opens a node's cross-connect table in your editor, and prints the commands for your changes.
data Options {
  current: cli.File,        // the node's current table, which is never changed
  cards: cli.File?,         // check new connections against this list of cards and timeslots
  save: cli.File?,          // also write the accepted table to this new file
  resume: cli.File?,        // start the editor with this draft in place of TABLE
  editor: editor.Command?,  // use this editor in place of VISUAL and EDITOR
}

Options is cli.Cli {
  current as "TABLE",
  cards as "--cards CARDS",
  save as "--save NEW",
  resume as "--resume DRAFT",
  editor as "--editor COMMAND"
}

fn main() -> u8 {
  options = cli.read<Options>("xconnect") catch e { return cli.report(e) }
  run(options) catch failure { return failure.report() }

  0
}

fn run(options: Options) {
  // The claims below mean TABLE by these calls. Without --resume it's what the editor first shows.
  claim before read_table(path) { path == options.current.path() }
  claim before is_stream(path) { path == options.current.path() }
  claim before editor.open(shown) {
    if options.resume is none and not editor.open called {
      last read_table returned exported and is_worksheet_of(shown, exported)
    }
  }

  // They mean CARDS by this one, which is made once, and is told what TABLE has.
  claim before read_inventory(file, connected) {
    not read_inventory called
      and file == options.cards
      and last read_table returned exported
      and table_in(exported) == connected
  }

  // With --resume it first shows the draft, which isn't blank or from another table, and has no
  // NUL.
  claim before editor.open(shown) {
    if options.resume is some(draft) and not editor.open called {
      last io.read(path: draft.path()) returned text
        and is_worksheet_of(shown, text)
        and not is_blank_or_zeroed(text)
        and last read_table returned exported
        and table_in(exported) is some(current)
        and Fingerprint(current).is_exact_in(text)
    }
  }

  // The commands are printed only once --save has worked, and a run that succeeds has printed them.
  claim before io.save_new(path, _) { options.save is some(file) and path == file.path() }
  claim before io.write_stdout(_) { options.save is none or io.save_new returned _ }
  claim if succeeds { io.write_stdout returned _ }

  can_reread = not is_stream(options.current.path())
  exported = read_table(options.current.path())
  current = parse_current(exported, options.current.path(), options.current.text())
  if options.save is some(file) { outputs.check_name_is_free(file.path()) }

  inventory = read_inventory(options.cards, current)
  origin = Fingerprint(current)
  prove table_in(exported) is some(parsed) and origin == Fingerprint(parsed)
  opened = if options.resume is some(draft) {
    Worksheet(read_draft(draft.path(), origin, options.current.text()), inventory)
  } else {
    Worksheet(exported, inventory)
  }

  prove identical(opened.inventory, inventory)
  var sheet = copy opened
  {
    wanted = editing.edit_until_consistent(edit sheet, origin, options.editor)
    if inventory is some(node) { outputs.report_unlisted(wanted, node.cards) }
    if can_reread { check_unchanged(options.current, exported, current) }
    if options.save is some(file) { outputs.save_table(file.path(), sheet) }
    prove if inventory is some(node) {
      every connection in wanted.connections {
        current.connections.has(connection) or are_both_listed(node.cards, connection)
      }
    }

    outputs.print_commands(current, wanted)
  } catch failure {
    // A draft that the editor left is no substitute, since it may have died while writing that.
    fail if sheet.typed != opened.typed {
      editing.keep_edits(sheet, origin, failure)
    } else {
      failure
    }
  }
}

// The claims from here on are about a whole run, and Stet only takes those in main's own file.

// The table that TABLE's text gives, if it has no errors.
spec fn table_in(exported: [u8]) -> Table? {
  unmarked = exported.strip_prefix(byte_order_mark) else exported
  if table_text.parse(unmarked) returns found { found } else { none }
}

// Whether `shown` is the editor's file for `text`: checked against the card list, if any, and with
// the fingerprint of TABLE as it was at the start.
spec fn is_worksheet_of(shown: [u8], text: [u8]) -> Bool {
  last read_table returned exported
    and table_in(exported) is some(current)
    and last read_inventory returned inventory
    and shown == Worksheet(text, inventory).marked_text(Fingerprint(current))
}

// All that's printed is the commands from the table in TABLE to the one that the editor last saved.
// That save has no other table's fingerprint, and the editor didn't fail.
claim before io.write_stdout(printed) {
  not io.write_stdout called
    and last editor.open returned closed
    and closed.status == :exited(0)
    and last read_inventory returned inventory
    and Worksheet(closed.saved, inventory).accepted is some(wanted)
    and any read_table(_) returned exported {
      table_in(exported) is some(current)
        and not Fingerprint(current).is_contradicted_by(closed.saved)
        and printed == commands.script(commands.plan(current, wanted))
    }
}

// With a card list, no connect names a slot that isn't listed.
claim before io.write_stdout(printed) {
  if last read_inventory returned some(node) {
    every line in printed.line_list() {
      commands.command_on(line) is some(command)
        and (command.action == :disconnect or are_both_listed(node.cards, command.connection))
    }
  }
}

// Nothing is printed or saved unless TABLE had the same connections each time that it was read.
// It's read again after the editor has last closed, unless it's a stream.
claim before io.write_stdout(_) { is_table_unchanged() }
claim before io.save_new(_, _) { is_table_unchanged() }

spec fn is_table_unchanged() -> Bool {
  (last is_stream returned true or after editor.open returned _ { read_table returned _ })
    and last read_table returned latest
    and table_in(latest) is some(now)
    and every read_table(_) returned exported {
      table_in(exported) is some(earlier) and are_the_same(now, earlier)
    }
}

claim never uses Stdout except [io.write_stdout, cli.read, cli.report]  // These two are for --help.

// The editor is reopened with what it last saved, and only if that has errors.
claim before editor.open(shown) {
  if last editor.open returned closed {
    last read_inventory returned inventory
      and Worksheet(closed.saved, inventory).accepted is none
      and is_worksheet_of(shown, closed.saved)
  }
}

// A file that's blank or has a NUL is never taken for a table. `run` claims the same of a draft.
claim before editor.open(_) {
  if last editor.open returned closed { not is_blank_or_zeroed(closed.saved) }
}

claim before io.write_stdout(_) {
  last editor.open returned closed
    and not is_blank_or_zeroed(closed.saved)
    and every read_table(_) returned exported { not is_blank_or_zeroed(exported) }
}

// --save writes what was typed, once it's accepted. Apart from that, only temporary files change.
claim before io.save_new(_, text) {
  last editor.open returned closed
    and last read_inventory returned inventory
    and Worksheet(closed.saved, inventory).accepted is not none
    and text == Worksheet(closed.saved, inventory).typed
}

claim never uses files except [
  files.read,
  io.save_new,
  editor.open,
  editor.Closed.remove_file,
  editor.save_temporary,
]
