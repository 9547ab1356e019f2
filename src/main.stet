// xconnect TABLE [--cards CARDS] [--save NEW] [--resume DRAFT] [--editor COMMAND]
//
// Standard output gets nothing but commands, so that all of it can be pasted.
must be proved

import cli
import io
import system
import ./card_format { is_listed }
import ./card_text
import ./cards { CardList, Inventory, are_both_listed, is_in_groups, is_ruled_out }
import ./commands
import ./connections { Connection, Slot, Table, are_the_same }
import ./editing
import ./editor
import ./failures { Failure, cannot_start, not_accepted, output_lost, unusable }
import ./fingerprint { Fingerprint }
import ./lines { byte_order_mark }
import ./refusals { is_blank_or_zeroed }
import ./table_text
import ./worksheet { Worksheet }

// Opens a node's cross-connect table in your editor, and prints the commands for your changes.
data Options {
  current: cli.File,        // the node's current table, which is never changed
  cards: cli.File?,         // check new connections against this list of cards and timeslots
  save: cli.File?,          // also write the accepted table to this new file
  resume: cli.File?,        // start the editor with this draft in place of TABLE
  editor: editor.Command?,  // use this editor in place of VISUAL and EDITOR
}

Options is cli.Cli {
  current as "TABLE",
  cards as "--cards CARDS",
  save as "--save NEW",
  resume as "--resume DRAFT",
  editor as "--editor COMMAND"
}

// The claims from here on are about a whole run, and Stet only takes those in main's own file.

// The table that TABLE's text gives, if it has no errors.
spec fn table_in(exported: [u8]) -> Table? {
  unmarked = exported.strip_prefix(byte_order_mark) else exported
  if table_text.parse(unmarked) returns found { found } else { none }
}

// Whether `shown` is the editor's file for `text`: checked against the card list, if any, and with
// the fingerprint of TABLE as it was at the start.
spec fn is_worksheet_of(shown: [u8], text: [u8]) -> Bool {
  last read_table returned exported
    and table_in(exported) is some(current)
    and last read_inventory returned inventory
    and shown == Worksheet(text, inventory).marked_text(Fingerprint(current))
}

// All that's printed is the commands from the table in TABLE to the one that the editor last saved.
// That save has no other table's fingerprint, and the editor didn't fail.
claim before io.write_stdout(printed) {
  not io.write_stdout called
    and last editor.open returned closed
    and closed.status == :exited(0)
    and last read_inventory returned inventory
    and Worksheet(closed.saved, inventory).accepted is some(wanted)
    and any read_table(_) returned exported {
      table_in(exported) is some(current)
        and Fingerprint(current).agrees_with(closed.saved)
        and printed == commands.script(commands.plan(current, wanted))
    }
}

// With a card list, no connect names a slot that isn't listed.
claim before io.write_stdout(printed) {
  if last read_inventory returned some(node) {
    every line in printed.line_list() {
      commands.command_on(line) is some(command)
        and (command.action == :disconnect or are_both_listed(node.cards, command.connection))
    }
  }
}

// Nothing is printed or saved unless TABLE had the same connections each time that it was read.
// It's read again after the editor has last closed, unless it's a stream.
claim before io.write_stdout(_) { is_table_unchanged() }
claim before io.save_new(_, _) { is_table_unchanged() }

spec fn is_table_unchanged() -> Bool {
  (last is_stream returned true or after editor.open returned _ { read_table returned _ })
    and last read_table returned latest
    and table_in(latest) is some(now)
    and every read_table(_) returned exported {
      table_in(exported) is some(earlier) and are_the_same(now, earlier)
    }
}

claim never uses Stdout except [io.write_stdout, cli.read, cli.report]  // These two are for --help.

// The editor is reopened with what it last saved, and only if that has errors.
claim before editor.open(shown) {
  if last editor.open returned closed {
    last read_inventory returned inventory
      and Worksheet(closed.saved, inventory).accepted is none
      and is_worksheet_of(shown, closed.saved)
  }
}

// A file that's blank or has a NUL is never taken for a table. `run` claims the same of a draft.
claim before editor.open(_) {
  if last editor.open returned closed { not is_blank_or_zeroed(closed.saved) }
}

claim before io.write_stdout(_) {
  last editor.open returned closed
    and not is_blank_or_zeroed(closed.saved)
    and every read_table(_) returned exported { not is_blank_or_zeroed(exported) }
}

// --save writes what was typed, once it's accepted. Apart from that, only temporary files change.
claim before io.save_new(_, text) {
  last editor.open returned closed
    and last read_inventory returned inventory
    and Worksheet(closed.saved, inventory).accepted is not none
    and text == Worksheet(closed.saved, inventory).typed
}

claim never uses files except [
  files.read,
  io.save_new,
  editor.open,
  editor.Closed.remove_file,
  editor.save_temporary,
]

fn read(path: Path) -> List<u8> {
  io.read(path) catch e { fail unusable(e) }
}

fn check(text: [u8], source: refusals.Source) {
  if refusals.find(text, source) is some(refusal) { fail cannot_start(refusal.message(source)) }
}

// This is a function of its own so that claims can tell the readings of TABLE from the others.
fn read_table(path: Path) -> List<u8> {
  claim if succeeds {
    last io.read(path: path) returned contents and result == contents
  }

  read(path)
}

fn read_draft(path: Path, origin: Fingerprint, table_name: Str) -> List<u8> {
  text = read(path)
  check(text, :draft(path, table_name, origin))
  text
}

// Lists a file's errors. `explain` gives each one's line number and words.
fn has_errors<E>(name: Str, kind: Str, errors: [E], explain: fn(E) -> (Int, Text)) -> Failure {
  var message = "{name} can't be {kind}, so correct that file first"
  for error in errors {
    (line_number, words) = explain(error)
    message.add("\n{name}:{line_number}: {words}")
  }

  cannot_start(message)
}

// The technician can't mend this table in the editor, since the commands have to start from it.
fn parse_current(text: [u8], path: Path, name: Str) -> Table {
  check(text, :current(path, name))
  table_text.parse(text.strip_prefix(byte_order_mark) else text) catch rejected {
    kind = "a node's current table"
    fail has_errors(name, kind, rejected.errors, e => (e.line_number, e.problem.message()))
  }
}

fn parse_cards(text: [u8], name: Str) -> CardList {
  list = card_text.parse(text) catch rejected {
    fail has_errors(name, "a card list", rejected.errors, e => (e.line_number, e.problem.message()))
  }

  if list.groups.is_empty() {
    fail cannot_start("{name}: it lists no card. Write a line such as \"1-2 1-15,17-31\"")
  }

  list
}

// Returns none without --cards. CARDS is read as bytes, so that a line which isn't UTF-8 is named.
fn read_inventory(cards_file: cli.File?, current: Table) -> Inventory? {
  claim if succeeds { (result is none) == (cards_file is none) }
  claim if succeeds and cards_file is some(named) and result is some(node) {
    last io.read(path: named.path()) returned contents and every slot: Slot {
      is_in_groups(node.cards.groups, slot) == is_listed(contents, slot)
    }
  }

  claim if succeeds and result is some(node) {
    every connection: Connection {
      node.connections.has(connection) == current.connections.has(connection)
    }
  }

  file = try cards_file
  text = read(file.path())
  Inventory { cards: parse_cards(text, file.text()), connections: Set.of(current.connections) }
}

// Whether a file can only be read once. Standard input is known by its name, since TABLE may also
// name the file that it's redirected from.
fn is_stream(path: Path) -> Bool {
  if path.display() is "/dev/stdin" | "/dev/fd/0" | "/proc/self/fd/0" { return true }
  stat = io.stat(path) catch e { fail unusable(e) }
  stat is some(found) and found.kind is :pipe | :socket | :char_device
}

// The commands are only safe for `current`, which was read from `exported`.
fn check_unchanged(file: cli.File, exported: [u8], current: Table) {
  reason = "{file.text()} has changed since the editing began"
  is_same = {
    // If a pipe has taken the file's place, reading it could wait forever with the edits unsaved.
    if is_stream(file.path()) {
      false
    } else {
      text = read_table(file.path())
      text == exported
        or parse_current(text, file.path(), file.text()).has_same_connections(current)
    }
  } catch refusal {
    fail not_accepted("{reason}\nxconnect: {refusal.message}")
  }

  if not is_same { fail not_accepted(reason) }
}

// These were in TABLE, so they may stay, but they show that the card list is out of date.
fn report_unlisted(wanted: Table, list: CardList) {
  count = list.count_unlisted(wanted.connections)
  if count > 0 {
    kept = count.with_noun("connection", "connections")
    io.print_error("xconnect: keeping {kept} with a slot that's not listed")
  }
}

// No file is ever replaced. Only the technician knows when the node has taken the commands, and
// until then the old table is the true one.
fn check_name_is_free(path: Path) {
  is_taken = io.exists(path) catch e { fail unusable(e) }
  if is_taken {
    fail cannot_start("{path.display()} already exists, and --save only writes a new file")
  }
}

fn save_table(path: Path, sheet: Worksheet) {
  io.save_new(path, sheet.typed) catch e {
    fail output_lost("no commands: the new table couldn't be saved: {e.unquoted()}")
  }
}

fn print_commands(current: Table, wanted: Table) {
  planned = commands.plan(current, wanted)
  if planned.is_empty() { io.print_error("xconnect: no connections changed") }
  io.write_stdout(commands.script(planned)) catch e {
    fail output_lost("the commands are incomplete: {e.unquoted()}")
  }
}

// If there's nowhere to save the edits, the screen is the last place that they can be copied from.
fn keep_edits(sheet: Worksheet, origin: Fingerprint, failure: Failure) -> Failure {
  draft = editor.save_temporary(sheet.marked_text(origin)) catch e {
    edits = system.decode_file_name(sheet.typed)  // Bytes that aren't UTF-8 are shown as escapes.
    lost = "your edits couldn't be saved ({e.unquoted()}), so here they are:\n{edits}"
    return Failure { ..failure, message: "{failure.message}\nxconnect: {lost.trim_end()}" }
  }

  Failure { ..failure, drafts: failure.drafts + [draft] }
}

fn run(options: Options) {
  // The claims above mean TABLE by these calls. Without --resume it's what the editor first shows.
  claim before read_table(path) { path == options.current.path() }
  claim before is_stream(path) { path == options.current.path() }
  claim before editor.open(shown) {
    if options.resume is none and not editor.open called {
      last read_table returned exported and is_worksheet_of(shown, exported)
    }
  }

  // They mean CARDS by this one, which is made once, and is told what TABLE has.
  claim before read_inventory(file, connected) {
    not read_inventory called
      and file == options.cards
      and last read_table returned exported
      and table_in(exported) == connected
  }

  // With --resume it first shows the draft, which isn't blank or from another table, and has no
  // NUL.
  claim before editor.open(shown) {
    if options.resume is some(draft) and not editor.open called {
      last io.read(path: draft.path()) returned text
        and is_worksheet_of(shown, text)
        and not is_blank_or_zeroed(text)
        and last read_table returned exported
        and table_in(exported) is some(current)
        and Fingerprint(current).matches_draft(text)
    }
  }

  // The commands are printed only once --save has worked, and a run that succeeds has printed them.
  claim before io.save_new(path, _) { options.save is some(file) and path == file.path() }
  claim before io.write_stdout(_) { options.save is none or io.save_new returned _ }
  claim if succeeds { io.write_stdout returned _ }

  can_reread = not is_stream(options.current.path())
  exported = read_table(options.current.path())
  current = parse_current(exported, options.current.path(), options.current.text())
  if options.save is some(file) { check_name_is_free(file.path()) }

  inventory = read_inventory(options.cards, current)
  origin = Fingerprint(current)
  prove table_in(exported) is some(parsed) and origin == Fingerprint(parsed)
  opened = if options.resume is some(draft) {
    Worksheet(read_draft(draft.path(), origin, options.current.text()), inventory)
  } else {
    Worksheet(exported, inventory)
  }

  prove identical(opened.inventory, inventory)
  var sheet = copy opened
  {
    wanted = editing.edit_until_consistent(edit sheet, origin, options.editor)
    if inventory is some(node) { report_unlisted(wanted, node.cards) }
    if can_reread { check_unchanged(options.current, exported, current) }
    if options.save is some(file) { save_table(file.path(), sheet) }
    prove if inventory is some(node) {
      every connection in wanted.connections {
        current.connections.has(connection) or are_both_listed(node.cards, connection)
      }
    }

    print_commands(current, wanted)
  } catch failure {
    // A draft that the editor left is no substitute, since it may have died while writing that.
    fail if sheet.typed != opened.typed { keep_edits(sheet, origin, failure) } else { failure }
  }
}

fn main() -> u8 {
  options = cli.read<Options>("xconnect") catch e { return cli.report(e) }
  run(options) catch failure { return failure.report() }

  0
}
