// Reads the files that the command line names: TABLE, a draft and CARDS.
import cli
import io
import ./card_format { is_listed }
import ./card_text
import ./cards { CardList, Inventory, is_in_groups }
import ./connections { Connection, Slot, Table }
import ./failures { Failure, cannot_start, not_accepted, unusable }
import ./fingerprint { Fingerprint }
import ./lines { byte_order_mark }
import ./refusals
import ./table_text

// This is a function of its own so that claims can tell the readings of TABLE from the others.
pub fn read_table(path: Path) -> List<u8> {
  claim if succeeds {
    last io.read(path: path) returned contents and result == contents
  }

  read_bytes(path)
}

// The technician can't mend this table in the editor, since the commands have to start from it.
pub fn parse_current(text: [u8], path: Path, name: Str) -> Table {
  check_not_refused(text, :current(path, name))
  table_text.parse(text.strip_prefix(byte_order_mark) else text) catch rejected {
    kind = "a node's current table"
    fail error_list(name, kind, rejected.errors, e => (e.line_number, e.problem.message()))
  }
}

// Whether a file can only be read once. Standard input is known by its name, since TABLE may also
// name the file that it's redirected from.
pub fn is_stream(path: Path) -> Bool {
  if path.display() is "/dev/stdin" | "/dev/fd/0" | "/proc/self/fd/0" { return true }
  stat = io.stat(path) catch e { fail unusable(e) }
  stat is some(found) and found.kind is :pipe | :socket | :char_device
}

// The commands are only safe for `current`, which was read from `exported`.
pub fn check_unchanged(file: cli.File, exported: [u8], current: Table) {
  reason = "{file.text()} has changed since the editing began"
  is_same = {
    // If a pipe has taken the file's place, reading it could wait forever with the edits unsaved.
    if is_stream(file.path()) {
      false
    } else {
      text = read_table(file.path())
      text == exported
        or parse_current(text, file.path(), file.text()).has_same_connections(current)
    }
  } catch refusal {
    fail not_accepted("{reason}\nxconnect: {refusal.message}")
  }

  if not is_same { fail not_accepted(reason) }
}

pub fn read_draft(path: Path, origin: Fingerprint, table_name: Str) -> List<u8> {
  text = read_bytes(path)
  check_not_refused(text, :draft(path, table_name, origin))
  text
}

// Returns none without --cards. CARDS is read as bytes, so that a line which isn't UTF-8 is named.
pub fn read_inventory(cards_file: cli.File?, current: Table) -> Inventory? {
  claim if succeeds { (result is none) == (cards_file is none) }
  claim if succeeds and cards_file is some(named) and result is some(node) {
    last io.read(path: named.path()) returned contents and every slot: Slot {
      is_in_groups(node.cards.groups, slot) == is_listed(contents, slot)
    }
  }

  claim if succeeds and result is some(node) {
    every connection: Connection {
      node.connections.has(connection) == current.connections.has(connection)
    }
  }

  file = try cards_file
  text = read_bytes(file.path())
  Inventory { cards: parse_cards(text, file.text()), connections: Set.of(current.connections) }
}

fn parse_cards(text: [u8], name: Str) -> CardList {
  list = card_text.parse(text) catch rejected {
    fail error_list(name, "a card list", rejected.errors, e => (e.line_number, e.problem.message()))
  }

  if list.groups.is_empty() {
    fail cannot_start("{name}: it lists no card. Write a line such as \"1-2 1-15,17-31\"")
  }

  list
}

fn read_bytes(path: Path) -> List<u8> {
  io.read(path) catch e { fail unusable(e) }
}

fn check_not_refused(text: [u8], source: refusals.Source) {
  if refusals.find(text, source) is some(refusal) { fail cannot_start(refusal.message(source)) }
}

// Lists a file's errors. `explain` gives each one's line number and words.
fn error_list<E>(name: Str, kind: Str, errors: [E], explain: fn(E) -> (Int, Text)) -> Failure {
  var message = "{name} can't be {kind}, so correct that file first"
  for error in errors {
    (line_number, words) = explain(error)
    message.add("\n{name}:{line_number}: {words}")
  }

  cannot_start(message)
}
