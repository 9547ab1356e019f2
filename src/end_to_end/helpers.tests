// The tests in this folder run the real main on a simulated machine, with a stand-in for the
// editor. This file has what they share.
import io
import tasks
import server/scenarios {
  CommandResult, becomes_true, read_file, read_file_bytes, run_command, start_command, write_file,
}
import /src/fingerprint { Fingerprint }
import /src/main
import /src/table_text
import /src/worksheet { Worksheet }

pub const node = "# node 7\n1/1 2/1  # bank\n1/2 2/2\n1/3 2/3\n"

// The editor's file for `text`, when TABLE has the connections of `node`.
pub fn as_shown(text: [u8]) -> List<u8> {
  current = table_text.parse(node) catch _ { panic("the node's table is consistent") }
  Worksheet(text).marked_text(Fingerprint(current))
}

// Each time that it's opened, this copies its file to shown-N, and replaces it with save-N if
// there is one, or adds add-N to its end. It takes a minute if there's a file called slow-N, and
// exits with 1 if there's one called crash-N.
pub fn fake_editor(_name: Str) -> u8 {
  {
    file: Path = "{Env.get("APP_FILE") else panic("the editor is told its file in APP_FILE")}"
    var round = 1
    while io.exists("shown-{round}") { round += 1 }
    io.save("shown-{round}", io.read(file))
    if io.exists("slow-{round}") { _ = tasks.sleep(1m) }
    if io.exists("save-{round}") { io.save(file, io.read("save-{round}")) }
    if io.exists("add-{round}") { io.save(file, io.read(file) + io.read("add-{round}")) }
    if io.exists("crash-{round}") { 1 } else { 0 }
  } catch e {
    panic("the fake editor failed: {e}")
  }
}

// Runs a scene in which node.xc holds `current`, and the technician saves each of `saves` in turn.
pub fn with_saves(saves: [[u8]], current: Str = node, scene: fn()) {
  scenarios.run(
    main.main,
    autostart: false,
    settings: ["EDITOR=fake"],
    files: [("node.xc", current.bytes)],
    other_programs: fake_editor,
    () => {
      for index, text in saves { write_file("save-{index + 1}", text) }
      scene()
    },
  )
}

// What the editor showed in a round, below the header. It's none if there was no such round.
pub fn shown(round: Int) -> Text? {
  text = try read_file("shown-{round}")
  text.lines()[4..].map(line => "{line}\n").join("")
}

// The drafts that a run's messages name, in order.
pub fn draft_names(stderr: Str) -> List<Str> {
  stderr.lines().filter_map(line => line.cut_text(" add --resume ").1)
}

// What's in each of them.
pub fn named_drafts(outcome: CommandResult) -> List<List<u8>> {
  draft_names(outcome.stderr).map(name => {
    read_file_bytes(name) else panic("there's no draft called {name}")
  })
}

// Returns the run's result without its last message, and the one draft that the message names.
pub fn run_leaving_draft(arguments: Str) -> (CommandResult, Text) {
  outcome = run_command(arguments)
  [draft] = draft_names(outcome.stderr) else panic("one draft is named: {outcome.stderr}")
  stderr = outcome.stderr.strip_suffix("xconnect: to go on with your edits, add --resume {draft}\n")
    else panic("the draft is offered last: {outcome.stderr}")
  (CommandResult { ..outcome, stderr }, draft)
}

// Runs the tool, and does `meanwhile` when its editor is open in `round`.
pub fn run_during(round: Int, arguments: Str, meanwhile: fn()) -> CommandResult {
  write_file("slow-{round}", "")
  process = start_command(arguments)
  expect becomes_true(1s, () => shown(round) is not none)
  meanwhile()
  exit_code = process.wait_for_exit(1h) else panic("the run ends once its editor has")
  CommandResult { exit_code, stdout: process.stdout(), stderr: process.stderr() }
}

pub type Source = save | draft | current

// Runs the tool with `text` coming from `source`. The other side of the change is `node`.
pub fn run_with(text: [u8], source: Source) -> CommandResult {
  match source {
    :save => write_file("save-1", text)
    :draft => write_file("draft.xc", text)
    :current => {
      write_file("node.xc", text)
      write_file("save-1", node)
    }
  }

  run_command(if source == :draft { "node.xc --resume draft.xc" } else { "node.xc" })
}

// Six slots on two cards, so that generated tables often want the same ones.
pub type SlotNumber = Int where 0 <= it <= 5

// Writes a table, leaving out each pair that would reuse a slot. It's returned with the far end of
// each slot that's in use.
pub fn model_table(pairs: [(SlotNumber, SlotNumber)]) -> (Text, Map<Text, Text>) {
  var text = "# generated\n", far_ends = Map<Text, Text>()
  for (a, b) in pairs {
    (from, to) = ("{a % 2}/{a / 2}", "{b % 2}/{b / 2}")
    if from == to or far_ends.has(from) or far_ends.has(to) { continue }
    text.add("{from} {to}\n")
    far_ends[from] = to
    far_ends[to] = from
  }

  (text, far_ends)
}

// The same connections in the opposite order, each written the other way round, with a comment.
pub fn rewritten(far_ends: Map<Text, Text>) -> Text {
  lines = far_ends.filter_map((from, to) => if from > to { "0{from}\t{to}  # a\r\n" } else { none })
  "\u{feff}# audited\n#>> a\n{lines.reversed().join("")}"
}
