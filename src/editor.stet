// Runs the technician's editor on a temporary file.
//
// std's `user.any_editor` doesn't fit here. It replaces bytes that aren't UTF-8 and then removes
// the file, so what was typed can't be got back.
import codec
import exec
import io
import sockets
import terminal
import ./fingerprint { Fingerprint }
import ./lines
import ./worksheet { is_blank }

// A line for the shell, which is given the file's name after it.
pub type Command = Text where not it.is_blank(), "can't be blank"

pub type Failure =
  | not_set
  | failed(exec.ExitStatus, draft: Path?)  // `draft` has what it saved before it failed.
  | saved_nul_or_utf16(exec.ExitStatus, draft: Path)
  | saved_unicode_break(line_number: Int, draft: Path)
  | saved_old_draft(draft: Path)  // Its header records another table than `origin`.

// Others may share the folder, so the file is private and its name can't be guessed. It ends in
// .txt, or vim would take it for a config file, and begin a new line next to the tool's with `#`.
pub fn save_temporary(text: [u8]) -> Path {
  claim if succeeds { io.save_private(result, text) returned _ }

  file: Path = "{io.temp_folder()}/xconnect-{codec.hex(Random.bytes(8))}.txt"
  io.save_private(file, text)
  file
}

// Returns exactly the bytes that the editor saved. With no `chosen` command, VISUAL or EDITOR names
// it.
pub fn open(text: [u8], origin: Fingerprint, chosen: Command?) -> List<u8> {
  // The editor is given a file that holds `text`, and that file is read once the editor has ended.
  claim before run_on_terminal(_, edited) {
    last save_temporary(text: text) returned path and path == edited
  }

  claim before io.read(path, _) { last run_on_terminal(file: path) returned _ }

  claim if succeeds { last run_on_terminal returned :exited(0) }
  claim if succeeds { last io.read returned contents and result == contents }
  claim if succeeds { not result.has(0) }
  claim if succeeds { is_blank(result) or origin.agrees_with(result) }

  command = chosen else chosen_in("VISUAL") else chosen_in("EDITOR") else fail Failure.not_set
  file = save_temporary(text)
  status = run_on_terminal(command, file)
  saved = io.read(file)

  if lines.has_nul_or_is_utf16(saved) { fail Failure.saved_nul_or_utf16(status, file) }

  has_edits = saved != text and not is_blank(saved)
  if status != :exited(0) and has_edits { fail Failure.failed(status, file) }
  if has_edits and lines.line_with_unicode_break(saved) is some(line_number) {
    fail Failure.saved_unicode_break(line_number, file)
  }

  if not is_blank(saved) and not origin.agrees_with(saved) { fail Failure.saved_old_draft(file) }

  // A file that's left behind isn't worth losing the edits for.
  io.remove(file) catch _ {}
  if status != :exited(0) { fail Failure.failed(status, none) }
  saved
}

fn chosen_in(variable: Literal) -> Command? {
  command = try Env.get(variable)
  Command.of("{command}")
}

// The editor uses the terminal even if TABLE came from standard input, or the commands are going to
// a file or a pipe. With no terminal, what it prints still has to stay out of the commands.
fn run_on_terminal(command: Str, file: Path) -> exec.ExitStatus {
  if not Terminal.is_terminal(:input) {
    // This fails if there's no terminal to read, as in a background job. The editor may need none.
    _ = terminal.take_over_input() catch _ {}
  }

  line = shell_line(command)
  terminal.take_over_output(() => run(line, file)) catch terminal.NoTerminal(_) {
    run("exec >&2; {line}", file)
  }
}

fn run(line: Str, file: Path) -> exec.ExitStatus {
  options = exec.Start {
    input: :inherit,
    output: :inherit,
    error: :inherit,
    group: :inherit,
    env: [exec.Variable { name: "APP_FILE", value: exec.path_argument(file) }],
  }

  // Ctrl-C and Ctrl-\ are keys of the editor's, and mustn't end this program or the shell under it.
  shell = exec.any_program("sh", ["-c", "trap : INT QUIT; {line}"])
  sockets.ignore_signals(
    [:int, :quit],
    () => (exec.run(shell, options) catch e { e.result }).status,
  )
}

// A plain command takes the shell's place, so that a signal which kills it is reported as one.
fn shell_line(command: Str) -> Text {
  is_plain = command.bytes.all(c => c.is_letter() or c.is_digit() or " /._-".has(c))
  if is_plain { "exec {command} \"$APP_FILE\"" } else { "{command} \"$APP_FILE\"" }
}
