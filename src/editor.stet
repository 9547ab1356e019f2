// Runs the technician's editor on a temporary file.
//
// std's `user.any_editor` doesn't fit here. It replaces bytes that aren't UTF-8 and then removes
// the file, so what was typed can't be got back.
import codec
import exec
import io
import sockets
import terminal

// A line for the shell, which is given the file's name after it.
pub type Command = Text where not it.is_blank(), "can't be blank"

pub data NotSet {}

// What the editor left. `saved` is exactly the bytes in `file`, which stays until it's removed.
pub type Closed {
  pub readonly status: exec.ExitStatus,
  pub readonly file: Path,
  pub readonly saved: List<u8>,
}

// Others may share the folder, so the file is private and its name can't be guessed. It ends in
// .txt, or vim would take it for a config file, and begin a new line next to the tool's with `#`.
pub fn save_temporary(text: [u8]) -> Path {
  claim if succeeds { io.save_private(result, text) returned _ }

  file: Path = "{io.temp_folder()}/xconnect-{codec.hex(Random.bytes(8))}.txt"
  io.save_private(file, text)
  file
}

// Shows `text` in the editor until that closes. With no `chosen` command, VISUAL or EDITOR names
// it.
pub fn open(text: [u8], chosen: Command?) -> Closed {
  // The editor is given a file that holds `text`, and that file is read once the editor has ended.
  claim before run_on_terminal(_, edited) {
    last save_temporary(text: text) returned path and path == edited
  }

  claim before io.read(path, _) { last run_on_terminal(file: path) returned _ }

  claim if succeeds {
    last run_on_terminal returned status and result.status == status
  }

  claim if succeeds { last io.read returned contents and result.saved == contents }

  command = chosen else chosen_in("VISUAL") else chosen_in("EDITOR") else fail NotSet {}
  file = save_temporary(text)
  status = run_on_terminal(command, file)
  saved = io.read(file)
  Closed { status, file, saved }
}

// A file that's left behind isn't worth losing the edits for, so this can't fail.
pub fn Closed.remove_file(self) {
  io.remove(@file) catch _ {}
}

fn chosen_in(variable: Literal) -> Command? {
  command = try Env.get(variable)
  Command.of("{command}")
}

// The editor uses the terminal even if TABLE came from standard input, or the commands are going to
// a file or a pipe. With no terminal, what it prints still has to stay out of the commands.
fn run_on_terminal(command: Str, file: Path) -> exec.ExitStatus {
  if not Terminal.is_terminal(:input) {
    // This fails if there's no terminal to read, as in a background job. The editor may need none.
    _ = terminal.take_over_input() catch _ {}
  }

  line = shell_line(command)
  terminal.take_over_output(() => run(line, file)) catch terminal.NoTerminal(_) {
    run("exec >&2; {line}", file)
  }
}

fn run(line: Str, file: Path) -> exec.ExitStatus {
  options = exec.Start {
    input: :inherit,
    output: :inherit,
    error: :inherit,
    group: :inherit,
    env: [exec.Variable { name: "APP_FILE", value: exec.path_argument(file) }],
  }

  // Ctrl-C and Ctrl-\ are keys of the editor's, and mustn't end this program or the shell under it.
  shell = exec.any_program("sh", ["-c", "trap : INT QUIT; {line}"])
  sockets.ignore_signals(
    [:int, :quit],
    () => (exec.run(shell, options) catch e { e.result }).status,
  )
}

// A plain command takes the shell's place, so that a signal which kills it is reported as one.
fn shell_line(command: Str) -> Text {
  is_plain = command.bytes.all(c => c.is_letter() or c.is_digit() or " /._-".has(c))
  if is_plain { "exec {command} \"$APP_FILE\"" } else { "{command} \"$APP_FILE\"" }
}
