// How a run that gives no commands ends: with a message, any drafts and an exit code.
import io
import shlex

pub table Exit | code: u8 {
  not_accepted | 1
  cannot_start | 2
  output_lost  | 3
}

// `drafts` are the files that hold the technician's edits, with the latest first.
pub data Failure { exit: Exit, message: Text, drafts: List<Path> = [] }

pub fn not_accepted(reason: Str, draft: Path? = none) -> Failure {
  drafts: List<Path> = if draft is some(file) { [file] } else { [] }
  Failure { exit: :not_accepted, message: "no commands: {reason}", drafts }
}

pub fn cannot_start(take message: Text) -> Failure { Failure { exit: :cannot_start, message } }

pub fn unusable(error: io.Error) -> Failure { cannot_start(error.unquoted()) }

pub fn output_lost(take message: Text) -> Failure { Failure { exit: :output_lost, message } }

// Prints the failure on standard error, and returns its exit code.
pub fn Failure.report(self) -> u8 {
  io.print_error("xconnect: {@message}")
  for at, draft in @drafts {
    purpose = if at == 0 {
      "go on with your edits"
    } else {
      "go back to the table before that save"
    }

    io.print_error("xconnect: to {purpose}, add --resume {shlex.quote(draft.display())}")
  }

  @exit.code
}
