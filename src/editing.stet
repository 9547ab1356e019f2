// Keeps a worksheet open in the technician's editor until its table is consistent.
import codec
import exec
import io
import terminal
import user
import ./connections { Table }
import ./worksheet { Worksheet }

// Why the editing ended without a table.
pub type Stopped =
  | canceled
  | gave_up
  | no_editor
  | editor_failed(exec.ExitStatus, draft: Path?)  // `draft` has what it saved before it failed.

// However this ends, `sheet` is left with the last text that the editor returned and wasn't blank.
pub fn edit_until_consistent(edit sheet: Worksheet) -> Table {
  claim if succeeds { sheet.accepted == result }

  loop {
    edited = match open_editor(sheet.marked_text()) {
      :saved(text) => text
      :no_editor => fail Stopped.no_editor
      :failed(status) => fail Stopped.editor_failed(status, none)
      :draft_left(draft, status) => fail Stopped.editor_failed(status, draft)
    }

    // A table with no connections still has its header, so this doesn't rule one out.
    if edited.is_blank() { fail Stopped.canceled }

    revised = Worksheet(edited)
    is_unchanged = revised.typed == sheet.typed
    sheet = revised
    if sheet.accepted is some(accepted) { return accepted }

    // Without this, an editor that returns at once would be reopened forever.
    if is_unchanged { fail Stopped.gave_up }
  }
}

// Saves work that didn't end in commands. Others may share the folder, so the file is private and
// its name can't be guessed.
pub fn save_draft(sheet: Worksheet) -> Path {
  draft: Path = "{io.temp_folder()}/xconnect-{codec.hex(Random.bytes(8))}.xc"
  io.save_private(draft, sheet.marked_text())
  draft
}

// The editor draws on the terminal even if the commands are going to a file or a pipe.
fn open_editor(text: Str) -> user.EditResult {
  terminal.take_over_output(() => run_editor(text)) catch terminal.NoTerminal(_) {
    run_editor(text)
  }
}

fn run_editor(text: Str) -> user.EditResult { user.any_editor(text, io.temp_folder(), ".xc") }
