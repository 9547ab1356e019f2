// Decides which files are refused whole, before any of their lines is checked, and says why.
import exec
import io
import ./fingerprint { Fingerprint }
import ./lines
import ./typed_text { is_blank }

// Where a text comes from. `origin` is TABLE's fingerprint, and `table_name` is as it was typed.
pub type Source =
  | current(Path, table_name: Text)
  | draft(Path, table_name: Text, origin: Fingerprint)
  | save(Save)

// `is_edited` is false if the editor left its file just as the tool wrote it.
pub data Save { origin: Fingerprint, status: exec.ExitStatus, is_edited: Bool }

fn Save.has_failed(self) -> Bool { @status != :exited(0) }

pub type Refusal =
  | nul_or_utf16
  | not_utf8(Path)
  | blank
  | failed_with_edits(exec.ExitStatus)
  | unicode_break(line_number: Int)
  | draft_out_of_date(Path, table_name: Text)
  | old_draft_saved
  | failed_without_edits(exec.ExitStatus)

// A blank table would disconnect everything, or take slots that are in use. So would one in which
// a crash has zeroed some connections.
pub spec fn is_blank_or_zeroed(text: [u8]) -> Bool { is_blank(text) or text.has(0) }

// Makes the checks in order. Each applies to all three sources, unless it names one.
pub fn find(text: [u8], source: Source) -> Refusal? {
  claim if result is none { not is_blank_or_zeroed(text) }
  claim if result is none and source is :draft(_, _, origin) { origin.is_exact_in(text) }
  claim if result is none and source is :save(save) {
    save.status == :exited(0) and not save.origin.is_contradicted_by(text)
  }

  if lines.has_nul_or_is_utf16(text) { return :nul_or_utf16 }

  // In a draft or a save, a line that isn't UTF-8 is marked, so that it can be mended.
  if source is :current(path, _) and text.utf8() is none { return :not_utf8(path) }

  if is_blank(text) { return :blank }

  if source is :save(save) and save.is_edited and save.has_failed() {
    return :failed_with_edits(save.status)
  }

  is_as_shown = source is :save(save) and not save.is_edited
  if not is_as_shown and lines.line_with_unicode_break(text) is some(line_number) {
    return :unicode_break(line_number)
  }

  // A draft may be of any age, so it has to show that it's of this TABLE. A save was opened with
  // TABLE's fingerprint, so it's only refused if it shows that it's of another.
  if source is :draft(path, table_name, origin) and not origin.is_exact_in(text) {
    return :draft_out_of_date(path, table_name)
  }

  if source is :save(save) and save.origin.is_contradicted_by(text) { return :old_draft_saved }

  if source is :save(save) and save.has_failed() { return :failed_without_edits(save.status) }

  none
}

// Whether a save that's refused for this may hold edits, so that it's kept as a draft.
pub fn Refusal.leaves_a_draft(self) -> Bool { self is not :blank | :failed_without_edits(_) }

pub fn Refusal.message(self, source: Source) -> Text {
  match self {
    :nul_or_utf16 => nul_or_utf16_message(source)
    :not_utf8(path) => io.error(path, :not_utf8).unquoted()
    :blank => blank_message(source)
    :failed_with_edits(status) | :failed_without_edits(status) => "the editor {describe(status)}"
    :unicode_break(line_number) => unicode_break_message(source, line_number)
    :draft_out_of_date(path, table_name) =>
      "either {table_name} has changed since {path.display()} was begun, and resuming "
        + "would undo that, or the draft's fingerprint has been altered. "
        + "To use the draft anyway, bring it up to date and delete its header"
    :old_draft_saved =>
      "the editor saved the header of an old draft, and TABLE has changed since that was begun"
  }
}

fn nul_or_utf16_message(source: Source) -> Text {
  advice = "restore what's been zeroed, or convert it to UTF-8"
  match source {
    :current(path, _) | :draft(path, _, _) =>
      "{path.display()} has a NUL or is in UTF-16, so {advice}"
    :save(save) => {
      failed = if save.has_failed() { "{describe(save.status)}, and " } else { "" }
      "the editor {failed}saved a NUL or UTF-16, so open the draft and {advice}"
    }
  }
}

fn blank_message(source: Source) -> Text {
  match source {
    :current(_, table_name) =>
      "{table_name} is blank. If the node has no connections, say so in a comment, "
        + "such as \"# no circuits\""
    :draft(path, _, _) => "{path.display()} is blank, so it has no edits to resume"
    :save(save) if save.has_failed() => "the editor {describe(save.status)}"
    :save(_) => "the edit was canceled"
  }
}

fn unicode_break_message(source: Source, line_number: Int) -> Text {
  found = "a Unicode line break, such as U+2028, on line {line_number}"
  match source {
    :current(_, table_name) => "{table_name} has {found}, so change it to LF first"
    :draft(path, _, _) => "{path.display()} has {found}, so change it to LF first"
    :save(_) => "the editor saved {found}, so change it to LF in the draft"
  }
}

fn describe(status: exec.ExitStatus) -> Text {
  match status {
    :exited(code) => "exited with code {code}"
    :killed(signal) => "was killed by signal {signal}"
    else => "couldn't be run ({status})"
  }
}
