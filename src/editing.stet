// Keeps a worksheet open in the technician's editor until its table is consistent, and keeps the
// edits in a draft if they get no commands.
import io
import system
import ./cards { is_ruled_out }
import ./connections { Table }
import ./editor
import ./failures { Failure, cannot_start, not_accepted }
import ./fingerprint { Fingerprint }
import ./refusals { Save, Source, is_blank_or_zeroed }
import ./worksheet { Worksheet }

// However this ends, `sheet` is left with the last save that wasn't refused.
pub fn edit_until_consistent(
  edit sheet: Worksheet,
  origin: Fingerprint,
  command: editor.Command?,
) -> Table {
  claim if succeeds { sheet.accepted == result }
  claim identical(sheet.inventory, (old sheet).inventory)
  claim if succeeds {
    every connection in result.connections { not is_ruled_out(connection, (old sheet).inventory) }
  }

  claim if succeeds {
    last editor.open returned closed
      and closed.status == :exited(0)
      and not is_blank_or_zeroed(closed.saved)
      and not origin.is_contradicted_by(closed.saved)
      and identical(sheet, Worksheet(closed.saved, (old sheet).inventory))
  }

  loop {
    invariant identical(sheet.inventory, (old sheet).inventory)
    invariant if last editor.open returned closed {
      not is_blank_or_zeroed(closed.saved)
        and identical(sheet, Worksheet(closed.saved, sheet.inventory))
        and sheet.accepted is none
    }

    revised = Worksheet(edit_once(sheet.marked_text(origin), origin, command), sheet.inventory)
    is_unchanged = revised.typed == sheet.typed
    sheet = revised
    if sheet.accepted is some(accepted) { return accepted }

    // Without this, an editor that returns at once would be reopened forever.
    if is_unchanged {
      fail not_accepted("the table was closed with its errors unchanged")
    }
  }
}

// Returns what the editor saved, unless that's refused.
fn edit_once(shown: [u8], origin: Fingerprint, command: editor.Command?) -> List<u8> {
  closed = editor.open(shown, command) catch e {
    fail match e {
      editor.NotSet(_) => cannot_start("set VISUAL or EDITOR to your editor, as in EDITOR=vi")
      io.Error(reason) => not_accepted("the editor's file couldn't be used: {reason.unquoted()}")
    }
  }

  source = Source.save(Save { origin, status: closed.status, is_edited: closed.saved != shown })
  refusal = refusals.find(closed.saved, source)
  draft = if refusal is some(found) and found.leaves_a_draft() { some(closed.file) } else { none }
  if draft is none { closed.remove_file() }
  if refusal is some(found) { fail not_accepted(found.message(source), draft) }
  closed.saved
}

// Adds a draft of `sheet` to the failure. If there's nowhere to save the edits, the screen is the
// last place that they can be copied from.
pub fn keep_edits(sheet: Worksheet, origin: Fingerprint, failure: Failure) -> Failure {
  draft = editor.save_temporary(sheet.marked_text(origin)) catch e {
    edits = system.decode_file_name(sheet.typed)  // Bytes that aren't UTF-8 are shown as escapes.
    lost = "your edits couldn't be saved ({e.unquoted()}), so here they are:\n{edits}"
    return Failure { ..failure, message: "{failure.message}\nxconnect: {lost.trim_end()}" }
  }

  Failure { ..failure, drafts: failure.drafts + [draft] }
}
