// Keeps a worksheet open in the technician's editor until its table is consistent.
import ./connections { Table }
import ./editor
import ./fingerprint { Fingerprint }
import ./worksheet { Worksheet, is_blank }

// Why the editing ended without a table.
pub type Stopped = canceled | gave_up

// However this ends, `sheet` is left with the last text that the editor returned and wasn't blank.
pub fn edit_until_consistent(
  edit sheet: Worksheet,
  origin: Fingerprint,
  command: editor.Command?,
) -> Table {
  claim if succeeds { sheet.accepted == result }
  claim identical(sheet.inventory, (old sheet).inventory)
  claim if succeeds {
    last editor.open returned saved
      and not is_blank(saved)
      and not saved.has(0)
      and identical(sheet, Worksheet(saved, (old sheet).inventory))
  }

  claim if succeeds {
    last editor.open(_, recorded) returned saved and recorded.agrees_with(saved)
  }

  loop {
    invariant identical(sheet.inventory, (old sheet).inventory)
    invariant if last editor.open returned saved {
      not is_blank(saved)
        and not saved.has(0)
        and identical(sheet, Worksheet(saved, sheet.inventory))
        and sheet.accepted is none
    }

    edited = editor.open(sheet.marked_text(origin), origin, command)
    if is_blank(edited) { fail Stopped.canceled }

    revised = Worksheet(edited, sheet.inventory)
    is_unchanged = revised.typed == sheet.typed
    sheet = revised
    if sheet.accepted is some(accepted) { return accepted }

    // Without this, an editor that returns at once would be reopened forever.
    if is_unchanged { fail Stopped.gave_up }
  }
}
