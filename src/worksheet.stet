// The technician's lines, checked, and the text that the editor shows for them: those lines, with a
// header and error marks. With a card list, it ends with the timeslots that are free.
// typed_text.stet gets the lines back out of that text.
//
// A mark goes at the end of its line, and the header always has the same size. So a line keeps its
// number from one round to the next, and an error can name another line by the editor's number.
part proofs/worksheet

import ./card_format { item_names, list_names }
import ./cards { Group, Inventory, is_in_groups, is_ruled_out }
import ./connections { Connection, Slot, Table }
import ./fingerprint { Fingerprint }
import ./lines { add_line, byte_order_mark, has_no_break, is_whole }
import ./marks { gap, has_hidden_slots, is_ascii_without_slash, marker }
import ./numbers { covers, is_in }
import ./table_format { connection_on, connections_on, has_no_fault, is_at_fault, is_free }
import ./table_text { LineError, are_errors_of, has_error, quotes_order_mark }
import ./typed_text {
  fits_in_a_mark, has_digit_after_return, has_nothing_to_drop, is_all_mark, is_joined,
  loses_only_tail_and_order_marks, typed_lines, without_marks,
}

const error_mark = "{gap}{marker} ERROR: "

const instructions: List<Text> = [
  "Write one connection on each line, as two slots: CARD/TIMESLOT CARD/TIMESLOT",
  "Save and quit to check the table. To cancel, delete everything and save.",
  "# starts a comment, which is kept. Text after {marker} is the tool's, and isn't.",
]

// The instructions and a line with the status and the fingerprint come before the technician's
// lines.
const header_size = instructions.size + 1
const first_line_number = header_size + 1

pub type Worksheet {
  pub readonly typed: List<u8>,  // The technician's lines, each ended by LF. They may not be UTF-8.
  pub readonly accepted: Table?,
  // What the lines are checked against, if there's a card list.
  pub readonly inventory: Inventory?,
  errors: List<LineError>,
  free: List<Group>,
}
  // It's accepted just if no line is at fault, and then has just the connections that were typed.
  claim (@accepted is not none) == has_no_fault(@typed.line_list(), @inventory)
  claim if @accepted is some(accepted) {
    accepted.connections == connections_on(@typed.line_list())
  }
  claim if @accepted is some(accepted) {
    every connection in accepted.connections { not is_ruled_out(connection, @inventory) }
  }
  claim are_errors_of(@typed.line_list(), first_line_number, @inventory, @errors)
  claim every error in @errors { not quotes_order_mark(error.problem) }
  claim every slot: Slot {
    is_in_groups(@free, slot) == is_free(@typed.line_list(), slot, @inventory)
  }
  claim is_whole(@typed), every line in @typed.line_list() { has_nothing_to_drop(line) }

// Checks a table's text, or a worksheet that has come back from the editor.
pub fn Worksheet.new(text: [u8], inventory: Inventory? = none) -> Worksheet {
  claim identical(result.inventory, inventory)

  // The tool's text and byte-order marks are dropped, and nothing else is. This leaves out a text
  // with a connection behind the first mark that's dropped, or a CR that's behind that mark or ends
  // what was typed, unless it's in a CR LF. Those are tested.
  claim if every line in text.line_list() { loses_only_tail_and_order_marks(line) } {
    result.typed.line_list() == typed_lines(text.line_list())
  }

  // No mark can hide a connection that follows a CR alone, so the table isn't accepted without it.
  claim if any line in text.line_list() { has_digit_after_return(line) } { result.accepted is none }

  // Nor can one hide a connection that's behind it on its line.
  claim if any line in text.line_list() { is_joined(line) } { result.accepted is none }

  typed = without_marks(text)
  prove every at, line in typed.line_list() {
    if has_digit_after_return(line) or is_joined(line) {
      is_at_fault(typed.line_list(), at, inventory)
    }
  }

  accepted = table_text.parse(typed, first_line_number, inventory) catch rejected {
    free = free_groups(inventory, rejected.connections)
    return Worksheet { typed, accepted: none, inventory, errors: rejected.errors, free }
  }

  free = free_groups(inventory, accepted.connections)
  Worksheet { typed, accepted, inventory, errors: [], free }
}

fn free_groups(inventory: Inventory?, connections: [Connection]) -> List<Group> {
  if inventory is some(node) { node.cards.free(connections) } else { [] }
}

pub fn Worksheet.marked_text(self, origin: Fingerprint) -> List<u8> {
  // Below the header, each line that's at fault has a mark after it, and the rest are as typed.
  claim result.line_list().size == header_size + @typed.line_list().size + @free.size
  claim every at, line in @typed.line_list() {
    is_shown_as(
      line,
      is_at_fault(@typed.line_list(), at, @inventory),
      result.line_list()[header_size + at],
    )
  }

  claim every at in 0..header_size { is_tool_line(result.line_list()[at]) }
  claim every at in header_size + @typed.line_list().size..result.line_list().size {
    is_tool_line(result.line_list()[at])
  }

  // The lines after those show a timeslot as free just if it is.
  claim every slot: Slot {
    is_free(@typed.line_list(), slot, @inventory)
      == any at in header_size + @typed.line_list().size..result.line_list().size {
        shows_as_free(result.line_list()[at], slot)
      }
  }

  var text = @header(origin)
  errors_by_line = @errors.group_by(error => error.line_number)
  for index, line in @typed.lines() {
    invariant is_whole(text), text.line_list().size == header_size + index
    invariant every at in 0..index {
      is_shown_as(
        @typed.line_list()[at],
        has_error(@errors, first_line_number + at),
        text.line_list()[header_size + at],
      )
    }

    prove errors_by_line.has(first_line_number + index)
      == has_error(@errors, first_line_number + index)
    if errors_by_line.get(first_line_number + index) is some(errors) {
      add_line(edit text, with_mark(line, errors))
    } else {
      add_line(edit text, line)
    }
  }

  add_free_lines(edit text, @free)
  text
}

fn add_free_lines(edit text: List<u8>, free: [Group]) {
  proved require is_whole(text)
  spec above = (old text).line_list()
  claim text.line_list().size == above.size + free.size
  claim every at in 0..above.size { text.line_list()[at] == above[at] }
  claim every at in above.size..text.line_list().size { is_tool_line(text.line_list()[at]) }
  claim every slot: Slot {
    is_in_groups(free, slot)
      == any at in above.size..text.line_list().size { shows_as_free(text.line_list()[at], slot) }
  }

  for done, group in free {
    invariant is_whole(text), text.line_list().size == above.size + done

    add_line(edit text, free_line(group))
  }
}

fn free_line(group: Group) -> Text {
  claim is_tool_line(result), shows_group(result, group)

  noun = if group.cards.first == group.cards.last { "card" } else { "cards" }
  timeslots = if group.timeslots.ranges.is_empty() { "none" } else { group.timeslots.text() }
  line = "{marker} free on {noun} {group.cards}: {timeslots}"
  proof plain_words_fit_in_a_mark(line)
  proof free_line_reads_back(line, noun, group.cards.text(), timeslots)
  line
}

// How the technician reads a line such as `#>> free on cards 5-8: 1-24`.
pub spec fn shows_as_free(line: [u8], slot: Slot) -> Bool {
  stripped = line.strip_prefix("#>> free on card ") else line.strip_prefix("#>> free on cards ")
  rest = stripped else return false
  (cards, some(after)) = rest.cut(':') else return false
  timeslots = after.strip_prefix(" ") else return false
  item_names(cards, slot.card) and list_names(timeslots, slot.timeslot)
}

spec fn shows_group(line: [u8], group: Group) -> Bool {
  every slot: Slot {
    shows_as_free(line, slot)
      == (covers(group.cards, slot.card) and is_in(group.timeslots.ranges, slot.timeslot))
  }
}

pub spec fn is_shown_as(typed: [u8], is_marked: Bool, shown: [u8]) -> Bool {
  if is_marked {
    shown.starts_with(typed + error_mark) and fits_in_a_mark(shown[typed.size + gap.size..])
  } else {
    shown == typed
  }
}

pub spec fn is_tool_line(line: [u8]) -> Bool { line.starts_with(marker) and fits_in_a_mark(line) }

fn with_mark(line: [u8], errors: [LineError]) -> List<u8> {
  proved require every error in errors { not quotes_order_mark(error.problem) }
  claim is_shown_as(line, true, result)

  var messages = List<u8>()
  for at, error in errors {
    invariant fits_in_a_mark(messages), if at == 0 { messages.is_empty() }

    message = error.problem.message()
    proof joined_messages_fit_in_a_mark(messages, message)
    if at > 0 { messages.extend("; ") }
    messages.extend(message)
  }

  marked = concat([line, error_mark, messages])

  // The words in front have no digit, so they can't make a slot with the start of a message.
  proof marks.words_in_front_add_no_slots(
    marked[line.size + gap.size..],
    error_mark.size - gap.size,
  )
  marked
}

fn Worksheet.header(self, origin: Fingerprint) -> List<u8> {
  claim is_whole(result), result.line_list().size == header_size
  claim every line in result.line_list() { is_tool_line(line) }

  var text = List<u8>()
  first = concat(["{marker} {@status()}{gap}", origin.record()])
  proof plain_words_fit_in_a_mark(first)
  add_line(edit text, first)
  for line in instructions {
    proof plain_words_fit_in_a_mark("{marker} {line}")
    add_line(edit text, "{marker} {line}")
  }

  text
}

fn Worksheet.status(self) -> Text {
  claim has_no_break(result), is_ascii_without_slash(result)

  first = @errors.first() else return "Edit the node's cross-connect table."
  count = @errors.size.with_noun("error", "errors")
  prove is_ascii_without_slash(count), is_ascii_without_slash("{first.line_number}")
  "NOT ACCEPTED: {count}, starting on line {first.line_number}. To give up, quit with no change."
}

// Whatever was typed, a worksheet that's closed with no change has just the same bytes.
pub proof fn reopening_changes_nothing(sheet: Worksheet, origin: Fingerprint) {
  claim Worksheet(sheet.marked_text(origin), sheet.inventory).typed == sheet.typed

  shown = sheet.marked_text(origin).line_list()
  shown_lines_read_back(sheet.typed.line_list(), sheet.inventory, shown, shown.size)
}

// Whatever the card list says, it never stops a table that only has connections the node has.
pub proof fn a_list_forces_no_change(text: [u8], node: Inventory) {
  claim if Worksheet(text).accepted is some(wanted) {
    if every connection in wanted.connections { node.connections.has(connection) } {
      Worksheet(text, node).accepted == wanted
    }
  }
}

// However a connection is written, joining its line onto one that has a marker stops the table from
// being accepted. The exception is a mark that's been cut off just where its example was.
pub proof fn joining_never_disconnects(
  text: [u8],
  before: [u8],
  joined: [u8],
  inventory: Inventory?,
) {
  require text.line_list().has(before + joined), before.contains(marker)
  require connection_on(joined) is not none
  require has_no_break(before + joined), not (before + joined).contains(byte_order_mark)
  require not before.ends_with("as in"), not before.ends_with("as in ")

  claim Worksheet(text, inventory).accepted is none

  joined_connection_is_found(before, joined)
}
