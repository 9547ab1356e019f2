// How TABLE is read at the start, and again once the edits are accepted.
import server/scenarios { CommandResult, read_file, run_command, write_file }
import /src/inputs { parse_current }
import /src/worksheet { Worksheet }
import ./helpers {
  SlotNumber, as_shown, model_table, named_drafts, node, rewritten, run_during, shown, with_saves,
}

const has_changed = "xconnect: no commands: node.xc has changed since the editing began\n"

table Trimming | text: Str {
  space        | " \t"
  wide_space   | "\u{a0}"
  comment      | "# Zürich \u{fffd}"
  mark         | "#>> a"
  hiding_mark  | "#>> 9/9 9/8"
  order_mark   | "\u{feff}"
  return_alone | "\r"
  line_end     | "\n"
}

type Damage = removed | emptied | faulty | not_utf8 | unicode_break | zeroed

fn damage_table(text: Str, damage: Damage) {
  match damage {
    :removed => scenarios.remove_file("node.xc")
    :emptied => write_file("node.xc", "")
    :faulty => write_file("node.xc", "{text}oops\n")
    :not_utf8 => write_file("node.xc", concat([text, "#", [0xfc]]))
    :unicode_break => write_file("node.xc", "{text}#\u{2028}")
    :zeroed => write_file("node.xc", "{text}#\0")
  }
}

test "a current table that's missing or inconsistent is refused before any editing" with scenarios {
  with_saves([], "1/1 2/1\n1/1 2/2\n", () => {
    expect run_command("other.xc")
      == CommandResult { exit_code: 2, stderr: "xconnect: other.xc: no such file or folder\n" }
    expect run_command("node.xc") == CommandResult {
      exit_code: 2,
      stderr: """
        xconnect: node.xc can't be a node's current table, so correct that file first
        node.xc:1: slot 1/1 is also used on line 2
        node.xc:2: slot 1/1 is also used on line 1

        """,
    }

    expect shown(1) is none
  })
}

test "a current table with a connection behind #>> is refused" with scenarios {
  with_saves([], "1/1 2/1\n#>> a header 1/2 2/2\n", () => {
    expect run_command("node.xc") == CommandResult {
      exit_code: 2,
      stderr: """
        xconnect: node.xc can't be a node's current table, so correct that file first
        node.xc:2: there's a connection behind #>>: move it to its own line, or delete it

        """,
    }
  })
}

test "a current table may start with a byte-order mark, and has to be UTF-8" with scenarios {
  with_saves([], "\u{feff}1/1 2/1\r\n", () => {
    expect run_command("node.xc") == CommandResult { stderr: "xconnect: no connections changed\n" }
    expect shown(1) == "1/1 2/1\n"

    write_file("node.xc", concat(["1/4 2/4 # Z", [0xfc], "rich"]))
    expect run_command("node.xc").exit_code == 2 and shown(2) is none
  })
}

// TABLE is read as it is, and the worksheet without the tool's text. The two have to agree.
test "a table that's closed with no change gets no commands, however it's written" (
  lines: List<(List<Trimming>, List<Trimming>)>,
) {
  var text = ""
  for timeslot, (before, after) in lines {
    text.add(before.map(part => part.text).join(""))
    text.add("1/{timeslot} 2/{timeslot}{after.map(part => part.text).join("")}\n")
    current = parse_current(text, "node.xc", "node.xc") catch _ { return }
    wanted = Worksheet(as_shown(text)).accepted
    expect wanted?.connections == current.connections
  }
}

test "if TABLE changes while I edit, there are no commands and my edits are kept" with scenarios {
  with_saves([node + "1/4 3/1\n"], () => {
    outcome =
      run_during(1, "node.xc --save new.xc", () => write_file("node.xc", node + "1/9 3/1\n"))
    expect outcome.exit_code == 1 and outcome.stdout == "" and read_file("new.xc") is none
    expect outcome.stderr.starts_with(has_changed)
    expect named_drafts(outcome).map(draft => Worksheet(draft).typed)
      == [(node + "1/4 3/1\n").bytes]
  })
}

test "a TABLE that's only been rewritten hasn't changed, and the disconnects keep their order"
    with scenarios {
  with_saves(["1/1 2/1\n1/4 3/1\n"], () => {
    rewritten = "# audited\n2/3 1/3\n01/02 2/2\n1/1 2/1\n"
    expect run_during(1, "node.xc", () => write_file("node.xc", rewritten))
      == CommandResult { stdout: "disconnect 1/2 2/2\ndisconnect 1/3 2/3\nconnect 1/4 3/1\n" }
  })
}

test "whatever happens to TABLE while I edit, I get commands just if it has the same connections" (
  old_pairs: List<(SlotNumber, SlotNumber)>,
  later_pairs: List<(SlotNumber, SlotNumber)>?,
  damage: Damage?,
  is_reopened: Bool,
) with scenarios {
  (old_text, old_ends) = model_table(old_pairs)
  (_, later_ends) = model_table(later_pairs else old_pairs)
  edited = old_text + "8/1 9/1\n"
  with_saves(if is_reopened { ["oops\n", edited] } else { [edited] }, old_text, () => {
    outcome = run_during(if is_reopened { 2 } else { 1 }, "node.xc --save new.xc", () => {
      write_file("node.xc", rewritten(later_ends))
      if damage is some(kind) { damage_table(old_text, kind) }
    })

    if later_ends == old_ends and damage is none {
      expect outcome == CommandResult { stdout: "connect 8/1 9/1\n" }
    } else {
      expect outcome.exit_code == 1 and outcome.stdout == "" and read_file("new.xc") is none
      expect outcome.stderr.starts_with(has_changed)
      expect named_drafts(outcome).map(draft => Worksheet(draft).typed) == [edited.bytes]
    }
  })
}
