// Files that are refused whole: blank, zeroed, in UTF-16 or with Unicode line breaks.
import server/scenarios { CommandResult, read_file, read_file_bytes, run_command, write_file }
import ./helpers {
  Source, as_shown, named_drafts, node, run_leaving_draft, run_with, shown, with_saves,
}

const zeroed = "1/1 2/1  # ba" + "\0".repeat(19)

const foreign_header = "#>> Started from table odlameecjipmbmbejkplpemiwsyywuzyzyyv\n"

// Whether a run was refused, and told of both causes.
fn is_refused_as_nul_or_utf16(outcome: CommandResult, exit_code: u8) -> Bool {
  outcome.exit_code == exit_code
    and outcome.stdout == ""
    and outcome.stderr.contains("NUL")
    and outcome.stderr.contains("UTF-16")
}

// Each way to end a line that Unicode lists for text files.
table Ending | text: Str {
  lf         | "\n"
  cr_lf      | "\r\n"
  cr         | "\r"
  next_line  | "\u{85}"
  line       | "\u{2028}"
  paragraph  | "\u{2029}"
}

table Filler | bytes: [u8] {
  header     | as_shown("")
  mark       | "#>> a"
  error_mark | "  #>> ERROR: expected two slots, as in 1/3 2/7\n"
  space      | " \t"
  wide_space | "\u{a0}"
  order_mark | "\u{feff}"
}

table Opening   | bytes: [u8] {
  plain         | []
  header        | as_shown("")
  utf8          | "\u{feff}"
  big_endian    | [0xfe, 0xff]
  little_endian | [0xff, 0xfe]
}

// Some of these would get a file refused for another reason, or taken as blank.
table Fragment  | bytes: [u8] {
  connection    | "1/1 2/1"
  comment       | " # a"
  mark          | "#>> a"
  line_end      | "\n"
  unicode_break | "\u{2028}"
  latin_1       | [0xfc]
  inner_mark    | [' ', 0xff, 0xfe]
}

test "deleting everything cancels" with scenarios {
  with_saves([each("", " \n", "\u{feff}", "\u{2028}")], () => {
    expect run_command("node.xc")
      == CommandResult { exit_code: 1, stderr: "xconnect: no commands: the edit was canceled\n" }
  })
}

test "leaving only the header cancels" with scenarios {
  with_saves([as_shown("")], () => {
    expect run_command("node.xc --save new.xc")
      == CommandResult { exit_code: 1, stderr: "xconnect: no commands: the edit was canceled\n" }
    expect read_file("new.xc") is none
  })
}

test "a blank current table is refused, and not taken for an empty node" with scenarios {
  with_saves(["1/1 2/1\n"], each("", "\n", "#>> the header\n"), () => {
    expect run_command("node.xc") == CommandResult {
      exit_code: 2,
      stderr: "xconnect: node.xc is blank. If the node has no connections, "
        + "say so in a comment, such as \"# no circuits\"\n",
    }

    expect shown(1) is none
  })
}

test "a blank draft is refused, and not taken for a table with no connections" with scenarios {
  with_saves([], () => {
    write_file("draft.xc", each("", " \r\n", "\u{feff}", "#>> the header\n"))
    expect run_command("node.xc --resume draft.xc") == CommandResult {
      exit_code: 2,
      stderr: "xconnect: draft.xc is blank, so it has no edits to resume\n",
    }

    expect shown(1) is none
  })
}

test "leaving just a comment clears the node" with scenarios {
  with_saves(["#>> the header\n# no circuits\n"], () => {
    expect run_command("node.xc")
      == CommandResult { stdout: "disconnect 1/1 2/1\ndisconnect 1/2 2/2\ndisconnect 1/3 2/3\n" }
  })
}

test "a save, a draft or TABLE is blank unless it has something of mine, even just a comment" (
  lines: List<(List<Filler>, Ending)>,
  comment_at: u8?,
  source: Source,
) with scenarios {
  var texts =
    lines.map(((fillers, ending)) => concat(fillers.map(part => part.bytes)) + ending.text)
  if comment_at is some(at) {
    texts.insert(Int(at) % (texts.size + 1), copy "# no circuits\n".bytes)
  }

  with_saves([], () => {
    outcome = run_with(texts.flatten(), source)
    (exit_code, word) = if source == :save { (1, "canceled") } else { (2, "is blank") }
    expect outcome.stderr.contains(word) == (comment_at is none)
    if comment_at is none {
      expect outcome.exit_code == exit_code and outcome.stdout == ""
    }
  })
}

test "lines that end with U+2028 aren't taken for an empty table" with scenarios {
  saved = as_shown(node).replace("\n", "\u{2028}")
  with_saves([saved], () => {
    (result, draft) = run_leaving_draft("node.xc")
    expect result == CommandResult {
      exit_code: 1,
      stderr: "xconnect: no commands: the editor saved a Unicode line break, such as U+2028, "
        + "on line 1, so change it to LF in the draft\n",
    }

    expect read_file_bytes(draft) == saved and shown(2) is none
    write_file(draft, saved.replace("\u{2028}", "\n"))
    expect run_command("node.xc --resume {draft}")
      == CommandResult { stderr: "xconnect: no connections changed\n" }
  })
}

test "a current table with a Unicode line break is refused, and its line is named" with scenarios {
  with_saves([], "1/1 2/1\n# bank\u{2029}1/2 2/2\n\u{85}", () => {
    expect run_command("node.xc") == CommandResult {
      exit_code: 2,
      stderr: "xconnect: node.xc has a Unicode line break, such as U+2028, on line 2, "
        + "so change it to LF first\n",
    }
  })
}

test "the same table gets no commands, however its lines end and wherever it comes from" (
  endings: List<Ending>,
  source: Source,
) with scenarios {
  var text = List<u8>()
  for at, line in as_shown(node).lines() {
    text.extend(concat([line, (endings.get(at) else Ending.lf).text]))
  }

  with_saves([], () => {
    outcome = run_with(text, source)
    expect outcome.stdout == ""
    if endings.all(ending => ending is :lf | :cr_lf) { expect outcome.exit_code == 0 }
  })
}

test "a save in UTF-16 isn't reopened, and is kept as it is until it's converted" with scenarios {
  typed = as_shown("1/1 2/1\n1/2 2/2\n")
  is_big_endian = each(false, true)
  wide = typed.flat_map(byte => if is_big_endian { [0, byte] } else { [byte, 0] })
  with_saves([wide], () => {
    (result, draft) = run_leaving_draft("node.xc")
    expect result == CommandResult {
      exit_code: 1,
      stderr: "xconnect: no commands: the editor saved a NUL or UTF-16, "
        + "so open the draft and restore what's been zeroed, or convert it to UTF-8\n",
    }

    expect run_command("node.xc --resume {draft}") == CommandResult {
      exit_code: 2,
      stderr: "xconnect: {draft} has a NUL or is in UTF-16, "
        + "so restore what's been zeroed, or convert it to UTF-8\n",
    }

    expect read_file_bytes(draft) == wide and shown(2) is none
    write_file(draft, typed)
    expect run_command("node.xc --resume {draft}").stdout == "disconnect 1/3 2/3\n"
  })
}

test "a save that's zeroed from inside a comment gets no commands, and is kept" with scenarios {
  with_saves([zeroed], () => {
    outcome = run_command("node.xc")
    expect is_refused_as_nul_or_utf16(outcome, 1)
    expect named_drafts(outcome) == [zeroed.bytes] and shown(2) is none
  })
}

test "a current table that's zeroed from inside a comment is refused" with scenarios {
  with_saves(["1/1 2/1  # bank\n1/2 3/2\n"], zeroed, () => {
    expect is_refused_as_nul_or_utf16(run_command("node.xc"), 2) and shown(1) is none
  })
}

test "one line of UTF-16 isn't reopened, and can't be resumed" with scenarios {
  wide = "1/1 3/1\n".bytes.flat_map(byte => [0, byte])
  with_saves([wide], () => {
    outcome = run_command("node.xc")
    expect is_refused_as_nul_or_utf16(outcome, 1) and named_drafts(outcome) == [wide]

    write_file("one.xc", wide)
    expect is_refused_as_nul_or_utf16(run_command("node.xc --resume one.xc"), 2)
    expect shown(2) is none
  })
}

test "a file is refused as NUL or UTF-16 just if it has a NUL or begins with UTF-16's mark" (
  opening: Opening,
  fragments: List<Fragment>,
  nul_at: u16?,
  source: Source,
  crashes: Bool,
) with scenarios {
  var text = concat([opening.bytes, concat(fragments.map(fragment => fragment.bytes))])
  if nul_at is some(at) { text.insert(Int(at) % (text.size + 1), 0) }

  with_saves([], () => {
    if crashes { write_file("crash-1", "") }
    outcome = run_with(text, source)
    if nul_at is none and opening is :plain | :header | :utf8 {
      expect not outcome.stderr.contains("NUL")
    } else if source == :save {
      expect is_refused_as_nul_or_utf16(outcome, 1)
      expect named_drafts(outcome) == [text] and shown(2) is none
      expect outcome.stderr.contains("the editor exited with code 1") == crashes
    } else {
      expect is_refused_as_nul_or_utf16(outcome, 2) and shown(1) is none
    }
  })
}

test "a file with several faults is refused for the one that's checked first" with scenarios {
  (text, source, words) = each(
    (concat(["#>> ", [0xfc]]), Source.current, "UTF-8"),
    (concat(["#>> ", [0xfc]]), Source.draft, "is blank"),
    (concat(["oops\u{2028}"]), Source.current, "U+2028"),
    (concat([foreign_header]), Source.draft, "is blank"),
    (concat([foreign_header]), Source.save, "canceled"),
    (concat([foreign_header, "# a\u{2028}"]), Source.draft, "U+2028"),
    (concat([foreign_header, "# a\u{2028}"]), Source.save, "U+2028"),
  )
  with_saves([], () => {
    outcome = run_with(text, source)
    expect outcome.stdout == "" and outcome.stderr.contains(words)
  })
}

test "a failed editor is reported before its save's line breaks or fingerprint" with scenarios {
  saved = each("", foreign_header) + each("# a\n", "# a\u{2028}")
  with_saves([saved], () => {
    write_file("crash-1", "")
    (result, draft) = run_leaving_draft("node.xc")
    expect result.stderr == "xconnect: no commands: the editor exited with code 1\n"
    expect read_file(draft) == saved
  })
}

test "a fingerprint in TABLE isn't checked" with scenarios {
  with_saves([], foreign_header + node, () => {
    expect run_command("node.xc") == CommandResult { stderr: "xconnect: no connections changed\n" }
  })
}
