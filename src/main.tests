// These tests run the real main on a simulated machine, with a stand-in for the editor.
import server/scenarios {
  CommandResult, becomes_true, read_file, read_file_bytes, run_command, start_command, write_file,
}
import ./end_to_end/helpers {
  SlotNumber, as_shown, draft_names, fake_editor, model_table, named_drafts, node,
  run_leaving_draft, shown, with_saves,
}

test "an edit prints its commands" with scenarios {
  with_saves(["2/1 1/1\n1/2 2/3\n1/3 2/2\n"], () => {
    expect run_command("node.xc") == CommandResult {
      stdout: "disconnect 1/2 2/2\ndisconnect 1/3 2/3\nconnect 1/3 2/2\nconnect 1/2 2/3\n",
    }

    expect shown(1) == node
    expect shown(2) is none
    expect read_file("node.xc") == node
  })
}

test "the table is reopened with its errors marked until it's consistent" with scenarios {
  with_saves(["1/1 2/1\n1/2 2/1\n", "1/1 2/1\n1/2 2\n", "1/1 2/1\n1/2 2/4\n"], () => {
    expect run_command("node.xc")
      == CommandResult { stdout: "disconnect 1/3 2/3\ndisconnect 1/2 2/2\nconnect 1/2 2/4\n" }
    expect shown(2) == """
      1/1 2/1  #>> ERROR: slot 2/1 is also used on line 6
      1/2 2/1  #>> ERROR: slot 2/1 is also used on line 5

      """
    expect shown(3)
      == "1/1 2/1\n1/2 2  #>> ERROR: \"2\" isn't a slot: write CARD/TIMESLOT, as in 1/3\n"
    expect shown(4) is none
  })
}

test "closing the editor with no change prints no commands" with scenarios {
  with_saves([], () => {
    expect run_command("node.xc") == CommandResult { stderr: "xconnect: no connections changed\n" }
  })
}

test "closing the editor with the errors unchanged gives up" with scenarios {
  with_saves(["1/1 2/1\n1/2 2/1\n"], () => {
    (result, draft) = run_leaving_draft("node.xc")
    expect result == CommandResult {
      exit_code: 1,
      stderr: "xconnect: no commands: the table was closed with its errors unchanged\n",
    }

    expect read_file(draft) == read_file("shown-2")

    expect shown(2) is not none and shown(3) is none
  })
}

const hidden = "  #>> ERROR: there's a connection behind #>>: move it to its own line, or delete it"

test "a line that's joined onto the header is marked, and stays until it's moved" with scenarios {
  current = "1/1 2/1  # bank\n1/2 2/2\n1/3 2/3\n"
  joined = as_shown(current).replace("\n1/1 ", " 1/1 ")
  with_saves([joined, current.replace("2/3", "2/4")], current, () => {
    expect run_command("node.xc")
      == CommandResult { stdout: "disconnect 1/3 2/3\nconnect 1/3 2/4\n" }
    expect shown(2) == "#>> is the tool's, and isn't. 1/1 2/1  # bank{hidden}\n1/2 2/2\n1/3 2/3\n"
  })
}

test "a line that's joined onto an error mark gets no commands, and is kept" with scenarios {
  joined = "1/2 2/2  #>> ERROR: slot 2/2 is also used on line 51/3 2/3"
  with_saves(["1/1 2/1  # bank\n{joined}\n"], () => {
    (result, draft) = run_leaving_draft("node.xc")
    expect result == CommandResult {
      exit_code: 1,
      stderr: "xconnect: no commands: the table was closed with its errors unchanged\n",
    }

    expect shown(2) == "1/1 2/1  # bank\n{joined}{hidden}\n"
    expect read_file(draft) == read_file("shown-2")
  })
}

test "the example in a mark isn't a hidden connection, and nor is one behind a plain #"
    with scenarios {
  marked = "1/4 2/4  #>> ERROR: expected two slots, as in 1/3 2/7\n"
  with_saves([node.replace("1/2", "# 1/2") + marked], () => {
    expect run_command("node.xc")
      == CommandResult { stdout: "disconnect 1/2 2/2\nconnect 1/4 2/4\n" }
  })
}

test "an editor that always joins the same two lines isn't reopened forever" with scenarios {
  once = as_shown("1/1 2/1\n").replace("isn't.\n", "isn't. ")
  twice = as_shown(once).replace("isn't.\n", "isn't. ")
  with_saves([once, twice], () => {
    expect run_command("node.xc").exit_code == 1 and shown(3) is none
  })
}

const stray_return = "  #>> ERROR: there's a carriage return in the middle of this line\n"

// What an editor saves if it's told to end lines with CR alone, and nothing else is changed.
fn with_returns(text: [u8]) -> List<u8> { as_shown(text).replace("\n", "\r") }

test "lines that end with CR alone are marked, and not taken for an empty table" with scenarios {
  with_saves([with_returns(node), node], () => {
    expect run_command("node.xc") == CommandResult { stderr: "xconnect: no connections changed\n" }
    expect shown(2) == "\r# node 7\r1/1 2/1  # bank\r1/2 2/2\r1/3 2/3{stray_return}"
  })
}

test "an editor that always ends lines with CR alone isn't reopened forever" with scenarios {
  with_saves([with_returns(node), with_returns(with_returns(node))], () => {
    (result, draft) = run_leaving_draft("node.xc")
    expect result.exit_code == 1 and result.stdout == ""
    expect read_file(draft) == read_file("shown-2") and shown(3) is none
  })
}

test "a draft whose lines end with CR alone is marked too" with scenarios {
  with_saves([], () => {
    write_file("draft.xc", with_returns("1/1 2/1\n"))
    expect run_command("node.xc --resume draft.xc") == CommandResult {
      exit_code: 1,
      stderr: "xconnect: no commands: the table was closed with its errors unchanged\n",
    }

    expect shown(1) == "\r1/1 2/1{stray_return}"
  })
}

const latin_1 = concat(["1/4 2/4 # Z", [0xfc], "rich"])
const not_utf8 = "  #>> ERROR: this line isn't UTF-8: save the file as UTF-8\n"

test "a line in Latin-1 is marked and reopened as it was, until it's saved as UTF-8"
    with scenarios {
  with_saves([latin_1, "1/4 2/4 # Zürich{not_utf8}"], "# no circuits\n", () => {
    expect run_command("node.xc --save new.xc") == CommandResult { stdout: "connect 1/4 2/4\n" }
    expect read_file_bytes("shown-2") is some(text) and text.ends_with(latin_1 + not_utf8)
    expect read_file("new.xc") == "1/4 2/4 # Zürich\n"
  })
}

test "a line that stays in Latin-1 is never accepted, and its draft resumes as it was"
    with scenarios {
  with_saves([latin_1], () => {
    (result, draft) = run_leaving_draft("node.xc --save new.xc")
    expect result.exit_code == 1 and result.stdout == "" and read_file("new.xc") is none
    expect run_command("node.xc --resume {draft}").exit_code == 1
    expect read_file_bytes("shown-3") is some(text) and text.ends_with(latin_1 + not_utf8)
  })
}

test "an editor that fails gets no commands, even if it saved a consistent table" with scenarios {
  with_saves(["1/1 2/1\n"], () => {
    write_file("crash-1", "")
    (result, draft) = run_leaving_draft("node.xc")
    expect result == CommandResult {
      exit_code: 1,
      stderr: "xconnect: no commands: the editor exited with code 1\n",
    }

    expect read_file(draft) == "1/1 2/1\n"
  })
}

test "a missing draft or a wrong option is refused before any editing" with scenarios {
  with_saves([], () => {
    outcome = run_command(each("node.xc --resume missing.xc", "node.xc --unknown", ""))
    expect outcome.exit_code == 2 and outcome.stdout == "" and shown(1) is none
  })
}

test "with no editor set, it says how to set one" with scenarios {
  scenarios.run(main, autostart: false, files: [("node.xc", node.bytes)], () => {
    expect run_command("node.xc") == CommandResult {
      exit_code: 2,
      stderr: "xconnect: set VISUAL or EDITOR to your editor, as in EDITOR=vi\n",
    }
  })
}

test "--editor needs no VISUAL or EDITOR, and can't be blank" with scenarios {
  files = [("node.xc", node.bytes)]
  scenarios.run(main, autostart: false, files: files, other_programs: fake_editor, () => {
    refused = run_command("node.xc --editor {each("''", "' '")}")
    expect refused.exit_code == 2 and refused.stderr.contains("--editor: can't be blank")
    expect shown(1) is none

    write_file("save-1", node + "1/4 2/4\n")
    expect run_command("node.xc --editor fake") == CommandResult { stdout: "connect 1/4 2/4\n" }
  })
}

test "a draft can be resumed, and its commands start from the current table" with scenarios {
  with_saves(["1/1 2/1\n1/2 2/1\n"], () => {
    (_, draft) = run_leaving_draft("node.xc")
    write_file("save-3", "1/1 2/1\n1/2 2/2\n")
    expect run_command("node.xc --resume {draft}")
      == CommandResult { stdout: "disconnect 1/3 2/3\n" }
    expect read_file("shown-3") == read_file("shown-2")
  })
}

test "a blank file that a failed editor leaves isn't offered as a draft" with scenarios {
  with_saves([each("", "#>> the header\n")], () => {
    write_file("crash-1", "")
    expect run_command("node.xc") == CommandResult {
      exit_code: 1,
      stderr: "xconnect: no commands: the editor exited with code 1\n",
    }
  })
}

test "an earlier round's edits are kept if a later one is canceled or crashes" with scenarios {
  with_saves(["1/1 2/1\n1/2 2/1\n"], () => {
    write_file(each("save-2", "crash-2"), "")
    (result, draft) = run_leaving_draft("node.xc")
    expect result.exit_code == 1 and result.stdout == ""
    expect read_file(draft) == read_file("shown-2")
  })
}

test "an earlier round's edits are kept if the editor crashes partway through a save"
    with scenarios {
  with_saves(["1/1 2/1\n1/2 2/1\n", "1/1 2"], () => {
    write_file("crash-2", "")
    outcome = run_command("node.xc")
    expect outcome.exit_code == 1 and outcome.stdout == ""
    expect named_drafts(outcome) == ["1/1 2", as_shown("1/1 2/1\n1/2 2/1\n")]
  })
}

// The second save is any part of the reopened table, with any bytes after it, and maybe in UTF-16.
test "however a run ends without commands, the table that was last reopened is in a draft" (
  kept_size: u16,
  added: List<u8>,
  is_wide: Bool,
  crashes: Bool,
) with scenarios {
  edited = "1/1 2/1  # an hour's work\n1/2 2/1\n"
  reopened = as_shown(edited)
  left = concat([reopened[..Int(kept_size) % (reopened.size + 1)], added])
  with_saves([edited, if is_wide { left.flat_map(byte => [byte, 0]) } else { left }], () => {
    if crashes { write_file("crash-2", "") }
    outcome = run_command("node.xc")
    last_shown = read_file_bytes("shown-3") else reopened
    expect outcome.exit_code == 0 or named_drafts(outcome).has(last_shown)
  })
}

test "if the commands can't be printed, it says so and keeps the edits" with scenarios {
  with_saves(["1/1 2/1\n"], () => {
    process = start_command("node.xc")
    process.close_output()
    expect process.wait_for_exit(1m) == 3
    stderr = process.stderr()
    expect stderr.starts_with("xconnect: the commands are incomplete: ")
    [draft] = draft_names(stderr) else panic("one draft is named: {stderr}")
    expect run_command("node.xc --resume {draft}").stdout
      == "disconnect 1/2 2/2\ndisconnect 1/3 2/3\n"
  })
}

test "--save writes what was typed, without the marks, for the next change to start from"
    with scenarios {
  with_saves(["#>> header\n2/1 1/1  # bank\n1/2 2/4  #>> ERROR: old\n", "1/1 2/1\n"], () => {
    expect run_command("node.xc --save new.xc")
      == CommandResult { stdout: "disconnect 1/3 2/3\ndisconnect 1/2 2/2\nconnect 1/2 2/4\n" }
    expect read_file("new.xc") == "2/1 1/1  # bank\n1/2 2/4\n"
    expect run_command("new.xc") == CommandResult { stdout: "disconnect 1/2 2/4\n" }
  })
}

test "--save refuses a file that exists, before any editing" with scenarios {
  with_saves(["1/1 2/1\n"], () => {
    expect run_command("node.xc --save node.xc") == CommandResult {
      exit_code: 2,
      stderr: "xconnect: node.xc already exists, and --save only writes a new file\n",
    }

    expect shown(1) is none
    expect read_file("node.xc") == node
  })
}

test "--save writes nothing if no table is accepted" with scenarios {
  with_saves([each("", "1/1 1/1\n")], () => {
    expect run_command("node.xc --save new.xc").exit_code == 1
    expect read_file("new.xc") is none
  })
}

test "if the new table can't be saved, there are no commands and the edits are kept"
    with scenarios {
  with_saves(["1/1 2/1\n"], () => {
    (result, draft) = run_leaving_draft("node.xc --save missing/new.xc")
    expect result.exit_code == 3 and result.stdout == ""
    expect result.stderr.starts_with("xconnect: no commands: the new table couldn't be saved: ")
    expect read_file_bytes(draft) == as_shown("1/1 2/1\n")
  })
}

test "of two runs that save to one name at once, only the one that saved prints" with scenarios {
  with_saves(["1/1 2/1\n1/2 2/2\n", "1/1 2/1\n1/3 2/3\n"], () => {
    // The second starts and finishes while the first one's editor is open.
    write_file("slow-1", "")
    first = start_command("node.xc --save new.xc")
    expect becomes_true(1s, () => shown(1) is not none)
    expect run_command("node.xc --save new.xc") == CommandResult { stdout: "disconnect 1/2 2/2\n" }

    expect first.wait_for_exit(1h) == 3
    expect first.stdout() == "" and first.stderr().contains("--resume")
    expect read_file("new.xc") == "1/1 2/1\n1/3 2/3\n"
  })
}

// Adds a line that clashes, and mends it when it's marked. It exits with 1 if the disk fails it.
fn mending_editor(_name: Str) -> u8 {
  {
    file: Path = "{Env.get("APP_FILE") else panic("the editor is told its file in APP_FILE")}"
    text = io.read_text(file)
    is_marked = text.contains("ERROR")
    io.save(file, if is_marked { text.replace("1/4 2/3", "1/4 2/4") } else { text + "1/4 2/3\n" })
    0
  } catch _ {
    1
  }
}

test "whatever fails, commands come only with the saved table, and TABLE is left alone"
    with scenarios {
  scenarios.run(
    main,
    autostart: false,
    settings: ["EDITOR=fake"],
    files: [("node.xc", node.bytes)],
    other_programs: mending_editor,
    () => {
      var outcome = CommandResult {}
      simulate(() => { outcome = run_command("node.xc --save new.xc") })

      edited = node + "1/4 2/4\n"
      expect read_file("node.xc") == node
      expect read_file("new.xc") is none or read_file("new.xc") == edited
      if outcome.exit_code == 0 or outcome.stdout != "" {
        expect outcome.stdout == "connect 1/4 2/4\n" and read_file("new.xc") == edited
      }
    },
  )
}

// This model shares nothing with the claims, so it would show a mistake in them too.
test "pasting the printed text into a model of the node gives the table that was typed" (
  old_pairs: List<(SlotNumber, SlotNumber)>,
  new_pairs: List<(SlotNumber, SlotNumber)>,
) with scenarios {
  (old_text, old_ends) = model_table(old_pairs)
  (new_text, new_ends) = model_table(new_pairs)
  with_saves([new_text], old_text, () => {
    outcome = run_command("node.xc")
    expect outcome.exit_code == 0

    var far_ends = copy old_ends
    for line in outcome.stdout.lines() {
      [action, from, to] = line.words().list() else panic("not a command: {line}")
      expect old_ends.get(from) != new_ends.get(from)
      if action == "connect" {
        expect not far_ends.has(from) and not far_ends.has(to)
        far_ends[from] = to
        far_ends[to] = from
      } else {
        expect action == "disconnect"
        expect far_ends.swap_remove(from) == to and far_ends.swap_remove(to) == from
      }
    }

    expect far_ends == new_ends
  })
}
