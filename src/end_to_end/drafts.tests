// Edits that get no commands are kept in a draft, which can be resumed.
import server/scenarios {
  CommandResult, read_file, read_file_bytes, run_command, start_command, write_file,
}
import ./helpers { as_shown, draft_names, named_drafts, run_leaving_draft, with_saves }

test "a draft can be resumed, and its commands start from the current table" with scenarios {
  with_saves(["1/1 2/1\n1/2 2/1\n"], () => {
    (_, draft) = run_leaving_draft("node.xc")
    write_file("save-3", "1/1 2/1\n1/2 2/2\n")
    expect run_command("node.xc --resume {draft}")
      == CommandResult { stdout: "disconnect 1/3 2/3\n" }
    expect read_file("shown-3") == read_file("shown-2")
  })
}

test "an editor that fails gets no commands, even if it saved a consistent table" with scenarios {
  with_saves(["1/1 2/1\n"], () => {
    write_file("crash-1", "")
    (result, draft) = run_leaving_draft("node.xc")
    expect result == CommandResult {
      exit_code: 1,
      stderr: "xconnect: no commands: the editor exited with code 1\n",
    }

    expect read_file(draft) == "1/1 2/1\n"
  })
}

test "a blank file that a failed editor leaves isn't offered as a draft" with scenarios {
  with_saves([each("", "#>> the header\n")], () => {
    write_file("crash-1", "")
    expect run_command("node.xc") == CommandResult {
      exit_code: 1,
      stderr: "xconnect: no commands: the editor exited with code 1\n",
    }
  })
}

test "an earlier round's edits are kept if a later one is canceled or crashes" with scenarios {
  with_saves(["1/1 2/1\n1/2 2/1\n"], () => {
    write_file(each("save-2", "crash-2"), "")
    (result, draft) = run_leaving_draft("node.xc")
    expect result.exit_code == 1 and result.stdout == ""
    expect read_file(draft) == read_file("shown-2")
  })
}

test "an earlier round's edits are kept if the editor crashes partway through a save"
    with scenarios {
  with_saves(["1/1 2/1\n1/2 2/1\n", "1/1 2"], () => {
    write_file("crash-2", "")
    outcome = run_command("node.xc")
    expect outcome.exit_code == 1 and outcome.stdout == ""
    expect named_drafts(outcome) == ["1/1 2", as_shown("1/1 2/1\n1/2 2/1\n")]
  })
}

// The second save is any part of the reopened table, with any bytes after it, and maybe in UTF-16.
test "however a run ends without commands, the table that was last reopened is in a draft" (
  kept_size: u16,
  added: List<u8>,
  is_wide: Bool,
  crashes: Bool,
) with scenarios {
  edited = "1/1 2/1  # an hour's work\n1/2 2/1\n"
  reopened = as_shown(edited)
  left = concat([reopened[..Int(kept_size) % (reopened.size + 1)], added])
  with_saves([edited, if is_wide { left.flat_map(byte => [byte, 0]) } else { left }], () => {
    if crashes { write_file("crash-2", "") }
    outcome = run_command("node.xc")
    last_shown = read_file_bytes("shown-3") else reopened
    expect outcome.exit_code == 0 or named_drafts(outcome).has(last_shown)
  })
}

test "if the commands can't be printed, it says so and keeps the edits" with scenarios {
  with_saves(["1/1 2/1\n"], () => {
    process = start_command("node.xc")
    process.close_output()
    expect process.wait_for_exit(1m) == 3
    stderr = process.stderr()
    expect stderr.starts_with("xconnect: the commands are incomplete: ")
    [draft] = draft_names(stderr) else panic("one draft is named: {stderr}")
    expect run_command("node.xc --resume {draft}").stdout
      == "disconnect 1/2 2/2\ndisconnect 1/3 2/3\n"
  })
}
